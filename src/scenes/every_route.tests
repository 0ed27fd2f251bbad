// These tests find each route by themselves, and check that it keeps hosts apart and breaks no
// rule.
import server/access_test { Customer }
import server/request_search
import server/scenarios { anonymous }
import server/two_worlds
import ./helpers {
  add_host, allocate, holder_of, host_with_pod, log_in, make_key, new_auditor, path_of, propose,
  register, set_isolated, with_server,
}

// A customer is a host.
fn set_up_customer(name: Str) -> Customer {
  operator = log_in()
  host = host_with_pod(operator, name)
  expect propose(host, "pod", [(0, 200_000, 10)], "gid_map").status() == 200
  expect register(host, "{name}-job", "pod").status() == 201
  expect propose(host, "{name}-job", [(0, 5, 10)], "gid_map").status() == 422
  expect register(host, "vault", "root", isolated: true).status() == 201
  expect allocate(host, "vault", 10, 0, 100).status() == 200
  expect set_isolated(host, "pod", true).status() == 200
  spare = make_key(operator, "/hosts/{name}/keys", "{name}-spare")
  revoke_spare = operator.new_request("DELETE", "/hosts/{name}/keys/{spare.text_at("id")}", "")
  auditor = new_auditor(operator)
  Customer {
    people: [host],
    staff: [operator, auditor],
    staff_only: ["/hosts", "/hosts/:host/keys/*", "/auditor-keys/*", "/logout", "/password"],
    refused: [(auditor, "POST PUT DELETE /* except /login")],
    leavers: [(holder_of(spare), revoke_spare)],
  }
}

test "each route keeps hosts apart" with scenarios {
  set_time_limit(5m)
  access_test.run(with_server, set_up_customer)
}

// This fails if a generated request breaks a rule in `State.rules`, causes a panic or gets a 500.
test "no sequence of requests breaks a rule" (seed: request_search.Seed) with scenarios {
  request_search.run(with_server, seed, set_up_customer)
}

// This runs in two worlds, and fails if an outsider is sent anything different in them.
test "no other host can tell that a namespace was registered" with scenarios {
  two_worlds.run(with_server, worlds => {
    (web, db) = (set_up_customer("web").people[0], set_up_customer("db").people[0])
    _ = worlds.secretly(owner: web, outsiders: [db, anonymous()], () => register(web, "new", "pod"))
  })
}

test "no other host can tell what a host proposed, isolated or removed" with scenarios {
  set_time_limit(5m)
  secret = each("accepted", "rejected", "allocated", "isolated", "removed")
  two_worlds.run(with_server, worlds => {
    (web, db) = (set_up_customer("web").people[0], set_up_customer("db").people[0])
    _ = worlds.secretly(owner: web, outsiders: [db, anonymous()], () => match secret {
      "accepted" => propose(web, "app", [(0, 0, 1)])
      "rejected" => propose(web, "app", [(0, 0, 0)])
      "allocated" => allocate(web, "app", 1, 0, 10)
      "isolated" => set_isolated(web, "app", true)
      else => web.delete(path_of(web, "web-job"))
    })

    // The writes that are made up after the scene don't reach all of these refusals.
    expect register(db, "new", "web-job").text_at("error") == "unknown_parent"
    expect register(db, "app", "pod").text_at("error") == "namespace_exists"
    expect propose(db, "app", [(0, 0, 0)]).text_at("error") == "no_length"
    expect allocate(db, "app", 1, 0, 10).int_at("lines.0.outside") == 0
    expect set_isolated(db, "pod", false).status() == 200
    expect set_isolated(db, "app", true).text_at("error") == "parent_not_isolated"
    expect db.delete(path_of(db, "pod")).text_at("error") == "has_children"
    expect db.delete(path_of(db, "root")).text_at("error") == "is_root"
    expect db.delete(path_of(db, "web-job")).text_at("error") == "unknown_namespace"
  })
}

test "a host can't tell which other hosts there are" with scenarios {
  two_worlds.run(with_server, worlds => {
    (operator, db) = (log_in(), set_up_customer("db").people[0])
    _ = worlds.secretly(
      owner: operator,
      outsiders: [db, anonymous()],
      () => add_host(operator, "web"),
    )
  })
}
