// Registering and removing namespaces.
import tasks
import server/scenarios { power_loss, start }
import ./helpers {
  host_with, host_with_pod, lines_json, log_in, new_auditor, new_host, path_of, propose, register,
  set_isolated, with_server,
}

// ## Registering

test "a host's tree grows from a root that has every id" with scenarios {
  with_server(() => {
    web = new_host(log_in(), "web")
    all = `[{"inside":0,"outside":0,"length":4294967296}]`
    root = web.get(path_of(web, "root"))
    expect root.json_at("parent") == "null"
    expect root.json_at("uid_map") == all and root.json_at("gid_map") == all

    expect register(web, "pod", "root").status() == 201
    expect register(web, "app", "pod").status() == 201
    expect web.get(path_of(web, "app")).body
      == `{"name":"app","parent":"pod","uid_map":null,"gid_map":null,"isolated":false}`
    expect register(web, "app", "root").text_at("error") == "namespace_exists"
    expect register(web, "root", "pod").text_at("error") == "namespace_exists"
  })
}

test "a namespace whose parent is unknown is rejected" with scenarios {
  with_server(() => {
    operator = log_in()
    (web, db) = (new_host(operator, "web"), new_host(operator, "db"))
    expect register(db, "elsewhere", "root").status() == 201
    for parent in ["nobody", "pod", "elsewhere", "Root"] {
      reply = register(web, "pod", parent)
      expect reply.status() == 422 and reply.text_at("error") == "unknown_parent"
    }

    for body in [`{"name":"pod"}`, `{"name":"pod","parent":null}`, `{"name":"pod","parent":""}`] {
      expect web.post("/hosts/web/namespaces", body).status() == 400
    }

    expect web.get(path_of(web, "pod")).text_at("error") == "unknown_namespace"
  })
}

test "names differ by case and are listed in ASCII order, and an unknown parent is named first"
    with scenarios {
  with_server(() => {
    web = host_with(log_in(), "web", plain: ["pod", "Pod", "_x", "9", "10"])
    tree = web.get("/hosts/web/tree")
    names = List.filled_by(tree.int_at("namespaces.size"), i => tree.text_at("namespaces.{i}.name"))
    expect names.join(" ") == "10 9 Pod _x pod root"

    again = register(web, "pod", "nobody")
    expect again.status() == 422 and again.text_at("error") == "unknown_parent"
  })
}

test "only a host changes its tree, and other hosts can't see it" with scenarios {
  with_server(() => {
    operator = log_in()
    (web, db) = (new_host(operator, "web"), new_host(operator, "db"))
    pod = `{"name":"pod","parent":"root"}`
    expect db.post("/hosts/web/namespaces", pod).status() == 404
    expect db.get(path_of(web, "root")).text_at("error") == "unknown_host"
    for client in [operator, new_auditor(operator)] {
      expect client.post("/hosts/web/namespaces", pod).status() == 403
      expect client.get(path_of(web, "root")).status() == 200
      expect client.get("/hosts/mail/namespaces/root").text_at("error") == "unknown_host"
    }
  })
}

test "a registration's idempotency key gets its first reply, whatever has changed" with scenarios {
  with_server(() => {
    web = new_host(log_in(), "web")
    keyed = web.with_header("idempotency-key", "the-same-key-each-time")
    first = register(keyed, "r", "root", isolated: true)
    expect first.status() == 201 and first.json_at("isolated") == "true"

    expect set_isolated(web, "r", false).status() == 200
    after_change = register(keyed, "r", "root", isolated: true)
    expect after_change.status() == 201 and after_change.body == first.body
    expect web.get(path_of(web, "r")).json_at("isolated") == "false"
    unkeyed = register(web, "r", "root", isolated: true)
    expect unkeyed.status() == 409 and unkeyed.text_at("error") == "namespace_exists"

    expect web.delete(path_of(web, "r")).status() == 204
    after_removal = register(keyed, "r", "root", isolated: true)
    expect after_removal.status() == 201 and after_removal.body == first.body
    expect web.get(path_of(web, "r")).status() == 404
  })
}

// ## Removing

test "a namespace is removed after its children, and its name starts afresh" with scenarios {
  with_server(() => {
    web = host_with_pod(log_in(), "web")
    expect propose(web, "pod", [], "gid_map").status() == 422
    expect web.delete(path_of(web, "pod")).text_at("error") == "has_children"
    expect web.delete(path_of(web, "app")).status() == 204
    expect web.delete(path_of(web, "app")).status() == 404
    expect web.delete(path_of(web, "pod")).status() == 204
    expect web.delete(path_of(web, "root")).text_at("error") == "is_root"
    expect register(web, "app", "pod").text_at("error") == "unknown_parent"

    expect register(web, "pod", "root").status() == 201
    expect web.get(path_of(web, "pod")).json_at("uid_map") == "null"
    expect web.get("{path_of(web, "pod")}/rejections").int_at("rejections.size") == 0
  })
}

test "a removal spares a name that starts alike, and another host's namesake" with scenarios {
  with_server(() => {
    operator = log_in()
    (web, web2) = (host_with_pod(operator, "web"), host_with_pod(operator, "web2"))
    expect register(web, "app2", "pod").status() == 201
    spared = [(web, "app2"), (web2, "app")]
    for (host, name) in spared[..] + [(web, "app")] {
      expect propose(host, name, []).status() == 422
      expect propose(host, name, [(0, 0, 1)]).status() == 200
    }

    expect web.delete(path_of(web, "app")).status() == 204
    for (host, name) in spared {
      expect host.get(path_of(host, name)).json_at("uid_map") == lines_json([(0, 0, 1)])
      expect host.get("{path_of(host, name)}/rejections").int_at("rejections.size") == 1
    }
  })
}

test "a parent can't be removed while a child is being registered under it" with scenarios {
  with_server(() => {
    web = host_with_pod(log_in(), "web")
    statuses = simulate(only: [], () => tasks.map_index(2, i => {
      if i == 0 {
        register(web, "job", "app").status()
      } else {
        web.delete(path_of(web, "app")).status()
      }
    }))

    expect statuses == [201, 409] or statuses == [422, 204]
  })
}

test "whatever fails, a removal is whole or not at all, and a registration is kept" with scenarios {
  with_server(() => {
    web = host_with_pod(log_in(), "web")
    expect propose(web, "app", []).status() == 422
    expect propose(web, "app", [(0, 0, 10)]).status() == 200
    path = path_of(web, "app")
    (removed, registered) = simulate(() => (web.delete(path), register(web, "job", "pod")))
    power_loss()
    start([])

    if registered.end is :status(201) {
      expect web.get(path_of(web, "job")).text_at("parent") == "pod"
    }

    is_kept = web.get(path).status() == 200
    if is_kept {
      expect removed.end is not :status(204)
      expect web.get(path).json_at("uid_map") == lines_json([(0, 0, 10)])
    } else {
      expect register(web, "app", "pod").status() == 201
    }

    expect web.get("{path}/rejections").int_at("rejections.size") == if is_kept { 1 } else { 0 }
  })
}
