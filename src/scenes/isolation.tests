// Isolated namespaces. isolation_model.tests tries the same rules on random requests.
import json
import tasks
import server/scenarios { TestClient, anonymous, kill, power_loss, start }
import ./helpers {
  expect_range, expect_rejection, expect_shared, host_with, host_with_pod, lines_json, log_in,
  new_auditor, new_host, path_of, propose, register, set_isolated, snapshot, with_server,
}

// Expects a 200 with the namespace as it now is, and that nothing but that value has changed.
fn expect_set(host: TestClient, name: Str, isolated: Bool) {
  (was, (tree, history)) = (host.get(path_of(host, name)).body, snapshot(host, name))
  now = was.replace("\"isolated\":{not isolated}", "\"isolated\":{isolated}")
  reply = set_isolated(host, name, isolated)
  expect reply.status() == 200 and reply.body == now and reply.json_at("isolated") == "{isolated}"
  expect host.get(path_of(host, name)).body == now
  expect snapshot(host, name) == (tree.replace(was, now), history)
}

// Expects this refusal, and that nothing is changed or recorded. Returns its message.
fn expect_not_set(host: TestClient, name: Str, isolated: Bool, status: Int, code: Str) -> Text {
  before = snapshot(host, name)
  reply = set_isolated(host, name, isolated)
  message = reply.text_at("message")
  expect reply.status() == status
  expect reply.body == json.object().put("error", code).put("message", message).finish()
  expect snapshot(host, name) == before
  message
}

// ## Isolated namespaces

test "an isolated namespace's parent is the root or is isolated" with scenarios {
  with_server(() => {
    web = new_host(log_in(), "web")
    expect register(web, "plain", "root").status() == 201
    refused = register(web, "vault", "plain", isolated: true)
    expect refused.status() == 422 and refused.text_at("error") == "parent_not_isolated"
    expect web.get(path_of(web, "vault")).status() == 404

    expect register(web, "vault", "nobody", isolated: true).text_at("error") == "unknown_parent"
    expect register(web, "plain", "plain", isolated: true).status() == 409

    expect register(web, "pod", "root", isolated: true).status() == 201
    expect register(web, "vault", "pod", isolated: true).status() == 201
    expect register(web, "app", "pod").status() == 201
    expect register(web, "job", "app", isolated: true).text_at("error") == "parent_not_isolated"
  })
}

test "every reply that shows a namespace says whether it's isolated" with scenarios {
  with_server(() => {
    web = new_host(log_in(), "web")
    for (name, field, shown) in [
      ("a", `,"isolated":true`, "true"),
      ("b", `,"isolated":false`, "false"),
      ("c", "", "false"),
    ] {
      added = web.post("/hosts/web/namespaces", "\{\"name\":\"{name}\",\"parent\":\"root\"{field}}")
      expect added.status() == 201 and added.json_at("isolated") == shown
      expect web.get(path_of(web, name)).body == added.body
    }

    for value in ["null", "1", `"true"`] {
      body = `{"name":"d","parent":"root","isolated":` + value + "}"
      expect web.post("/hosts/web/namespaces", body).status() == 400
    }

    expect propose(web, "a", [(0, 0, 1)]).status() == 200
    kill()
    start([])
    tree = web.get("/hosts/web/tree")
    expect List.filled_by(4, i => tree.json_at("namespaces.{i}.isolated")).join(" ")
      == "true false false false"
  })
}

test "an isolated namespace shares no id with a sibling, whichever came first" with scenarios {
  with_server(() => {
    operator = log_in()
    web = host_with(operator, "web", plain: ["b", "c"], isolated: ["a"])
    rows = [(0, 100_000, 65_536)]
    expect propose(web, "a", rows).status() == 200
    expect_shared(propose(web, "b", [(0, 5, 1), (1, 165_000, 1_000)]), 2, 165_000, "a")
    for name in ["b", "c"] {
      expect propose(web, name, [(0, 165_536, 1_000)]).status() == 200
    }

    expect propose(web, "b", rows, "gid_map").status() == 200
    expect_shared(propose(web, "a", rows, "gid_map"), 1, 100_000, "b")
    expect propose(web, "a", rows).status() == 200
    expect propose(host_with(operator, "db", isolated: ["a"]), "a", rows).status() == 200
  })
}

test "the first line, id and sibling are named, and the history outlasts that sibling"
    with scenarios {
  with_server(() => {
    web = host_with(log_in(), "web", plain: ["z", "m", "k", "y"], isolated: ["x"])
    for (name, row) in [("z", (0, 1_000, 100)), ("m", (0, 1_000, 10)), ("k", (0, 1_050, 10))] {
      expect propose(web, name, [row]).status() == 200
    }

    expect_shared(propose(web, "x", [(0, 990, 100)]), 1, 1_000, "m")
    expect_shared(propose(web, "x", [(0, 1_055, 1), (1, 1_000, 1)]), 1, 1_055, "k")
    expect_rejection(
      propose(web, "x", [(0, 990, 100), (5, 5_000, 1)]),
      "inside_overlap",
      "line 2: its inside range overlaps line 1's",
      `,"line":2,"other_line":1`,
    )

    expect propose(web, "x", [(0, 900, 100)]).status() == 200
    rows = [(0, 1_005, 1), (1, 999, 5)]
    expect_shared(propose(web, "y", rows), 2, 999, "x")
    expect web.delete(path_of(web, "x")).status() == 204
    expect propose(web, "y", rows).status() == 200

    kill()
    start([])
    history = web.get("{path_of(web, "y")}/rejections")
    expect history.text_at("rejections.0.error") == "shared_with_sibling"
    expect history.int_at("rejections.0.line") == 2 and history.int_at("rejections.0.id") == 999
    expect history.text_at("rejections.0.sibling") == "x"
  })
}

test "an isolated namespace's children may share, unless one is isolated too" with scenarios {
  with_server(() => {
    web = host_with(log_in(), "web", plain: ["plain"], isolated: ["pod"])
    expect propose(web, "plain", [(0, 1_000, 1_000)]).status() == 200
    expect propose(web, "pod", [(0, 100_000, 65_536)]).status() == 200
    expect register(web, "vault", "pod", isolated: true).status() == 201
    expect web.delete(path_of(web, "pod")).text_at("error") == "has_children"
    for name in ["app", "side"] {
      expect register(web, name, "pod").status() == 201
      expect propose(web, name, [(0, 0, 1_000)]).status() == 200
    }

    expect_shared(propose(web, "vault", [(0, 500, 1_000)]), 1, 500, "app")
    expect propose(web, "vault", [(0, 1_000, 1_000)]).status() == 200

    tree = web.get("/hosts/web/tree")
    for at, name in ["app", "plain", "pod", "root", "side", "vault"] {
      expect tree.text_at("namespaces.{at}.name") == name
      expect tree.json_at("namespaces.{at}.isolated") == "{name is "pod" | "vault"}"
    }
  })
}

test "of two siblings that propose the same ids at once, one is accepted" with scenarios {
  with_server(() => {
    web = host_with(log_in(), "web", plain: ["c"], isolated: ["a", "b"])
    names = ["a", each("b", "c")]
    replies =
      simulate(only: [], () => tasks.map_index(2, i => propose(web, names[i], [(0, 5_000, 10)])))
    winner = if replies[0].status() == 200 { 0 } else { 1 }
    expect replies[winner].status() == 200
    expect_shared(replies[1 - winner], 1, 5_000, names[winner])
    expect web.get(path_of(web, names[1 - winner])).json_at("uid_map") == "null"
  })
}

// ## Turning isolation on or off

test "a running container is isolated with its maps and its history" with scenarios {
  with_server(() => {
    web = host_with(log_in(), "web", plain: ["a", "b"])
    rows = [(0, 100_000, 65_536)]
    expect propose(web, "a", []).status() == 422
    for kind in ["uid_map", "gid_map"] { expect propose(web, "a", rows, kind).status() == 200 }

    shown = `{"name":"a","parent":"root","uid_map":MAP,"gid_map":MAP,"isolated":true}`.replace(
      "MAP",
      lines_json(rows),
    )
    expect_set(web, "a", true)
    expect web.get("/hosts/web/tree").json_at("namespaces.0") == shown
    expect web.get("{path_of(web, "a")}/rejections").int_at("rejections.size") == 1
    expect_shared(propose(web, "b", [(0, 100_000, 10)]), 1, 100_000, "a")
    expect propose(web, "b", [(0, 165_536, 10)]).status() == 200

    kill()
    start([])
    expect web.get(path_of(web, "a")).body == shown
    expect_set(web, "a", true)
  })
}

test "isolation is lifted so that a backup can use a volume's ids" with scenarios {
  with_server(() => {
    web = host_with(log_in(), "web", plain: ["backup"], isolated: ["db"])
    expect propose(web, "db", [(0, 100_000, 65_536)]).status() == 200
    expect_shared(propose(web, "backup", [(0, 100_999, 1)]), 1, 100_999, "db")
    expect_set(web, "db", false)
    expect propose(web, "backup", [(0, 100_999, 1)]).status() == 200

    history = web.get("{path_of(web, "backup")}/rejections")
    expect history.int_at("rejections.size") == 1
    expect history.text_at("rejections.0.sibling") == "db"
    expect_set(web, "db", false)

    // It can be isolated again only once its ids are its own.
    _ = expect_not_set(web, "db", true, 409, "shared_with_sibling")
    expect web.delete(path_of(web, "backup")).status() == 204
    expect_set(web, "db", true)
  })
}

test "a namespace can be isolated before it has maps" with scenarios {
  with_server(() => {
    web = host_with(log_in(), "web", plain: ["a", "n"])
    expect propose(web, "a", [(0, 1_000, 100)]).status() == 200
    expect_set(web, "n", true)
    expect_shared(propose(web, "n", [(0, 1_050, 10)]), 1, 1_050, "a")
    expect_range(web, "n", 10, (1_000, 200), 1_100)
  })
}

test "isolating a parent leaves its child alone, and ends with its removal" with scenarios {
  with_server(() => {
    web = host_with(log_in(), "web", plain: ["pod"])
    expect propose(web, "pod", [(0, 100_000, 65_536)]).status() == 200
    expect register(web, "app", "pod").status() == 201
    expect propose(web, "app", [(0, 0, 1_000)]).status() == 200
    expect_set(web, "pod", true)
    expect web.get(path_of(web, "app")).json_at("isolated") == "false"
    expect web.delete(path_of(web, "pod")).text_at("error") == "has_children"

    for name in ["app", "pod"] { expect web.delete(path_of(web, name)).status() == 204 }
    expect register(web, "pod", "root").json_at("isolated") == "false"
  })
}

test "isolation is set only by the host, to true or false, and not for the root" with scenarios {
  with_server(() => {
    operator = log_in()
    web = host_with(operator, "web", plain: ["a"])
    (path, before) = (path_of(web, "a"), snapshot(web, "a"))
    for isolated in [true, false] {
      _ = expect_not_set(web, "root", isolated, 409, "is_root")
      _ = expect_not_set(web, "nobody", isolated, 404, "unknown_namespace")
    }

    for body in ["", `{}`, `{"isolated":null}`, `{"isolated":"true"}`, `{"isolated":1}`] {
      expect web.put("{path}/isolated", body).status() == 400
    }

    for (client, status) in [
      (new_auditor(operator), 403),
      (operator, 403),
      (new_host(operator, "db"), 404),
      (anonymous(), 401),
    ] {
      reply = client.put("{path}/isolated", `{"isolated":true}`)
      expect reply.status() == status
      expect reply.body == client.put("{path}/uid_map", `{"lines":[]}`).body
    }

    expect snapshot(web, "a") == before
  })
}

test "a namespace isn't isolated while a sibling's map of the same kind has one of its ids"
    with scenarios {
  with_server(() => {
    (kind, other_kind) = each(("uid_map", "gid_map"), ("gid_map", "uid_map"))
    web = host_with(log_in(), "web", plain: ["a", "b", "c", "next"])
    for (name, rows, map) in [
      ("a", [(0, 500, 10), (10, 100, 10)][..], kind),
      ("b", [(0, 505, 1), (1, 109, 5)][..], kind),
      ("c", [(0, 0, 1_000)][..], other_kind),
      ("next", [(0, 90, 10), (10, 510, 1)][..], kind),
    ] {
      expect propose(web, name, rows, map).status() == 200
    }

    for name in ["a", "b"] {
      expect expect_not_set(web, name, true, 409, "shared_with_sibling")
        == "its {kind} shares outside id 109 with a sibling's"
      expect_set(web, name, false)
    }

    expect web.delete(path_of(web, "b")).status() == 204
    for name in ["a", "c", "next"] { expect_set(web, name, true) }
  })
}

test "isolation is turned on from the top down, and off from the bottom up" with scenarios {
  with_server(() => {
    web = host_with_pod(log_in(), "web")
    _ = expect_not_set(web, "app", true, 422, "parent_not_isolated")
    expect_set(web, "app", false)
    expect_set(web, "pod", true)
    expect_set(web, "app", true)
    expect register(web, "job", "app", isolated: true).status() == 201

    for name in ["pod", "app"] {
      _ = expect_not_set(web, name, false, 409, "has_isolated_children")
      expect_set(web, name, true)
    }

    for name in ["job", "app", "pod"] { expect_set(web, name, false) }
    expect register(web, "vault", "pod", isolated: true).text_at("error") == "parent_not_isolated"
  })
}

test "an idempotency key doesn't bring back a value that has since changed" with scenarios {
  with_server(() => {
    web = host_with(log_in(), "web", plain: ["a"])
    keyed = web.with_header("idempotency-key", "the-same-key-each-time")
    expect_set(keyed, "a", true)
    expect_set(web, "a", false)
    expect_set(keyed, "a", true)
  })
}

test "isolating a namespace races with a sibling's proposal, and only one succeeds" with scenarios {
  with_server(() => {
    web = host_with(log_in(), "web", plain: ["a", "b"])
    expect propose(web, "a", [(0, 100, 10)]).status() == 200
    (set, proposed) = simulate(only: [], () => {
      tasks.all(() => set_isolated(web, "a", true), () => propose(web, "b", [(0, 105, 1)]))
    })

    expect (set.status(), proposed.status()) is (200, 422) | (409, 200)
    expect web.get(path_of(web, "a")).json_at("isolated") == "{set.status() == 200}"
  })
}

test "lifting a parent's isolation races with isolating a child, and only one succeeds"
    with scenarios {
  with_server(() => {
    web = host_with(log_in(), "web", isolated: ["pod"])
    expect register(web, "app", "pod").status() == 201
    statuses = simulate(
      only: [],
      () => tasks.all(
        () => set_isolated(web, "pod", false).status(),
        () => set_isolated(web, "app", true).status(),
        () => register(web, "vault", "pod", isolated: true).status(),
      ),
    )

    expect statuses is (200, 422, 422) | (409, 200, 201)
  })
}

test "whatever fails, isolation that was set is kept, and judges later proposals" with scenarios {
  with_server(() => {
    isolated = each(true, false)
    web = host_with(log_in(), "web", plain: ["a", "b"])
    expect propose(web, "a", [(0, 100, 10)]).status() == 200
    expect_set(web, "a", not isolated)

    // The repeat changes nothing, but its 200 promises as much as the first one's.
    replies = simulate(() => List.filled_by(2, _ => set_isolated(web, "a", isolated)))
    power_loss()
    start([])

    stored = web.get(path_of(web, "a"))
    expect stored.json_at("uid_map") == lines_json([(0, 100, 10)])
    expect stored.json_at("isolated") == "{isolated}"
      or replies.all(reply => reply.end is not :status(200))
    expect_set(web, "a", isolated)
    expect propose(web, "b", [(0, 100, 1)]).status() == if isolated { 422 } else { 200 }
  })
}
