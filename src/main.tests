// These tests run the real server on a simulated network, disk and clock.
import gzip
import json
import random
import tasks
import server/access_test { Customer }
import server/request_search
import server/scenarios {
  Reply, TestClient, anonymous, as_user, checkpoint, kill, move_clock, power_loss, send_sigterm,
  served_routes, start, wait, write_bytes_until,
}
import server/two_worlds
import ./id_map { Line }
import ./scenes/helpers {
  add_host, allocate, expect_range, expect_rejection, expect_shared, holder_of, host_with,
  host_with_pod, lines_json, log_in, make_key, new_auditor, new_host, password, path_of, propose,
  register, revoke_first_key, set_isolated, snapshot, try_login, with_server,
}
import ./sample_maps { lines_of, single_ids }

// ## Isolated namespaces

test "an isolated namespace's parent is the root or is isolated" with scenarios {
  with_server(() => {
    web = new_host(log_in(), "web")
    expect register(web, "plain", "root").status() == 201
    refused = register(web, "vault", "plain", isolated: true)
    expect refused.status() == 422 and refused.text_at("error") == "parent_not_isolated"
    expect web.get(path_of(web, "vault")).status() == 404

    expect register(web, "vault", "nobody", isolated: true).text_at("error") == "unknown_parent"
    expect register(web, "plain", "plain", isolated: true).status() == 409

    expect register(web, "pod", "root", isolated: true).status() == 201
    expect register(web, "vault", "pod", isolated: true).status() == 201
    expect register(web, "app", "pod").status() == 201
    expect register(web, "job", "app", isolated: true).text_at("error") == "parent_not_isolated"
  })
}

test "every reply that shows a namespace says whether it's isolated" with scenarios {
  with_server(() => {
    web = new_host(log_in(), "web")
    for (name, field, shown) in [
      ("a", `,"isolated":true`, "true"),
      ("b", `,"isolated":false`, "false"),
      ("c", "", "false"),
    ] {
      added = web.post("/hosts/web/namespaces", "\{\"name\":\"{name}\",\"parent\":\"root\"{field}}")
      expect added.status() == 201 and added.json_at("isolated") == shown
      expect web.get(path_of(web, name)).body == added.body
    }

    for value in ["null", "1", `"true"`] {
      body = `{"name":"d","parent":"root","isolated":` + value + "}"
      expect web.post("/hosts/web/namespaces", body).status() == 400
    }

    expect propose(web, "a", [(0, 0, 1)]).status() == 200
    kill()
    start([])
    tree = web.get("/hosts/web/tree")
    expect List.filled_by(4, i => tree.json_at("namespaces.{i}.isolated")).join(" ")
      == "true false false false"
  })
}

test "an isolated namespace shares no id with a sibling, whichever came first" with scenarios {
  with_server(() => {
    operator = log_in()
    web = host_with(operator, "web", plain: ["b", "c"], isolated: ["a"])
    rows = [(0, 100_000, 65_536)]
    expect propose(web, "a", rows).status() == 200
    expect_shared(propose(web, "b", [(0, 5, 1), (1, 165_000, 1_000)]), 2, 165_000, "a")
    for name in ["b", "c"] {
      expect propose(web, name, [(0, 165_536, 1_000)]).status() == 200
    }

    expect propose(web, "b", rows, "gid_map").status() == 200
    expect_shared(propose(web, "a", rows, "gid_map"), 1, 100_000, "b")
    expect propose(web, "a", rows).status() == 200
    expect propose(host_with(operator, "db", isolated: ["a"]), "a", rows).status() == 200
  })
}

test "the first line, id and sibling are named, and the history outlasts that sibling"
    with scenarios {
  with_server(() => {
    web = host_with(log_in(), "web", plain: ["z", "m", "k", "y"], isolated: ["x"])
    for (name, row) in [("z", (0, 1_000, 100)), ("m", (0, 1_000, 10)), ("k", (0, 1_050, 10))] {
      expect propose(web, name, [row]).status() == 200
    }

    expect_shared(propose(web, "x", [(0, 990, 100)]), 1, 1_000, "m")
    expect_shared(propose(web, "x", [(0, 1_055, 1), (1, 1_000, 1)]), 1, 1_055, "k")
    expect_rejection(
      propose(web, "x", [(0, 990, 100), (5, 5_000, 1)]),
      "inside_overlap",
      "line 2: its inside range overlaps line 1's",
      `,"line":2,"other_line":1`,
    )

    expect propose(web, "x", [(0, 900, 100)]).status() == 200
    rows = [(0, 1_005, 1), (1, 999, 5)]
    expect_shared(propose(web, "y", rows), 2, 999, "x")
    expect web.delete(path_of(web, "x")).status() == 204
    expect propose(web, "y", rows).status() == 200

    kill()
    start([])
    history = web.get("{path_of(web, "y")}/rejections")
    expect history.text_at("rejections.0.error") == "shared_with_sibling"
    expect history.int_at("rejections.0.line") == 2 and history.int_at("rejections.0.id") == 999
    expect history.text_at("rejections.0.sibling") == "x"
  })
}

test "an isolated namespace's children may share, unless one is isolated too" with scenarios {
  with_server(() => {
    web = host_with(log_in(), "web", plain: ["plain"], isolated: ["pod"])
    expect propose(web, "plain", [(0, 1_000, 1_000)]).status() == 200
    expect propose(web, "pod", [(0, 100_000, 65_536)]).status() == 200
    expect register(web, "vault", "pod", isolated: true).status() == 201
    expect web.delete(path_of(web, "pod")).text_at("error") == "has_children"
    for name in ["app", "side"] {
      expect register(web, name, "pod").status() == 201
      expect propose(web, name, [(0, 0, 1_000)]).status() == 200
    }

    expect_shared(propose(web, "vault", [(0, 500, 1_000)]), 1, 500, "app")
    expect propose(web, "vault", [(0, 1_000, 1_000)]).status() == 200

    tree = web.get("/hosts/web/tree")
    for at, name in ["app", "plain", "pod", "root", "side", "vault"] {
      expect tree.text_at("namespaces.{at}.name") == name
      expect tree.json_at("namespaces.{at}.isolated") == "{name is "pod" | "vault"}"
    }
  })
}

test "of two siblings that propose the same ids at once, one is accepted" with scenarios {
  with_server(() => {
    web = host_with(log_in(), "web", plain: ["c"], isolated: ["a", "b"])
    names = ["a", each("b", "c")]
    replies =
      simulate(only: [], () => tasks.map_index(2, i => propose(web, names[i], [(0, 5_000, 10)])))
    winner = if replies[0].status() == 200 { 0 } else { 1 }
    expect replies[winner].status() == 200
    expect_shared(replies[1 - winner], 1, 5_000, names[winner])
    expect web.get(path_of(web, names[1 - winner])).json_at("uid_map") == "null"
  })
}

// ## Allocating a range

// Expects a 409, and that nothing is stored or recorded.
fn expect_no_range(host: TestClient, name: Str, length: Int, pool: (Int, Int), code: Str) {
  paths = [path_of(host, name), "{path_of(host, name)}/rejections"]
  before = paths.map(path => host.get(path).body)
  reply = allocate(host, name, length, pool.0, pool.1)
  expect reply.status() == 409 and reply.text_at("error") == code
  expect paths.map(path => host.get(path).body) == before
}

test "a pool is given out from its start, and a removal frees a range" with scenarios {
  with_server(() => {
    web = host_with(log_in(), "web", isolated: ["p1", "p2", "p3", "p4"])
    pool = (100_000, 196_608)
    for (name, first) in [("p1", 100_000), ("p2", 165_536), ("p3", 231_072)] {
      expect_range(web, name, 65_536, pool, first)
    }

    expect_no_range(web, "p4", 65_536, pool, "no_free_range")
    expect_range(web, "p2", 65_536, pool, 165_536)
    kill()
    start([])
    expect_range(web, "p2", 65_536, pool, 165_536)
    expect propose(web, "p2", [(0, 165_536, 65_536)]).status() == 200
    expect_no_range(web, "p2", 1_000, pool, "already_written")

    expect web.delete(path_of(web, "p2")).status() == 204
    expect_range(web, "p4", 65_536, pool, 165_536)
  })
}

test "a range avoids both maps of every sibling, and needs both of the parent's" with scenarios {
  with_server(() => {
    web = host_with(log_in(), "web", plain: ["u", "g", "n1", "n2"])
    expect propose(web, "u", [(0, 100, 10)]).status() == 200
    expect propose(web, "g", [(0, 115, 10)], "gid_map").status() == 200
    expect_range(web, "n1", 10, (100, 100), 125)
    expect_range(web, "n2", 5, (100, 100), 110)

    for name in ["u", "g"] {
      expect_no_range(web, name, 10, (100, 100), "already_written")
      expect register(web, "{name}-child", name).status() == 201
      expect_no_range(web, "{name}-child", 1, (0, 10), "parent_has_no_map")
    }

    expect propose(web, "u-child", [(0, 0, 1)]).status() == 200
    expect_no_range(web, "u-child", 1, (0, 10), "already_written")
  })
}

test "a range lies within one line of each of the parent's maps" with scenarios {
  with_server(() => {
    web = host_with(log_in(), "web", plain: ["alice"])
    expect propose(web, "alice", [(0, 1_000, 1), (1, 100_000, 65_536)]).status() == 200
    expect propose(web, "alice", [(0, 2_000, 500), (500, 200_000, 65_037)], "gid_map").status()
      == 200
    for (name, length, first) in [("c1", 1_000, 500), ("c2", 499, 1)] {
      expect register(web, name, "alice").status() == 201
      expect_range(web, name, length, (0, 65_537), first)
    }
  })
}

test "a pool may end at 2^32, but its last id isn't given out" with scenarios {
  with_server(() => {
    web = host_with(log_in(), "web", plain: ["a", "b"])
    expect_no_range(web, "a", 10, (4_294_967_286, 10), "no_free_range")
    expect_range(web, "a", 9, (4_294_967_286, 10), 4_294_967_286)
    for length in [11, Int.max_value()] {
      expect_no_range(web, "b", length, (0, 10), "no_free_range")
    }

    huge = Int.max_value()
    bad_numbers = [(10, 4_294_967_286, 11), (0, 0, 10), (1, 0, 0), (1, -1, 10), (1, huge, huge)]
    for name in ["a", "b", "nobody"] {
      for (length, first, size) in bad_numbers {
        expect allocate(web, name, length, first, size).status() == 400
      }
    }

    for body in [
      `{"pool_start":0,"pool_length":9}`,
      `{"length":1,"pool_length":9}`,
      `{"length":1,"pool_start":0}`,
    ] {
      expect web.post("{path_of(web, "b")}/allocation", body).status() == 400
    }

    expect allocate(web, "nobody", 1, 0, 10).text_at("error") == "unknown_namespace"
  })
}

test "only the same single line in both maps is given again, however it got there" with scenarios {
  with_server(() => {
    web = host_with(log_in(), "web", plain: ["same", "apart", "shifted", "two"])
    for (name, uids, gids) in [
      ("same", [(0, 50, 10)][..], [(0, 50, 10)][..]),
      ("apart", [(0, 50, 10)][..], [(0, 60, 10)][..]),
      ("shifted", [(1, 50, 10)][..], [(1, 50, 10)][..]),
      ("two", [(0, 50, 10), (10, 60, 1)][..], [(0, 50, 10), (10, 60, 1)][..]),
    ] {
      expect propose(web, name, uids).status() == 200
      expect propose(web, name, gids, "gid_map").status() == 200
      if name != "same" { expect_no_range(web, name, 10, (0, 100), "already_written") }
    }

    for pool in [(0, 100), (50, 10)] { expect_range(web, "same", 10, pool, 50) }
    for pool in [(51, 100), (0, 59)] { expect_no_range(web, "same", 10, pool, "already_written") }
    expect_range(web, "root", 1 << 32, (0, 1 << 32), 0)
    expect_no_range(web, "root", 10, (0, 100), "already_written")
  })
}

test "an idempotency key doesn't bring back a range that's now another's" with scenarios {
  with_server(() => {
    web = host_with(log_in(), "web", isolated: ["a", "b"])
    keyed = web.with_header("idempotency-key", "the-same-key-each-time")
    expect_range(keyed, "a", 10, (0, 100), 0)
    expect web.delete(path_of(web, "a")).status() == 204
    expect_range(web, "b", 10, (0, 100), 0)
    expect register(web, "a", "root", isolated: true).status() == 201
    expect_range(keyed, "a", 10, (0, 100), 10)
  })
}

test "anyone but the host is refused an allocation as they are a proposal" with scenarios {
  with_server(() => {
    operator = log_in()
    web = host_with(operator, "web", plain: ["a"])
    path = path_of(web, "a")
    for (client, status) in [
      (new_auditor(operator), 403),
      (operator, 403),
      (new_host(operator, "db"), 404),
      (anonymous(), 401),
    ] {
      proposed = client.put("{path}/uid_map", `{"lines":[]}`)
      for length in [1, 0] {
        body = "\{\"length\":{length},\"pool_start\":0,\"pool_length\":9}"
        reply = client.post("{path}/allocation", body)
        expect reply.status() == status and reply.body == proposed.body
      }
    }

    expect web.get(path).json_at("uid_map") == "null"
  })
}

test "fifty allocations at once fill a pool of forty ranges" with scenarios {
  with_server(() => {
    web = new_host(log_in(), "web")
    for i in 0..50 {
      expect register(web, "n{i}", "root", isolated: true).status() == 201
    }

    replies = tasks.map_index(50, i => allocate(web, "n{i}", 65_536, 100_000, 2_621_440))
    starts = replies.filter(it => it.status() == 200).map(it => it.int_at("lines.0.outside"))
    expect starts.sorted() == List.filled_by(40, i => 100_000 + 65_536 * i)
    expect replies.count(it => it.status() == 409 and it.text_at("error") == "no_free_range") == 10
  })
}

test "allocations and a proposal that race get different ids, in any order" with scenarios {
  with_server(() => {
    web = host_with(log_in(), "web", plain: ["n2"], isolated: ["n0", "n1"])
    replies = simulate(only: [], () => tasks.map_index(3, i => {
      if i < 2 { allocate(web, "n{i}", 10, 0, 100) } else { propose(web, "n2", [(0, 5, 1)]) }
    }))

    starts = replies[..2].map(reply => reply.int_at("lines.0.outside")).sorted()
    expect starts == if replies[2].status() == 200 { [6, 16] } else { [0, 10] }
  })
}

// ## Turning isolation on or off

// Expects a 200 with the namespace as it now is, and that nothing but that value has changed.
fn expect_set(host: TestClient, name: Str, isolated: Bool) {
  (was, (tree, history)) = (host.get(path_of(host, name)).body, snapshot(host, name))
  now = was.replace("\"isolated\":{not isolated}", "\"isolated\":{isolated}")
  reply = set_isolated(host, name, isolated)
  expect reply.status() == 200 and reply.body == now and reply.json_at("isolated") == "{isolated}"
  expect host.get(path_of(host, name)).body == now
  expect snapshot(host, name) == (tree.replace(was, now), history)
}

// Expects this refusal, and that nothing is changed or recorded. Returns its message.
fn expect_not_set(host: TestClient, name: Str, isolated: Bool, status: Int, code: Str) -> Text {
  before = snapshot(host, name)
  reply = set_isolated(host, name, isolated)
  message = reply.text_at("message")
  expect reply.status() == status
  expect reply.body == json.object().put("error", code).put("message", message).finish()
  expect snapshot(host, name) == before
  message
}

test "a running container is isolated with its maps and its history" with scenarios {
  with_server(() => {
    web = host_with(log_in(), "web", plain: ["a", "b"])
    rows = [(0, 100_000, 65_536)]
    expect propose(web, "a", []).status() == 422
    for kind in ["uid_map", "gid_map"] { expect propose(web, "a", rows, kind).status() == 200 }

    shown = `{"name":"a","parent":"root","uid_map":MAP,"gid_map":MAP,"isolated":true}`.replace(
      "MAP",
      lines_json(rows),
    )
    expect_set(web, "a", true)
    expect web.get("/hosts/web/tree").json_at("namespaces.0") == shown
    expect web.get("{path_of(web, "a")}/rejections").int_at("rejections.size") == 1
    expect_shared(propose(web, "b", [(0, 100_000, 10)]), 1, 100_000, "a")
    expect propose(web, "b", [(0, 165_536, 10)]).status() == 200

    kill()
    start([])
    expect web.get(path_of(web, "a")).body == shown
    expect_set(web, "a", true)
  })
}

test "isolation is lifted so that a backup can use a volume's ids" with scenarios {
  with_server(() => {
    web = host_with(log_in(), "web", plain: ["backup"], isolated: ["db"])
    expect propose(web, "db", [(0, 100_000, 65_536)]).status() == 200
    expect_shared(propose(web, "backup", [(0, 100_999, 1)]), 1, 100_999, "db")
    expect_set(web, "db", false)
    expect propose(web, "backup", [(0, 100_999, 1)]).status() == 200

    history = web.get("{path_of(web, "backup")}/rejections")
    expect history.int_at("rejections.size") == 1
    expect history.text_at("rejections.0.sibling") == "db"
    expect_set(web, "db", false)

    // It can be isolated again only once its ids are its own.
    _ = expect_not_set(web, "db", true, 409, "shared_with_sibling")
    expect web.delete(path_of(web, "backup")).status() == 204
    expect_set(web, "db", true)
  })
}

test "a namespace can be isolated before it has maps" with scenarios {
  with_server(() => {
    web = host_with(log_in(), "web", plain: ["a", "n"])
    expect propose(web, "a", [(0, 1_000, 100)]).status() == 200
    expect_set(web, "n", true)
    expect_shared(propose(web, "n", [(0, 1_050, 10)]), 1, 1_050, "a")
    expect_range(web, "n", 10, (1_000, 200), 1_100)
  })
}

test "isolating a parent leaves its child alone, and ends with its removal" with scenarios {
  with_server(() => {
    web = host_with(log_in(), "web", plain: ["pod"])
    expect propose(web, "pod", [(0, 100_000, 65_536)]).status() == 200
    expect register(web, "app", "pod").status() == 201
    expect propose(web, "app", [(0, 0, 1_000)]).status() == 200
    expect_set(web, "pod", true)
    expect web.get(path_of(web, "app")).json_at("isolated") == "false"
    expect web.delete(path_of(web, "pod")).text_at("error") == "has_children"

    for name in ["app", "pod"] { expect web.delete(path_of(web, name)).status() == 204 }
    expect register(web, "pod", "root").json_at("isolated") == "false"
  })
}

test "isolation is set only by the host, to true or false, and not for the root" with scenarios {
  with_server(() => {
    operator = log_in()
    web = host_with(operator, "web", plain: ["a"])
    (path, before) = (path_of(web, "a"), snapshot(web, "a"))
    for isolated in [true, false] {
      _ = expect_not_set(web, "root", isolated, 409, "is_root")
      _ = expect_not_set(web, "nobody", isolated, 404, "unknown_namespace")
    }

    for body in ["", `{}`, `{"isolated":null}`, `{"isolated":"true"}`, `{"isolated":1}`] {
      expect web.put("{path}/isolated", body).status() == 400
    }

    for (client, status) in [
      (new_auditor(operator), 403),
      (operator, 403),
      (new_host(operator, "db"), 404),
      (anonymous(), 401),
    ] {
      reply = client.put("{path}/isolated", `{"isolated":true}`)
      expect reply.status() == status
      expect reply.body == client.put("{path}/uid_map", `{"lines":[]}`).body
    }

    expect snapshot(web, "a") == before
  })
}

test "a namespace isn't isolated while a sibling's map of the same kind has one of its ids"
    with scenarios {
  with_server(() => {
    (kind, other_kind) = each(("uid_map", "gid_map"), ("gid_map", "uid_map"))
    web = host_with(log_in(), "web", plain: ["a", "b", "c", "next"])
    for (name, rows, map) in [
      ("a", [(0, 500, 10), (10, 100, 10)][..], kind),
      ("b", [(0, 505, 1), (1, 109, 5)][..], kind),
      ("c", [(0, 0, 1_000)][..], other_kind),
      ("next", [(0, 90, 10), (10, 510, 1)][..], kind),
    ] {
      expect propose(web, name, rows, map).status() == 200
    }

    for name in ["a", "b"] {
      expect expect_not_set(web, name, true, 409, "shared_with_sibling")
        == "its {kind} shares outside id 109 with a sibling's"
      expect_set(web, name, false)
    }

    expect web.delete(path_of(web, "b")).status() == 204
    for name in ["a", "c", "next"] { expect_set(web, name, true) }
  })
}

test "isolation is turned on from the top down, and off from the bottom up" with scenarios {
  with_server(() => {
    web = host_with_pod(log_in(), "web")
    _ = expect_not_set(web, "app", true, 422, "parent_not_isolated")
    expect_set(web, "app", false)
    expect_set(web, "pod", true)
    expect_set(web, "app", true)
    expect register(web, "job", "app", isolated: true).status() == 201

    for name in ["pod", "app"] {
      _ = expect_not_set(web, name, false, 409, "has_isolated_children")
      expect_set(web, name, true)
    }

    for name in ["job", "app", "pod"] { expect_set(web, name, false) }
    expect register(web, "vault", "pod", isolated: true).text_at("error") == "parent_not_isolated"
  })
}

test "an idempotency key doesn't bring back a value that has since changed" with scenarios {
  with_server(() => {
    web = host_with(log_in(), "web", plain: ["a"])
    keyed = web.with_header("idempotency-key", "the-same-key-each-time")
    expect_set(keyed, "a", true)
    expect_set(web, "a", false)
    expect_set(keyed, "a", true)
  })
}

test "isolating a namespace races with a sibling's proposal, and only one succeeds" with scenarios {
  with_server(() => {
    web = host_with(log_in(), "web", plain: ["a", "b"])
    expect propose(web, "a", [(0, 100, 10)]).status() == 200
    (set, proposed) = simulate(only: [], () => {
      tasks.all(() => set_isolated(web, "a", true), () => propose(web, "b", [(0, 105, 1)]))
    })

    expect (set.status(), proposed.status()) is (200, 422) | (409, 200)
    expect web.get(path_of(web, "a")).json_at("isolated") == "{set.status() == 200}"
  })
}

test "lifting a parent's isolation races with isolating a child, and only one succeeds"
    with scenarios {
  with_server(() => {
    web = host_with(log_in(), "web", isolated: ["pod"])
    expect register(web, "app", "pod").status() == 201
    statuses = simulate(
      only: [],
      () => tasks.all(
        () => set_isolated(web, "pod", false).status(),
        () => set_isolated(web, "app", true).status(),
        () => register(web, "vault", "pod", isolated: true).status(),
      ),
    )

    expect statuses is (200, 422, 422) | (409, 200, 201)
  })
}

// ## A model of isolation that goes through the ids one at a time

// A slot is one of the namespaces n0 to n9. Five are under the root, four under n0 and one under
// n1.
const parents: [Int?; 10] = [none, none, none, none, none, 0, 0, 0, 0, 1]

// A map that hasn't been written has no lines.
data Modeled { isolated: Bool, maps: [List<Line>; 2] = [[], []] }
data Model { rows: List<Modeled> }

fn Model.parents_lines(self, slot: Int, kind: Int) -> List<Line> {
  @rows[parents[slot] else return [Line { inside: 0, outside: 0, length: 99 }]].maps[kind]
}

fn ids_of(line: Line) -> List<Int> { List.filled_by(line.length, step => line.outside + step) }

fn Model.parent_allows(self, slot: Int, kind: Int, line: Line) -> Bool {
  @parents_lines(slot, kind).any(outer => {
    ids_of(line).all(id => outer.inside <= id < outer.inside + outer.length)
  })
}

// The siblings whose map of this kind has this outside id, in the order of their names.
fn Model.holders(self, slot: Int, kind: Int, id: Int) -> List<Int> {
  List.filled_by(parents.size, other => Int(other)).filter(other => {
    other != slot
      and parents[other] == parents[slot]
      and @rows[other].maps[kind].any(line => ids_of(line).has(id))
  })
}

fn Model.propose(edit self, host: TestClient, slot: Int, kind: Int, rows: [(Int, Int, Int)]) {
  reply = propose(host, "n{slot}", rows, ["uid_map", "gid_map"][kind])
  lines = lines_of(rows)
  if not @rows[slot].maps[kind].is_empty() {
    stored = @rows[slot].maps[kind].sorted_by(line => line.inside)
    expect reply.status() == if lines.sorted_by(line => line.inside) == stored { 200 } else { 422 }
    return
  }

  ids = lines.flat_map(line => ids_of(line))
  if Set.of(ids).size < ids.size or not lines.all(line => @parent_allows(slot, kind, line)) {
    expect reply.status() == 422 and not reply.contains("sibling")
    return
  }

  for at, line in lines {
    for id in ids_of(line) {
      for other in @holders(slot, kind, id) {
        if @rows[slot].isolated or @rows[other].isolated {
          return expect_shared(reply, at + 1, id, "n{other}")
        }
      }
    }
  }

  expect reply.status() == 200
  @rows[slot].maps[kind] = lines
}

// Returns the reply's lines as JSON, or else its error.
fn Model.allocate(edit self, slot: Int, length: Int, pool_start: Int) -> Text {
  in_pool = List.filled_by(17 - length, i => Line { inside: 0, outside: pool_start + i, length })
  [uids, gids] = copy @rows[slot].maps
  if in_pool.any(line => uids == [line] and gids == [line]) { return json.encode(uids) }
  if not uids.is_empty() or not gids.is_empty() { return "already_written" }
  if [0, 1].any(kind => @parents_lines(slot, kind).is_empty()) { return "parent_has_no_map" }

  for line in in_pool {
    is_free = [0, 1].all(kind => {
      @parent_allows(slot, kind, line) and ids_of(line).all(id => @holders(slot, kind, id) == [])
    })

    if is_free {
      @rows[slot].maps = [[line], [line]]
      return json.encode([line])
    }
  }

  "no_free_range"
}

// The ids that this namespace has, as the root knows them.
fn Model.host_ids(self, slot: Int, kind: Int) -> List<Int> {
  @rows[slot].maps[kind].flat_map(line => ids_of(line)).map(id => {
    outer = @parents_lines(slot, kind).first_where(it => it.inside <= id < it.inside + it.length)
      else panic("the parent has each of its child's ids")
    id - outer.inside + outer.outside
  })
}

fn Model.expect_isolation(self) {
  for slot, row in @rows {
    for other in 0..parents.size {
      is_kin = other == slot or parents[other] == slot or parents[slot] == other
      if is_kin or not row.isolated { continue }
      for kind in 0..2 {
        expect not Set.of(@host_ids(slot, kind)).has_any(Set.of(@host_ids(other, kind)))
      }
    }
  }
}

// Returns whether it's isolated, which it is if that's asked for and its parent allows it.
fn Model.register(self, host: TestClient, slot: Int, isolated: Bool) -> Bool {
  parent = parents[slot].map(above => "n{above}") else "root"
  if isolated {
    is_allowed = parents[slot] is not some(above) or @rows[above].isolated
    expect register(host, "n{slot}", parent, isolated: true).status()
      == if is_allowed { 201 } else { 422 }
    if is_allowed { return true }
  }

  expect register(host, "n{slot}", parent).status() == 201
  false
}

// The value is set unless that would leave the tree as no other requests could have made it.
fn Model.set_isolated(edit self, host: TestClient, slot: Int, isolated: Bool) {
  var after = copy self
  after.rows[slot].isolated = isolated
  reply = set_isolated(host, "n{slot}", isolated)
  for other, row in after.rows {
    if row.isolated and parents[other] is some(above) and not after.rows[above].isolated {
      expect reply.text_at("error")
        == if isolated { "parent_not_isolated" } else { "has_isolated_children" }
      return
    }
  }

  for kind, map in ["uid_map", "gid_map"] {
    for id in @rows[slot].maps[kind].flat_map(line => ids_of(line)).sorted() {
      if isolated and not @holders(slot, kind, id).is_empty() {
        expect reply.text_at("message") == "its {map} shares outside id {id} with a sibling's"
        return
      }
    }
  }

  expect reply.status() == 200 and reply.json_at("isolated") == "{isolated}"
  self = after
}

fn Model.take_random_step(edit self, host: TestClient, edit rng: random.Rng) {
  (slot, first, length) = (rng.below(parents.size), rng.below(10), 1 + rng.below(4))
  name = "n{slot}"
  match rng.below(5) {
    0 => if not parents.has(slot) {
      expect host.delete(path_of(host, name)).status() == 204
      @rows[slot] = Modeled { isolated: @register(host, slot, rng.below(2) == 0) }
    }
    1 => {
      reply = allocate(host, name, length, first, 16)
      answer = if reply.status() == 200 { reply.json_at("lines") } else { reply.text_at("error") }
      expect answer == @allocate(slot, length, first)
    }
    2 => @set_isolated(host, slot, rng.below(2) == 0)
    else => {
      var rows: List<(Int, Int, Int)> = [(0, first, length)]
      if rng.below(2) == 0 { rows.push((length, rng.below(10), 1)) }
      kind = rng.below(2)
      @propose(host, slot, kind, rows)
      if rows.size > 1 { @propose(host, slot, kind, rows.reversed()) }
    }
  }
}

// The steps come from a seed, since generated lists are too short for siblings to meet often.
test "the server agrees with the model, and no isolated id is another's on the host" (seed: u32)
    with scenarios {
  with_server(() => {
    var rng = random.new(seed), model = Model { rows: [] }
    web = host_with(log_in(), "web", plain: ["padding"])

    // Siblings are found in another way when they're a small part of their host.
    for i in 0..40 * rng.below(2) { expect register(web, "pad-{i}", "padding").status() == 201 }
    for slot in 0..parents.size {
      model.rows.push(Modeled { isolated: model.register(web, slot, rng.below(2) == 0) })
    }

    // Mostly, n0 starts with room for its children, in lines that differ between its maps.
    for kind in 0..2 {
      if rng.below(8) == 0 { continue }
      model.propose(web, 0, kind, [(0, 12, 4 + kind), (4 + kind, 30, 8)])
    }

    for _ in 0..125 {
      model.take_random_step(web, edit rng)
      model.expect_isolation()
    }
  })
}

// ## Trees

test "a tree has all of one host's namespaces, and none of another's" with scenarios {
  with_server(() => {
    operator = log_in()
    (web, other) = (host_with_pod(operator, "web"), host_with_pod(operator, "web2"))
    every_id = lines_json([(0, 0, 1 << 32)])
    rows = [
      `{"name":"app","parent":"pod","uid_map":null,"gid_map":null,"isolated":false}`,
      `{"name":"pod","parent":"root","uid_map":[{"inside":0,"outside":100000,"length":1000}],"gid_map":null,"isolated":false}`,
      `{"name":"root","parent":null,"uid_map":ALL,"gid_map":ALL,"isolated":false}`.replace(
        "ALL",
        every_id,
      ),
    ]

    expected = `{"host":"web","namespaces":[` + rows.join(",") + "]}"
    for client in [web, operator, new_auditor(operator)] {
      expect client.get("/hosts/web/tree").body == expected
      expect client.get("/hosts/mail/tree").status() == 404
    }

    expect other.get("/hosts/web/tree").status() == 404
    expect anonymous().get("/hosts/web/tree").status() == 401
  })
}

test "a tree is compressed only for a client that accepts gzip" with scenarios {
  with_server(() => {
    web = host_with_pod(log_in(), "web")
    expect propose(web, "app", single_ids(340)).status() == 200
    plain = web.get("/hosts/web/tree")
    expect plain.int_at("namespaces.0.uid_map.size") == 340
    expect web.with_header("accept-encoding", "gzip;q=0").get("/hosts/web/tree").body == plain.body

    packed = web.with_header("accept-encoding", "gzip").get("/hosts/web/tree")
    expect packed.header("content-encoding") == "gzip"
    expect packed.bytes().size < plain.body.size / 4
    expect gzip.decompress(packed.bytes(), 1 << 20) == plain.bytes()
  })
}

// The added namespaces come first in the document, and fill the buffers several times over.
fn host_with_large_tree(operator: TestClient, name: Str) -> TestClient {
  host = host_with_pod(operator, name)
  long_map = List.filled_by(340, i => (1_000 + i, 1_000 + i, 1))
  for i in 0..20 {
    expect register(host, "a{i}", "root").status() == 201
    for kind in ["uid_map", "gid_map"] {
      expect propose(host, "a{i}", long_map, kind).status() == 200
    }
  }

  host
}

// Asks for `path` on the connection with this name, and reads nothing yet. So the server has to
// stop partway, once 64 KB is unread.
fn begin_download(client: TestClient, connection: Str, path: Str = "/hosts/web/tree") {
  headers = client.headers.map(((name, value)) => "{name}: {value}\r\n").join("")
  request = "GET {path} HTTP/1.1\r\nhost: localhost\r\nconnection: close\r\n"
  expect write_bytes_until(connection, "{request}{headers}\r\n", 0s, _ => true).body == ""
  wait(1s)
}

// Reads the response, and returns its body.
fn finish_download(connection: Str) -> Text {
  response = write_bytes_until(connection, "", 30s, reply => reply.is_closed()).body
  expect response.starts_with("HTTP/1.1 200 ") and response.ends_with("\r\n0\r\n\r\n")

  // JSON has no line breaks here, so the lines are a chunk's size and its text by turns.
  chunks = response.cut_text("\r\n\r\n").1 else panic("the response has no body")
  var body = ""
  for at, line in chunks.lines() {
    if at % 2 == 1 { body.add(line) }
  }

  body
}

test "a tree that changes during a slow download is sent as it was at the start" with scenarios {
  with_server(() => {
    web = host_with_large_tree(log_in(), "web")
    before = web.get("/hosts/web/tree").body
    begin_download(web, "slow")

    // The changes are on both sides of the point that has been reached, and don't wait for it.
    expect web.delete(path_of(web, "a0")).status() == 204
    expect web.delete(path_of(web, "app")).status() == 204
    expect propose(web, "pod", [(0, 7, 1)], "gid_map").status() == 200
    expect register(web, "a00", "pod").status() == 201
    expect register(web, "worker", "a00").status() == 201
    wait(40s)
    expect finish_download("slow") == before

    after = web.get("/hosts/web/tree")
    expect after.text_at("namespaces.0.name") == "a00"
    expect after.text_at("namespaces.22.name") == "worker"
  })
}

test "a download breaks off once its key has been revoked" with scenarios {
  with_server(() => {
    operator = log_in()
    web = host_with_large_tree(operator, "web")
    begin_download(web, "slow")
    revoke_first_key(operator, web)
    wait(40s)
    expect write_bytes_until("slow", "", 30s, reply => reply.is_closed()).end is :truncated
  })
}

test "a host's keys share four downloads at once, and a fifth waits its turn" with scenarios {
  with_server(() => {
    operator = log_in()
    web = host_with_large_tree(operator, "web")
    spare = holder_of(make_key(operator, "/hosts/web/keys", "spare"))
    tree = web.get("/hosts/web/tree").body
    for i in 0..4 { begin_download(web, "slow-{i}") }

    refused = spare.get("/hosts/web/tree")
    expect refused.status() == 429 and refused.text_at("error") == "too_many_downloads"
    expect new_auditor(operator).get("/hosts/web/tree").body == tree

    begin_download(spare, "fifth")
    expect finish_download("slow-3") == tree
    expect finish_download("fifth") == tree

    // The three that are never read are dropped in the end.
    wait(2m)
    for i in 4..8 { begin_download(web, "slow-{i}") }
    expect finish_download("slow-7") == tree
  })
}

test "an auditor's downloads of one tree don't hold up another tree or auditor" with scenarios {
  with_server(() => {
    operator = log_in()
    _ = (host_with_large_tree(operator, "web"), new_host(operator, "db"))
    (auditor, other) = (new_auditor(operator), new_auditor(operator))
    for i in 0..4 { begin_download(auditor, "slow-{i}") }

    expect auditor.get("/hosts/web/tree").status() == 429
    expect other.get("/hosts/web/tree").status() == 200
    expect tasks.map_index(12, _ => auditor.get("/hosts/db/tree").status()) == List.filled(12, 200)
  })
}

test "a key that's revoked while it waits for a download gets none of it" with scenarios {
  with_server(() => {
    operator = log_in()
    web = host_with_large_tree(operator, "web")
    spare = holder_of(make_key(operator, "/hosts/web/keys", "spare"))
    for i in 0..4 { begin_download(spare, "slow-{i}") }
    (waiting, _) = tasks.all(
      () => web.get("/hosts/web/tree"),
      () => {
        wait(2s)
        revoke_first_key(operator, web)
        _ = finish_download("slow-0")
      },
    )

    expect waiting.status() == 401
  })
}

// ## Slow readers of histories

const big_history = "/hosts/web/namespaces/big/rejections"

// Adds "big", whose history fills the buffers several times over.
fn add_big_history(host: TestClient) {
  expect register(host, "big", "root").status() == 201
  for _ in 0..6 {
    expect propose(host, "big", List.filled(1_820, (0, 0, 1))).json_at("recorded") == "true"
  }
}

fn expect_too_many_downloads(reply: Reply) {
  expect reply.status() == 429 and reply.text_at("error") == "too_many_downloads"
}

test "a host's keys share four histories at once, and nothing else waits for them" with scenarios {
  with_server(() => {
    operator = log_in()
    web = host_with_pod(operator, "web")
    spare = holder_of(make_key(operator, "/hosts/web/keys", "spare"))
    add_big_history(web)
    history = web.get(big_history).body
    for i in 0..4 { begin_download(web, "slow-{i}", big_history) }

    for path in [big_history, "/hosts/web/namespaces/pod/rejections"] {
      began = checkpoint().at
      expect_too_many_downloads(spare.get(path))
      expect 10_000 <= checkpoint().at - began < 10_500
    }

    expect web.get("/hosts/web/tree").status() == 200
    expect propose(web, "big", [(0, 0, 1)]).status() == 200
    expect new_auditor(operator).get(big_history).body == history
    expect new_host(operator, "db").get(big_history).status() == 404

    // They're never read, so they're dropped in the end.
    wait(2m)
    expect web.get(big_history).body == history
  })
}

// This finds each route by itself. The claims in main.stet can't see a reply that's made in a slot
// and sent after it.
test "no route sends a caller a fifth large reply while four are unread" with scenarios {
  with_server(() => {
    operator = log_in()
    web = host_with_large_tree(operator, "web")
    add_big_history(web)
    for kind in ["uid_map", "gid_map"] {
      expect propose(web, "big", single_ids(340), kind).status() == 200
    }

    // Both clients of a pair count as one caller.
    spare = holder_of(make_key(operator, "/hosts/web/keys", "spare"))
    (auditor, bystander) = (new_auditor(operator), new_auditor(operator))
    (first, second) = [(web, spare), (auditor, auditor), (operator, log_in())][each(0..3)]

    var large_routes = 0
    for (method, pattern) in served_routes() {
      path = pattern.replace(":host", "web").replace(":name", "big")
      if method != "GET" or first.get(path).body.size <= 65_536 { continue }
      for i in 0..4 {
        expect second.get(path).status() == 200
        begin_download(first, "{path}-{i}", path)
      }

      expect_too_many_downloads(second.get(path))
      expect bystander.get(path).status() == 200
      large_routes += 1
    }

    expect large_routes == 2
  })
}

test "a slow history is sent as it was at the start, and a fifth waits its turn" with scenarios {
  with_server(() => {
    operator = log_in()
    (web, _) = (new_host(operator, "web"), new_host(operator, "db"))
    auditor = new_auditor(operator)
    add_big_history(web)
    before = web.get(big_history).body
    for i in 0..5 { begin_download(auditor, "slow-{i}", big_history) }

    expect auditor.get("/hosts/db/namespaces/root/rejections").body == `{"rejections":[]}`
    expect finish_download("slow-0") == before
    expect finish_download("slow-4") == before
    expect web.delete(path_of(web, "big")).status() == 204
    expect finish_download("slow-1") == before
  })
}

test "a revoked key's history breaks off, and one that's waiting isn't sent" with scenarios {
  with_server(() => {
    operator = log_in()
    web = new_host(operator, "web")
    add_big_history(web)
    for i in 0..5 { begin_download(web, "slow-{i}", big_history) }

    revoke_first_key(operator, web)
    _ = finish_download("slow-0")
    waiting = write_bytes_until("slow-4", "", 30s, reply => reply.is_closed())
    expect waiting.body.starts_with("HTTP/1.1 401 ")
    wait(40s)
    expect write_bytes_until("slow-1", "", 30s, reply => reply.is_closed()).end is :truncated
  })
}

test "thirty-two histories that are read promptly all get their turn" with scenarios {
  with_server(() => {
    web = host_with_pod(log_in(), "web")
    expect propose(web, "app", []).status() == 422
    replies = tasks.map_index(32, _ => web.get("{path_of(web, "app")}/rejections"))
    expect replies.all(reply => reply.status() == 200 and reply.int_at("rejections.size") == 1)
  })
}

// ## Failures, and searches of every route

test "whatever fails, an allocation stores both maps or neither, and a retry works" with scenarios {
  with_server(() => {
    web = host_with(log_in(), "web", isolated: ["a"])
    reply = simulate(() => allocate(web, "a", 10, 100, 50))
    power_loss()
    start([])

    stored = web.get(path_of(web, "a"))
    expect stored.json_at("uid_map") == stored.json_at("gid_map")
    expect stored.json_at("uid_map") == lines_json([(0, 100, 10)])
      or (stored.json_at("uid_map") == "null" and reply.end is not :status(200))
    expect_range(web, "a", 10, (100, 50), 100)
  })
}

test "whatever fails, isolation that was set is kept, and judges later proposals" with scenarios {
  with_server(() => {
    isolated = each(true, false)
    web = host_with(log_in(), "web", plain: ["a", "b"])
    expect propose(web, "a", [(0, 100, 10)]).status() == 200
    expect_set(web, "a", not isolated)

    // The repeat changes nothing, but its 200 promises as much as the first one's.
    replies = simulate(() => List.filled_by(2, _ => set_isolated(web, "a", isolated)))
    power_loss()
    start([])

    stored = web.get(path_of(web, "a"))
    expect stored.json_at("uid_map") == lines_json([(0, 100, 10)])
    expect stored.json_at("isolated") == "{isolated}"
      or replies.all(reply => reply.end is not :status(200))
    expect_set(web, "a", isolated)
    expect propose(web, "b", [(0, 100, 1)]).status() == if isolated { 422 } else { 200 }
  })
}

// A customer is a host. The tests below find each route by themselves.
fn set_up_customer(name: Str) -> Customer {
  operator = log_in()
  host = host_with_pod(operator, name)
  expect propose(host, "pod", [(0, 200_000, 10)], "gid_map").status() == 200
  expect register(host, "{name}-job", "pod").status() == 201
  expect propose(host, "{name}-job", [(0, 5, 10)], "gid_map").status() == 422
  expect register(host, "vault", "root", isolated: true).status() == 201
  expect allocate(host, "vault", 10, 0, 100).status() == 200
  expect set_isolated(host, "pod", true).status() == 200
  spare = make_key(operator, "/hosts/{name}/keys", "{name}-spare")
  revoke_spare = operator.new_request("DELETE", "/hosts/{name}/keys/{spare.text_at("id")}", "")
  auditor = new_auditor(operator)
  Customer {
    people: [host],
    staff: [operator, auditor],
    staff_only: ["/hosts", "/hosts/:host/keys/*", "/auditor-keys/*", "/logout", "/password"],
    refused: [(auditor, "POST PUT DELETE /* except /login")],
    leavers: [(holder_of(spare), revoke_spare)],
  }
}

test "each route keeps hosts apart" with scenarios {
  set_time_limit(5m)
  access_test.run(with_server, set_up_customer)
}

// This fails if a generated request breaks a rule in state.stet, causes a panic or gets a 500.
test "no sequence of requests breaks a rule" (seed: request_search.Seed) with scenarios {
  request_search.run(with_server, seed, set_up_customer)
}

// This runs in two worlds, and fails if an outsider is sent anything different in them.
test "no other host can tell that a namespace was registered" with scenarios {
  two_worlds.run(with_server, worlds => {
    (web, db) = (set_up_customer("web").people[0], set_up_customer("db").people[0])
    _ = worlds.secretly(owner: web, outsiders: [db, anonymous()], () => register(web, "new", "pod"))
  })
}

test "no other host can tell what a host proposed, isolated or removed" with scenarios {
  set_time_limit(5m)
  secret = each("accepted", "rejected", "allocated", "isolated", "removed")
  two_worlds.run(with_server, worlds => {
    (web, db) = (set_up_customer("web").people[0], set_up_customer("db").people[0])
    _ = worlds.secretly(owner: web, outsiders: [db, anonymous()], () => match secret {
      "accepted" => propose(web, "app", [(0, 0, 1)])
      "rejected" => propose(web, "app", [(0, 0, 0)])
      "allocated" => allocate(web, "app", 1, 0, 10)
      "isolated" => set_isolated(web, "app", true)
      else => web.delete(path_of(web, "web-job"))
    })

    // The writes that are made up after the scene don't reach all of these refusals.
    expect register(db, "new", "web-job").text_at("error") == "unknown_parent"
    expect register(db, "app", "pod").text_at("error") == "namespace_exists"
    expect propose(db, "app", [(0, 0, 0)]).text_at("error") == "no_length"
    expect allocate(db, "app", 1, 0, 10).int_at("lines.0.outside") == 0
    expect set_isolated(db, "pod", false).status() == 200
    expect set_isolated(db, "app", true).text_at("error") == "parent_not_isolated"
    expect db.delete(path_of(db, "pod")).text_at("error") == "has_children"
    expect db.delete(path_of(db, "root")).text_at("error") == "is_root"
    expect db.delete(path_of(db, "web-job")).text_at("error") == "unknown_namespace"
  })
}

test "a host can't tell which other hosts there are" with scenarios {
  two_worlds.run(with_server, worlds => {
    (operator, db) = (log_in(), set_up_customer("db").people[0])
    _ = worlds.secretly(
      owner: operator,
      outsiders: [db, anonymous()],
      () => add_host(operator, "web"),
    )
  })
}
