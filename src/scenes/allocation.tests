// Allocating a range.
import tasks
import server/scenarios { TestClient, anonymous, kill, power_loss, start }
import ./helpers {
  allocate, expect_range, host_with, lines_json, log_in, new_auditor, new_host, path_of, propose,
  register, set_isolated, with_server,
}

// Expects a 409, and that nothing is stored or recorded.
fn expect_no_range(host: TestClient, name: Str, length: Int, pool: (Int, Int), code: Str) {
  paths = [path_of(host, name), "{path_of(host, name)}/rejections"]
  before = paths.map(path => host.get(path).body)
  reply = allocate(host, name, length, pool.0, pool.1)
  expect reply.status() == 409 and reply.text_at("error") == code
  expect paths.map(path => host.get(path).body) == before
}

test "a pool is given out from its start, and a removal frees a range" with scenarios {
  with_server(() => {
    web = host_with(log_in(), "web", isolated: ["p1", "p2", "p3", "p4"])
    pool = (100_000, 196_608)
    for (name, first) in [("p1", 100_000), ("p2", 165_536), ("p3", 231_072)] {
      expect_range(web, name, 65_536, pool, first)
    }

    expect_no_range(web, "p4", 65_536, pool, "no_free_range")
    expect_range(web, "p2", 65_536, pool, 165_536)
    kill()
    start([])
    expect_range(web, "p2", 65_536, pool, 165_536)
    expect propose(web, "p2", [(0, 165_536, 65_536)]).status() == 200
    expect_no_range(web, "p2", 1_000, pool, "already_written")

    expect web.delete(path_of(web, "p2")).status() == 204
    expect_range(web, "p4", 65_536, pool, 165_536)
  })
}

test "a range avoids both maps of every sibling, and needs both of the parent's" with scenarios {
  with_server(() => {
    web = host_with(log_in(), "web", plain: ["u", "g", "n1", "n2"])
    expect propose(web, "u", [(0, 100, 10)]).status() == 200
    expect propose(web, "g", [(0, 115, 10)], "gid_map").status() == 200
    expect_range(web, "n1", 10, (100, 100), 125)
    expect_range(web, "n2", 5, (100, 100), 110)

    for name in ["u", "g"] {
      expect_no_range(web, name, 10, (100, 100), "already_written")
      expect register(web, "{name}-child", name).status() == 201
      expect_no_range(web, "{name}-child", 1, (0, 10), "parent_has_no_map")
    }

    expect propose(web, "u-child", [(0, 0, 1)]).status() == 200
    expect_no_range(web, "u-child", 1, (0, 10), "already_written")
  })
}

test "a range isn't reserved for a namespace that isn't isolated" with scenarios {
  with_server(() => {
    web = host_with(log_in(), "web", plain: ["a", "b"])
    pool = (100_000, 1_000_000)
    expect_range(web, "a", 65_536, pool, 100_000)
    expect propose(web, "b", [(0, 100_000, 65_536)]).status() == 200
    expect_range(web, "a", 65_536, pool, 100_000)
    for name in ["a", "b"] {
      reply = set_isolated(web, name, true)
      expect reply.status() == 409 and reply.text_at("error") == "shared_with_sibling"
    }
  })
}

test "a range lies within one line of each of the parent's maps" with scenarios {
  with_server(() => {
    web = host_with(log_in(), "web", plain: ["alice"])
    expect propose(web, "alice", [(0, 1_000, 1), (1, 100_000, 65_536)]).status() == 200
    expect propose(web, "alice", [(0, 2_000, 500), (500, 200_000, 65_037)], "gid_map").status()
      == 200
    for (name, length, first) in [("c1", 1_000, 500), ("c2", 499, 1)] {
      expect register(web, name, "alice").status() == 201
      expect_range(web, name, length, (0, 65_537), first)
    }
  })
}

test "a pool may end at 2^32, but its last id isn't given out" with scenarios {
  with_server(() => {
    web = host_with(log_in(), "web", plain: ["a", "b"])
    expect_no_range(web, "a", 10, (4_294_967_286, 10), "no_free_range")
    expect_range(web, "a", 9, (4_294_967_286, 10), 4_294_967_286)
    for length in [11, Int.max_value()] {
      expect_no_range(web, "b", length, (0, 10), "no_free_range")
    }

    huge = Int.max_value()
    bad_numbers = [(10, 4_294_967_286, 11), (0, 0, 10), (1, 0, 0), (1, -1, 10), (1, huge, huge)]
    for name in ["a", "b", "nobody"] {
      for (length, first, size) in bad_numbers {
        expect allocate(web, name, length, first, size).status() == 400
      }
    }

    for body in [
      `{"pool_start":0,"pool_length":9}`,
      `{"length":1,"pool_length":9}`,
      `{"length":1,"pool_start":0}`,
    ] {
      expect web.post("{path_of(web, "b")}/allocation", body).status() == 400
    }

    expect allocate(web, "nobody", 1, 0, 10).text_at("error") == "unknown_namespace"
  })
}

test "only the same single line in both maps is given again, however it got there" with scenarios {
  with_server(() => {
    web = host_with(log_in(), "web", plain: ["same", "apart", "shifted", "two"])
    for (name, uids, gids) in [
      ("same", [(0, 50, 10)][..], [(0, 50, 10)][..]),
      ("apart", [(0, 50, 10)][..], [(0, 60, 10)][..]),
      ("shifted", [(1, 50, 10)][..], [(1, 50, 10)][..]),
      ("two", [(0, 50, 10), (10, 60, 1)][..], [(0, 50, 10), (10, 60, 1)][..]),
    ] {
      expect propose(web, name, uids).status() == 200
      expect propose(web, name, gids, "gid_map").status() == 200
      if name != "same" { expect_no_range(web, name, 10, (0, 100), "already_written") }
    }

    for pool in [(0, 100), (50, 10)] { expect_range(web, "same", 10, pool, 50) }
    for pool in [(51, 100), (0, 59)] { expect_no_range(web, "same", 10, pool, "already_written") }
    expect_range(web, "root", 1 << 32, (0, 1 << 32), 0)
    expect_no_range(web, "root", 10, (0, 100), "already_written")
  })
}

test "an idempotency key doesn't bring back a range that's now another's" with scenarios {
  with_server(() => {
    web = host_with(log_in(), "web", isolated: ["a", "b"])
    keyed = web.with_header("idempotency-key", "the-same-key-each-time")
    expect_range(keyed, "a", 10, (0, 100), 0)
    expect web.delete(path_of(web, "a")).status() == 204
    expect_range(web, "b", 10, (0, 100), 0)
    expect register(web, "a", "root", isolated: true).status() == 201
    expect_range(keyed, "a", 10, (0, 100), 10)
  })
}

test "anyone but the host is refused an allocation as they are a proposal" with scenarios {
  with_server(() => {
    operator = log_in()
    web = host_with(operator, "web", plain: ["a"])
    path = path_of(web, "a")
    for (client, status) in [
      (new_auditor(operator), 403),
      (operator, 403),
      (new_host(operator, "db"), 404),
      (anonymous(), 401),
    ] {
      proposed = client.put("{path}/uid_map", `{"lines":[]}`)
      for length in [1, 0] {
        body = "\{\"length\":{length},\"pool_start\":0,\"pool_length\":9}"
        reply = client.post("{path}/allocation", body)
        expect reply.status() == status and reply.body == proposed.body
      }
    }

    expect web.get(path).json_at("uid_map") == "null"
  })
}

test "fifty allocations at once fill a pool of forty ranges" with scenarios {
  with_server(() => {
    web = new_host(log_in(), "web")
    for i in 0..50 {
      expect register(web, "n{i}", "root", isolated: true).status() == 201
    }

    replies = tasks.map_index(50, i => allocate(web, "n{i}", 65_536, 100_000, 2_621_440))
    starts = replies.filter(it => it.status() == 200).map(it => it.int_at("lines.0.outside"))
    expect starts.sorted() == List.filled_by(40, i => 100_000 + 65_536 * i)
    expect replies.count(it => it.status() == 409 and it.text_at("error") == "no_free_range") == 10
  })
}

test "allocations and a proposal that race get different ids, in any order" with scenarios {
  with_server(() => {
    web = host_with(log_in(), "web", plain: ["n2"], isolated: ["n0", "n1"])
    replies = simulate(only: [], () => tasks.map_index(3, i => {
      if i < 2 { allocate(web, "n{i}", 10, 0, 100) } else { propose(web, "n2", [(0, 5, 1)]) }
    }))

    starts = replies[..2].map(reply => reply.int_at("lines.0.outside")).sorted()
    expect starts == if replies[2].status() == 200 { [6, 16] } else { [0, 10] }
  })
}

test "whatever fails, an allocation stores both maps or neither, and a retry works" with scenarios {
  with_server(() => {
    web = host_with(log_in(), "web", isolated: ["a"])
    reply = simulate(() => allocate(web, "a", 10, 100, 50))
    power_loss()
    start([])

    stored = web.get(path_of(web, "a"))
    expect stored.json_at("uid_map") == stored.json_at("gid_map")
    expect stored.json_at("uid_map") == lines_json([(0, 100, 10)])
      or (stored.json_at("uid_map") == "null" and reply.end is not :status(200))
    expect_range(web, "a", 10, (100, 50), 100)
  })
}
