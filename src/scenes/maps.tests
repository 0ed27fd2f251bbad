// Proposing maps, and the verdicts that they get.
import tasks
import server/scenarios { Reply, kill, power_loss, start }
import ../sample_maps { single_ids }
import ./helpers {
  expect_rejection, expect_shared, host_with, host_with_pod, lines_json, log_in, new_host, path_of,
  propose, register, snapshot, with_server,
}

fn expect_span(reply: Reply, line: Int, id: Int) {
  message = "line {line}: its outside range crosses into another line of the parent's at id {id}"
  expect_rejection(reply, "spans_parent_lines", message, ",\"line\":{line},\"id\":{id}")
}

fn expect_too_long(reply: Reply, line: Int) {
  message = "line {line}: it takes the map's text past 4095 bytes"
  expect_rejection(reply, "text_too_long", message, ",\"line\":{line}")
}

fn expect_no_room(reply: Reply) {
  expect reply.status() == 409 and reply.text_at("error") == "too_many_long_maps"
  expect not reply.contains("verdict") and not reply.contains("recorded")
}

// ## Verdicts

test "a grandchild is judged against the map that was stored, even after a crash" with scenarios {
  with_server(() => {
    web = host_with_pod(log_in(), "web")
    expect propose(web, "app", [(7, 990, 10)]).body == `{"verdict":"accepted"}`
    kill()
    start([])

    expect web.get(path_of(web, "app")).json_at("uid_map") == lines_json([(7, 990, 10)])
    expect register(web, "job", "app").status() == 201
    expect propose(web, "job", [(0, 990, 1)]).text_at("error") == "not_in_parent"
    expect propose(web, "job", [(0, 7, 10)]).status() == 200
  })
}

// No two numbers in a reply are the same, so that a message can't give one in place of another.
test "each reason for blaming a line is given in the right words, and no map is stored"
    with scenarios {
  with_server(() => {
    web = host_with_pod(log_in(), "web")
    cases = [
      ((50, 60, 0), "no_length", "its length has to be at least 1", ""),
      ((-1, 60, 1), "inside_negative", "its inside start is negative", ""),
      ((50, -1, 1), "outside_negative", "its outside start is negative", ""),
      ((1 << 32, 60, 1), "inside_overflow", "its inside start plus its length passes 2^32", ""),
      ((50, 1 << 32, 1), "outside_overflow", "its outside start plus its length passes 2^32", ""),
      ((11, 60, 1), "inside_overlap", "its inside range overlaps line 2's", `,"other_line":2`),
      ((50, 22, 1), "outside_overlap", "its outside range overlaps line 3's", `,"other_line":3`),
      ((50, 990, 30), "not_in_parent", "the parent doesn't map outside id 1000", `,"id":1000`),
      ((50, 999, 2), "not_in_parent", "the parent doesn't map outside id 1000", `,"id":1000`),
    ]

    for (row, code, reason, more) in cases {
      rows = [(10, 20, 1), (11, 21, 1), (12, 22, 1), (13, 23, 1), row, (14, 24, 1)]
      for count in [5, 6] {
        reply = propose(web, "app", rows[..count])
        expect_rejection(reply, code, "line 5: {reason}", `,"line":5` + more)
      }
    }

    expect web.get(path_of(web, "app")).json_at("uid_map") == "null"
  })
}

test "each reason for rejecting a whole map is given in the right words" with scenarios {
  with_server(() => {
    web = host_with_pod(log_in(), "web")
    rewrite = propose(web, "pod", [])
    expect_rejection(rewrite, "already_written", "a different map was already accepted")

    early = propose(web, "app", [], "gid_map")
    expect_rejection(early, "parent_has_no_map", "the parent has no accepted map of this kind")

    expect_rejection(propose(web, "app", []), "no_lines", "a map needs a line")

    long = propose(web, "app", List.filled(400, (0, 0, 0)))
    expect_rejection(long, "too_many_lines", "line 341: a map has at most 340 lines", `,"line":341`)
  })
}

test "a map has 1 to 340 lines" with scenarios {
  with_server(() => {
    web = host_with_pod(log_in(), "web")
    rows = single_ids(341)
    expect propose(web, "app", rows[..0]).text_at("error") == "no_lines"
    too_many = propose(web, "app", rows)
    expect too_many.text_at("error") == "too_many_lines" and too_many.int_at("line") == 341
    expect propose(web, "app", rows[..340]).status() == 200
  })
}

test "a body that can't be read gets no verdict, and nothing is stored" with scenarios {
  with_server(() => {
    web = host_with_pod(log_in(), "web")
    path = path_of(web, "app")
    bad_lines = [
      `{"inside":0,"outside":0}`,
      `{"inside":0,"length":1}`,
      `{"outside":0,"length":1}`,
      `{"inside":0,"outside":null,"length":1}`,
      `{"inside":0,"outside":0,"length":1.5}`,
      `{"inside":0,"outside":0,"length":18446744073709551617}`,  // 1, if it wrapped at 2^64
      `{"inside":0,"outside":5000,"outside":0,"length":1}`,      // A host might write either.
      `{"inside":0,"outside":0,"length":1,"count":5000}`,
    ]

    for body in bad_lines.map(line => "\{\"lines\":[{line}]}") + ["", "\{}", `{"lines":null}`] {
      expect web.put("{path}/uid_map", body).status() == 400
    }

    expect web.get(path).json_at("uid_map") == "null"
    expect web.get("{path}/rejections").int_at("rejections.size") == 0
  })
}

test "a map is judged against its own parent's, however deep the tree" with scenarios {
  with_server(() => {
    web = new_host(log_in(), "web")

    // Linux stops at 32 levels. Each one here has an id fewer than its parent.
    for depth in 1..=40 {
      name = "level-{depth}"
      expect register(web, name, if depth == 1 { "root" } else { "level-{depth - 1}" }).status()
        == 201
      length = 4_294_967_295 - depth
      if depth > 1 {
        expect propose(web, name, [(0, 2, length)]).int_at("id") == length + 1
      }

      expect propose(web, name, [(0, 1, length)]).status() == 200
    }
  })
}

test "uids and gids are judged apart" with scenarios {
  with_server(() => {
    web = host_with_pod(log_in(), "web")
    expect propose(web, "app", [(0, 0, 1)], "gid_map").text_at("error") == "parent_has_no_map"
    expect propose(web, "pod", [(2_000, 100_000, 10)], "gid_map").status() == 200
    expect propose(web, "app", [(0, 0, 1)], "gid_map").text_at("error") == "not_in_parent"
    expect propose(web, "app", [(0, 2_000, 1)], "gid_map").status() == 200

    app = web.get(path_of(web, "app"))
    expect app.json_at("gid_map") == lines_json([(0, 2_000, 1)])
    expect app.json_at("uid_map") == "null"
  })
}

test "an accepted map can be sent again, but not replaced" with scenarios {
  with_server(() => {
    web = host_with_pod(log_in(), "web")
    expect propose(web, "pod", [(0, 100_000, 1_000)]).status() == 200
    for name in ["pod", "root"] {
      expect propose(web, name, [(0, 100_000, 10)]).text_at("error") == "already_written"
    }

    expect propose(web, "nobody", [(0, 0, 1)]).text_at("error") == "unknown_namespace"
  })
}

test "the same lines in another order are the same map, and the stored order stays" with scenarios {
  with_server(() => {
    web = host_with(log_in(), "web", plain: ["pod"])
    own = (0, 1_000, 1)
    rest = (1, 100_000, 65_536)
    expect propose(web, "pod", [own, rest]).status() == 200
    before = snapshot(web, "pod")
    reply = propose(web, "pod", [rest, own])
    expect reply.status() == 200 and reply.body == `{"verdict":"accepted"}`
    expect snapshot(web, "pod") == before
    kill()
    start([])
    expect snapshot(web, "pod") == before

    others: List<List<(Int, Int, Int)>> = [
      [own],
      [own, own],
      [rest, own, own],
      [own, (1, 100_000, 1), (2, 100_001, 65_535)],
    ]
    for rows in others {
      rejected = propose(web, "pod", rows)
      expect_rejection(rejected, "already_written", "a different map was already accepted")
    }

    expect web.get("{path_of(web, "pod")}/rejections").int_at("rejections.size") == 4
    expect propose(web, "pod", [rest, own], "gid_map").status() == 200
    pod = web.get(path_of(web, "pod"))
    expect pod.json_at("uid_map") == lines_json([own, rest])
    expect pod.json_at("gid_map") == lines_json([rest, own])
  })
}

test "when several maps are proposed at once, only the stored one is accepted" with scenarios {
  with_server(() => {
    web = host_with_pod(log_in(), "web")
    replies = simulate(only: [], () => tasks.map_index(3, i => propose(web, "app", [(0, i, 1)])))
    stored = web.get(path_of(web, "app")).int_at("uid_map.0.outside")
    for i, reply in replies {
      expect reply.status() == if i == stored { 200 } else { 422 }
    }
  })
}

// This runs many times, each with a different crash, power loss, full disk or failed sync.
test "whatever fails, a verdict that was given is kept, and a retry works" with scenarios {
  with_server(() => {
    web = host_with_pod(log_in(), "web")
    (accepted, rejected) = simulate(() => {
      (propose(web, "app", [(0, 0, 10)]), propose(web, "app", [(0, 0, 10)], "gid_map"))
    })

    // A call that was cut off has no status, so these match on how it ended.
    stored = web.get(path_of(web, "app")).json_at("uid_map")
    expect stored == lines_json([(0, 0, 10)])
      or (stored == "null" and accepted.end is not :status(200))
    expect rejected.end is not :status(200)
    if rejected.end is :status(422) {
      expect web.get("{path_of(web, "app")}/rejections").int_at("rejections.size") == 1
    }

    expect propose(web, "app", [(0, 0, 10)]).status() == 200
    power_loss()
    start([])
    expect web.get(path_of(web, "app")).json_at("uid_map") == lines_json([(0, 0, 10)])
  })
}

// ## Maps that Linux refuses

test "a range that spans two lines of a rootless parent has to be split" with scenarios {
  with_server(() => {
    web = new_host(log_in(), "web")
    expect register(web, "pod", "root").status() == 201
    expect register(web, "app", "pod").status() == 201
    for at, kind in ["uid_map", "gid_map"] {
      expect propose(web, "pod", [(0, 1_000, 1), (1, 100_000, 65_536)], kind).status() == 200
      expect_span(propose(web, "app", [(0, 0, 65_536)], kind), line: 1, id: 1)

      history = web.get("{path_of(web, "app")}/rejections")
      expect history.text_at("rejections.{at}.map") == kind
      expect history.text_at("rejections.{at}.error") == "spans_parent_lines"
      expect history.int_at("rejections.{at}.line") == 1
      expect history.int_at("rejections.{at}.id") == 1

      expect propose(web, "app", [(0, 0, 1), (1, 1, 65_535)], kind).status() == 200
    }
  })
}

test "a range can't span the parent's lines, even if they adjoin on both sides" with scenarios {
  with_server(() => {
    web = new_host(log_in(), "web")
    expect register(web, "pod", "root").status() == 201
    expect propose(web, "pod", [(10, 100_010, 10), (0, 100_000, 10)]).status() == 200
    expect register(web, "app", "pod").status() == 201

    expect_span(propose(web, "app", [(0, 0, 2), (2, 5, 10)]), line: 2, id: 10)
    expect_span(propose(web, "app", [(0, 5, 10), (0, 0, 1)]), line: 1, id: 10)
    expect_rejection(
      propose(web, "app", [(0, 5, 20)]),
      "not_in_parent",
      "line 1: the parent doesn't map outside id 20",
      `,"line":1,"id":20`,
    )

    expect propose(web, "app", [(0, 10, 10)]).status() == 200
  })
}

test "no range may include id 4294967295, though the root has it" with scenarios {
  with_server(() => {
    web = new_host(log_in(), "web")
    expect register(web, "pod", "root").status() == 201
    cases = [
      ((4_294_967_295, 0, 1), "inside"),
      ((0, 0, 4_294_967_296), "inside"),
      ((0, 4_294_967_295, 1), "outside"),
    ]

    for (row, side) in cases {
      message = "line 1: its {side} range includes the reserved id 4294967295"
      expect_rejection(propose(web, "pod", [row]), "{side}_reserved", message, `,"line":1`)
    }

    expect propose(web, "pod", [(0, 1, 4_294_967_296)]).text_at("error") == "outside_overflow"
    expect propose(web, "pod", [(0, 0, 4_294_967_295)]).status() == 200
    expect propose(web, "root", [(0, 0, 4_294_967_296)]).status() == 200
  })
}

test "a map takes at most 4,095 bytes as text" with scenarios {
  with_server(() => {
    web = new_host(log_in(), "web")
    expect register(web, "pod", "root").status() == 201
    rows = single_ids(341, outside: 100_000)
    expect_too_long(propose(web, "pod", rows[..324]), line: 324)
    expect_too_long(propose(web, "pod", rows[..340]), line: 324)
    expect propose(web, "pod", rows).text_at("error") == "too_many_lines"

    // These take 4,096, 4,095 and 3,180 bytes.
    expect_too_long(propose(web, "pod", rows[..322] + [(322, 100_322, 10_000_000)]), line: 323)
    expect propose(web, "pod", rows[..322] + [(322, 100_322, 1_000_000)]).status() == 200
    expect propose(web, "pod", single_ids(340), "gid_map").status() == 200
  })
}

// ## Long maps

test "a host holds 2,000 maps of over ten lines, and a removal makes room" with scenarios {
  set_time_limit(5m)
  with_server(() => {
    operator = log_in()
    (web, db) = (new_host(operator, "web"), new_host(operator, "db"))
    (long, kinds) = (single_ids(11), ["uid_map", "gid_map"])
    for i in 0..1_000 {
      expect register(web, "n{i}", "root").status() == 201
      for kind in kinds { expect propose(web, "n{i}", long, kind).status() == 200 }
    }

    expect register(web, "extra", "root").status() == 201
    for kind in kinds { expect_no_room(propose(web, "extra", long, kind)) }
    kill()
    start([])
    for kind in kinds {
      expect_no_room(propose(web, "extra", long, kind))
      expect web.get(path_of(web, "extra")).json_at(kind) == "null"
    }

    expect web.get("{path_of(web, "extra")}/rejections").int_at("rejections.size") == 0

    // Only a new long map that would be accepted is refused, and only for this host.
    expect_rejection(
      propose(web, "extra", List.filled(11, (0, 0, 1))),
      "inside_overlap",
      "line 2: its inside range overlaps line 1's",
      `,"line":2,"other_line":1`,
    )

    expect register(web, "vault", "root", isolated: true).status() == 201
    expect_shared(propose(web, "vault", long), 1, 0, "n0")
    expect propose(web, "extra", single_ids(10)).status() == 200
    expect propose(web, "n0", long).status() == 200
    before = snapshot(web, "n0")
    expect propose(web, "n0", long.reversed()).status() == 200
    expect snapshot(web, "n0") == before
    expect propose(web, "n0", single_ids(12)).text_at("error") == "already_written"
    expect register(db, "pod", "root").status() == 201
    expect propose(db, "pod", long).status() == 200

    // Three proposals race for the two places that are freed.
    expect web.delete(path_of(web, "n0")).status() == 204
    for i in 0..3 { expect register(web, "racer-{i}", "root").status() == 201 }
    statuses = tasks.map_index(3, i => propose(web, "racer-{i}", long, kinds[i % 2]).status())
    expect statuses.sorted() == [200, 200, 409]
    for i, status in statuses {
      stored = web.get(path_of(web, "racer-{i}")).json_at(kinds[i % 2])
      expect stored == if status == 200 { lines_json(long) } else { "null" }
    }
  })
}
