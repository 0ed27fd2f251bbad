// The history of a namespace's rejected proposals. downloads.tests has its slow readers.
import tasks
import time
import server/scenarios { checkpoint, kill, move_clock, start }
import ../sample_maps { single_ids }
import ./helpers {
  host_with_pod, lines_json, log_in, new_auditor, path_of, propose, register, with_server,
}

test "an auditor sees what was rejected and why, even after a crash" with scenarios {
  with_server(() => {
    operator = log_in()
    web = host_with_pod(operator, "web")
    expect propose(web, "app", [(0, 0, 5), (4, 9, 1)]).json_at("recorded") == "true"
    expect propose(web, "app", [(0, 0, 1)], "gid_map").status() == 422
    expect propose(web, "app", [(0, 0, 5)]).status() == 200
    kill()
    start([])

    auditor = new_auditor(operator)
    history = auditor.get("{path_of(web, "app")}/rejections")
    expect history.int_at("rejections.size") == 2
    expect history.json_at("rejections.0.lines") == lines_json([(0, 0, 5), (4, 9, 1)])
    expect history.text_at("rejections.0.error") == "inside_overlap"
    expect history.int_at("rejections.0.line") == 2
    expect history.text_at("rejections.1.map") == "gid_map"
    expect auditor.get("{path_of(web, "pod")}/rejections").int_at("rejections.size") == 0
    expect auditor.get("{path_of(web, "nobody")}/rejections").status() == 404
  })
}

test "the history gives each proposal's kind, time and lines, and the host's reply" with scenarios {
  with_server(() => {
    web = host_with_pod(log_in(), "web")
    sent = [("uid_map", [(0, 995, 9)]), ("gid_map", [(1, 2, 3)]), ("uid_map", [(4, -5, 6)])]
    var entries = List<Text>()
    for (kind, rows) in sent {
      move_clock(24h)
      began = Moment.from_ms(checkpoint().at)
      reply = propose(web, "app", rows, kind)
      ended = Moment.from_ms(checkpoint().at)

      // The time is the proposal's, and not that of the request for the history.
      move_clock(1h)
      history = web.get("{path_of(web, "app")}/rejections")
      proposed_at = history.text_at("rejections.{entries.size}.proposed_at")
      expect time.parse(proposed_at) is some(moment) and began <= moment <= ended

      fields = "\"map\":\"{kind}\",\"proposed_at\":\"{proposed_at}\",\"lines\":{lines_json(rows)}"
      explanation = reply.body.trim_prefix("\{").trim_suffix(`,"recorded":true}`)
      entries.push("\{{fields},{explanation}}")
      expect history.body == `{"rejections":[` + entries.join(",") + "]}"
    }
  })
}

test "a full history says so, and proposals are still judged" with scenarios {
  with_server(() => {
    web = host_with_pod(log_in(), "web")
    for i in 0..100 {
      expect propose(web, "app", [(i, 0, 0)]).json_at("recorded") == "true"
    }

    extra = propose(web, "app", [(0, 0, 0)])
    expect extra.text_at("error") == "no_length" and extra.json_at("recorded") == "false"
    history = web.get("{path_of(web, "app")}/rejections")
    expect history.int_at("rejections.size") == 100
    for i in 0..100 { expect history.int_at("rejections.{i}.lines.0.inside") == i }
    expect propose(web, "pod", []).json_at("recorded") == "true"
    expect propose(web, "app", [(0, 0, 1)]).status() == 200
  })
}

test "a host's histories hold 1,000 long proposals, and a removal makes room" with scenarios {
  set_time_limit(120s)
  with_server(() => {
    operator = log_in()
    (web, db) = (host_with_pod(operator, "web"), host_with_pod(operator, "db"))
    long = List.filled(11, (0, 0, 1))
    for i in 0..10 {
      expect register(web, "bad-{i}", "root").status() == 201
      for _ in 0..100 {
        expect propose(web, "bad-{i}", long).json_at("recorded") == "true"
      }
    }

    extra = propose(web, "app", long)
    expect extra.text_at("error") == "inside_overlap" and extra.json_at("recorded") == "false"
    expect propose(web, "app", long[..10]).json_at("recorded") == "true"
    expect propose(db, "app", long).json_at("recorded") == "true"
    expect propose(web, "app", single_ids(11)).status() == 200

    kill()
    start([])
    expect propose(web, "app", long).json_at("recorded") == "false"
    expect web.delete(path_of(web, "bad-0")).status() == 204
    expect propose(web, "app", long).json_at("recorded") == "true"
  })
}

test "a rejected proposal is recorded each time, whatever its idempotency key" with scenarios {
  with_server(() => {
    web = host_with_pod(log_in(), "web").with_header("idempotency-key", "the-same-key-each-time")
    for _ in 0..2 { expect propose(web, "app", []).json_at("recorded") == "true" }
    expect web.get("{path_of(web, "app")}/rejections").int_at("rejections.size") == 2
    expect propose(web, "app", [(0, 0, 1)]).status() == 200
  })
}

test "proposals that are rejected at once are all recorded" with scenarios {
  with_server(() => {
    web = host_with_pod(log_in(), "web")
    replies = simulate(only: [], () => tasks.map_index(3, i => propose(web, "app", [(i, 0, 0)])))
    expect replies.all(reply => reply.json_at("recorded") == "true")

    history = web.get("{path_of(web, "app")}/rejections")
    expect history.int_at("rejections.size") == 3
    expect List.filled_by(3, i => history.int_at("rejections.{i}.lines.0.inside")).sorted()
      == [0, 1, 2]
  })
}
