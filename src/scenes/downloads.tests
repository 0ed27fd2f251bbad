// Downloading trees and histories, promptly or slowly.
import gzip
import tasks
import server/scenarios {
  Reply, TestClient, anonymous, checkpoint, served_routes, wait, write_bytes_until,
}
import ../sample_maps { single_ids }
import ./helpers {
  holder_of, host_with, host_with_pod, lines_json, log_in, make_key, new_auditor, new_host, path_of,
  propose, register, revoke_first_key, with_server,
}

// The added namespaces come first in the document, and fill the buffers several times over.
fn host_with_large_tree(operator: TestClient, name: Str) -> TestClient {
  host = host_with_pod(operator, name)
  long_map = List.filled_by(340, i => (1_000 + i, 1_000 + i, 1))
  for i in 0..20 {
    expect register(host, "a{i}", "root").status() == 201
    for kind in ["uid_map", "gid_map"] {
      expect propose(host, "a{i}", long_map, kind).status() == 200
    }
  }

  host
}

// Asks for `path` on the connection with this name, and reads nothing yet. So the server has to
// stop partway, once 64 KB is unread.
fn begin_download(client: TestClient, connection: Str, path: Str = "/hosts/web/tree") {
  headers = client.headers.map(((name, value)) => "{name}: {value}\r\n").join("")
  request = "GET {path} HTTP/1.1\r\nhost: localhost\r\nconnection: close\r\n"
  expect write_bytes_until(connection, "{request}{headers}\r\n", 0s, _ => true).body == ""
  wait(1s)
}

// Reads the response, and returns its body.
fn finish_download(connection: Str) -> Text {
  response = write_bytes_until(connection, "", 30s, reply => reply.is_closed()).body
  expect response.starts_with("HTTP/1.1 200 ") and response.ends_with("\r\n0\r\n\r\n")

  // JSON has no line breaks here, so the lines are a chunk's size and its text by turns.
  chunks = response.cut_text("\r\n\r\n").1 else panic("the response has no body")
  var body = ""
  for at, line in chunks.lines() {
    if at % 2 == 1 { body.add(line) }
  }

  body
}

const big_history = "/hosts/web/namespaces/big/rejections"

// Adds "big", whose history fills the buffers several times over.
fn add_big_history(host: TestClient) {
  expect register(host, "big", "root").status() == 201
  for _ in 0..6 {
    expect propose(host, "big", List.filled(1_820, (0, 0, 1))).json_at("recorded") == "true"
  }
}

fn expect_too_many_downloads(reply: Reply) {
  expect reply.status() == 429 and reply.text_at("error") == "too_many_downloads"
}

// ## Trees

test "a tree has all of one host's namespaces, and none of another's" with scenarios {
  with_server(() => {
    operator = log_in()
    (web, other) = (host_with_pod(operator, "web"), host_with_pod(operator, "web2"))
    every_id = lines_json([(0, 0, 1 << 32)])
    rows = [
      `{"name":"app","parent":"pod","uid_map":null,"gid_map":null,"isolated":false}`,
      `{"name":"pod","parent":"root","uid_map":[{"inside":0,"outside":100000,"length":1000}],"gid_map":null,"isolated":false}`,
      `{"name":"root","parent":null,"uid_map":ALL,"gid_map":ALL,"isolated":false}`.replace(
        "ALL",
        every_id,
      ),
    ]

    expected = `{"host":"web","namespaces":[` + rows.join(",") + "]}"
    for client in [web, operator, new_auditor(operator)] {
      expect client.get("/hosts/web/tree").body == expected
      expect client.get("/hosts/mail/tree").status() == 404
    }

    expect other.get("/hosts/web/tree").status() == 404
    expect anonymous().get("/hosts/web/tree").status() == 401
  })
}

test "a tree is compressed only for a client that accepts gzip" with scenarios {
  with_server(() => {
    web = host_with_pod(log_in(), "web")
    expect propose(web, "app", single_ids(340)).status() == 200
    plain = web.get("/hosts/web/tree")
    expect plain.int_at("namespaces.0.uid_map.size") == 340
    expect web.with_header("accept-encoding", "gzip;q=0").get("/hosts/web/tree").body == plain.body

    packed = web.with_header("accept-encoding", "gzip").get("/hosts/web/tree")
    expect packed.header("content-encoding") == "gzip"
    expect packed.bytes().size < plain.body.size / 4
    expect gzip.decompress(packed.bytes(), 1 << 20) == plain.bytes()
  })
}

test "a tree that changes during a slow download is sent as it was at the start" with scenarios {
  with_server(() => {
    web = host_with_large_tree(log_in(), "web")
    before = web.get("/hosts/web/tree").body
    begin_download(web, "slow")

    // The changes are on both sides of the point that has been reached, and don't wait for it.
    expect web.delete(path_of(web, "a0")).status() == 204
    expect web.delete(path_of(web, "app")).status() == 204
    expect propose(web, "pod", [(0, 7, 1)], "gid_map").status() == 200
    expect register(web, "a00", "pod").status() == 201
    expect register(web, "worker", "a00").status() == 201
    wait(40s)
    expect finish_download("slow") == before

    after = web.get("/hosts/web/tree")
    expect after.text_at("namespaces.0.name") == "a00"
    expect after.text_at("namespaces.22.name") == "worker"
  })
}

test "a download breaks off once its key has been revoked" with scenarios {
  with_server(() => {
    operator = log_in()
    web = host_with_large_tree(operator, "web")
    begin_download(web, "slow")
    revoke_first_key(operator, web)
    wait(40s)
    expect write_bytes_until("slow", "", 30s, reply => reply.is_closed()).end is :truncated
  })
}

test "a host's keys share four downloads at once, and a fifth waits its turn" with scenarios {
  with_server(() => {
    operator = log_in()
    web = host_with_large_tree(operator, "web")
    spare = holder_of(make_key(operator, "/hosts/web/keys", "spare"))
    tree = web.get("/hosts/web/tree").body
    for i in 0..4 { begin_download(web, "slow-{i}") }

    expect_too_many_downloads(spare.get("/hosts/web/tree"))
    expect new_auditor(operator).get("/hosts/web/tree").body == tree

    begin_download(spare, "fifth")
    expect finish_download("slow-3") == tree
    expect finish_download("fifth") == tree

    // The three that are never read are dropped in the end.
    wait(2m)
    for i in 4..8 { begin_download(web, "slow-{i}") }
    expect finish_download("slow-7") == tree
  })
}

test "an auditor's downloads of one tree don't hold up another tree or auditor" with scenarios {
  with_server(() => {
    operator = log_in()
    _ = (host_with_large_tree(operator, "web"), new_host(operator, "db"))
    (auditor, other) = (new_auditor(operator), new_auditor(operator))
    for i in 0..4 { begin_download(auditor, "slow-{i}") }

    expect auditor.get("/hosts/web/tree").status() == 429
    expect other.get("/hosts/web/tree").status() == 200
    expect tasks.map_index(12, _ => auditor.get("/hosts/db/tree").status()) == List.filled(12, 200)
  })
}

test "a key that's revoked while it waits for a download gets none of it" with scenarios {
  with_server(() => {
    operator = log_in()
    web = host_with_large_tree(operator, "web")
    spare = holder_of(make_key(operator, "/hosts/web/keys", "spare"))
    for i in 0..4 { begin_download(spare, "slow-{i}") }
    (waiting, _) = tasks.all(
      () => web.get("/hosts/web/tree"),
      () => {
        wait(2s)
        revoke_first_key(operator, web)
        _ = finish_download("slow-0")
      },
    )

    expect waiting.status() == 401
  })
}

// ## Histories

test "a history is never compressed, and only a short one has a length" with scenarios {
  with_server(() => {
    web = host_with(log_in(), "web", plain: ["big"]).with_header("accept-encoding", "gzip")
    expect propose(web, "big", []).status() == 422
    short = web.get(big_history)
    expect short.int_at("rejections.size") == 1 and not short.contains("content-encoding")
    expect short.header("content-length") == "{short.body.size}"

    for _ in 0..2 {
      expect propose(web, "big", List.filled(1_820, (0, 0, 1))).status() == 422
    }

    long = web.get(big_history)
    expect long.int_at("rejections.size") == 3
    expect not long.contains("content-encoding") and not long.contains("content-length")
  })
}

test "a host's keys share four histories at once, and nothing else waits for them" with scenarios {
  with_server(() => {
    operator = log_in()
    web = host_with_pod(operator, "web")
    spare = holder_of(make_key(operator, "/hosts/web/keys", "spare"))
    add_big_history(web)
    history = web.get(big_history).body
    for i in 0..4 { begin_download(web, "slow-{i}", big_history) }

    for path in [big_history, "/hosts/web/namespaces/pod/rejections"] {
      began = checkpoint().at
      expect_too_many_downloads(spare.get(path))
      expect 10_000 <= checkpoint().at - began < 10_500
    }

    expect web.get("/hosts/web/tree").status() == 200
    expect propose(web, "big", [(0, 0, 1)]).status() == 200
    expect new_auditor(operator).get(big_history).body == history
    expect new_host(operator, "db").get(big_history).status() == 404

    // They're never read, so they're dropped in the end.
    wait(2m)
    expect web.get(big_history).body == history
  })
}

// This finds each route by itself. The claims in main.stet can't see a reply that's made in a slot
// and sent after it.
test "no route sends a caller a fifth large reply while four are unread" with scenarios {
  with_server(() => {
    operator = log_in()
    web = host_with_large_tree(operator, "web")
    add_big_history(web)
    for kind in ["uid_map", "gid_map"] {
      expect propose(web, "big", single_ids(340), kind).status() == 200
    }

    // Both clients of a pair count as one caller.
    spare = holder_of(make_key(operator, "/hosts/web/keys", "spare"))
    (auditor, bystander) = (new_auditor(operator), new_auditor(operator))
    (first, second) = [(web, spare), (auditor, auditor), (operator, log_in())][each(0..3)]

    var large_routes = 0
    for (method, pattern) in served_routes() {
      path = pattern.replace(":host", "web").replace(":name", "big")
      if method != "GET" or first.get(path).body.size <= 65_536 { continue }
      for i in 0..4 {
        expect second.get(path).status() == 200
        begin_download(first, "{path}-{i}", path)
      }

      expect_too_many_downloads(second.get(path))
      expect bystander.get(path).status() == 200
      large_routes += 1
    }

    expect large_routes == 2
  })
}

test "a slow history is sent as it was at the start, and a fifth waits its turn" with scenarios {
  with_server(() => {
    operator = log_in()
    (web, _) = (new_host(operator, "web"), new_host(operator, "db"))
    auditor = new_auditor(operator)
    add_big_history(web)
    before = web.get(big_history).body
    for i in 0..5 { begin_download(auditor, "slow-{i}", big_history) }

    expect auditor.get("/hosts/db/namespaces/root/rejections").body == `{"rejections":[]}`
    expect finish_download("slow-0") == before
    expect finish_download("slow-4") == before
    expect web.delete(path_of(web, "big")).status() == 204
    expect finish_download("slow-1") == before
  })
}

test "a revoked key's history breaks off, and one that's waiting isn't sent" with scenarios {
  with_server(() => {
    operator = log_in()
    web = new_host(operator, "web")
    add_big_history(web)
    for i in 0..5 { begin_download(web, "slow-{i}", big_history) }

    revoke_first_key(operator, web)
    _ = finish_download("slow-0")
    waiting = write_bytes_until("slow-4", "", 30s, reply => reply.is_closed())
    expect waiting.body.starts_with("HTTP/1.1 401 ")
    wait(40s)
    expect write_bytes_until("slow-1", "", 30s, reply => reply.is_closed()).end is :truncated
  })
}

test "thirty-two histories that are read promptly all get their turn" with scenarios {
  with_server(() => {
    web = host_with_pod(log_in(), "web")
    expect propose(web, "app", []).status() == 422
    replies = tasks.map_index(32, _ => web.get("{path_of(web, "app")}/rejections"))
    expect replies.all(reply => reply.status() == 200 and reply.int_at("rejections.size") == 1)
  })
}
