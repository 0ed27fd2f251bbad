// These tests run the real server on a simulated network, disk and clock.
import gzip
import json
import random
import tasks
import server/access_test { Customer }
import server/request_search
import server/scenarios {
  Reply, TestClient, anonymous, as_user, checkpoint, kill, move_clock, power_loss, send_sigterm,
  served_routes, start, wait, write_bytes_until,
}
import server/two_worlds
import ./id_map { Line }
import ./scenes/helpers {
  add_host, allocate, expect_range, expect_rejection, expect_shared, holder_of, host_with,
  host_with_pod, lines_json, log_in, make_key, new_auditor, new_host, password, path_of, propose,
  register, revoke_first_key, set_isolated, snapshot, try_login, with_server,
}
import ./sample_maps { lines_of, single_ids }

// ## A model of isolation that goes through the ids one at a time

// A slot is one of the namespaces n0 to n9. Five are under the root, four under n0 and one under
// n1.
const parents: [Int?; 10] = [none, none, none, none, none, 0, 0, 0, 0, 1]

// A map that hasn't been written has no lines.
data Modeled { isolated: Bool, maps: [List<Line>; 2] = [[], []] }
data Model { rows: List<Modeled> }

fn Model.parents_lines(self, slot: Int, kind: Int) -> List<Line> {
  @rows[parents[slot] else return [Line { inside: 0, outside: 0, length: 99 }]].maps[kind]
}

fn ids_of(line: Line) -> List<Int> { List.filled_by(line.length, step => line.outside + step) }

fn Model.parent_allows(self, slot: Int, kind: Int, line: Line) -> Bool {
  @parents_lines(slot, kind).any(outer => {
    ids_of(line).all(id => outer.inside <= id < outer.inside + outer.length)
  })
}

// The siblings whose map of this kind has this outside id, in the order of their names.
fn Model.holders(self, slot: Int, kind: Int, id: Int) -> List<Int> {
  List.filled_by(parents.size, other => Int(other)).filter(other => {
    other != slot
      and parents[other] == parents[slot]
      and @rows[other].maps[kind].any(line => ids_of(line).has(id))
  })
}

fn Model.propose(edit self, host: TestClient, slot: Int, kind: Int, rows: [(Int, Int, Int)]) {
  reply = propose(host, "n{slot}", rows, ["uid_map", "gid_map"][kind])
  lines = lines_of(rows)
  if not @rows[slot].maps[kind].is_empty() {
    stored = @rows[slot].maps[kind].sorted_by(line => line.inside)
    expect reply.status() == if lines.sorted_by(line => line.inside) == stored { 200 } else { 422 }
    return
  }

  ids = lines.flat_map(line => ids_of(line))
  if Set.of(ids).size < ids.size or not lines.all(line => @parent_allows(slot, kind, line)) {
    expect reply.status() == 422 and not reply.contains("sibling")
    return
  }

  for at, line in lines {
    for id in ids_of(line) {
      for other in @holders(slot, kind, id) {
        if @rows[slot].isolated or @rows[other].isolated {
          return expect_shared(reply, at + 1, id, "n{other}")
        }
      }
    }
  }

  expect reply.status() == 200
  @rows[slot].maps[kind] = lines
}

// Returns the reply's lines as JSON, or else its error.
fn Model.allocate(edit self, slot: Int, length: Int, pool_start: Int) -> Text {
  in_pool = List.filled_by(17 - length, i => Line { inside: 0, outside: pool_start + i, length })
  [uids, gids] = copy @rows[slot].maps
  if in_pool.any(line => uids == [line] and gids == [line]) { return json.encode(uids) }
  if not uids.is_empty() or not gids.is_empty() { return "already_written" }
  if [0, 1].any(kind => @parents_lines(slot, kind).is_empty()) { return "parent_has_no_map" }

  for line in in_pool {
    is_free = [0, 1].all(kind => {
      @parent_allows(slot, kind, line) and ids_of(line).all(id => @holders(slot, kind, id) == [])
    })

    if is_free {
      @rows[slot].maps = [[line], [line]]
      return json.encode([line])
    }
  }

  "no_free_range"
}

// The ids that this namespace has, as the root knows them.
fn Model.host_ids(self, slot: Int, kind: Int) -> List<Int> {
  @rows[slot].maps[kind].flat_map(line => ids_of(line)).map(id => {
    outer = @parents_lines(slot, kind).first_where(it => it.inside <= id < it.inside + it.length)
      else panic("the parent has each of its child's ids")
    id - outer.inside + outer.outside
  })
}

fn Model.expect_isolation(self) {
  for slot, row in @rows {
    for other in 0..parents.size {
      is_kin = other == slot or parents[other] == slot or parents[slot] == other
      if is_kin or not row.isolated { continue }
      for kind in 0..2 {
        expect not Set.of(@host_ids(slot, kind)).has_any(Set.of(@host_ids(other, kind)))
      }
    }
  }
}

// Returns whether it's isolated, which it is if that's asked for and its parent allows it.
fn Model.register(self, host: TestClient, slot: Int, isolated: Bool) -> Bool {
  parent = parents[slot].map(above => "n{above}") else "root"
  if isolated {
    is_allowed = parents[slot] is not some(above) or @rows[above].isolated
    expect register(host, "n{slot}", parent, isolated: true).status()
      == if is_allowed { 201 } else { 422 }
    if is_allowed { return true }
  }

  expect register(host, "n{slot}", parent).status() == 201
  false
}

// The value is set unless that would leave the tree as no other requests could have made it.
fn Model.set_isolated(edit self, host: TestClient, slot: Int, isolated: Bool) {
  var after = copy self
  after.rows[slot].isolated = isolated
  reply = set_isolated(host, "n{slot}", isolated)
  for other, row in after.rows {
    if row.isolated and parents[other] is some(above) and not after.rows[above].isolated {
      expect reply.text_at("error")
        == if isolated { "parent_not_isolated" } else { "has_isolated_children" }
      return
    }
  }

  for kind, map in ["uid_map", "gid_map"] {
    for id in @rows[slot].maps[kind].flat_map(line => ids_of(line)).sorted() {
      if isolated and not @holders(slot, kind, id).is_empty() {
        expect reply.text_at("message") == "its {map} shares outside id {id} with a sibling's"
        return
      }
    }
  }

  expect reply.status() == 200 and reply.json_at("isolated") == "{isolated}"
  self = after
}

fn Model.take_random_step(edit self, host: TestClient, edit rng: random.Rng) {
  (slot, first, length) = (rng.below(parents.size), rng.below(10), 1 + rng.below(4))
  name = "n{slot}"
  match rng.below(5) {
    0 => if not parents.has(slot) {
      expect host.delete(path_of(host, name)).status() == 204
      @rows[slot] = Modeled { isolated: @register(host, slot, rng.below(2) == 0) }
    }
    1 => {
      reply = allocate(host, name, length, first, 16)
      answer = if reply.status() == 200 { reply.json_at("lines") } else { reply.text_at("error") }
      expect answer == @allocate(slot, length, first)
    }
    2 => @set_isolated(host, slot, rng.below(2) == 0)
    else => {
      var rows: List<(Int, Int, Int)> = [(0, first, length)]
      if rng.below(2) == 0 { rows.push((length, rng.below(10), 1)) }
      kind = rng.below(2)
      @propose(host, slot, kind, rows)
      if rows.size > 1 { @propose(host, slot, kind, rows.reversed()) }
    }
  }
}

// The steps come from a seed, since generated lists are too short for siblings to meet often.
test "the server agrees with the model, and no isolated id is another's on the host" (seed: u32)
    with scenarios {
  with_server(() => {
    var rng = random.new(seed), model = Model { rows: [] }
    web = host_with(log_in(), "web", plain: ["padding"])

    // Siblings are found in another way when they're a small part of their host.
    for i in 0..40 * rng.below(2) { expect register(web, "pad-{i}", "padding").status() == 201 }
    for slot in 0..parents.size {
      model.rows.push(Modeled { isolated: model.register(web, slot, rng.below(2) == 0) })
    }

    // Mostly, n0 starts with room for its children, in lines that differ between its maps.
    for kind in 0..2 {
      if rng.below(8) == 0 { continue }
      model.propose(web, 0, kind, [(0, 12, 4 + kind), (4 + kind, 30, 8)])
    }

    for _ in 0..125 {
      model.take_random_step(web, edit rng)
      model.expect_isolation()
    }
  })
}

// ## Trees

test "a tree has all of one host's namespaces, and none of another's" with scenarios {
  with_server(() => {
    operator = log_in()
    (web, other) = (host_with_pod(operator, "web"), host_with_pod(operator, "web2"))
    every_id = lines_json([(0, 0, 1 << 32)])
    rows = [
      `{"name":"app","parent":"pod","uid_map":null,"gid_map":null,"isolated":false}`,
      `{"name":"pod","parent":"root","uid_map":[{"inside":0,"outside":100000,"length":1000}],"gid_map":null,"isolated":false}`,
      `{"name":"root","parent":null,"uid_map":ALL,"gid_map":ALL,"isolated":false}`.replace(
        "ALL",
        every_id,
      ),
    ]

    expected = `{"host":"web","namespaces":[` + rows.join(",") + "]}"
    for client in [web, operator, new_auditor(operator)] {
      expect client.get("/hosts/web/tree").body == expected
      expect client.get("/hosts/mail/tree").status() == 404
    }

    expect other.get("/hosts/web/tree").status() == 404
    expect anonymous().get("/hosts/web/tree").status() == 401
  })
}

test "a tree is compressed only for a client that accepts gzip" with scenarios {
  with_server(() => {
    web = host_with_pod(log_in(), "web")
    expect propose(web, "app", single_ids(340)).status() == 200
    plain = web.get("/hosts/web/tree")
    expect plain.int_at("namespaces.0.uid_map.size") == 340
    expect web.with_header("accept-encoding", "gzip;q=0").get("/hosts/web/tree").body == plain.body

    packed = web.with_header("accept-encoding", "gzip").get("/hosts/web/tree")
    expect packed.header("content-encoding") == "gzip"
    expect packed.bytes().size < plain.body.size / 4
    expect gzip.decompress(packed.bytes(), 1 << 20) == plain.bytes()
  })
}

// The added namespaces come first in the document, and fill the buffers several times over.
fn host_with_large_tree(operator: TestClient, name: Str) -> TestClient {
  host = host_with_pod(operator, name)
  long_map = List.filled_by(340, i => (1_000 + i, 1_000 + i, 1))
  for i in 0..20 {
    expect register(host, "a{i}", "root").status() == 201
    for kind in ["uid_map", "gid_map"] {
      expect propose(host, "a{i}", long_map, kind).status() == 200
    }
  }

  host
}

// Asks for `path` on the connection with this name, and reads nothing yet. So the server has to
// stop partway, once 64 KB is unread.
fn begin_download(client: TestClient, connection: Str, path: Str = "/hosts/web/tree") {
  headers = client.headers.map(((name, value)) => "{name}: {value}\r\n").join("")
  request = "GET {path} HTTP/1.1\r\nhost: localhost\r\nconnection: close\r\n"
  expect write_bytes_until(connection, "{request}{headers}\r\n", 0s, _ => true).body == ""
  wait(1s)
}

// Reads the response, and returns its body.
fn finish_download(connection: Str) -> Text {
  response = write_bytes_until(connection, "", 30s, reply => reply.is_closed()).body
  expect response.starts_with("HTTP/1.1 200 ") and response.ends_with("\r\n0\r\n\r\n")

  // JSON has no line breaks here, so the lines are a chunk's size and its text by turns.
  chunks = response.cut_text("\r\n\r\n").1 else panic("the response has no body")
  var body = ""
  for at, line in chunks.lines() {
    if at % 2 == 1 { body.add(line) }
  }

  body
}

test "a tree that changes during a slow download is sent as it was at the start" with scenarios {
  with_server(() => {
    web = host_with_large_tree(log_in(), "web")
    before = web.get("/hosts/web/tree").body
    begin_download(web, "slow")

    // The changes are on both sides of the point that has been reached, and don't wait for it.
    expect web.delete(path_of(web, "a0")).status() == 204
    expect web.delete(path_of(web, "app")).status() == 204
    expect propose(web, "pod", [(0, 7, 1)], "gid_map").status() == 200
    expect register(web, "a00", "pod").status() == 201
    expect register(web, "worker", "a00").status() == 201
    wait(40s)
    expect finish_download("slow") == before

    after = web.get("/hosts/web/tree")
    expect after.text_at("namespaces.0.name") == "a00"
    expect after.text_at("namespaces.22.name") == "worker"
  })
}

test "a download breaks off once its key has been revoked" with scenarios {
  with_server(() => {
    operator = log_in()
    web = host_with_large_tree(operator, "web")
    begin_download(web, "slow")
    revoke_first_key(operator, web)
    wait(40s)
    expect write_bytes_until("slow", "", 30s, reply => reply.is_closed()).end is :truncated
  })
}

test "a host's keys share four downloads at once, and a fifth waits its turn" with scenarios {
  with_server(() => {
    operator = log_in()
    web = host_with_large_tree(operator, "web")
    spare = holder_of(make_key(operator, "/hosts/web/keys", "spare"))
    tree = web.get("/hosts/web/tree").body
    for i in 0..4 { begin_download(web, "slow-{i}") }

    refused = spare.get("/hosts/web/tree")
    expect refused.status() == 429 and refused.text_at("error") == "too_many_downloads"
    expect new_auditor(operator).get("/hosts/web/tree").body == tree

    begin_download(spare, "fifth")
    expect finish_download("slow-3") == tree
    expect finish_download("fifth") == tree

    // The three that are never read are dropped in the end.
    wait(2m)
    for i in 4..8 { begin_download(web, "slow-{i}") }
    expect finish_download("slow-7") == tree
  })
}

test "an auditor's downloads of one tree don't hold up another tree or auditor" with scenarios {
  with_server(() => {
    operator = log_in()
    _ = (host_with_large_tree(operator, "web"), new_host(operator, "db"))
    (auditor, other) = (new_auditor(operator), new_auditor(operator))
    for i in 0..4 { begin_download(auditor, "slow-{i}") }

    expect auditor.get("/hosts/web/tree").status() == 429
    expect other.get("/hosts/web/tree").status() == 200
    expect tasks.map_index(12, _ => auditor.get("/hosts/db/tree").status()) == List.filled(12, 200)
  })
}

test "a key that's revoked while it waits for a download gets none of it" with scenarios {
  with_server(() => {
    operator = log_in()
    web = host_with_large_tree(operator, "web")
    spare = holder_of(make_key(operator, "/hosts/web/keys", "spare"))
    for i in 0..4 { begin_download(spare, "slow-{i}") }
    (waiting, _) = tasks.all(
      () => web.get("/hosts/web/tree"),
      () => {
        wait(2s)
        revoke_first_key(operator, web)
        _ = finish_download("slow-0")
      },
    )

    expect waiting.status() == 401
  })
}

// ## Slow readers of histories

const big_history = "/hosts/web/namespaces/big/rejections"

// Adds "big", whose history fills the buffers several times over.
fn add_big_history(host: TestClient) {
  expect register(host, "big", "root").status() == 201
  for _ in 0..6 {
    expect propose(host, "big", List.filled(1_820, (0, 0, 1))).json_at("recorded") == "true"
  }
}

fn expect_too_many_downloads(reply: Reply) {
  expect reply.status() == 429 and reply.text_at("error") == "too_many_downloads"
}

test "a host's keys share four histories at once, and nothing else waits for them" with scenarios {
  with_server(() => {
    operator = log_in()
    web = host_with_pod(operator, "web")
    spare = holder_of(make_key(operator, "/hosts/web/keys", "spare"))
    add_big_history(web)
    history = web.get(big_history).body
    for i in 0..4 { begin_download(web, "slow-{i}", big_history) }

    for path in [big_history, "/hosts/web/namespaces/pod/rejections"] {
      began = checkpoint().at
      expect_too_many_downloads(spare.get(path))
      expect 10_000 <= checkpoint().at - began < 10_500
    }

    expect web.get("/hosts/web/tree").status() == 200
    expect propose(web, "big", [(0, 0, 1)]).status() == 200
    expect new_auditor(operator).get(big_history).body == history
    expect new_host(operator, "db").get(big_history).status() == 404

    // They're never read, so they're dropped in the end.
    wait(2m)
    expect web.get(big_history).body == history
  })
}

// This finds each route by itself. The claims in main.stet can't see a reply that's made in a slot
// and sent after it.
test "no route sends a caller a fifth large reply while four are unread" with scenarios {
  with_server(() => {
    operator = log_in()
    web = host_with_large_tree(operator, "web")
    add_big_history(web)
    for kind in ["uid_map", "gid_map"] {
      expect propose(web, "big", single_ids(340), kind).status() == 200
    }

    // Both clients of a pair count as one caller.
    spare = holder_of(make_key(operator, "/hosts/web/keys", "spare"))
    (auditor, bystander) = (new_auditor(operator), new_auditor(operator))
    (first, second) = [(web, spare), (auditor, auditor), (operator, log_in())][each(0..3)]

    var large_routes = 0
    for (method, pattern) in served_routes() {
      path = pattern.replace(":host", "web").replace(":name", "big")
      if method != "GET" or first.get(path).body.size <= 65_536 { continue }
      for i in 0..4 {
        expect second.get(path).status() == 200
        begin_download(first, "{path}-{i}", path)
      }

      expect_too_many_downloads(second.get(path))
      expect bystander.get(path).status() == 200
      large_routes += 1
    }

    expect large_routes == 2
  })
}

test "a slow history is sent as it was at the start, and a fifth waits its turn" with scenarios {
  with_server(() => {
    operator = log_in()
    (web, _) = (new_host(operator, "web"), new_host(operator, "db"))
    auditor = new_auditor(operator)
    add_big_history(web)
    before = web.get(big_history).body
    for i in 0..5 { begin_download(auditor, "slow-{i}", big_history) }

    expect auditor.get("/hosts/db/namespaces/root/rejections").body == `{"rejections":[]}`
    expect finish_download("slow-0") == before
    expect finish_download("slow-4") == before
    expect web.delete(path_of(web, "big")).status() == 204
    expect finish_download("slow-1") == before
  })
}

test "a revoked key's history breaks off, and one that's waiting isn't sent" with scenarios {
  with_server(() => {
    operator = log_in()
    web = new_host(operator, "web")
    add_big_history(web)
    for i in 0..5 { begin_download(web, "slow-{i}", big_history) }

    revoke_first_key(operator, web)
    _ = finish_download("slow-0")
    waiting = write_bytes_until("slow-4", "", 30s, reply => reply.is_closed())
    expect waiting.body.starts_with("HTTP/1.1 401 ")
    wait(40s)
    expect write_bytes_until("slow-1", "", 30s, reply => reply.is_closed()).end is :truncated
  })
}

test "thirty-two histories that are read promptly all get their turn" with scenarios {
  with_server(() => {
    web = host_with_pod(log_in(), "web")
    expect propose(web, "app", []).status() == 422
    replies = tasks.map_index(32, _ => web.get("{path_of(web, "app")}/rejections"))
    expect replies.all(reply => reply.status() == 200 and reply.int_at("rejections.size") == 1)
  })
}

// ## Failures, and searches of every route

// A customer is a host. The tests below find each route by themselves.
fn set_up_customer(name: Str) -> Customer {
  operator = log_in()
  host = host_with_pod(operator, name)
  expect propose(host, "pod", [(0, 200_000, 10)], "gid_map").status() == 200
  expect register(host, "{name}-job", "pod").status() == 201
  expect propose(host, "{name}-job", [(0, 5, 10)], "gid_map").status() == 422
  expect register(host, "vault", "root", isolated: true).status() == 201
  expect allocate(host, "vault", 10, 0, 100).status() == 200
  expect set_isolated(host, "pod", true).status() == 200
  spare = make_key(operator, "/hosts/{name}/keys", "{name}-spare")
  revoke_spare = operator.new_request("DELETE", "/hosts/{name}/keys/{spare.text_at("id")}", "")
  auditor = new_auditor(operator)
  Customer {
    people: [host],
    staff: [operator, auditor],
    staff_only: ["/hosts", "/hosts/:host/keys/*", "/auditor-keys/*", "/logout", "/password"],
    refused: [(auditor, "POST PUT DELETE /* except /login")],
    leavers: [(holder_of(spare), revoke_spare)],
  }
}

test "each route keeps hosts apart" with scenarios {
  set_time_limit(5m)
  access_test.run(with_server, set_up_customer)
}

// This fails if a generated request breaks a rule in state.stet, causes a panic or gets a 500.
test "no sequence of requests breaks a rule" (seed: request_search.Seed) with scenarios {
  request_search.run(with_server, seed, set_up_customer)
}

// This runs in two worlds, and fails if an outsider is sent anything different in them.
test "no other host can tell that a namespace was registered" with scenarios {
  two_worlds.run(with_server, worlds => {
    (web, db) = (set_up_customer("web").people[0], set_up_customer("db").people[0])
    _ = worlds.secretly(owner: web, outsiders: [db, anonymous()], () => register(web, "new", "pod"))
  })
}

test "no other host can tell what a host proposed, isolated or removed" with scenarios {
  set_time_limit(5m)
  secret = each("accepted", "rejected", "allocated", "isolated", "removed")
  two_worlds.run(with_server, worlds => {
    (web, db) = (set_up_customer("web").people[0], set_up_customer("db").people[0])
    _ = worlds.secretly(owner: web, outsiders: [db, anonymous()], () => match secret {
      "accepted" => propose(web, "app", [(0, 0, 1)])
      "rejected" => propose(web, "app", [(0, 0, 0)])
      "allocated" => allocate(web, "app", 1, 0, 10)
      "isolated" => set_isolated(web, "app", true)
      else => web.delete(path_of(web, "web-job"))
    })

    // The writes that are made up after the scene don't reach all of these refusals.
    expect register(db, "new", "web-job").text_at("error") == "unknown_parent"
    expect register(db, "app", "pod").text_at("error") == "namespace_exists"
    expect propose(db, "app", [(0, 0, 0)]).text_at("error") == "no_length"
    expect allocate(db, "app", 1, 0, 10).int_at("lines.0.outside") == 0
    expect set_isolated(db, "pod", false).status() == 200
    expect set_isolated(db, "app", true).text_at("error") == "parent_not_isolated"
    expect db.delete(path_of(db, "pod")).text_at("error") == "has_children"
    expect db.delete(path_of(db, "root")).text_at("error") == "is_root"
    expect db.delete(path_of(db, "web-job")).text_at("error") == "unknown_namespace"
  })
}

test "a host can't tell which other hosts there are" with scenarios {
  two_worlds.run(with_server, worlds => {
    (operator, db) = (log_in(), set_up_customer("db").people[0])
    _ = worlds.secretly(
      owner: operator,
      outsiders: [db, anonymous()],
      () => add_host(operator, "web"),
    )
  })
}
