// What the scenes in this folder share. A scene runs the real server on a simulated network, disk
// and clock. A helper that only one subject needs is at the top of that subject's file.
import json
import server/scenarios { Reply, TestClient, anonymous, as_user }
import ../main
import ../sample_maps { lines_of }

pub const password = "correct horse battery"

pub fn with_server(scenario: fn()) {
  scenarios.run(
    main.main,
    settings: ["OPERATOR_NAME=olga", "OPERATOR_PASSWORD={password}"],
    scenario,
  )
}

// ## Callers

pub fn try_login(name: Str, guess: Str = password, client: TestClient = anonymous()) -> Reply {
  client.post("/login", json.object().put("name", name).put("password", guess).finish())
}

pub fn log_in(name: Str = "olga") -> TestClient { as_user("operator").with_login(try_login(name)) }

pub fn add_host(operator: TestClient, name: Str) -> Reply {
  operator.post("/hosts", json.object().put("name", name).finish())
}

pub fn make_key(operator: TestClient, path: Str, label: Str) -> Reply {
  operator.post(path, json.object().put("label", label).finish())
}

pub fn holder_of(key: Reply) -> TestClient {
  as_user(key.text_at("label")).with_login(key, token_at: "key")
}

// Adds a host, and returns a client with its key.
pub fn new_host(operator: TestClient, name: Str) -> TestClient {
  expect add_host(operator, name).status() == 201
  holder_of(make_key(operator, "/hosts/{name}/keys", name))
}

pub fn new_auditor(operator: TestClient) -> TestClient {
  holder_of(make_key(operator, "/auditor-keys", "auditor"))
}

pub fn revoke_first_key(operator: TestClient, host: TestClient) {
  path = "/hosts/{host.name}/keys"
  expect operator.delete("{path}/{operator.get(path).text_at("keys.0.id")}").status() == 204
}

// ## A host's requests

// Each client that `new_host` makes is named after its host.
pub fn path_of(host: TestClient, name: Str) -> Text { "/hosts/{host.name}/namespaces/{name}" }

// `isolated` is left out of the request unless it's true.
pub fn register(host: TestClient, name: Str, parent: Str, isolated: Bool = false) -> Reply {
  var body = json.object().put("name", name).put("parent", parent)
  if isolated { body = body.put("isolated", true) }
  host.post("/hosts/{host.name}/namespaces", body.finish())
}

// Each row is a line's inside start, outside start and length.
pub fn lines_json(rows: [(Int, Int, Int)]) -> Text { json.encode(lines_of(rows)) }

pub fn propose(
  host: TestClient,
  name: Str,
  rows: [(Int, Int, Int)],
  kind: Str = "uid_map",
) -> Reply {
  host.put("{path_of(host, name)}/{kind}", "\{\"lines\":{lines_json(rows)}}")
}

pub fn allocate(
  host: TestClient,
  name: Str,
  length: Int,
  pool_start: Int,
  pool_length: Int,
) -> Reply {
  body = json.object().put("length", length).put("pool_start", pool_start)
  host.post("{path_of(host, name)}/allocation", body.put("pool_length", pool_length).finish())
}

pub fn set_isolated(host: TestClient, name: Str, isolated: Bool) -> Reply {
  host.put("{path_of(host, name)}/isolated", json.object().put("isolated", isolated).finish())
}

// The host's tree, and this namespace's history.
pub fn snapshot(host: TestClient, name: Str) -> (Text, Text) {
  (host.get("/hosts/{host.name}/tree").body, host.get("{path_of(host, name)}/rejections").body)
}

// ## Hosts to start from

// Returns a host with these namespaces under its root, and no maps yet.
pub fn host_with(
  operator: TestClient,
  name: Str,
  plain: [Str] = [],
  isolated: [Str] = [],
) -> TestClient {
  host = new_host(operator, name)
  for child in plain { expect register(host, child, "root").status() == 201 }
  for child in isolated {
    expect register(host, child, "root", isolated: true).status() == 201
  }

  host
}

// Returns a host whose "pod" has uids 0 to 999, and whose "app" is under that with no maps yet.
pub fn host_with_pod(operator: TestClient, name: Str) -> TestClient {
  host = new_host(operator, name)
  expect register(host, "pod", "root").status() == 201
  expect propose(host, "pod", [(0, 100_000, 1_000)]).status() == 200
  expect register(host, "app", "pod").status() == 201
  host
}

// ## Replies to expect

// Expects exactly this reply. `more` is the fields that follow the message.
pub fn expect_rejection(reply: Reply, code: Str, message: Str, more: Str = "") {
  expect reply.status() == 422
  expect reply.body
    == `{"verdict":"rejected","error":"CODE","message":"MESSAGE"MORE,"recorded":true}`
      .replace("CODE", code)
      .replace("MESSAGE", message)
      .replace("MORE", more)
}

pub fn expect_shared(reply: Reply, line: Int, id: Int, sibling: Str) {
  message = "line {line}: it may not share outside id {id} with its sibling {sibling}"
  more = ",\"line\":{line},\"id\":{id},\"sibling\":\"{sibling}\""
  expect_rejection(reply, "shared_with_sibling", message, more)
}

// Expects this namespace to be given `length` ids from `first` on, as both of its maps.
pub fn expect_range(host: TestClient, name: Str, length: Int, pool: (Int, Int), first: Int) {
  lines = lines_json([(0, first, length)])
  reply = allocate(host, name, length, pool.0, pool.1)
  expect reply.status() == 200 and reply.body == `{"verdict":"accepted","lines":` + lines + "}"
  stored = host.get(path_of(host, name))
  expect stored.json_at("uid_map") == lines and stored.json_at("gid_map") == lines
}
