// These tests run the real server on a simulated network, disk and clock.
import json
import server/scenarios { Reply, TestClient, anonymous, as_user, kill, start, wait }

const password = "correct horse battery"

fn with_server(scenario: fn()) {
  scenarios.run(main, settings: ["OPERATOR_NAME=olga", "OPERATOR_PASSWORD={password}"], scenario)
}

fn log_in() -> TestClient {
  login = json.object().put("name", "olga").put("password", password).finish()
  as_user("operator").with_login(anonymous().post("/login", login))
}

fn add_host(operator: TestClient, name: Str) -> Reply {
  operator.post("/hosts", json.object().put("name", name).finish())
}

fn make_key(operator: TestClient, path: Str, label: Str) -> Reply {
  operator.post(path, json.object().put("label", label).finish())
}

fn holder_of(key: Reply) -> TestClient {
  as_user(key.text_at("label")).with_login(key, token_at: "key")
}

// Adds a host, and returns a client with its key.
fn new_host(operator: TestClient, name: Str) -> TestClient {
  expect add_host(operator, name).status() == 201
  holder_of(make_key(operator, "/hosts/{name}/keys", name))
}

fn new_auditor(operator: TestClient) -> TestClient {
  holder_of(make_key(operator, "/auditor-keys", "auditor"))
}

// Each client that `new_host` makes is named after its host.
fn path_of(host: TestClient, name: Str) -> Text { "/hosts/{host.name}/namespaces/{name}" }

fn register(host: TestClient, name: Str, parent: Str) -> Reply {
  body = json.object().put("name", name).put("parent", parent).finish()
  host.post("/hosts/{host.name}/namespaces", body)
}

// ## Hosts

test "only an operator adds a host, and it survives a crash" with scenarios {
  with_server(() => {
    operator = log_in()
    expect add_host(anonymous(), "web-1").status() == 401
    expect add_host(operator, "web-1").status() == 201

    kill()
    start([])
    expect add_host(operator, "web-1").text_at("error") == "host_exists"
  })
}

test "a name has to fit in a URL" with scenarios {
  with_server(() => {
    operator = log_in()
    for name in ["", ".", "..", "a/b", "a b", "é"] {
      expect add_host(operator, name).status() == 400
    }

    expect add_host(operator, "a".repeat(256)).status() == 400
    expect add_host(operator, "a".repeat(255)).status() == 201
    expect add_host(operator, "Web_1.example-2").status() == 201
  })
}

test "an auditor lists the hosts in pages, and a host can't" with scenarios {
  with_server(() => {
    operator = log_in()
    (web, impostor) = (new_host(operator, "web"), new_host(operator, "auditors"))
    auditor = new_auditor(operator)
    first = auditor.get("/hosts?limit=1")
    expect first.int_at("hosts.size") == 1 and first.text_at("hosts.0.name") == "auditors"
    second = auditor.get("/hosts?limit=1&from={first.text_at("next")}")
    expect second.text_at("hosts.0.name") == "web" and second.json_at("next") == "null"

    expect web.get("/hosts").status() == 403
    expect impostor.get("/hosts").status() == 403
  })
}

// ## Keys

test "a key is shown once, and stops working when it's revoked" with scenarios {
  with_server(() => {
    operator = log_in()
    expect add_host(operator, "web").status() == 201
    for (path, status) in [("/auditor-keys", 200), ("/hosts/web/keys", 403)] {
      key = make_key(operator, path, "first")
      listed = operator.get(path)
      expect listed.int_at("keys.size") == 1 and listed.text_at("keys.0.id") == key.text_at("id")
      expect not listed.contains(key.text_at("key"))
      expect holder_of(key).get("/hosts").status() == status

      expect operator.delete("{path}/{key.text_at("id")}").status() == 204
      expect holder_of(key).get("/hosts").status() == 401
    }
  })
}

test "a key can't add hosts or make keys" with scenarios {
  with_server(() => {
    operator = log_in()
    for client in [new_host(operator, "web"), new_auditor(operator)] {
      expect add_host(client, "db").status() == 401
      expect make_key(client, "/hosts/web/keys", "more").status() == 401
      expect make_key(client, "/auditor-keys", "more").status() == 401
    }
  })
}

test "a key needs a known host, and an old session needs the password" with scenarios {
  with_server(() => {
    operator = log_in()
    expect make_key(operator, "/hosts/web/keys", "early").text_at("error") == "unknown_host"

    wait(11m)
    expect make_key(operator, "/auditor-keys", "late").status() == 403
    with_password = json.object().put("label", "late").put("password", password).finish()
    expect operator.post("/auditor-keys", with_password).status() == 201
  })
}

// ## Namespaces

test "a host's tree grows from a root that has every id" with scenarios {
  with_server(() => {
    web = new_host(log_in(), "web")
    all = `[{"inside":0,"outside":0,"length":4294967296}]`
    root = web.get(path_of(web, "root"))
    expect root.json_at("parent") == "null"
    expect root.json_at("uid_map") == all and root.json_at("gid_map") == all

    expect register(web, "pod", "root").status() == 201
    expect register(web, "app", "pod").status() == 201
    expect web.get(path_of(web, "app")).body
      == `{"name":"app","parent":"pod","uid_map":null,"gid_map":null}`
    expect register(web, "app", "root").text_at("error") == "namespace_exists"
    expect register(web, "root", "pod").text_at("error") == "namespace_exists"
  })
}

test "a namespace whose parent is unknown is rejected" with scenarios {
  with_server(() => {
    operator = log_in()
    (web, db) = (new_host(operator, "web"), new_host(operator, "db"))
    expect register(db, "elsewhere", "root").status() == 201
    for parent in ["nobody", "pod", "elsewhere", "Root"] {
      reply = register(web, "pod", parent)
      expect reply.status() == 422 and reply.text_at("error") == "unknown_parent"
    }

    for body in [`{"name":"pod"}`, `{"name":"pod","parent":null}`, `{"name":"pod","parent":""}`] {
      expect web.post("/hosts/web/namespaces", body).status() == 400
    }

    expect web.get(path_of(web, "pod")).text_at("error") == "unknown_namespace"
  })
}

test "only a host changes its tree, and other hosts can't see it" with scenarios {
  with_server(() => {
    operator = log_in()
    (web, db) = (new_host(operator, "web"), new_host(operator, "db"))
    pod = `{"name":"pod","parent":"root"}`
    expect db.post("/hosts/web/namespaces", pod).status() == 404
    expect db.get(path_of(web, "root")).text_at("error") == "unknown_host"
    for client in [operator, new_auditor(operator)] {
      expect client.post("/hosts/web/namespaces", pod).status() == 403
      expect client.get(path_of(web, "root")).status() == 200
      expect client.get("/hosts/mail/namespaces/root").text_at("error") == "unknown_host"
    }
  })
}
