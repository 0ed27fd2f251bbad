// These tests run the real server on a simulated network, disk and clock.
import json
import server/scenarios { Reply, TestClient, anonymous, as_user, kill, start }

const password = "correct horse battery"

fn with_server(scenario: fn()) {
  scenarios.run(main, settings: ["OPERATOR_NAME=olga", "OPERATOR_PASSWORD={password}"], scenario)
}

fn log_in() -> TestClient {
  login = json.object().put("name", "olga").put("password", password).finish()
  as_user("operator").with_login(anonymous().post("/login", login))
}

fn add_host(operator: TestClient, name: Str) -> Reply {
  operator.post("/hosts", json.object().put("name", name).finish())
}

// ## Hosts

test "only an operator adds a host, and it survives a crash" with scenarios {
  with_server(() => {
    operator = log_in()
    expect add_host(anonymous(), "web-1").status() == 401
    expect add_host(operator, "web-1").status() == 201

    kill()
    start([])
    expect add_host(operator, "web-1").text_at("error") == "host_exists"
  })
}

test "a name has to fit in a URL" with scenarios {
  with_server(() => {
    operator = log_in()
    for name in ["", ".", "..", "a/b", "a b", "é"] {
      expect add_host(operator, name).status() == 400
    }

    expect add_host(operator, "a".repeat(256)).status() == 400
    expect add_host(operator, "a".repeat(255)).status() == 201
    expect add_host(operator, "Web_1.example-2").status() == 201
  })
}
