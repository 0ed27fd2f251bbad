// Adding and listing hosts.
import server/scenarios { anonymous, kill, start }
import ./helpers { add_host, log_in, new_auditor, new_host, with_server }

test "only an operator adds a host, and it survives a crash" with scenarios {
  with_server(() => {
    operator = log_in()
    expect add_host(anonymous(), "web-1").status() == 401
    added = add_host(operator, "web-1")
    expect added.status() == 201 and added.is_time_near("added_at", 0s)

    kill()
    start([])
    expect operator.get("/hosts").json_at("hosts.0") == added.body
    expect add_host(operator, "web-1").text_at("error") == "host_exists"
  })
}

test "a name has to fit in a URL" with scenarios {
  with_server(() => {
    operator = log_in()
    for name in ["", ".", "..", "a/b", "a b", "é"] {
      expect add_host(operator, name).status() == 400
    }

    expect add_host(operator, "a".repeat(256)).status() == 400
    expect add_host(operator, "a".repeat(255)).status() == 201
    expect add_host(operator, "Web_1.example-2").status() == 201
  })
}

test "an auditor lists the hosts in pages, and a host can't" with scenarios {
  with_server(() => {
    operator = log_in()
    (web, impostor) = (new_host(operator, "web"), new_host(operator, "auditors"))
    auditor = new_auditor(operator)
    first = auditor.get("/hosts?limit=1")
    expect first.int_at("hosts.size") == 1 and first.text_at("hosts.0.name") == "auditors"
    second = auditor.get("/hosts?limit=1&from={first.text_at("next")}")
    expect second.text_at("hosts.0.name") == "web" and second.json_at("next") == "null"

    expect web.get("/hosts").status() == 403
    expect impostor.get("/hosts").status() == 403
  })
}

test "a page has 1 to 1,000 hosts, and a cursor that wasn't given out gets the first"
    with scenarios {
  with_server(() => {
    operator = log_in()
    for name in ["a", "b", "c"] { expect add_host(operator, name).status() == 201 }
    auditor = new_auditor(operator)
    page = auditor.get("/hosts?from=b&limit=2")
    expect page.int_at("hosts.size") == 2
    expect page.text_at("hosts.0.name") == "a" and page.text_at("hosts.1.name") == "b"

    for (limit, status) in [(0, 400), (1_000, 200), (1_001, 400)] {
      expect auditor.get("/hosts?limit={limit}").status() == status
    }
  })
}
