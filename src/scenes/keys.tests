// Making, listing and revoking the keys of hosts and auditors.
import json
import tasks
import server/scenarios { wait }
import ./helpers {
  add_host, holder_of, host_with_pod, log_in, make_key, new_auditor, new_host, password, path_of,
  propose, revoke_first_key, with_server,
}

test "a key is shown once, and stops working when it's revoked" with scenarios {
  with_server(() => {
    operator = log_in()
    expect add_host(operator, "web").status() == 201
    for (path, status) in [("/auditor-keys", 200), ("/hosts/web/keys", 403)] {
      key = make_key(operator, path, "first")
      listed = operator.get(path)
      expect listed.int_at("keys.size") == 1 and listed.text_at("keys.0.id") == key.text_at("id")
      expect not listed.contains(key.text_at("key"))
      expect holder_of(key).get("/hosts").status() == status

      expect operator.delete("{path}/{key.text_at("id")}").status() == 204
      expect holder_of(key).get("/hosts").status() == 401
    }
  })
}

test "a key that's revoked while its proposal is arriving changes nothing" with scenarios {
  with_server(() => {
    operator = log_in()
    (web, db) = (host_with_pod(operator, "web"), host_with_pod(operator, "db"))
    (revoked, other, _) = tasks.all(
      () => propose(web.with_slow_body(10s), "app", [(0, 0, 1)]),
      () => propose(db.with_slow_body(10s), "app", [(0, 0, 1)]),
      () => {
        wait(2s)
        revoke_first_key(operator, web)
      },
    )

    // The library drops that request with a 503, and it's the retry that's told why.
    expect revoked.status() == 503 and other.status() == 200
    expect propose(web, "app", [(0, 0, 1)]).status() == 401
    expect operator.get(path_of(web, "app")).json_at("uid_map") == "null"
    expect operator.get("{path_of(web, "app")}/rejections").int_at("rejections.size") == 0
  })
}

test "a host has at most 100 keys, which are listed and revoked under it alone" with scenarios {
  with_server(() => {
    operator = log_in()
    (web, _) = (new_host(operator, "web"), new_host(operator, "db"))
    for _ in 1..100 {
      expect make_key(operator, "/hosts/web/keys", "more").status() == 201
    }

    expect make_key(operator, "/hosts/web/keys", "more").text_at("error") == "too_many_keys"
    expect make_key(operator, "/hosts/db/keys", "more").status() == 201
    expect operator.get("/hosts/db/keys").int_at("keys.size") == 2

    id = operator.get("/hosts/web/keys").text_at("keys.0.id")
    for path in ["/hosts/db/keys", "/auditor-keys"] {
      expect operator.delete("{path}/{id}").status() == 404
    }

    expect web.get("/hosts/web/tree").status() == 200
  })
}

test "the auditors have at most 100 keys between them, and revoking one makes room" with scenarios {
  with_server(() => {
    operator = log_in()
    for _ in 0..100 {
      expect make_key(operator, "/auditor-keys", "more").status() == 201
    }

    extra = make_key(operator, "/auditor-keys", "more")
    expect extra.status() == 409 and extra.text_at("error") == "too_many_keys"
    expect add_host(operator, "web").status() == 201
    expect make_key(operator, "/hosts/web/keys", "web").status() == 201

    id = operator.get("/auditor-keys").text_at("keys.0.id")
    expect operator.delete("/auditor-keys/{id}").status() == 204
    expect make_key(operator, "/auditor-keys", "more").status() == 201
  })
}

test "a key can't add hosts or make keys" with scenarios {
  with_server(() => {
    operator = log_in()
    for client in [new_host(operator, "web"), new_auditor(operator)] {
      expect add_host(client, "db").status() == 401
      expect make_key(client, "/hosts/web/keys", "more").status() == 401
      expect make_key(client, "/auditor-keys", "more").status() == 401
    }
  })
}

test "a key needs a known host, and an old session needs the password" with scenarios {
  with_server(() => {
    operator = log_in()
    expect make_key(operator, "/hosts/web/keys", "early").text_at("error") == "unknown_host"

    wait(11m)
    expect make_key(operator, "/auditor-keys", "late").status() == 403
    with_password = json.object().put("label", "late").put("password", password).finish()
    expect operator.post("/auditor-keys", with_password).status() == 201
  })
}
