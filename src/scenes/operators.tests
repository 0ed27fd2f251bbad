// Operators: their sessions and passwords, removing them, and logging in behind a proxy.
import random
import tasks
import server/scenarios {
  anonymous, checkpoint, kill, move_clock, power_loss, send_sigterm, served_routes, start, wait,
}
import ../main
import ./helpers {
  add_host, host_with_pod, log_in, new_auditor, new_host, password, register, revoke_first_key,
  try_login, with_server,
}

// Each row has letters that some way of comparing names takes for the same, and others don't.
const similar_letters: List<Text> = [
  "e E é É e\u{301} E\u{301}",
  "å Å \u{212b} a\u{30a}",
  "k K \u{212a} ｋ",
  "i I İ ı i\u{307}",
  "ß ẞ ss ſs",
  "σ ς Σ",
  "й Й и\u{306}",
  "ǆ ǅ Ǆ dž",
  "\u{958} \u{915}\u{93c}",
  "한 \u{1112}\u{1161}\u{11ab}",
  "𐐀 𐐨",
]

fn similar_names(edit rng: random.Rng) -> [Text; 2] {
  var names: [Text; 2] = ["", ""]
  for _ in 0..=rng.below(2) {
    letters = similar_letters[rng.below(similar_letters.size)].words().list()
    for edit name in names { name.add(letters[rng.below(letters.size)]) }
  }

  if rng.below(4) == 0 {
    for edit name in names { name.add("@example.com") }
  }

  names
}

test "a password that's too short stops a new server, but one with an operator only warns"
    with scenarios {
  scenarios.run(main.main, autostart: false, () => {
    first = checkpoint()
    start(["OPERATOR_NAME=olga", "OPERATOR_PASSWORD=x"])
    expect first.exit_codes() == [2]
    expect anonymous().get("/healthz").end is :refused

    start(["OPERATOR_PASSWORD={password}"])
    later = checkpoint()
    start(["OPERATOR_NAME=omar", "OPERATOR_PASSWORD=x"])
    expect later.was_logged("WARNING: the admin can't be added")
    expect try_login("olga").status() == 200 and try_login("omar", "x").status() == 401
  })
}

test "a new password ends the operator's sessions, but not the hosts' keys" with scenarios {
  with_server(() => {
    (operator, other_session) = (log_in(), log_in())
    web = new_host(operator, "web")
    wrong = `{"password":"a wrong guess","new_password":"a brand new secret"}`
    expect operator.post("/password", wrong).status() == 403
    expect operator.post("/password", wrong.replace("a wrong guess", password)).status() == 200
    expect other_session.get("/hosts").status() == 401
    expect web.get("/hosts/web/tree").status() == 200

    // A restart doesn't bring back the password from the settings.
    kill()
    start([])
    expect anonymous().post("/login", "name=olga&password={password}", :form).status() == 401
    expect anonymous().post("/login", "name=olga&password=a+brand+new+secret", :form).status()
      == 200
  })
}

test "logging out ends just that session" with scenarios {
  with_server(() => {
    (operator, other_session) = (log_in(), log_in())
    expect operator.post("/logout", "").status() == 204
    expect add_host(operator, "web").status() == 401
    expect add_host(other_session, "web").status() == 201
  })
}

test "a removed operator stays out, and the keys that they made still work" with scenarios {
  with_server(() => {
    olga = log_in()
    web = new_host(olga, "web")
    auditor = new_auditor(olga)
    start(["OPERATOR_NAME=omar", "REMOVE_OPERATOR=olga"])
    expect olga.get("/hosts").status() == 401
    expect try_login("olga").status() == 401

    omar = log_in("omar")
    expect omar.get("/hosts/web/keys").text_at("keys.0.label") == "web"
    expect register(web, "pod", "root").status() == 201
    expect auditor.get("/hosts").status() == 200

    power_loss()
    start(["OPERATOR_NAME=olga", "REMOVE_OPERATOR="])
    expect olga.get("/hosts").status() == 401
    expect try_login("olga").status() == 401
    expect try_login("omar").status() == 200

    revoke_first_key(omar, web)
    expect register(web, "app", "root").status() == 401
  })
}

// This finds each route by itself. The library treats a name with an @ as an e-mail address.
test "a removed operator can do nothing, whatever their name and the settings" with scenarios {
  (name, spelling) = each(("olga", "olga"), ("olga", "OLGA"), ("o@example.com", "o@example.com"))
  successor = each("", "omar", name)
  settings = ["OPERATOR_NAME={name}", "OPERATOR_PASSWORD={password}"]
  scenarios.run(main.main, settings: settings, () => {
    sessions = [log_in(name), log_in(name)]
    _ = host_with_pod(sessions[0], "web")
    start(["OPERATOR_NAME={successor}", "REMOVE_OPERATOR={spelling}"])
    for later_name in [name, spelling] {
      for (method, pattern) in served_routes() {
        if pattern is "/healthz" | "/login" { continue }
        path = pattern.replace(":host", "web").replace(":name", "app").replace(":id", "1")
        for session in sessions { expect session.call(method, path, "").status() == 401 }
      }

      expect try_login(name).status() == 401
      start(["OPERATOR_NAME={later_name}", "REMOVE_OPERATOR="])
      expect try_login(later_name).status() == 401
    }
  })
}

test "a removed operator isn't added back under another spelling" with scenarios {
  (name, spelling) =
    each(("Émile", "émile"), ("José", "JOSÉ"), ("Ольга", "ольга"), ("José", "Jose\u{301}"))
  scenarios.run(
    main.main,
    settings: ["OPERATOR_NAME={name}", "OPERATOR_PASSWORD={password}"],
    () => {
      start(["REMOVE_OPERATOR={name}"])
      start(["OPERATOR_NAME={spelling}", "REMOVE_OPERATOR="])
      expect try_login(name).status() == 401 and try_login(spelling).status() == 401

      start(["OPERATOR_NAME=Emile"])
      expect try_login("Emile").status() == 200 and try_login(name).status() == 401
    },
  )
}

// This name has the 64 bytes that are allowed, and its normal form has more.
test "a removal outlasts years, and being asked for again" with scenarios {
  with_server(() => {
    name = "É" + "\u{958}".repeat(20) + "ab"
    start(["OPERATOR_NAME={name}"])
    expect try_login(name).status() == 200
    start(["REMOVE_OPERATOR={name}"])
    move_clock(24h * 4_000)
    wait(2h)

    since = checkpoint()
    start([])
    expect since.was_logged("warn: REMOVE_OPERATOR names no operator")
    start(["OPERATOR_NAME={name.replace("É", "é")}", "REMOVE_OPERATOR="])
    for guess in [password, ""] {
      reply = try_login(name, guess)
      expect reply.status() == 401 and reply.body == try_login("nobody", guess).body
    }
  })
}

// A login says which names are the same, so this has no rule of its own to get wrong.
test "a removal bars just the spellings that a login took for that name" (seed: u32)
    with scenarios {
  with_server(() => {
    var rng = random.new(seed)
    [name, other] = similar_names(edit rng)
    start(["OPERATOR_NAME={name}"])
    expect try_login(name).status() == 200
    is_same = try_login(other).status() == 200

    start(["REMOVE_OPERATOR={if is_same and rng.below(2) == 0 { other } else { name }}"])
    start(["OPERATOR_NAME={other}", "REMOVE_OPERATOR="])
    expect try_login(name).status() == 401
    expect try_login(other).status() == if is_same { 401 } else { 200 }
  })
}

test "another spelling of an operator's name doesn't replace their password" with scenarios {
  with_server(() => {
    start(["OPERATOR_NAME=Émile"])
    start(["OPERATOR_NAME=émile", "OPERATOR_PASSWORD=a brand new secret"])
    for name in ["Émile", "émile"] {
      expect try_login(name).status() == 200
      expect try_login(name, "a brand new secret").status() == 401
    }
  })
}

test "an operator who is both added and removed by one start can't log in" with scenarios {
  with_server(() => {
    start(["OPERATOR_NAME=omar", "REMOVE_OPERATOR=omar"])
    expect try_login("omar").status() == 401 and try_login("olga").status() == 200
  })
}

test "whatever fails, an operator isn't served by a start that removes them" with scenarios {
  with_server(() => {
    olga = log_in()
    send_sigterm()
    reply = simulate(() => {
      start(["REMOVE_OPERATOR=olga"])
      olga.get("/hosts")
    })

    expect reply.end is not :status(200)
    power_loss()
    start(["REMOVE_OPERATOR="])
    expect olga.get("/hosts").status() == 401 and try_login("olga").status() == 401
  })
}

test "removing a name that's no operator's logs a warning, and removes nobody" with scenarios {
  with_server(() => {
    start(["OPERATOR_NAME=omar"])
    since = checkpoint()
    start(["REMOVE_OPERATOR=nobody"])
    expect since.was_logged("warn: REMOVE_OPERATOR names no operator")
    for name in ["olga", "omar"] { expect try_login(name).status() == 200 }
  })
}

// The stranger claims olga's address, and each proxy adds the one that it really saw.
test "a stranger's guesses hold up olga only if the proxies aren't declared" with scenarios {
  (setting, inner_hops, status) = each(
    ("https", "", 200),
    ("http", "", 200),
    ("https,2", ", 10.0.0.1", 200),
    ("https,1,public", "", 200),
    ("https", ", 10.0.0.1", 429),  // One proxy too few is declared.
    ("https,2", "", 429),          // One too many is.
    ("none", "", 429),
    ("", "", 429),
  )

  with_server(() => {
    start(["HOSTS=idmap.example.com", "STET_BEHIND_PROXY={setting}"])
    olga = anonymous().with_header("x-forwarded-for", "198.51.100.7{inner_hops}")
    stranger = anonymous().with_header("x-forwarded-for", "198.51.100.7, 203.0.113.9{inner_hops}")
    (guesses, reply) = tasks.all(
      () => tasks.map_index(30, _ => try_login("olga", "a wrong guess", stranger).status()),
      () => {
        wait(500ms)
        try_login("olga", password, olga)
      },
    )

    expect guesses.has(429) and reply.status() == status
  })
}
