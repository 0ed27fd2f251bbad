// The routes by which an operator makes, lists and revokes the keys of hosts and auditors.
import json { Json }
import server/account
import server/api_keys
import server/http { Request, Response, Staff }
import server/members
import server/verbs { Verbs }
import ./access
import ./state { database, Name }

pub fn add_routes(edit router: http.Router<Text>) {
  router.read("GET /hosts/:host/keys", (_: Staff<Text>, host: Name) => list(team_for(host)))
  router.write(
    "DELETE /hosts/:host/keys/:id",
    (operator: Staff<Text>, request: Request, host: Name, id: Str) => {
      revoke(operator, request, team_for(host), id)
    },
  )

  router.read("GET /auditor-keys", (_: Staff<Text>) => list(access.auditor_team))
  router.write("DELETE /auditor-keys/:id", (operator: Staff<Text>, request: Request, id: Str) => {
    revoke(operator, request, access.auditor_team, id)
  })

  // These may hash a password, so they get a longer time limit.
  router.with(members.slow, group => {
    group.write(
      "POST /hosts/:host/keys",
      (operator: Staff<Text>, request: Request, host: Name, new: NewKey) => {
        create(operator, request, team_for(host), new)
      },
    )

    group.write("POST /auditor-keys", (operator: Staff<Text>, request: Request, new: NewKey) => {
      create(operator, request, access.auditor_team, new)
    })
  })
}

// A host is never removed, so this needn't be in the same change as what follows.
fn team_for(host: Str) -> Text {
  database.state().check_host_exists(host)
  access.host_team(host)
}

data NewKey is Json { label: Text, password: account.Password? }
data KeyList is Json { keys: List<api_keys.Key> }

// A key outlasts the session that makes it, so ten minutes after logging in, an operator has to
// send their password too. The library adds the key to the response, and never shows it again.
fn create(operator: Staff<Text>, request: Request, team: Str, new: NewKey) -> Response {
  api_keys.create(
    request,
    http.caller_of_staff(operator),
    new.password,
    new.label,
    database,
    password_grace: 600s,
    respond: (_, _, key) => http.json_of(201, key),
    rights: :team(team),
    prefix: "idmap_",
  )
}

fn list(team: Str) -> KeyList {
  KeyList { keys: api_keys.list(database.members(), :team(team)) }
}

fn revoke(operator: Staff<Text>, request: Request, team: Str, id: Str) -> Response {
  database.write(request, operator, (_, tx) => {
    api_keys.revoke(edit tx, :team(team), id)
    http.empty(204)
  })
}
