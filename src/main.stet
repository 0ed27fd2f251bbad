// A service that approves the uid_map and gid_map of each new user namespace on a container host.
// NOTES.md lists the rules that must always hold, and state.stet has the data.

import cores
import logging
import settings
import system
import server/auth
import server/config
import server/http
import server/members
import server/rules
import server/saved_state
import server/slots
import ./accounts
import ./allocations
import ./history
import ./hosts
import ./keys
import ./namespaces
import ./proposals
import ./state { State, database, operator_role }
import ./trees

// A client may read as slowly as it likes. So whatever the route, a tree or a history is only
// listed, and a response only streamed, by a request that holds one of a limited number of slots.
claim before State.tree(_, _) inside slots.run_when_free { true }
claim before State.rejections_of(_, _, _) inside slots.run_when_free { true }
claim before http.Stream.send_with(_, _, _) inside slots.run_when_free { true }

fn add_routes(edit router: http.Router<Text>) {
  accounts.add_routes(edit router)
  hosts.add_routes(edit router)
  keys.add_routes(edit router)
  namespaces.add_routes(edit router)
  proposals.add_routes(edit router)
  allocations.add_routes(edit router)
  history.add_routes(edit router)
  trees.add_routes(edit router)
  router.health("/healthz", () => true)
}

fn sign_in(request: http.SignInRequest) -> auth.SignIn<Text> {
  members.identify_caller(request, database.members())
}

// This ends their sessions too. The keys that they made belong to hosts and auditors, so those
// stay. If the removal can't be saved, this fails, and the server doesn't start.
fn remove_operator(name: Str) {
  was_found = database.change(rules.no_caller(), (_, tx) => {
    operator = tx.members.by_name(name) else return false
    if operator.role < operator_role { return false }
    tx.allow_when_full()
    members.remove_account(edit tx, operator.id, members.allowed_by_app(), database)

    // An account with no password and no role keeps the name taken, under just the spellings that a
    // login takes for it. The library's own list of used names only ignores ASCII case.
    _ = members.add_account(edit tx, operator.name, members.no_password(), database)
    true
  })

  if was_found {
    logging.info("removed an operator", [("name", "{name}")])
  } else {
    logging.warn("REMOVE_OPERATOR names no operator", [("name", "{name}")])
  }
}

fn main() {
  system.private_file_modes()  // so that this machine's other users can't read what it saves
  address = settings.host("HOST") else "127.0.0.1"
  port = settings.port("PORT") else 8080
  removed_operator = settings.text("REMOVE_OPERATOR")
  http_config = http.Config {
    max_body: 65_536,
    staff_role: operator_role,
    logged_params: ["host", "name", "id"],  // The log shows these for each write. None is a secret.
  }

  // Check the settings first, since opening the data may upgrade it, and that can't be undone.
  http_config.validate(address)
  with saved_state.Store = database.open() {
    // This adds nobody if the name is taken, as a removed operator's is. It comes first, so that a
    // name which is in both settings ends up removed.
    members.add_admin_from_env("OPERATOR_NAME", "OPERATOR_PASSWORD", database, role: operator_role)
    if removed_operator is some(name) { remove_operator(name) }

    cores.each(config.core_count(port), _ => {
      http.serve(
        address,
        port,
        http_config,
        sign_in,
        http.coded_errors,
        add_routes,
        store: database.upkeep(),
      )
    })
  }
}
