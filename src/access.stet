// Who may do what. An operator logs in, and a host or an auditor sends a key that an operator made.
import error
import server/api_keys
import server/http { SignedIn }
import ./state { database, operator_role }

// For the routes that take a key as well as an operator's session.
pub const with_keys = http.Options { caller_kinds: ["_", "team_key"] }

// Each key belongs to one of these teams. The prefix keeps a host that's named "auditors" from
// becoming one.
pub const auditor_team = "auditors"
const host_team_prefix = "host:"

pub fn host_team(host: Str) -> Text {
  claim result == "host:" + host

  host_team_prefix + host
}

type Caller = operator | auditor | host(Text)

fn identify(signed_in: SignedIn<Text>) -> Caller {
  if signed_in.role >= operator_role { return :operator }
  team =
    api_keys.team_of(database.members(), signed_in) else fail error.new(401, code: "key_revoked")

  if team == auditor_team { return :auditor }
  :host(team.strip_prefix(host_team_prefix) else panic("a key is for a host or for auditors"))
}

// Whom a request counts against. A host's keys share its limits, but each auditor has their own.
pub fn account_of(signed_in: SignedIn<Text>) -> Text {
  if identify(signed_in) is :host(name) { host_team(name) } else { signed_in.id }
}

// The claims below spell out the role and the teams, so that they share no mistake with `identify`.
// A team's name is stored with its keys, so it can't change.

// The right to see which hosts there are.
pub check Overseer {}

pub fn overseer(signed_in: SignedIn<Text>) -> Overseer {
  claim succeeds
    == (signed_in.role >= 1 or any api_keys.team_of(_, caller) returned some(team) {
      identical(caller, signed_in) and team == "auditors"
    })

  match identify(signed_in) {
    :operator | :auditor => Overseer {}
    :host(_) => fail error.forbidden("a host can't list the hosts", code: "not_allowed")
  }
}

// The right to read one host's tree.
pub check Reader { pub readonly host: Text }

pub fn reader(signed_in: SignedIn<Text>, host: Str) -> Reader {
  claim succeeds
    == (signed_in.role >= 1 or any api_keys.team_of(_, caller) returned some(team) {
      identical(caller, signed_in) and (team == "auditors" or team == "host:" + host)
    })

  claim if succeeds { result.host == host }

  match identify(signed_in) {
    :operator | :auditor => {}
    :host(own) => if own != host { fail unknown_host() }
  }

  Reader { host }
}

// The right to change one host's tree.
pub check Writer { pub readonly host: Text }

pub fn writer(signed_in: SignedIn<Text>, host: Str) -> Writer {
  claim succeeds
    == (signed_in.role < 1 and any api_keys.team_of(_, caller) returned some(team) {
      identical(caller, signed_in) and team == "host:" + host
    })

  claim if succeeds { result.host == host }

  match identify(signed_in) {
    :operator | :auditor =>
      fail error.forbidden("only a host changes its tree", code: "not_allowed")
    :host(own) => if own != host { fail unknown_host() }
  }

  Writer { host }
}

// A host gets this for every other host, so it can't tell which ones exist.
pub fn unknown_host() -> error.Error {
  error.new(404, "there's no such host", code: "unknown_host")
}
