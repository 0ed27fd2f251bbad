// The stored data, and the rules that it follows. Rows are kept in memory, and each change is
// synced to a log on disk before its response is sent.
import error
import server/saved_state { Tx }
import server/store
import ./access { Overseer }

// The members are the operators, and all of them have this role.
pub const operator_role = 1

const name_letters = ascii_set_where(c => c.is_letter() or c.is_digit() or c is '.' | '_' | '-')

// A name goes in a URL as it is, so it can't be "." or "..".
pub type Name = Text
  where 1 <= it.size <= 255 and it.skip(0, name_letters) == it.size and not it.starts_with("."),
    "must have 1 to 255 letters, digits, dots, dashes and underscores, and not start with a dot"

pub data Host { added_at: Moment }

// The tables are private, so other modules reach them only through the methods below.
pub type State { hosts: store.Table<Text, Host> = store.Table() }  // by name
pub State is store.Tables

pub const database = saved_state.Database<State>.new()

pub State is saved_state.Stored {
  keeps_members = true

  // This runs after every change, whichever route made it. If a rule is broken, nothing is saved.
  fn rules(before: State, after: State, edit tx: Tx) {
    State { hosts } = after  // A new table won't compile until it's listed here.

    added_by_operator = hosts.all_changes(before.hosts, (_, old_host, _) => {
      old_host is none and tx.role >= operator_role
    })

    tx.guard_rule("only an operator adds a host, and it then stays", added_by_operator)
  }
}

pub fn State.add_host(edit self, name: Name, now: Moment) {
  if @hosts.has(name) {
    fail error.conflict("that host already exists", code: "host_exists")
  }

  @hosts.insert(name, Host { added_at: now })
}

pub fn State.check_host_exists(self, name: Str) {
  if not @hosts.has(name) {
    fail error.new(404, "there's no such host", code: "unknown_host")
  }
}

pub fn State.page_of_hosts(
  self,
  _by: Overseer,
  cursor: Str,
  limit: Int,
) -> store.Page<(Text, Host)> {
  @hosts.all().page(cursor, limit, (name, host) => some((copy name, host)))
}
