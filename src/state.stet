// The stored data, and the rules that it follows. Rows are kept in memory, and each change is
// synced to a log on disk before its response is sent.
import error
import server/saved_state { Tx }
import server/store
import ./access { Overseer, Reader, Writer }
import ./id_map { IdMap }

// The members are the operators, and all of them have this role.
pub const operator_role = 1

const name_letters = ascii_set_where(c => c.is_letter() or c.is_digit() or c is '.' | '_' | '-')

// A name goes in a URL as it is, so it can't be "." or "..".
pub type Name = Text
  where 1 <= it.size <= 255 and it.skip(0, name_letters) == it.size and not it.starts_with("."),
    "must have 1 to 255 letters, digits, dots, dashes and underscores, and not start with a dot"

pub data Host { added_at: Moment }

// Every host has a namespace with this name from the start. It alone has no parent.
const root_name = "root"
const max_namespaces_per_host = 100_000

// A map is none until one has been accepted.
pub data Namespace { parent: Text?, uid_map: IdMap? = none, gid_map: IdMap? = none }

// The tables are private, so other modules reach them only through the methods below.
pub type State {
  hosts: store.Table<Text, Host> = store.Table(),  // by name
  // By host and name. The rows are Frozen, so that reading one doesn't copy its maps.
  namespaces: store.Table<(Text, Text), Frozen<Namespace>> = store.Table(),
}

pub State is store.Tables

pub const database = saved_state.Database<State>.new()

pub State is saved_state.Stored {
  keeps_members = true

  // This runs after every change, whichever route made it. If a rule is broken, nothing is saved.
  fn rules(before: State, after: State, edit tx: Tx) {
    State { hosts, namespaces } = after  // A new table won't compile until it's listed here.

    added_by_operator = hosts.all_changes(before.hosts, (_, old_host, _) => {
      old_host is none and tx.role >= operator_role
    })

    tx.guard_rule("only an operator adds a host, and it then stays", added_by_operator)

    has_parent = namespaces.all_changes(before.namespaces, ((host, name), _, row) => {
      namespace = row else return true
      parent = namespace.parent else return name == root_name
      before.namespaces.has((host, parent)) and namespaces.has((host, parent))
    })

    tx.guard_rule("a namespace's parent was registered before it", has_parent)
  }
}

// ## Hosts

pub fn State.add_host(edit self, name: Name, now: Moment) {
  if @hosts.has(name) {
    fail error.conflict("that host already exists", code: "host_exists")
  }

  @hosts.insert(name, Host { added_at: now })
  root = Namespace { parent: none, uid_map: id_map.every_id(), gid_map: id_map.every_id() }
  @namespaces.insert((name, root_name), Frozen.of(root))
}

pub fn State.check_host_exists(self, name: Str) {
  if not @hosts.has(name) { fail access.unknown_host() }
}

pub fn State.page_of_hosts(
  self,
  _by: Overseer,
  cursor: Str,
  limit: Int,
) -> store.Page<(Text, Host)> {
  @hosts.all().page(cursor, limit, (name, host) => some((copy name, host)))
}

// ## Namespaces

pub fn State.register(edit self, by: Writer, name: Name, parent: Name) -> Namespace {
  if not @namespaces.has((by.host, parent)) {
    fail error.new(422, "the parent namespace isn't registered", code: "unknown_parent")
  }

  if @namespaces.has((by.host, name)) {
    fail error.conflict("that namespace is already registered", code: "namespace_exists")
  }

  if @namespaces.count_under(by.host) >= max_namespaces_per_host {
    fail error.conflict("the host has too many namespaces", code: "too_many_namespaces")
  }

  namespace = Namespace { parent }
  @namespaces.insert((by.host, name), Frozen.of(namespace))
  namespace
}

pub fn State.namespace(self, by: Reader, name: Name) -> Frozen<Namespace> {
  @check_host_exists(by.host)
  @find(by.host, name)
}

fn State.find(self, host: Str, name: Str) -> Frozen<Namespace> {
  @namespaces.get((host, name))
    else fail error.new(404, "that namespace isn't registered", code: "unknown_namespace")
}
