// The stored data, and the rules that it follows. Rows are kept in memory, and each change is
// synced to a log on disk before its response is sent.
part state/allocations, state/history, state/hosts, state/namespaces, state/proposals
part state/isolation, state/privacy, state/siblings, state/terms

import error
import server/saved_state { Tx }
import server/store
import ./access { Overseer, Reader, Writer }
import ./allocator { Wish }
import ./id_map { IdMap, Line, Rejection }
import ./id_set { IdSet, Span }

// Each operator is a member with this role. Any other member only holds a removed operator's name.
pub const operator_role = 1

const name_letters = ascii_set_where(c => c.is_letter() or c.is_digit() or c is '.' | '_' | '-')

// A name goes in a URL as it is, so it can't be "." or "..".
pub type Name = Text
  where 1 <= it.size <= 255 and it.skip(0, name_letters) == it.size and not it.starts_with("."),
    "must have 1 to 255 letters, digits, dots, dashes and underscores, and not start with a dot"

pub data Host { added_at: Moment }

// Every host has a namespace with this name from the start. It alone has no parent.
const root_name = "root"
const max_namespaces_per_host = 100_000

// A map is none until one has been accepted.
pub data Namespace {
  parent: Text?,
  uid_map: IdMap? = none,
  gid_map: IdMap? = none,
  isolated: Bool = false,
}

// Any other parent may share its ids with its own siblings, and so give away its children's.
fn Namespace.can_have_isolated_children(self) -> Bool { @parent is none or @isolated }

// All hosts' rows are in the same memory, so a host may only keep a few long lists of lines.
const max_short_lines = 10
const max_long_maps_per_host = 2_000

fn is_long(lines: [Line]) -> Bool { lines.size > max_short_lines }

pub data NamespaceIndexes {
  // A child is in just one of these two, since an entry with long names takes a kilobyte.
  plain_by_parent: store.Index<(Text, Text)>,
  isolated_by_parent: store.Index<(Text, Text)>,
  long_uid_map: store.Index<Text>,  // by host
  long_gid_map: store.Index<Text>,
}

pub NamespaceIndexes is store.Indexes<(Text, Text), Frozen<Namespace>> {
  fn add_keys(edit self, key: (Text, Text), namespace: Frozen<Namespace>) {
    // Each map of over ten lines is counted, and only against its own host.
    claim every host: Text {
      @long_uid_map.has(host)
          == ((old @long_uid_map).has(host)
            or (host == key.0 and has_over_ten_lines(namespace.uid_map)))
        and @long_gid_map.has(host)
          == ((old @long_gid_map).has(host)
            or (host == key.0 and has_over_ten_lines(namespace.gid_map)))
    }

    if namespace.parent is some(parent) {
      if namespace.isolated {
        @isolated_by_parent.add((key.0, parent))
      } else {
        @plain_by_parent.add((key.0, parent))
      }
    }

    if namespace.uid_map is some(map) and is_long(map.lines) { @long_uid_map.add(key.0) }
    if namespace.gid_map is some(map) and is_long(map.lines) { @long_gid_map.add(key.0) }
  }
}

spec fn has_over_ten_lines(map: IdMap?) -> Bool { map is some(stored) and stored.lines.size > 10 }

pub type Kind = uid_map | gid_map

fn Namespace.map(self, kind: Kind) -> read IdMap? {
  match kind {
    :uid_map => @uid_map
    :gid_map => @gid_map
  }
}

// Why a proposed map wasn't accepted.
pub type Refusal =
  | already_written
  | parent_has_no_map
  | bad_map(Rejection)
  | shared_with_sibling(Clash)

const max_rejections_per_namespace = 100

// Each host's histories are limited as a whole too. A long proposal may fill a request's body,
// which is about 1,800 lines, so few of those are kept.
const max_rejections_per_host = 100_000
const max_long_rejections_per_host = 1_000

pub data RejectedProposal { kind: Kind, lines: List<Line>, refusal: Refusal, proposed_at: Moment }

pub data RejectionIndexes { long_by_host: store.Index<Text> }

pub RejectionIndexes is store.Indexes<(Text, Text, Int), RejectedProposal> {
  fn add_keys(edit self, key: (Text, Text, Int), proposal: RejectedProposal) {
    if is_long(proposal.lines) { @long_by_host.add(key.0) }
  }
}

// The tables are private, so other modules reach them only through the methods below.
pub type State {
  hosts: store.Table<Text, Host> = store.Table(),  // by name
  // By host and name. The rows are Frozen, so that reading one doesn't copy its maps.
  namespaces: store.Table<(Text, Text), Frozen<Namespace>, store.InMemory, NamespaceIndexes> =
    store.Table(),
  // By host, namespace, and position in that namespace's history.
  rejections: store.Table<(Text, Text, Int), RejectedProposal, store.InMemory, RejectionIndexes> =
    store.Table(),
}

pub State is store.Tables

pub const database = saved_state.Database<State>.new()

pub State is saved_state.Stored {
  keeps_members = true

  // This runs after every change, whichever route made it. If a rule is broken, nothing is saved.
  fn rules(before: State, after: State, edit tx: Tx) {
    // A new table won't compile until it's listed here.
    State { hosts, namespaces, rejections } = after

    added_by_operator = hosts.all_changes(before.hosts, (_, old_host, _) => {
      old_host is none and tx.role >= operator_role
    })

    tx.guard_rule("only an operator adds a host, and it then stays", added_by_operator)

    has_parent = namespaces.all_changes(before.namespaces, ((host, name), _, row) => {
      namespace = row else return true
      parent = namespace.parent else return name == root_name
      before.namespaces.has((host, parent)) and namespaces.has((host, parent))
    })

    kept_has_parent = tx.keeps_rule("a namespace's parent was registered before it", has_parent)
    proved require kept_has_parent

    // This can be broken from either side: by isolating a child, or by lifting its parent's.
    well_placed = namespaces.all_changes(before.namespaces, (key, old_row, row) => {
      namespace = row else return true
      was_isolated = old_row is some(was) and was.isolated
      if namespace.isolated == was_isolated { return true }
      if was_isolated {
        return namespaces.count_by(it => it.isolated_by_parent, key) == 0
      }

      parent = namespaces.get((key.0, namespace.parent else return false)) else return false
      parent.parent is none or parent.isolated
    })

    kept_isolation =
      tx.keeps_rule("an isolated namespace's parent is a root or is isolated", well_placed)
    proved require kept_isolation

    no_orphans = namespaces.all_changes(before.namespaces, (key, _, row) => {
      row is not none or (key.1 != root_name and after.child_count(key) == 0)
    })

    kept_no_orphans = tx.keeps_rule("a root or a parent is never removed", no_orphans)
    proved require kept_no_orphans

    // Linux only takes ids that the parent has, so this also keeps each map within its parent's.
    writable = namespaces.all_changes(before.namespaces, ((host, _), old_row, row) => {
      namespace = row else return true
      parent = namespaces.get((host, namespace.parent else return true)) else return false
      is_unchanged_or_fits(old_row?.uid_map, namespace.uid_map, parent.uid_map)
        and is_unchanged_or_fits(old_row?.gid_map, namespace.gid_map, parent.gid_map)
    })

    kept_writable = tx.keeps_rule("Linux would take a new map under the parent's", writable)
    proved require kept_writable

    // Without this, a parent could be narrowed after its children had been judged.
    written_once = namespaces.all_changes(before.namespaces, (_, old_row, row) => {
      (some(was), some(now)) = (old_row, row) else return true
      now.parent == was.parent
        and (was.uid_map is none or now.uid_map == was.uid_map)
        and (was.gid_map is none or now.gid_map == was.gid_map)
    })

    kept_written_once =
      tx.keeps_rule("a namespace keeps its parent and its accepted maps", written_once)
    proved require kept_written_once

    history_is_kept = rejections.all_changes(before.rejections, ((host, name, _), old_row, row) => {
      if namespaces.has((host, name)) { old_row is none } else { row is none }
    })

    kept_history = tx.keeps_rule("a registered namespace's history only grows", history_is_kept)
    proved require kept_history

    dated_now = rejections.all_changes(before.rejections, (_, _, row) => {
      proposal = row else return true
      proposal.proposed_at == tx.now
    })

    kept_dated_now = tx.keeps_rule("a rejected proposal has the time it was judged", dated_now)
    proved require kept_dated_now

    // Whatever a host adds has to be counted here, or it could leave no memory for the others.
    has_few_namespaces = namespaces.all_changes(before.namespaces, ((host, name), old_row, row) => {
      is_added_by_host = old_row is none and row is not none and name != root_name
      not is_added_by_host or namespaces.count_under(host) <= max_namespaces_per_host
    })

    // A host that's already over this limit keeps its maps, but can't come to have more.
    has_few_long_maps = namespaces.all_changes(before.namespaces, ((host, _), _, _) => {
      after.long_map_count(host) <= max(max_long_maps_per_host, before.long_map_count(host))
    })

    has_few_rejections = rejections.all_changes(before.rejections, ((host, _, _), _, row) => {
      proposal = row else return true
      long_count = rejections.count_by(it => it.long_by_host, host)
      rejections.count_under(host) <= max_rejections_per_host
        and (not is_long(proposal.lines) or long_count <= max_long_rejections_per_host)
    })

    kept_within_share = tx.keeps_rule(
      "a host stores no more than its share",
      has_few_namespaces and has_few_long_maps and has_few_rejections,
    )
    proved require kept_within_share

    // The rules above look at the rows that changed. This is about all of them.
    if not tx.skips_proof {
      proved require if before.is_valid() { after.is_valid() }
      proved require if before.has_no_stray_history() { after.has_no_stray_history() }
      proved require if before.isolates_from_the_top() { after.isolates_from_the_top() }

      // This has no rule above, which would go through all of the siblings a second time.
      proved require if before.keeps_siblings_apart() { after.keeps_siblings_apart() }
    }
  }
}

// Every namespace but a root has a registered parent, and has no id that its parent doesn't.
spec fn State.is_valid(self) -> Bool {
  every host: Text, name: Text {
    if @namespaces.row((host, name)) is some(namespace) {
      if namespace.parent is some(parent_name) {
        @namespaces.row((host, parent_name)) is some(parent)
          and stays_within(namespace.uid_map, parent.uid_map)
          and stays_within(namespace.gid_map, parent.gid_map)
      } else {
        name == root_name
      }
    }
  }
}

spec fn stays_within(own: IdMap?, parent_map: IdMap?) -> Bool {
  if own is some(map) { parent_map is some(bounds) and id_map.is_within(map, bounds) }
}

// So a namespace never starts with the history of an earlier one that had its name.
spec fn State.has_no_stray_history(self) -> Bool {
  every host: Text, name: Text, at: Int {
    if @rejections.row((host, name, at)) is not none { @namespaces.row((host, name)) is not none }
  }
}

pub proof fn new_state_is_valid() {
  claim State {}.is_valid() and State {}.has_no_stray_history()
}

fn is_unchanged_or_fits(was: IdMap?, now: IdMap?, parent_map: IdMap?) -> Bool {
  now == was or (now is some(map) and parent_map is some(bounds) and map.is_writable_under(bounds))
}
