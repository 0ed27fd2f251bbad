// The saved types and their tables. Rows are kept in memory, and each change is synced to a log on
// disk before its response is sent.

// What may be stored.
part state/limits, state/rules

// The operations, with their claims.
part state/allocations, state/history, state/hosts, state/namespaces, state/proposals
part state/siblings, state/terms

// Proofs that the operations do no harm.
part state/isolation, state/privacy

import error
import server/saved_state { Tx }
import server/store
import ./access { Overseer, Reader, Writer }
import ./allocator { Wish }
import ./id_map { IdMap, Line, MapFault }
import ./id_set { IdSet, Span }

// Each operator is a member with this role. Any other member only holds a removed operator's name.
pub const operator_role = 1

const name_letters = ascii_set_where(c => c.is_letter() or c.is_digit() or c is '.' | '_' | '-')

// A name goes in a URL as it is, so it can't be "." or "..".
pub type Name = Text
  where 1 <= it.size <= 255 and it.skip(0, name_letters) == it.size and not it.starts_with("."),
    "must have 1 to 255 letters, digits, dots, dashes and underscores, and not start with a dot"

pub data Host { added_at: Moment }

// Every host has a namespace with this name from the start. It alone has no parent.
const root_name = "root"

// A map is none until one has been accepted.
pub data Namespace {
  parent: Text?,
  uid_map: IdMap? = none,
  gid_map: IdMap? = none,
  isolated: Bool = false,
}

// Any other parent may share its ids with its own siblings, and so give away its children's.
fn Namespace.can_have_isolated_children(self) -> Bool { @parent is none or @isolated }

pub data NamespaceIndexes {
  // A child is in just one of these two, since an entry with long names takes a kilobyte.
  plain_by_parent: store.Index<(Text, Text)>,
  isolated_by_parent: store.Index<(Text, Text)>,
  long_uid_map: store.Index<Text>,  // by host
  long_gid_map: store.Index<Text>,
}

pub NamespaceIndexes is store.Indexes<(Text, Text), Frozen<Namespace>> {
  fn add_keys(edit self, key: (Text, Text), namespace: Frozen<Namespace>) {
    // Each map of over ten lines is counted, and only against its own host.
    claim every host: Text {
      @long_uid_map.has(host)
          == ((old @long_uid_map).has(host)
            or (host == key.0 and has_over_ten_lines(namespace.uid_map)))
        and @long_gid_map.has(host)
          == ((old @long_gid_map).has(host)
            or (host == key.0 and has_over_ten_lines(namespace.gid_map)))
    }

    if namespace.parent is some(parent) {
      if namespace.isolated {
        @isolated_by_parent.add((key.0, parent))
      } else {
        @plain_by_parent.add((key.0, parent))
      }
    }

    if namespace.uid_map is some(map) and is_long(map.lines) { @long_uid_map.add(key.0) }
    if namespace.gid_map is some(map) and is_long(map.lines) { @long_gid_map.add(key.0) }
  }
}

spec fn has_over_ten_lines(map: IdMap?) -> Bool { map is some(stored) and stored.lines.size > 10 }

pub type Kind = uid_map | gid_map

fn Namespace.map(self, kind: Kind) -> read IdMap? {
  match kind {
    :uid_map => @uid_map
    :gid_map => @gid_map
  }
}

// Why a proposal was rejected. A rejection is a verdict, and goes in the history. A request that's
// refused gets no verdict and isn't recorded, and just fails with an error.Error.
pub type RejectionReason =
  | already_written
  | parent_has_no_map
  | bad_map(MapFault)
  | shared_with_sibling(Clash)

// The first line of a map that has an id which it may not share, by index, and its lowest such id.
pub data Clash { at: Size, id: Int, sibling: Text }

pub data RejectedProposal {
  kind: Kind,
  lines: List<Line>,
  reason: RejectionReason,
  proposed_at: Moment,
}

// The field is stored under its first name.
pub RejectedProposal is store.Row { reason as "refusal" }

pub data RejectionIndexes { long_by_host: store.Index<Text> }

pub RejectionIndexes is store.Indexes<(Text, Text, Int), RejectedProposal> {
  fn add_keys(edit self, key: (Text, Text, Int), proposal: RejectedProposal) {
    if is_long(proposal.lines) { @long_by_host.add(key.0) }
  }
}

// The tables are private, so other modules reach them only through the methods in the parts.
pub type State {
  hosts: store.Table<Text, Host> = store.Table(),  // by name
  // By host and name. The rows are Frozen, so that reading one doesn't copy its maps.
  namespaces: store.Table<(Text, Text), Frozen<Namespace>, store.InMemory, NamespaceIndexes> =
    store.Table(),
  // By host, namespace, and position in that namespace's history.
  rejections: store.Table<(Text, Text, Int), RejectedProposal, store.InMemory, RejectionIndexes> =
    store.Table(),
}

pub State is store.Tables

pub const database = saved_state.Database<State>.new()
