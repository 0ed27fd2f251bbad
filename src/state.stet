// The stored data, and the rules that it follows. Rows are kept in memory, and each change is
// synced to a log on disk before its response is sent.
part isolation, privacy, siblings

import error
import server/saved_state { Tx }
import server/store
import ./access { Overseer, Reader, Writer }
import ./allocator { Wish }
import ./id_map { IdMap, Line, Rejection }
import ./id_set { IdSet, Span }

// Each operator is a member with this role. Any other member only holds a removed operator's name.
pub const operator_role = 1

const name_letters = ascii_set_where(c => c.is_letter() or c.is_digit() or c is '.' | '_' | '-')

// A name goes in a URL as it is, so it can't be "." or "..".
pub type Name = Text
  where 1 <= it.size <= 255 and it.skip(0, name_letters) == it.size and not it.starts_with("."),
    "must have 1 to 255 letters, digits, dots, dashes and underscores, and not start with a dot"

pub data Host { added_at: Moment }

// Every host has a namespace with this name from the start. It alone has no parent.
const root_name = "root"
const max_namespaces_per_host = 100_000

// A map is none until one has been accepted.
pub data Namespace {
  parent: Text?,
  uid_map: IdMap? = none,
  gid_map: IdMap? = none,
  isolated: Bool = false,
}

// Any other parent may share its ids with its own siblings, and so give away its children's.
fn Namespace.can_have_isolated_children(self) -> Bool { @parent is none or @isolated }

// All hosts' rows are in the same memory, so a host may only keep a few long lists of lines.
const max_short_lines = 10
const max_long_maps_per_host = 2_000

fn is_long(lines: [Line]) -> Bool { lines.size > max_short_lines }

pub data NamespaceIndexes {
  // A child is in just one of these two, since an entry with long names takes a kilobyte.
  plain_by_parent: store.Index<(Text, Text)>,
  isolated_by_parent: store.Index<(Text, Text)>,
  long_uid_map: store.Index<Text>,  // by host
  long_gid_map: store.Index<Text>,
}

pub NamespaceIndexes is store.Indexes<(Text, Text), Frozen<Namespace>> {
  fn add_keys(edit self, key: (Text, Text), namespace: Frozen<Namespace>) {
    // Each map of over ten lines is counted, and only against its own host.
    claim every host: Text {
      @long_uid_map.has(host)
          == ((old @long_uid_map).has(host)
            or (host == key.0 and has_over_ten_lines(namespace.uid_map)))
        and @long_gid_map.has(host)
          == ((old @long_gid_map).has(host)
            or (host == key.0 and has_over_ten_lines(namespace.gid_map)))
    }

    if namespace.parent is some(parent) {
      if namespace.isolated {
        @isolated_by_parent.add((key.0, parent))
      } else {
        @plain_by_parent.add((key.0, parent))
      }
    }

    if namespace.uid_map is some(map) and is_long(map.lines) { @long_uid_map.add(key.0) }
    if namespace.gid_map is some(map) and is_long(map.lines) { @long_gid_map.add(key.0) }
  }
}

spec fn has_over_ten_lines(map: IdMap?) -> Bool { map is some(stored) and stored.lines.size > 10 }

pub type Kind = uid_map | gid_map

fn Namespace.map(self, kind: Kind) -> read IdMap? {
  match kind {
    :uid_map => @uid_map
    :gid_map => @gid_map
  }
}

// Why a proposed map wasn't accepted.
pub type Refusal =
  | already_written
  | parent_has_no_map
  | bad_map(Rejection)
  | shared_with_sibling(Clash)

const max_rejections_per_namespace = 100

// Each host's histories are limited as a whole too. A long proposal may fill a request's body,
// which is about 1,800 lines, so few of those are kept.
const max_rejections_per_host = 100_000
const max_long_rejections_per_host = 1_000

pub data RejectedProposal { kind: Kind, lines: List<Line>, refusal: Refusal, proposed_at: Moment }

pub data RejectionIndexes { long_by_host: store.Index<Text> }

pub RejectionIndexes is store.Indexes<(Text, Text, Int), RejectedProposal> {
  fn add_keys(edit self, key: (Text, Text, Int), proposal: RejectedProposal) {
    if is_long(proposal.lines) { @long_by_host.add(key.0) }
  }
}

// The tables are private, so other modules reach them only through the methods below.
pub type State {
  hosts: store.Table<Text, Host> = store.Table(),  // by name
  // By host and name. The rows are Frozen, so that reading one doesn't copy its maps.
  namespaces: store.Table<(Text, Text), Frozen<Namespace>, store.InMemory, NamespaceIndexes> =
    store.Table(),
  // By host, namespace, and position in that namespace's history.
  rejections: store.Table<(Text, Text, Int), RejectedProposal, store.InMemory, RejectionIndexes> =
    store.Table(),
}

pub State is store.Tables

pub const database = saved_state.Database<State>.new()

pub State is saved_state.Stored {
  keeps_members = true

  // This runs after every change, whichever route made it. If a rule is broken, nothing is saved.
  fn rules(before: State, after: State, edit tx: Tx) {
    // A new table won't compile until it's listed here.
    State { hosts, namespaces, rejections } = after

    added_by_operator = hosts.all_changes(before.hosts, (_, old_host, _) => {
      old_host is none and tx.role >= operator_role
    })

    tx.guard_rule("only an operator adds a host, and it then stays", added_by_operator)

    has_parent = namespaces.all_changes(before.namespaces, ((host, name), _, row) => {
      namespace = row else return true
      parent = namespace.parent else return name == root_name
      before.namespaces.has((host, parent)) and namespaces.has((host, parent))
    })

    kept_has_parent = tx.keeps_rule("a namespace's parent was registered before it", has_parent)
    proved require kept_has_parent

    // This can be broken from either side: by isolating a child, or by lifting its parent's.
    well_placed = namespaces.all_changes(before.namespaces, (key, old_row, row) => {
      namespace = row else return true
      was_isolated = old_row is some(was) and was.isolated
      if namespace.isolated == was_isolated { return true }
      if was_isolated {
        return namespaces.count_by(it => it.isolated_by_parent, key) == 0
      }

      parent = namespaces.get((key.0, namespace.parent else return false)) else return false
      parent.parent is none or parent.isolated
    })

    kept_isolation =
      tx.keeps_rule("an isolated namespace's parent is a root or is isolated", well_placed)
    proved require kept_isolation

    no_orphans = namespaces.all_changes(before.namespaces, (key, _, row) => {
      row is not none or (key.1 != root_name and after.child_count(key) == 0)
    })

    kept_no_orphans = tx.keeps_rule("a root or a parent is never removed", no_orphans)
    proved require kept_no_orphans

    // Linux only takes ids that the parent has, so this also keeps each map within its parent's.
    writable = namespaces.all_changes(before.namespaces, ((host, _), old_row, row) => {
      namespace = row else return true
      parent = namespaces.get((host, namespace.parent else return true)) else return false
      is_unchanged_or_fits(old_row?.uid_map, namespace.uid_map, parent.uid_map)
        and is_unchanged_or_fits(old_row?.gid_map, namespace.gid_map, parent.gid_map)
    })

    kept_writable = tx.keeps_rule("Linux would take a new map under the parent's", writable)
    proved require kept_writable

    // Without this, a parent could be narrowed after its children had been judged.
    written_once = namespaces.all_changes(before.namespaces, (_, old_row, row) => {
      (some(was), some(now)) = (old_row, row) else return true
      now.parent == was.parent
        and (was.uid_map is none or now.uid_map == was.uid_map)
        and (was.gid_map is none or now.gid_map == was.gid_map)
    })

    kept_written_once =
      tx.keeps_rule("a namespace keeps its parent and its accepted maps", written_once)
    proved require kept_written_once

    history_is_kept = rejections.all_changes(before.rejections, ((host, name, _), old_row, row) => {
      if namespaces.has((host, name)) { old_row is none } else { row is none }
    })

    kept_history = tx.keeps_rule("a registered namespace's history only grows", history_is_kept)
    proved require kept_history

    dated_now = rejections.all_changes(before.rejections, (_, _, row) => {
      proposal = row else return true
      proposal.proposed_at == tx.now
    })

    kept_dated_now = tx.keeps_rule("a rejected proposal has the time it was judged", dated_now)
    proved require kept_dated_now

    // Whatever a host adds has to be counted here, or it could leave no memory for the others.
    has_few_namespaces = namespaces.all_changes(before.namespaces, ((host, name), old_row, row) => {
      is_added_by_host = old_row is none and row is not none and name != root_name
      not is_added_by_host or namespaces.count_under(host) <= max_namespaces_per_host
    })

    // A host that's already over this limit keeps its maps, but can't come to have more.
    has_few_long_maps = namespaces.all_changes(before.namespaces, ((host, _), _, _) => {
      after.long_map_count(host) <= max(max_long_maps_per_host, before.long_map_count(host))
    })

    has_few_rejections = rejections.all_changes(before.rejections, ((host, _, _), _, row) => {
      proposal = row else return true
      long_count = rejections.count_by(it => it.long_by_host, host)
      rejections.count_under(host) <= max_rejections_per_host
        and (not is_long(proposal.lines) or long_count <= max_long_rejections_per_host)
    })

    kept_within_share = tx.keeps_rule(
      "a host stores no more than its share",
      has_few_namespaces and has_few_long_maps and has_few_rejections,
    )
    proved require kept_within_share

    // The rules above look at the rows that changed. This is about all of them.
    if not tx.skips_proof {
      proved require if before.is_valid() { after.is_valid() }
      proved require if before.has_no_stray_history() { after.has_no_stray_history() }
      proved require if before.isolates_from_the_top() { after.isolates_from_the_top() }

      // This has no rule above, which would go through all of the siblings a second time.
      proved require if before.keeps_siblings_apart() { after.keeps_siblings_apart() }
    }
  }
}

// Every namespace but a root has a registered parent, and has no id that its parent doesn't.
spec fn State.is_valid(self) -> Bool {
  every host: Text, name: Text {
    if @namespaces.row((host, name)) is some(namespace) {
      if namespace.parent is some(parent_name) {
        @namespaces.row((host, parent_name)) is some(parent)
          and stays_within(namespace.uid_map, parent.uid_map)
          and stays_within(namespace.gid_map, parent.gid_map)
      } else {
        name == root_name
      }
    }
  }
}

spec fn stays_within(own: IdMap?, parent_map: IdMap?) -> Bool {
  if own is some(map) { parent_map is some(bounds) and id_map.is_within(map, bounds) }
}

// So a namespace never starts with the history of an earlier one that had its name.
spec fn State.has_no_stray_history(self) -> Bool {
  every host: Text, name: Text, at: Int {
    if @rejections.row((host, name, at)) is not none { @namespaces.row((host, name)) is not none }
  }
}

pub proof fn new_state_is_valid() {
  claim State {}.is_valid() and State {}.has_no_stray_history()
}

// No host has changed, and nor has any namespace or history but this one's.
spec fn State.differs_only_in(self, was: State, host: Str, name: Str) -> Bool {
  // A new table won't compile until it's listed here.
  State { hosts, namespaces, rejections } = self

  identical(hosts, was.hosts)
    and every other_host: Text, other: Text {
      if other_host != host or other != name {
        identical(namespaces.row((other_host, other)), was.namespaces.row((other_host, other)))
      }
    }
    and every other_host: Text, other: Text, at: Int {
      if other_host != host or other != name {
        identical(
          rejections.row((other_host, other, at)),
          was.rejections.row((other_host, other, at)),
        )
      }
    }
}

fn is_unchanged_or_fits(was: IdMap?, now: IdMap?, parent_map: IdMap?) -> Bool {
  now == was or (now is some(map) and parent_map is some(bounds) and map.is_writable_under(bounds))
}

// ## Hosts

pub fn State.add_host(edit self, name: Name, now: Moment) {
  claim succeeds == not (old @hosts).has(name)
  claim if succeeds {
    @hosts.has(name) and @hosts.differs_only_at(old @hosts, name)
  }

  // Every other map is judged against these in the end.
  claim if succeeds {
    every kind: Kind {
      @stored_map(name, "root", kind) is some(map)
        and map.lines == [Line { inside: 0, outside: 0, length: 1 << 32 }]
    }
  }

  claim if succeeds { @namespaces.differs_only_at(old @namespaces, (name, "root")) }
  claim identical(@rejections, old @rejections)
  claim if fails { identical(self, old self) }

  if @hosts.has(name) {
    fail error.conflict("that host already exists", code: "host_exists")
  }

  @hosts.insert(name, Host { added_at: now })
  root = Namespace { parent: none, uid_map: id_map.every_id(), gid_map: id_map.every_id() }
  @namespaces.insert((name, root_name), Frozen.of(root))
}

pub fn State.check_host_exists(self, name: Str) {
  if not @hosts.has(name) { fail access.unknown_host() }
}

pub fn State.page_of_hosts(
  self,
  _by: Overseer,
  cursor: Str,
  limit: Int,
) -> store.Page<(Text, Host)> {
  @hosts.all().page(cursor, limit, (name, host) => some((copy name, host)))
}

// ## Namespaces

pub fn State.register(
  edit self,
  by: Writer,
  name: Name,
  parent: Name,
  isolated: Bool,
) -> Namespace {
  claim succeeds
    == ((old @namespaces).row((by.host, parent)) is some(above)
      and not (old @namespaces).has((by.host, name))
      and (old @namespaces).count_under(by.host) < 100_000
      and (not isolated or above.parent is none or above.isolated))
  claim if succeeds {
    @namespaces.row((by.host, name)) is some(saved)
      and saved.parent == parent
      and saved.isolated == isolated
  }

  claim if succeeds {
    every kind: Kind { @stored_map(by.host, name, kind) is none }
  }

  claim @differs_only_in(old self, by.host, name) and identical(@rejections, old @rejections)
  claim if fails { identical(self, old self) }

  parent_row = @namespaces.get((by.host, parent))
    else fail error.new(422, "the parent namespace isn't registered", code: "unknown_parent")

  if @namespaces.has((by.host, name)) {
    fail error.conflict("that namespace is already registered", code: "namespace_exists")
  }

  if @namespaces.count_under(by.host) >= max_namespaces_per_host {
    fail error.conflict("the host has too many namespaces", code: "too_many_namespaces")
  }

  if isolated and not parent_row.can_have_isolated_children() { fail parent_not_isolated() }

  namespace = Namespace { parent, isolated }
  @namespaces.insert((by.host, name), Frozen.of(namespace))
  namespace
}

// Removes a namespace with its maps and its history, so that a new one of that name inherits
// nothing.
pub fn State.remove(edit self, by: Writer, name: Name) {
  claim succeeds
    == ((old @namespaces).has((by.host, name))
      and name != "root"
      and not (old self).has_child(by.host, name))
  claim if succeeds { @namespaces.row((by.host, name)) is none }
  claim if succeeds {
    every at: Int { @rejections.row((by.host, name, at)) is none }
  }

  claim @differs_only_in(old self, by.host, name)
  claim if fails { identical(self, old self) }

  _ = @find(by.host, name)
  if name == root_name {
    fail error.conflict("the root can't be removed", code: "is_root")
  }

  if @child_count((by.host, name)) > 0 {
    fail error.conflict("remove its children first", code: "has_children")
  }

  @namespaces.remove((by.host, name))
  _ = @rejections.remove_range(:under((by.host, name)))
}

// Turns isolation on or off, and returns the namespace as it now is. A change is refused if an
// isolated namespace's ids wouldn't be its own afterwards.
pub fn State.set_isolated(edit self, by: Writer, name: Name, isolated: Bool) -> Namespace {
  claim succeeds == (old self).could_set_isolated(by.host, name, isolated)
  claim if succeeds {
    (old @namespaces).row((by.host, name)) is some(was)
      and @namespaces.row((by.host, name)) is some(saved)
      and identical(saved.value, Namespace { ..was.value, isolated })
      and identical(result, saved.value)
  }

  claim @differs_only_in(old self, by.host, name) and identical(@rejections, old @rejections)
  claim if fails or (old self).is_isolated(by.host, name) == isolated { identical(self, old self) }

  namespace = @find(by.host, name)
  parent_name =
    namespace.parent else fail error.conflict("the root's isolation can't be set", code: "is_root")

  // A host that never got the reply can ask again.
  if namespace.isolated == isolated { return namespace.value }

  parent = @namespaces.get((by.host, parent_name)) else panic("a parent outlasts its children")
  if isolated {
    if not parent.can_have_isolated_children() { fail parent_not_isolated() }
    if @find_shared_id(by.host, name, namespace) is some((kind, id)) {
      reason: error.Sentence = "its {kind} shares outside id {id} with a sibling's"
      fail error.conflict(reason, code: "shared_with_sibling")
    }
  } else if @namespaces.count_by(it => it.isolated_by_parent, (by.host, name)) > 0 {
    fail error.conflict("lift its children's isolation first", code: "has_isolated_children")
  }

  changed = Namespace { ..namespace.value, isolated }
  @namespaces.put((by.host, name), Frozen.of(changed))
  changed
}

spec fn State.could_set_isolated(self, host: Str, name: Str, isolated: Bool) -> Bool {
  namespace = @namespaces.row((host, name)) else return false
  parent = namespace.parent else return false
  if namespace.isolated == isolated { return true }
  if isolated {
    @namespaces.row((host, parent)) is some(above)
      and (above.parent is none or above.isolated)
      and every kind: Kind, id: Int { not @shares(host, name, namespace, kind, id) }
  } else {
    every other: Text {
      if @namespaces.row((host, other)) is some(child) and child.parent == name {
        not child.isolated
      }
    }
  }
}

fn parent_not_isolated() -> error.Error {
  error.new(422, "the parent has to be the root or isolated", code: "parent_not_isolated")
}

fn State.child_count(self, key: (Text, Text)) -> Int {
  @namespaces.count_by(it => it.plain_by_parent, key)
    + @namespaces.count_by(it => it.isolated_by_parent, key)
}

// This uses no index, so that a mistake there can't change the claims along with the code.
spec fn State.has_child(self, host: Str, name: Str) -> Bool {
  any child: Text { @namespaces.row((host, child))?.parent == name }
}

pub fn State.namespace(self, by: Reader, name: Name) -> Frozen<Namespace> {
  claim succeeds == (@hosts.has(by.host) and @namespaces.has((by.host, name)))
  claim if succeeds { identical(@namespaces.row((by.host, name)), some(result)) }

  @check_host_exists(by.host)
  @find(by.host, name)
}

// Returns all of a host's namespaces, in the order of their names.
pub fn State.tree(self, by: Reader) -> List<(Text, Frozen<Namespace>)> {
  claim succeeds == @hosts.has(by.host)
  claim if succeeds { result.size == @namespaces.count_in(:under(by.host)) }
  claim if succeeds {
    every (name, namespace) in result {
      identical(@namespaces.row((by.host, name)), some(namespace))
    }
  }

  claim if succeeds {
    every name: Text {
      if @namespaces.row((by.host, name)) is not none { result.any(row => row.0 == name) }
    }
  }

  @check_host_exists(by.host)
  @namespaces.all().under(by.host).map(row => (copy row.key().1, row.value()))
}

fn State.find(self, host: Str, name: Str) -> Frozen<Namespace> {
  @namespaces.get((host, name))
    else fail error.new(404, "that namespace isn't registered", code: "unknown_namespace")
}

// ## Maps

pub type Outcome = accepted | rejected(Refusal, Bool)  // and whether the history had room for it

// Saves the map if it's accepted, and otherwise adds the proposal to the namespace's history. A
// good map that the host has no room for gets no verdict, so it fails.
pub fn State.propose(
  edit self,
  by: Writer,
  name: Name,
  kind: Kind,
  lines: [Line],
  now: Moment,
) -> Outcome {
  claim succeeds
    == ((old @namespaces).has((by.host, name))
      and not (old self).lacks_room_for(by.host, name, kind, lines))

  spec had_map = (old self).stored_map(by.host, name, kind) is not none
  claim if succeeds and result is :accepted {
    is_true_verdict(none, old self, by.host, name, kind, lines)
      and @stored_map(by.host, name, kind) is some(stored)
      and (had_map or stored.lines == lines)
  }

  // A stored map never changes, even in the order of its lines.
  claim if had_map { identical(@namespaces, old @namespaces) }

  // An auditor is shown what was proposed, and the reason that the host was given.
  spec position = (old @rejections).count_in(:under((by.host, name)))
  claim if succeeds and result is :rejected(refusal, is_recorded) {
    is_true_verdict(refusal, old self, by.host, name, kind, lines)
      and is_recorded == (position < 100 and (old self).has_share_left(by.host, lines))
      and if is_recorded {
        @rejections.row((by.host, name, position)) is some(saved)
          and saved.kind == kind
          and saved.lines == lines
          and saved.refusal == refusal
          and saved.proposed_at == now
      }
  }

  // All else is left as it was, including the namespace's other map.
  claim @differs_only_in(old self, by.host, name)
  claim @is_isolated(by.host, name) == (old self).is_isolated(by.host, name)
  claim every other: Kind {
    other == kind
      or @stored_map(by.host, name, other) == (old self).stored_map(by.host, name, other)
  }

  claim if succeeds and result is :accepted { identical(@rejections, old @rejections) }
  claim if succeeds and result is :rejected(_, is_recorded) {
    identical(@namespaces, old @namespaces)
      and if is_recorded {
        @rejections.differs_only_at(old @rejections, (by.host, name, position))
      } else {
        identical(@rejections, old @rejections)
      }
  }

  claim if fails { identical(self, old self) }

  refusal = @write_map(by, name, kind, lines) else return :accepted
  :rejected(refusal, @record(by, name, RejectedProposal { kind, lines, refusal, proposed_at: now }))
}

// Saves the map if it's accepted, and otherwise returns why it isn't.
fn State.write_map(edit self, by: Writer, name: Name, kind: Kind, lines: [Line]) -> Refusal? {
  claim succeeds
    == ((old @namespaces).has((by.host, name))
      and not (old self).lacks_room_for(by.host, name, kind, lines))
  claim if succeeds {
    is_true_verdict(result, old self, by.host, name, kind, lines)
  }

  claim if succeeds and result is none and (old self).stored_map(by.host, name, kind) is none {
    @stored_map(by.host, name, kind) is some(stored) and stored.lines == lines
  } else {
    identical(self, old self)
  }

  namespace = @find(by.host, name)

  // A host that never got the verdict can send the same lines again, in any order.
  if namespace.map(kind) is some(written) {
    return if written.has_same_lines(lines) { none } else { :already_written }
  }

  parent_name = namespace.parent else panic("a root has both of its maps")
  parent = @namespaces.get((by.host, parent_name)) else panic("a parent outlasts its children")
  parent_map = parent.map(kind) else return :parent_has_no_map
  map = match id_map.judge(lines, parent_map) {
    :accepted(accepted) => accepted
    :rejected(why) => return :bad_map(why)
  }

  if @find_clash(by.host, namespace, kind, map) is some(clash) {
    return :shared_with_sibling(clash)
  }

  if is_long(lines) and @long_map_count(by.host) >= max_long_maps_per_host {
    fail error.conflict("the host has too many maps of over ten lines", code: "too_many_long_maps")
  }

  with_map = match kind {
    :uid_map => Namespace { ..namespace.value, uid_map: map }
    :gid_map => Namespace { ..namespace.value, gid_map: map }
  }

  @namespaces.put((by.host, name), Frozen.of(with_map))
  none
}

fn State.long_map_count(self, host: Str) -> Int {
  @namespaces.count_by(it => it.long_uid_map, host)
    + @namespaces.count_by(it => it.long_gid_map, host)
}

spec fn State.stored_map(self, host: Str, name: Str, kind: Kind) -> IdMap? {
  namespace = try @namespaces.row((host, name))
  if kind is :uid_map { namespace.uid_map } else { namespace.gid_map }
}

spec fn State.parents_map(self, host: Str, name: Str, kind: Kind) -> IdMap? {
  @stored_map(host, try @namespaces.row((host, name))?.parent, kind)
}

// The rules would all hold if every map were refused, so this says exactly which are accepted.
spec fn is_true_verdict(
  refusal: Refusal?,
  state: State,
  host: Str,
  name: Str,
  kind: Kind,
  lines: [Line],
) -> Bool {
  if state.stored_map(host, name, kind) is some(written) {
    if id_map.are_lines_of(lines, written) { return refusal is none }
    return refusal is some(:already_written)
  }

  bounds = state.parents_map(host, name, kind) else return refusal is some(:parent_has_no_map)
  if not id_map.is_allowed(lines, bounds) {
    return refusal is some(:bad_map(why)) and id_map.is_true_rejection(why, lines, bounds)
  }

  namespace = state.namespaces.row((host, name)) else return false
  if state.may_have_all(host, namespace, kind, lines) { return refusal is none }
  refusal is some(:shared_with_sibling(clash))
    and state.is_first_clash(clash, host, namespace, kind, lines)
}

// This would be a new long map, and the host already has its share of them.
spec fn State.lacks_room_for(self, host: Str, name: Str, kind: Kind, lines: [Line]) -> Bool {
  @stored_map(host, name, kind) is none
    and is_true_verdict(none, self, host, name, kind, lines)
    and lines.size > 10
    and @namespaces.count_by(it => it.long_uid_map, host)
        + @namespaces.count_by(it => it.long_gid_map, host)
      >= 2_000
}

// ## Allocating a range

// Saves the lowest free line that meets the wish as both of the namespace's maps, and returns it.
pub fn State.allocate(edit self, by: Writer, name: Name, wish: Wish) -> Line {
  claim succeeds == any line: Line { (old self).could_give(by.host, name, wish, line) }
  claim if succeeds { (old self).could_give(by.host, name, wish, result) }
  claim every other: Line {
    if succeeds and (old self).could_give(by.host, name, wish, other) {
      result.outside <= other.outside
    }
  }

  claim if succeeds { @has_only(by.host, name, result) }
  claim @differs_only_in(old self, by.host, name) and identical(@rejections, old @rejections)
  claim @is_isolated(by.host, name) == (old self).is_isolated(by.host, name)
  claim if fails or (old self).has_only(by.host, name, result) { identical(self, old self) }

  namespace = @find(by.host, name)

  // A host that never got the reply can ask again.
  if namespace.sole_line() is some(line) and wish.is_met_by(line) { return line }
  if namespace.uid_map is not none or namespace.gid_map is not none {
    fail error.conflict("a different map was already accepted", code: "already_written")
  }

  parent_name = namespace.parent else panic("a root has both of its maps")
  parent = @namespaces.get((by.host, parent_name)) else panic("a parent outlasts its children")
  (some(uids), some(gids)) = (parent.uid_map, parent.gid_map)
    else fail error.conflict("the parent needs both of its maps", code: "parent_has_no_map")

  taken = outside_ids(@children(by.host, parent_name, only_isolated: false), Kind.all)
  line = allocator.lowest_free_line(wish, uids, gids, taken)
    else fail error.conflict("the pool has no free range of that length", code: "no_free_range")

  :accepted(map) = id_map.judge([line], uids) else panic("the parent's maps allow a free line")
  with_maps = Namespace { ..namespace.value, uid_map: map, gid_map: map }
  @namespaces.put((by.host, name), Frozen.of(with_maps))
  line
}

// Returns none unless both maps are the same single line.
fn Namespace.sole_line(self) -> Line? {
  (some(uids), some(gids)) = (@uid_map, @gid_map) else return none
  if uids.lines.size == 1 and gids.lines == uids.lines { uids.lines[0] } else { none }
}

// Both of its maps are just this line.
spec fn State.has_only(self, host: Str, name: Str, line: Line) -> Bool {
  every kind: Kind {
    @stored_map(host, name, kind) is some(map) and map.lines == [line]
  }
}

// It has no map, this line would be accepted as either, and no sibling has any of its ids.
spec fn State.is_free_for(self, host: Str, name: Str, line: Line) -> Bool {
  namespace = @namespaces.row((host, name)) else return false
  every kind: Kind {
    @stored_map(host, name, kind) is none and is_true_verdict(none, self, host, name, kind, [line])
  }
    and every other: Text, kind: Kind, id: Int {
      if @namespaces.row((host, other)) is some(sibling) and sibling.parent == namespace.parent {
        not (line.holds(:outside, id) and sibling.uses(kind, id))
      }
    }
}

spec fn State.could_give(self, host: Str, name: Str, wish: Wish, line: Line) -> Bool {
  wish.asks_for(line) and (@has_only(host, name, line) or @is_free_for(host, name, line))
}

// ## Rejected proposals

// Returns false if there's no room, in the namespace's history or in the host's share. The oldest
// rows aren't dropped to make room, so a host that keeps retrying doesn't push its first attempts
// out of the auditors' sight.
fn State.record(edit self, by: Writer, name: Name, take proposal: RejectedProposal) -> Bool {
  position = @rejections.count_under((by.host, name))
  if position >= max_rejections_per_namespace { return false }
  if @rejections.count_under(by.host) >= max_rejections_per_host { return false }

  long_count = @rejections.count_by(it => it.long_by_host, by.host)
  if is_long(proposal.lines) and long_count >= max_long_rejections_per_host { return false }

  @rejections.insert((by.host, name, position), proposal)
  true
}

spec fn State.has_share_left(self, host: Str, lines: [Line]) -> Bool {
  @rejections.count_in(:under(host)) < 100_000
    and (lines.size <= 10 or @rejections.count_by(it => it.long_by_host, host) < 1_000)
}

// Oldest first.
pub fn State.rejections_of(self, by: Reader, name: Name) -> List<RejectedProposal> {
  claim succeeds == (@hosts.has(by.host) and @namespaces.has((by.host, name)))
  claim if succeeds { result.size == @rejections.count_in(:under((by.host, name))) }
  claim if succeeds {
    every proposal in result {
      any at: Int { @rejections.row((by.host, name, at)) == proposal }
    }
  }

  claim if succeeds {
    every at: Int {
      if @rejections.row((by.host, name, at)) is some(proposal) { result.has(proposal) }
    }
  }

  _ = @namespace(by, name)
  rows = @rejections.all().under((by.host, name)).to_list()
  prove every (key, proposal) in rows { @rejections.row((by.host, name, key.2)) == proposal }
  rows.map(((_, proposal)) => proposal)
}
