// The ids that a namespace's siblings have, and which of those it may not share.
part of state

// `map` is a new map for `namespace`, which has none of this kind yet.
fn State.find_clash(self, host: Str, namespace: Namespace, kind: Kind, map: IdMap) -> Clash? {
  claim if result is some(clash) {
    @is_first_clash(clash, host, namespace, kind, map.lines)
  } else {
    @may_have_all(host, namespace, kind, map.lines)
  }

  parent = try namespace.parent
  rivals = @children(host, parent, only_isolated: not namespace.isolated)
  barred = outside_ids(rivals, [kind])
  for at, line in map.lines {
    id = barred.first_in(line.outside_span()) else continue
    return Clash { at, id, sibling: first_holder(rivals, kind, id) }
  }

  none
}

// Returns the lowest outside id that a stored map of this namespace shares with a sibling's of the
// same kind, isolated or not. Its uid_map is looked at first.
fn State.find_shared_id(self, host: Str, name: Str, namespace: Namespace) -> (Kind, Int)? {
  claim if result is some((kind, id)) { @shares(host, name, namespace, kind, id) }
  claim every kind: Kind, id: Int {
    if @shares(host, name, namespace, kind, id) {
      result is some((first_kind, first_id))
        and if first_kind == kind { first_id <= id } else { first_kind is :uid_map }
    }
  }

  var siblings = @children(host, try namespace.parent, only_isolated: false)
  siblings.retain(row => row.0 != name)
  for kind in Kind.all {
    if lowest_shared_id(namespace, siblings, kind) is some(id) { return (kind, id) }
  }

  none
}

fn lowest_shared_id(namespace: Namespace, others: Named, kind: Kind) -> Int? {
  claim if result is some(id) {
    namespace.uses(kind, id) and any (_, other) in others { other.uses(kind, id) }
  }

  claim every id: Int {
    if namespace.uses(kind, id) and any (_, other) in others { other.uses(kind, id) } {
      result is some(lowest) and lowest <= id
    }
  }

  map = try namespace.map(kind)
  theirs = outside_ids(others, [kind])
  map.lines.filter_map(line => theirs.first_in(line.outside_span())).min()
}

// Namespaces with their names, in no particular order.
type Named = List<(Text, Frozen<Namespace>)>

// Reaching a row through an index takes up to this many times as long as passing it in the table.
const index_cost = 8

fn State.children(self, host: Str, parent: Str, only_isolated: Bool) -> Named {
  claim @are_children(result, host, parent, only_isolated)

  count = if only_isolated {
    @namespaces.count_by(it => it.isolated_by_parent, (host, parent))
  } else {
    @child_count((host, parent))
  }

  // Most proposals have no isolated sibling.
  if count == 0 { return [] }
  if count > @namespaces.count_under(host) / index_cost {
    @children_by_scan(host, parent, only_isolated)
  } else {
    @children_by_index(host, parent, only_isolated)
  }
}

fn State.children_by_scan(self, host: Str, parent: Str, only_isolated: Bool) -> Named {
  claim @are_children(result, host, parent, only_isolated)

  var found: Named = []
  for row in @namespaces.all().under(host) {
    invariant every (name, child) in found {
      identical(@namespaces.row((host, name)), some(child))
        and child.is_under(parent, only_isolated)
    }

    invariant every name: Text {
      if @namespaces.row((host, name)) is some(child) and child.is_under(parent, only_isolated) {
        _rest.rows_left().get((host, name)) is not none or found.any(it => it.0 == name)
      }
    }

    child = row.value()
    if child.parent == parent and (child.isolated or not only_isolated) {
      found.push((row.key().1, child))
    }
  }

  found
}

fn State.children_by_index(self, host: Str, parent: Str, only_isolated: Bool) -> Named {
  claim @are_children(result, host, parent, only_isolated)

  var keys = @namespaces.all_with_key(it => it.isolated_by_parent, (host, parent)).keys()
  if not only_isolated {
    keys.append(@namespaces.all_with_key(it => it.plain_by_parent, (host, parent)).keys())
  }

  prove every key in keys {
    key.0 == host and @namespaces.row(key) is some(child) and child.is_under(parent, only_isolated)
  }

  prove every name: Text {
    if @namespaces.row((host, name)) is some(child) and child.is_under(parent, only_isolated) {
      keys.has((host, name))
    }
  }

  keys.map(key => (copy key.1, @namespaces.get(key) else panic("an index has only stored rows")))
}

// The parent's ids that these namespaces have, in their maps of these kinds.
fn outside_ids(rows: Named, kinds: [Kind]) -> IdSet {
  claim every id: Int {
    result.has(id) == any (_, namespace) in rows { namespace.uses_any(kinds, id) }
  }

  var spans = List<Span>()
  for at, (_, namespace) in rows {
    invariant every id: Int {
      id_set.covers(spans, id) == any (_, row) in rows[..at] { row.uses_any(kinds, id) }
    }

    spec before = spans
    for done, kind in kinds {
      invariant every id: Int {
        id_set.covers(spans, id)
          == (id_set.covers(before, id) or namespace.uses_any(kinds[..done], id))
      }

      if namespace.map(kind) is some(map) { map.add_outside_spans(edit spans) }
    }
  }

  IdSet.of(spans)
}

// Of the namespaces that have this outside id, returns the name that a tree lists first.
fn first_holder(rows: Named, kind: Kind, id: Int) -> Text {
  claim any (name, namespace) in rows { name == result and namespace.uses(kind, id) }
  claim every (name, namespace) in rows {
    if namespace.uses(kind, id) { result <= name }
  }

  var first: Str? = none
  for at, (name, namespace) in rows {
    invariant every (other, row) in rows[..at] {
      if row.uses(kind, id) { first is some(least) and least <= other }
    }

    if namespace.map(kind) is some(map) and map.has_outside_id(id) {
      if first is not some(earlier) or name < earlier { first = name }
    }
  }

  first else panic("the id is one of theirs")
}

// ## The rule, as README.md gives it
// These are only for claims, and use no index.

spec fn Namespace.is_under(self, parent: Str, only_isolated: Bool) -> Bool {
  @parent == parent and (@isolated or not only_isolated)
}

spec fn State.are_children(
  self,
  rows: [(Text, Frozen<Namespace>)],
  host: Str,
  parent: Str,
  only_isolated: Bool,
) -> Bool {
  every (name, child) in rows {
    identical(@namespaces.row((host, name)), some(child)) and child.is_under(parent, only_isolated)
  }
    and every name: Text {
      if @namespaces.row((host, name)) is some(child) and child.is_under(parent, only_isolated) {
        rows.any(row => row.0 == name)
      }
    }
}

spec fn Namespace.uses(self, kind: Kind, id: Int) -> Bool {
  (if kind is :uid_map { @uid_map } else { @gid_map }) is some(map) and id_map.uses(map.lines, id)
}

spec fn Namespace.uses_any(self, kinds: [Kind], id: Int) -> Bool {
  any kind in kinds { @uses(kind, id) }
}

// `namespace` has this outside id, and so does one of its siblings, isolated or not.
spec fn State.shares(
  self,
  host: Str,
  name: Str,
  namespace: Namespace,
  kind: Kind,
  id: Int,
) -> Bool {
  namespace.parent is not none and namespace.uses(kind, id) and any other: Text {
    other != name
      and @namespaces.row((host, other)) is some(sibling)
      and sibling.parent == namespace.parent
      and sibling.uses(kind, id)
  }
}

// `other` has this outside id, and `namespace` may not share it. That's only asked of a namespace
// with no map of this kind, so it never bars itself.
spec fn State.bars(self, host: Str, other: Str, namespace: Namespace, kind: Kind, id: Int) -> Bool {
  @namespaces.row((host, other)) is some(sibling)
    and sibling.parent is not none
    and sibling.parent == namespace.parent
    and (sibling.isolated or namespace.isolated)
    and sibling.uses(kind, id)
}

spec fn State.may_have(self, host: Str, namespace: Namespace, kind: Kind, id: Int) -> Bool {
  every other: Text { not @bars(host, other, namespace, kind, id) }
}

spec fn State.may_have_all(
  self,
  host: Str,
  namespace: Namespace,
  kind: Kind,
  lines: [Line],
) -> Bool {
  every id: Int {
    if id_map.uses(lines, id) { @may_have(host, namespace, kind, id) }
  }
}

spec fn State.is_first_clash(
  self,
  clash: Clash,
  host: Str,
  namespace: Namespace,
  kind: Kind,
  lines: [Line],
) -> Bool {
  Clash { at, id, sibling } = clash
  at < lines.size
    and lines[at].holds(:outside, id)
    and @bars(host, sibling, namespace, kind, id)
    and @may_have_all(host, namespace, kind, lines[..at])
    and every lower in lines[at].outside..id { @may_have(host, namespace, kind, lower) }
    and every other: Text {
      if @bars(host, other, namespace, kind, id) { sibling <= other }
    }
}
