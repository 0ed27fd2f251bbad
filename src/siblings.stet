// The ids that a namespace's siblings have, and which of those it may not share.
part of state

// The first line of a map that has an id which it may not share, by index, and its lowest such id.
pub data Clash { at: Size, id: Int, sibling: Text }

// `map` is a new map for `namespace`, which has none of this kind yet.
fn State.find_clash(self, host: Str, namespace: Namespace, kind: Kind, map: IdMap) -> Clash? {
  parent = try namespace.parent
  rivals = @children(host, parent, only_isolated: not namespace.isolated)
  barred = outside_ids(rivals, [kind])
  for at, line in map.lines {
    id = barred.first_in(line.outside_span()) else continue
    return Clash { at, id, sibling: first_holder(rivals, kind, id) }
  }

  none
}

// Reaching a row through an index takes up to this many times as long as passing it in the table.
const index_cost = 8

// In no particular order.
fn State.children(
  self,
  host: Str,
  parent: Str,
  only_isolated: Bool,
) -> List<(Text, Frozen<Namespace>)> {
  key = (host, parent)
  count = if only_isolated {
    @namespaces.count_by(it => it.isolated_by_parent, key)
  } else {
    @child_count(key)
  }

  var found = List<(Text, Frozen<Namespace>)>()
  if count > @namespaces.count_under(host) / index_cost {
    for row in @namespaces.all().under(host) {
      child = row.value()
      if child.parent == parent and (child.isolated or not only_isolated) {
        found.push((row.key().1, child))
      }
    }

    return found
  }

  var rows = @namespaces.all_with_key(it => it.isolated_by_parent, key).to_list()
  if not only_isolated {
    rows.append(@namespaces.all_with_key(it => it.plain_by_parent, key).to_list())
  }

  rows.map((((_, name), child)) => (copy name, child))
}

// The parent's ids that these namespaces have, in their maps of these kinds.
fn outside_ids(rows: [(Text, Frozen<Namespace>)], kinds: [Kind]) -> IdSet {
  var spans = List<Span>()
  for (_, namespace) in rows {
    for kind in kinds {
      map = namespace.map(kind) else continue
      for line in map.lines { spans.push(line.outside_span()) }
    }
  }

  IdSet.of(spans)
}

// Of the namespaces that have this outside id, returns the name that a tree lists first.
fn first_holder(rows: [(Text, Frozen<Namespace>)], kind: Kind, id: Int) -> Text {
  var first: Str? = none
  for (name, namespace) in rows {
    if namespace.map(kind) is some(map) and map.has_outside_id(id) {
      if first is not some(earlier) or name < earlier { first = name }
    }
  }

  first else panic("the id is one of theirs")
}
