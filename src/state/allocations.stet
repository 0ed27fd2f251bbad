// Giving a namespace a free range as both of its maps.
part of state

// Saves the lowest free line that meets the wish as both of the namespace's maps, and returns it.
pub fn State.allocate(edit self, by: Writer, name: Name, wish: Wish) -> Line {
  claim succeeds == any line: Line { (old self).could_give(by.host, name, wish, line) }
  claim if succeeds { (old self).could_give(by.host, name, wish, result) }
  claim every other: Line {
    if succeeds and (old self).could_give(by.host, name, wish, other) {
      result.outside <= other.outside
    }
  }

  claim if succeeds { @has_only(by.host, name, result) }
  claim @differs_only_in(old self, by.host, name) and identical(@rejections, old @rejections)
  claim @is_isolated(by.host, name) == (old self).is_isolated(by.host, name)
  claim if fails or (old self).has_only(by.host, name, result) { identical(self, old self) }

  namespace = @find(by.host, name)

  // A host that never got the reply can ask again.
  if namespace.sole_line() is some(line) and wish.is_met_by(line) { return line }
  if namespace.uid_map is not none or namespace.gid_map is not none {
    fail error.conflict("a different map was already accepted", code: "already_written")
  }

  (parent_name, parent) = @parent_of(by.host, namespace)
  (some(uids), some(gids)) = (parent.uid_map, parent.gid_map)
    else fail error.conflict("the parent needs both of its maps", code: "parent_has_no_map")

  taken = outside_ids(@children(by.host, parent_name, only_isolated: false), Kind.all)
  line = allocator.lowest_free_line(wish, uids, gids, taken)
    else fail error.conflict("the pool has no free range of that length", code: "no_free_range")

  :accepted(map) = id_map.judge([line], uids) else panic("the parent's maps allow a free line")
  with_maps = Namespace { ..namespace.value, uid_map: map, gid_map: map }
  @namespaces.put((by.host, name), Frozen.of(with_maps))
  line
}

// Returns none unless both maps are the same single line.
fn Namespace.sole_line(self) -> Line? {
  (some(uids), some(gids)) = (@uid_map, @gid_map) else return none
  if uids.lines.size == 1 and gids.lines == uids.lines { uids.lines[0] } else { none }
}

// ## For claims

// Both of its maps are just this line.
spec fn State.has_only(self, host: Str, name: Str, line: Line) -> Bool {
  every kind: Kind {
    @stored_map(host, name, kind) is some(map) and map.lines == [line]
  }
}

// It has no map, this line would be accepted as either, and no sibling has any of its ids.
spec fn State.is_free_for(self, host: Str, name: Str, line: Line) -> Bool {
  namespace = @namespaces.row((host, name)) else return false
  every kind: Kind {
    @stored_map(host, name, kind) is none
      and is_true_verdict(:accepted, self, host, name, kind, [line])
  }
    and every other: Text, kind: Kind, id: Int {
      if @namespaces.row((host, other)) is some(sibling) and sibling.parent == namespace.parent {
        not (line.holds(:outside, id) and sibling.uses(kind, id))
      }
    }
}

spec fn State.could_give(self, host: Str, name: Str, wish: Wish, line: Line) -> Bool {
  wish.asks_for(line) and (@has_only(host, name, line) or @is_free_for(host, name, line))
}
