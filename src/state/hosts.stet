// Adding and listing hosts.
part of state

pub fn State.add_host(edit self, name: Name, now: Moment) {
  claim succeeds == not (old @hosts).has(name)
  claim if succeeds {
    @hosts.has(name) and @hosts.differs_only_at(old @hosts, name)
  }

  // Every other map is judged against these in the end.
  claim if succeeds {
    every kind: Kind {
      @stored_map(name, "root", kind) is some(map)
        and map.lines == [Line { inside: 0, outside: 0, length: 1 << 32 }]
    }
  }

  claim if succeeds { @namespaces.differs_only_at(old @namespaces, (name, "root")) }
  claim identical(@rejections, old @rejections)
  claim if fails { identical(self, old self) }

  if @hosts.has(name) {
    fail error.conflict("that host already exists", code: "host_exists")
  }

  @hosts.insert(name, Host { added_at: now })
  root = Namespace { parent: none, uid_map: id_map.every_id(), gid_map: id_map.every_id() }
  @namespaces.insert((name, root_name), Frozen.of(root))
}

pub fn State.check_host_exists(self, name: Str) {
  if not @hosts.has(name) { fail access.unknown_host() }
}

pub fn State.page_of_hosts(
  self,
  _by: Overseer,
  cursor: Str,
  limit: Int,
) -> store.Page<(Text, Host)> {
  @hosts.all().page(cursor, limit, (name, host) => some((copy name, host)))
}
