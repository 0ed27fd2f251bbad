// The terms that several parts' claims use. They share no code or constant with the operations.
part of state

spec fn State.stored_map(self, host: Str, name: Str, kind: Kind) -> IdMap? {
  namespace = try @namespaces.row((host, name))
  if kind is :uid_map { namespace.uid_map } else { namespace.gid_map }
}

spec fn State.is_isolated(self, host: Str, name: Str) -> Bool {
  @namespaces.row((host, name)) is some(namespace) and namespace.isolated
}

// No host has changed, and nor has any namespace or history but this one's.
spec fn State.differs_only_in(self, was: State, host: Str, name: Str) -> Bool {
  // A new table won't compile until it's listed here.
  State { hosts, namespaces, rejections } = self

  identical(hosts, was.hosts)
    and every other_host: Text, other: Text {
      if other_host != host or other != name {
        identical(namespaces.row((other_host, other)), was.namespaces.row((other_host, other)))
      }
    }
    and every other_host: Text, other: Text, at: Int {
      if other_host != host or other != name {
        identical(
          rejections.row((other_host, other, at)),
          was.rejections.row((other_host, other, at)),
        )
      }
    }
}
