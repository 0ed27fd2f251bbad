// Registering, reading and removing namespaces, and turning their isolation on or off.
part of state

pub fn State.register(
  edit self,
  by: Writer,
  name: Name,
  parent: Name,
  isolated: Bool,
) -> Namespace {
  claim succeeds
    == ((old @namespaces).row((by.host, parent)) is some(above)
      and not (old @namespaces).has((by.host, name))
      and (old @namespaces).count_under(by.host) < 100_000
      and (not isolated or above.parent is none or above.isolated))
  claim if succeeds {
    @namespaces.row((by.host, name)) is some(saved)
      and saved.parent == parent
      and saved.isolated == isolated
  }

  claim if succeeds {
    every kind: Kind { @stored_map(by.host, name, kind) is none }
  }

  claim @differs_only_in(old self, by.host, name) and identical(@rejections, old @rejections)
  claim if fails { identical(self, old self) }

  parent_row = @namespaces.get((by.host, parent))
    else fail error.new(422, "the parent namespace isn't registered", code: "unknown_parent")

  if @namespaces.has((by.host, name)) {
    fail error.conflict("that namespace is already registered", code: "namespace_exists")
  }

  if @namespaces.count_under(by.host) >= max_namespaces_per_host {
    fail error.conflict("the host has too many namespaces", code: "too_many_namespaces")
  }

  if isolated and not parent_row.can_have_isolated_children() { fail parent_not_isolated() }

  namespace = Namespace { parent, isolated }
  @namespaces.insert((by.host, name), Frozen.of(namespace))
  namespace
}

// Removes a namespace with its maps and its history, so that a new one of that name inherits
// nothing.
pub fn State.remove(edit self, by: Writer, name: Name) {
  claim succeeds
    == ((old @namespaces).has((by.host, name))
      and name != "root"
      and not (old self).has_child(by.host, name))
  claim if succeeds { @namespaces.row((by.host, name)) is none }
  claim if succeeds {
    every at: Int { @rejections.row((by.host, name, at)) is none }
  }

  claim @differs_only_in(old self, by.host, name)
  claim if fails { identical(self, old self) }

  @check_registered(by.host, name)
  if name == root_name {
    fail error.conflict("the root can't be removed", code: "is_root")
  }

  if @child_count((by.host, name)) > 0 {
    fail error.conflict("remove its children first", code: "has_children")
  }

  @namespaces.remove((by.host, name))
  _ = @rejections.remove_range(:under((by.host, name)))
}

// Turns isolation on or off, and returns the namespace as it now is. A change is refused if an
// isolated namespace's ids wouldn't be its own afterwards.
pub fn State.set_isolated(edit self, by: Writer, name: Name, isolated: Bool) -> Namespace {
  claim succeeds == (old self).could_set_isolated(by.host, name, isolated)
  claim if succeeds {
    (old @namespaces).row((by.host, name)) is some(was)
      and @namespaces.row((by.host, name)) is some(saved)
      and identical(saved.value, Namespace { ..was.value, isolated })
      and identical(result, saved.value)
  }

  claim @differs_only_in(old self, by.host, name) and identical(@rejections, old @rejections)
  claim if fails or (old self).is_isolated(by.host, name) == isolated { identical(self, old self) }

  namespace = @find(by.host, name)
  if namespace.parent is none {
    fail error.conflict("the root's isolation can't be set", code: "is_root")
  }

  // A host that never got the reply can ask again.
  if namespace.isolated == isolated { return namespace.value }

  (_, parent) = @parent_of(by.host, namespace)
  if isolated {
    if not parent.can_have_isolated_children() { fail parent_not_isolated() }
    if @find_shared_id(by.host, name, namespace) is some((kind, id)) {
      reason: error.Sentence = "its {kind} shares outside id {id} with a sibling's"
      fail error.conflict(reason, code: "shared_with_sibling")
    }
  } else if @namespaces.count_by(it => it.isolated_by_parent, (by.host, name)) > 0 {
    fail error.conflict("lift its children's isolation first", code: "has_isolated_children")
  }

  changed = Namespace { ..namespace.value, isolated }
  @namespaces.put((by.host, name), Frozen.of(changed))
  changed
}

fn parent_not_isolated() -> error.Error {
  error.new(422, "the parent has to be the root or isolated", code: "parent_not_isolated")
}

fn State.child_count(self, key: (Text, Text)) -> Int {
  @namespaces.count_by(it => it.plain_by_parent, key)
    + @namespaces.count_by(it => it.isolated_by_parent, key)
}

pub fn State.namespace(self, by: Reader, name: Name) -> Frozen<Namespace> {
  claim succeeds == (@hosts.has(by.host) and @namespaces.has((by.host, name)))
  claim if succeeds { identical(@namespaces.row((by.host, name)), some(result)) }

  @check_host_exists(by.host)
  @find(by.host, name)
}

// Returns all of a host's namespaces, in the order of their names.
pub fn State.tree(self, by: Reader) -> List<(Text, Frozen<Namespace>)> {
  claim succeeds == @hosts.has(by.host)
  claim if succeeds { result.size == @namespaces.count_in(:under(by.host)) }
  claim if succeeds {
    every (name, namespace) in result {
      identical(@namespaces.row((by.host, name)), some(namespace))
    }
  }

  claim if succeeds {
    every name: Text {
      if @namespaces.row((by.host, name)) is not none { result.any(row => row.0 == name) }
    }
  }

  @check_host_exists(by.host)
  @namespaces.all().under(by.host).map(row => (copy row.key().1, row.value()))
}

fn State.find(self, host: Str, name: Str) -> Frozen<Namespace> {
  @namespaces.get((host, name)) else fail unknown_namespace()
}

fn State.check_registered(self, host: Str, name: Str) {
  if not @namespaces.has((host, name)) { fail unknown_namespace() }
}

fn unknown_namespace() -> error.Error {
  error.new(404, "that namespace isn't registered", code: "unknown_namespace")
}

// Returns the parent's name and row. Callers never get this far with a root, since its maps and its
// isolation can't be set.
fn State.parent_of(self, host: Str, namespace: Namespace) -> (Str, Frozen<Namespace>) {
  name = namespace.parent else panic("only a root has no parent")
  (name, @namespaces.get((host, name)) else panic("a parent outlasts its children"))
}

// ## For claims

spec fn State.could_set_isolated(self, host: Str, name: Str, isolated: Bool) -> Bool {
  namespace = @namespaces.row((host, name)) else return false
  parent = namespace.parent else return false
  if namespace.isolated == isolated { return true }
  if isolated {
    @namespaces.row((host, parent)) is some(above)
      and (above.parent is none or above.isolated)
      and every kind: Kind, id: Int { not @shares(host, name, namespace, kind, id) }
  } else {
    every other: Text {
      if @namespaces.row((host, other)) is some(child) and child.parent == name {
        not child.isolated
      }
    }
  }
}

// This uses no index, so that a mistake there can't change the claims along with the code.
spec fn State.has_child(self, host: Str, name: Str) -> Bool {
  any child: Text { @namespaces.row((host, child))?.parent == name }
}
