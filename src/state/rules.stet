// The rules that every change to the store has to pass, whichever route made it. A rule may look
// like a copy of an operation's own test. Keep them apart, or one slip would change both.
part of state

pub State is saved_state.Stored {
  keeps_members = true

  // `guard_rule` tests a rule as the server runs. If it's broken, nothing is saved, and the request
  // gets 500. `keeps_rule` does the same, and with the `proved require` after it, also has
  // `stet prove` show that no route can break the rule.
  fn rules(before: State, after: State, edit tx: Tx) {
    // A new table won't compile until it's listed here.
    State { hosts: _, namespaces: _, rejections: _ } = after

    tx.guard_rule(
      "only an operator adds a host, and it then stays",
      only_operators_add_hosts(before, after, tx.role),
    )

    kept_parents = tx.keeps_rule(
      "a namespace's parent was registered before it",
      parents_come_first(before, after),
    )
    proved require kept_parents

    kept_isolation = tx.keeps_rule(
      "an isolated namespace's parent is a root or is isolated",
      isolation_is_well_placed(before, after),
    )
    proved require kept_isolation

    kept_no_orphans =
      tx.keeps_rule("a root or a parent is never removed", leaves_no_orphans(before, after))
    proved require kept_no_orphans

    kept_writable = tx.keeps_rule(
      "Linux would take a new map under the parent's",
      new_maps_are_writable(before, after),
    )
    proved require kept_writable

    kept_written_once = tx.keeps_rule(
      "a namespace keeps its parent and its accepted maps",
      parents_and_maps_stay(before, after),
    )
    proved require kept_written_once

    kept_history = tx.keeps_rule(
      "a registered namespace's history only grows",
      histories_only_grow(before, after),
    )
    proved require kept_history

    kept_dates = tx.keeps_rule(
      "a rejected proposal has the time it was judged",
      rejections_are_dated(before, after, tx.now),
    )
    proved require kept_dates

    kept_shares =
      tx.keeps_rule("a host stores no more than its share", hosts_stay_within_shares(before, after))
    proved require kept_shares

    // The rules above look at the rows that changed. These are about all of them, so they're only
    // proved, and never run. `skips_proof` leaves out the tests that break a rule on purpose. It
    // would also leave out a route that called `tx.skip_proof()`, but package.stet forbids that.
    if not tx.skips_proof {
      proved require if before.is_valid() { after.is_valid() }
      proved require if before.has_no_stray_history() { after.has_no_stray_history() }
      proved require if before.isolates_from_the_top() { after.isolates_from_the_top() }

      // This has no rule above, which would go through all of the siblings a second time.
      proved require if before.keeps_siblings_apart() { after.keeps_siblings_apart() }
    }
  }
}

// ## The rows that changed

fn only_operators_add_hosts(before: State, after: State, role: Int) -> Bool {
  after.hosts.all_changes(before.hosts, (_, old_host, _) => {
    old_host is none and role >= operator_role
  })
}

fn parents_come_first(before: State, after: State) -> Bool {
  after.namespaces.all_changes(before.namespaces, ((host, name), _, row) => {
    namespace = row else return true
    parent = namespace.parent else return name == root_name
    before.namespaces.has((host, parent)) and after.namespaces.has((host, parent))
  })
}

// This can be broken from either side: by isolating a child, or by lifting its parent's.
fn isolation_is_well_placed(before: State, after: State) -> Bool {
  after.namespaces.all_changes(before.namespaces, (key, old_row, row) => {
    namespace = row else return true
    was_isolated = old_row is some(was) and was.isolated
    if namespace.isolated == was_isolated { return true }
    if was_isolated {
      return after.namespaces.count_by(it => it.isolated_by_parent, key) == 0
    }

    parent = after.namespaces.get((key.0, namespace.parent else return false)) else return false
    parent.parent is none or parent.isolated
  })
}

fn leaves_no_orphans(before: State, after: State) -> Bool {
  after.namespaces.all_changes(before.namespaces, (key, _, row) => {
    row is not none or (key.1 != root_name and after.child_count(key) == 0)
  })
}

// Linux only takes ids that the parent has, so this also keeps each map within its parent's.
fn new_maps_are_writable(before: State, after: State) -> Bool {
  after.namespaces.all_changes(before.namespaces, ((host, _), old_row, row) => {
    namespace = row else return true
    parent = after.namespaces.get((host, namespace.parent else return true)) else return false
    is_unchanged_or_fits(old_row?.uid_map, namespace.uid_map, parent.uid_map)
      and is_unchanged_or_fits(old_row?.gid_map, namespace.gid_map, parent.gid_map)
  })
}

fn is_unchanged_or_fits(was: IdMap?, now: IdMap?, parent_map: IdMap?) -> Bool {
  now == was or (now is some(map) and parent_map is some(bounds) and map.is_writable_under(bounds))
}

// Without this, a parent could be narrowed after its children had been judged.
fn parents_and_maps_stay(before: State, after: State) -> Bool {
  after.namespaces.all_changes(before.namespaces, (_, old_row, row) => {
    (some(was), some(now)) = (old_row, row) else return true
    now.parent == was.parent
      and (was.uid_map is none or now.uid_map == was.uid_map)
      and (was.gid_map is none or now.gid_map == was.gid_map)
  })
}

fn histories_only_grow(before: State, after: State) -> Bool {
  after.rejections.all_changes(before.rejections, ((host, name, _), old_row, row) => {
    if after.namespaces.has((host, name)) { old_row is none } else { row is none }
  })
}

fn rejections_are_dated(before: State, after: State, now: Moment) -> Bool {
  after.rejections.all_changes(before.rejections, (_, _, row) => {
    proposal = row else return true
    proposal.proposed_at == now
  })
}

// Whatever a host adds has to be counted here, or it could leave no memory for the others.
fn hosts_stay_within_shares(before: State, after: State) -> Bool {
  State { namespaces, rejections, .. } = after

  has_few_namespaces = namespaces.all_changes(before.namespaces, ((host, name), old_row, row) => {
    is_added_by_host = old_row is none and row is not none and name != root_name
    not is_added_by_host or namespaces.count_under(host) <= max_namespaces_per_host
  })

  // A host that's already over this limit keeps its maps, but can't come to have more.
  has_few_long_maps = namespaces.all_changes(before.namespaces, ((host, _), _, _) => {
    after.long_map_count(host) <= max(max_long_maps_per_host, before.long_map_count(host))
  })

  has_few_rejections = rejections.all_changes(before.rejections, ((host, _, _), _, row) => {
    proposal = row else return true
    long_count = rejections.count_by(it => it.long_by_host, host)
    rejections.count_under(host) <= max_rejections_per_host
      and (not is_long(proposal.lines) or long_count <= max_long_rejections_per_host)
  })

  has_few_namespaces and has_few_long_maps and has_few_rejections
}

// ## All of the rows

// Every namespace but a root has a registered parent, and has no id that its parent doesn't.
spec fn State.is_valid(self) -> Bool {
  every host: Text, name: Text {
    if @namespaces.row((host, name)) is some(namespace) {
      if namespace.parent is some(parent_name) {
        @namespaces.row((host, parent_name)) is some(parent)
          and stays_within(namespace.uid_map, parent.uid_map)
          and stays_within(namespace.gid_map, parent.gid_map)
      } else {
        name == root_name
      }
    }
  }
}

spec fn stays_within(own: IdMap?, parent_map: IdMap?) -> Bool {
  if own is some(map) { parent_map is some(bounds) and id_map.is_within(map, bounds) }
}

// So a namespace never starts with the history of an earlier one that had its name.
spec fn State.has_no_stray_history(self) -> Bool {
  every host: Text, name: Text, at: Int {
    if @rejections.row((host, name, at)) is not none { @namespaces.row((host, name)) is not none }
  }
}

// This and the next are true of any data that an older build saved, since each one kept them or had
// no isolated namespace.
spec fn State.isolates_from_the_top(self) -> Bool {
  every host: Text, name: Text {
    if @namespaces.row((host, name)) is some(namespace) and namespace.isolated {
      namespace.parent is some(parent_name)
        and @namespaces.row((host, parent_name)) is some(parent)
        and (parent.parent is none or parent.isolated)
    }
  }
}

spec fn State.keeps_siblings_apart(self) -> Bool {
  every host: Text, name: Text, other: Text {
    if name != other
        and @namespaces.row((host, name)) is some(namespace)
        and @namespaces.row((host, other)) is some(sibling)
        and namespace.isolated
        and namespace.parent is not none
        and sibling.parent == namespace.parent {
      every kind: Kind, id: Int { not (namespace.uses(kind, id) and sibling.uses(kind, id)) }
    }
  }
}

pub proof fn new_state_is_valid() {
  claim State {}.is_valid() and State {}.has_no_stray_history()
}

pub proof fn new_state_is_isolating() {
  claim State {}.isolates_from_the_top() and State {}.keeps_siblings_apart()
}
