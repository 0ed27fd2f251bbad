// Proves that an isolated namespace's ids belong to nobody on the host but its own kin, in any
// state that rules.stet allows. Nothing calls this code. It's a part so that it can read the
// tables.
part of state

// One of a namespace's own uids or gids.
pub data OwnId { namespace: Text, id: Int }

// The trace starts with an id of the root's, and follows it down through the maps of this kind.
spec fn State.is_trace(self, host: Str, kind: Kind, trace: [OwnId]) -> Bool {
  trace.size >= 1
    and trace[0].namespace == "root"
    and every at in 1..trace.size { @is_step(host, kind, trace[at - 1], trace[at]) }
}

spec fn State.is_step(self, host: Str, kind: Kind, above: OwnId, below: OwnId) -> Bool {
  @namespaces.row((host, below.namespace))?.parent == above.namespace
    and @stored_map(host, below.namespace, kind) is some(map)
    and id_map.sends(map, below.id, above.id)
}

// The harm that isolation is there to prevent. If an isolated namespace has one of the host's ids,
// any other trace of that id goes the same way. So it ends at that namespace, above it or below it.
pub proof fn isolated_ids_stay_with_kin(
  state: State,
  host: Str,
  kind: Kind,
  own: [OwnId],
  other: [OwnId],
) {
  require state.isolates_from_the_top(), state.keeps_siblings_apart()
  require state.is_trace(host, kind, own), state.is_trace(host, kind, other)
  require state.is_isolated(host, own[own.size - 1].namespace), own[0].id == other[0].id
  claim every at in 0..min(own.size, other.size) { own[at] == other[at] }

  // All of its ancestors but the root are isolated too, so the traces can't part at any of them.
  prove every at in 1..own.size { state.is_isolated(host, own[at].namespace) }
  prove every at in 0..min(own.size, other.size) { own[at] == other[at] } by {
    traces_agree_at(state, host, kind, own, other, at)
  }
}

proof fn traces_agree_at(
  state: State,
  host: Str,
  kind: Kind,
  own: [OwnId],
  other: [OwnId],
  at: Int,
) {
  require state.keeps_siblings_apart(), 0 <= at < min(own.size, other.size)
  require state.is_trace(host, kind, own), state.is_trace(host, kind, other)
  require every i in 1..own.size { state.is_isolated(host, own[i].namespace) }
  require own[0].id == other[0].id
  claim own[at] == other[at]
  decreases at

  if at > 0 {
    traces_agree_at(state, host, kind, own, other, at - 1)
    only_one_step_down(state, host, kind, own[at - 1], own[at], other[at])
  }
}

// Two siblings would both have the parent's id, and one map sends only one id there.
proof fn only_one_step_down(state: State, host: Str, kind: Kind, above: OwnId, a: OwnId, b: OwnId) {
  require state.keeps_siblings_apart(), state.is_isolated(host, a.namespace)
  require state.is_step(host, kind, above, a), state.is_step(host, kind, above, b)
  claim a == b

  first = state.namespaces.row((host, a.namespace)) else return
  second = state.namespaces.row((host, b.namespace)) else return
  prove first.uses(kind, above.id) and second.uses(kind, above.id)
}
