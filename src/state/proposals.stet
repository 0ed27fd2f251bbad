// Judging a proposed map against what's stored, and saving it.
part of state

type Verdict = accepted | rejected(RejectionReason)

// A verdict, with whether the history had room for a rejection.
pub type Outcome = accepted | rejected(RejectionReason, is_recorded: Bool)

// Saves the map if it's accepted, and otherwise adds the proposal to the namespace's history. A
// good map that the host has no room for gets no verdict, so it fails.
pub fn State.propose(
  edit self,
  by: Writer,
  name: Name,
  kind: Kind,
  lines: [Line],
  now: Moment,
) -> Outcome {
  claim succeeds
    == ((old @namespaces).has((by.host, name))
      and not (old self).lacks_room_for(by.host, name, kind, lines))

  spec had_map = (old self).stored_map(by.host, name, kind) is not none
  claim if succeeds and result is :accepted {
    is_true_verdict(:accepted, old self, by.host, name, kind, lines)
      and @stored_map(by.host, name, kind) is some(stored)
      and (had_map or stored.lines == lines)
  }

  // A stored map never changes, even in the order of its lines.
  claim if had_map { identical(@namespaces, old @namespaces) }

  // An auditor is shown what was proposed, and the reason that the host was given.
  spec position = (old @rejections).count_in(:under((by.host, name)))
  claim if succeeds and result is :rejected(reason, is_recorded) {
    is_true_verdict(:rejected(reason), old self, by.host, name, kind, lines)
      and is_recorded == (position < 100 and (old self).has_share_left(by.host, lines))
      and if is_recorded {
        @rejections.row((by.host, name, position)) is some(saved)
          and saved.kind == kind
          and saved.lines == lines
          and saved.reason == reason
          and saved.proposed_at == now
      }
  }

  // All else is left as it was, including the namespace's other map.
  claim @differs_only_in(old self, by.host, name)
  claim @is_isolated(by.host, name) == (old self).is_isolated(by.host, name)
  claim every other: Kind {
    other == kind
      or @stored_map(by.host, name, other) == (old self).stored_map(by.host, name, other)
  }

  claim if succeeds and result is :accepted { identical(@rejections, old @rejections) }
  claim if succeeds and result is :rejected(_, is_recorded) {
    identical(@namespaces, old @namespaces)
      and if is_recorded {
        @rejections.differs_only_at(old @rejections, (by.host, name, position))
      } else {
        identical(@rejections, old @rejections)
      }
  }

  claim if fails { identical(self, old self) }

  :rejected(reason) = @write_map(by, name, kind, lines) else return :accepted
  :rejected(reason, @record(by, name, RejectedProposal { kind, lines, reason, proposed_at: now }))
}

// Judges the map, and saves it if it's accepted.
fn State.write_map(edit self, by: Writer, name: Name, kind: Kind, lines: [Line]) -> Verdict {
  claim succeeds
    == ((old @namespaces).has((by.host, name))
      and not (old self).lacks_room_for(by.host, name, kind, lines))
  claim if succeeds {
    is_true_verdict(result, old self, by.host, name, kind, lines)
  }

  claim if succeeds and result is :accepted and (old self).stored_map(by.host, name, kind) is none {
    @stored_map(by.host, name, kind) is some(stored) and stored.lines == lines
  } else {
    identical(self, old self)
  }

  namespace = @find(by.host, name)

  // A host that never got the verdict can send the same lines again, in any order.
  if namespace.map(kind) is some(written) {
    return if written.has_same_lines(lines) { :accepted } else { :rejected(:already_written) }
  }

  (_, parent) = @parent_of(by.host, namespace)
  parent_map = parent.map(kind) else return :rejected(:parent_has_no_map)
  map = match id_map.judge(lines, parent_map) {
    :accepted(accepted) => accepted
    :rejected(why) => return :rejected(:bad_map(why))
  }

  if @find_clash(by.host, namespace, kind, map) is some(clash) {
    return :rejected(:shared_with_sibling(clash))
  }

  if is_long(lines) and @long_map_count(by.host) >= max_long_maps_per_host {
    fail error.conflict("the host has too many maps of over ten lines", code: "too_many_long_maps")
  }

  with_map = match kind {
    :uid_map => Namespace { ..namespace.value, uid_map: map }
    :gid_map => Namespace { ..namespace.value, gid_map: map }
  }

  @namespaces.put((by.host, name), Frozen.of(with_map))
  :accepted
}

// ## For claims

spec fn State.parents_map(self, host: Str, name: Str, kind: Kind) -> IdMap? {
  @stored_map(host, try @namespaces.row((host, name))?.parent, kind)
}

// The rules would all hold if every map were refused, so this says exactly which are accepted.
spec fn is_true_verdict(
  verdict: Verdict,
  state: State,
  host: Str,
  name: Str,
  kind: Kind,
  lines: [Line],
) -> Bool {
  if state.stored_map(host, name, kind) is some(written) {
    if id_map.are_lines_of(lines, written) { return verdict is :accepted }
    return verdict is :rejected(:already_written)
  }

  bounds = state.parents_map(host, name, kind) else return verdict is :rejected(:parent_has_no_map)
  if not id_map.is_allowed(lines, bounds) {
    return verdict is :rejected(:bad_map(why)) and id_map.is_true_map_fault(why, lines, bounds)
  }

  namespace = state.namespaces.row((host, name)) else return false
  if state.may_have_all(host, namespace, kind, lines) { return verdict is :accepted }
  verdict is :rejected(:shared_with_sibling(clash))
    and state.is_first_clash(clash, host, namespace, kind, lines)
}

// This would be a new long map, and the host already has its share of them.
spec fn State.lacks_room_for(self, host: Str, name: Str, kind: Kind, lines: [Line]) -> Bool {
  @stored_map(host, name, kind) is none
    and is_true_verdict(:accepted, self, host, name, kind, lines)
    and lines.size > 10
    and @namespaces.count_by(it => it.long_uid_map, host)
        + @namespaces.count_by(it => it.long_gid_map, host)
      >= 2_000
}
