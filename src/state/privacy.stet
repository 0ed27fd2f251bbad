// Proves that what one host has stored makes no difference to the answers that another is given,
// including its refusals. Nothing calls this code. It's a part so that it can edit the tables.
part of state

// Adds, replaces or removes one of a host's rows. Any change to a host is a series of these.
pub data RowEdit { host: Text, row: EditedRow }

pub type EditedRow =
  | host(Host?)
  | namespace(Text, Frozen<Namespace>?)
  | rejection(Text, Int, RejectedProposal?)

// `host` is any host at all, which the claims speak of.
fn State.edit_row(edit self, change: RowEdit, host: Str) {
  // The edit is made, or the proofs below would only compare a state with itself.
  claim match change.row {
    :host(row) => identical(@hosts.row(change.host), row)
    :namespace(name, row) => identical(@namespaces.row((change.host, name)), row)
    :rejection(name, at, row) => identical(@rejections.row((change.host, name, at)), row)
  }

  // Another host has the same namespaces, and its quotas count the same rows.
  claim every name: Text {
    if host != change.host {
      identical(@namespaces.row((host, name)), (old @namespaces).row((host, name)))
        and @rejections.count_in(:under((host, name)))
          == (old @rejections).count_in(:under((host, name)))
    }
  }

  claim if host != change.host {
    @namespaces.count_in(:under(host)) == (old @namespaces).count_in(:under(host))
      and @namespaces.count_by(it => it.long_uid_map, host)
        == (old @namespaces).count_by(it => it.long_uid_map, host)
      and @namespaces.count_by(it => it.long_gid_map, host)
        == (old @namespaces).count_by(it => it.long_gid_map, host)
      and @rejections.count_in(:under(host)) == (old @rejections).count_in(:under(host))
      and @rejections.count_by(it => it.long_by_host, host)
        == (old @rejections).count_by(it => it.long_by_host, host)
  }

  match change.row {
    :host(some(row)) => @hosts.put(change.host, row)
    :host(none) => @hosts.remove(change.host)
    :namespace(name, some(row)) => @namespaces.put((change.host, name), row)
    :namespace(name, none) => @namespaces.remove((change.host, name))
    :rejection(name, at, some(row)) => @rejections.put((change.host, name, at), row)
    :rejection(name, at, none) => @rejections.remove((change.host, name, at))
  }
}

type Answer<T> = given(T) | refused(error.Error)

inline fn answer<T>(call: fn() -> T fails error.Error) -> Answer<T> {
  :given(call() catch refusal { return :refused(refusal) })
}

// Makes a call for `host`, with and without another host's edit, and compares the answers.
inline fn answers_alike<T>(
  edit state: State,
  change: RowEdit,
  host: Str,
  call: fn(edit State) -> T fails error.Error,
) -> ProofOnly<Bool> fails nothing {
  if change.host == host { return proof_only(true) }
  var unedited = copy state
  state.edit_row(change, host)
  same_answer(edit unedited, edit state, call)
}

inline fn same_answer<T>(
  edit a: State,
  edit b: State,
  call: fn(edit State) -> T fails error.Error,
) -> ProofOnly<Bool> fails nothing {
  before = answer(() => call(edit a))
  after = answer(() => call(edit b))
  proof_only(identical(before, after))
}

// ## Siblings
// A proof can't compare two walks over them, but what's claimed of each allows only one answer.

spec fn State.has_namespaces_of(self, other: State, host: Str) -> Bool {
  every name: Text {
    identical(@namespaces.row((host, name)), other.namespaces.row((host, name)))
  }
}

proof fn clashes_agree(
  a: State,
  b: State,
  host: Str,
  namespace: Namespace,
  kind: Kind,
  lines: [Line],
) {
  require a.has_namespaces_of(b, host)
  claim a.may_have_all(host, namespace, kind, lines) == b.may_have_all(host, namespace, kind, lines)
  claim every clash: Clash {
    if a.is_first_clash(clash, host, namespace, kind, lines) {
      not a.may_have_all(host, namespace, kind, lines) and every other: Clash {
        if b.is_first_clash(other, host, namespace, kind, lines) { other == clash }
      }
    }
  }
}

proof fn offers_agree(a: State, b: State, host: Str, name: Str, wish: Wish, line: Line) {
  require a.has_namespaces_of(b, host)
  claim a.could_give(host, name, wish, line) == b.could_give(host, name, wish, line)
}

// ## One proof for each method of State that takes a Reader or a Writer

pub fn register_leaks_nothing(
  edit state: State,
  change: RowEdit,
  by: Writer,
  name: Name,
  parent: Name,
  isolated: Bool,
) -> ProofOnly<Bool> {
  claim result

  answers_alike(edit state, change, by.host, it => it.register(by, name, parent, isolated))
}

pub fn remove_leaks_nothing(
  edit state: State,
  change: RowEdit,
  by: Writer,
  name: Name,
) -> ProofOnly<Bool> {
  claim result

  answers_alike(edit state, change, by.host, it => it.remove(by, name))
}

pub fn set_isolated_leaks_nothing(
  edit state: State,
  change: RowEdit,
  by: Writer,
  name: Name,
  isolated: Bool,
) -> ProofOnly<Bool> {
  claim result

  answers_alike(edit state, change, by.host, it => it.set_isolated(by, name, isolated))
}

pub fn propose_leaks_nothing(
  edit state: State,
  change: RowEdit,
  by: Writer,
  name: Name,
  kind: Kind,
  lines: [Line],
  now: Moment,
) -> ProofOnly<Bool> {
  claim result

  if change.host == by.host { return proof_only(true) }
  var unedited = copy state
  state.edit_row(change, by.host)

  // So a rejected proposal is recorded in both states, or in neither.
  prove state.has_share_left(by.host, lines) == unedited.has_share_left(by.host, lines)
  if state.namespaces.get((by.host, name)) is some(namespace) {
    proof clashes_agree(unedited, state, by.host, namespace, kind, lines)
    proof clashes_agree(state, unedited, by.host, namespace, kind, lines)
  }

  same_answer(edit unedited, edit state, it => it.propose(by, name, kind, lines, now))
}

pub fn allocate_leaks_nothing(
  edit state: State,
  change: RowEdit,
  by: Writer,
  name: Name,
  wish: Wish,
) -> ProofOnly<Bool> {
  claim result

  if change.host == by.host { return proof_only(true) }
  var unedited = copy state
  state.edit_row(change, by.host)
  prove every line: Line {
    state.could_give(by.host, name, wish, line) == unedited.could_give(by.host, name, wish, line)
  } by {
    offers_agree(state, unedited, by.host, name, wish, line)
  }

  same_answer(edit unedited, edit state, it => it.allocate(by, name, wish))
}

pub fn namespace_leaks_nothing(
  edit state: State,
  change: RowEdit,
  by: Reader,
  name: Name,
) -> ProofOnly<Bool> {
  claim result

  answers_alike(edit state, change, by.host, it => it.namespace(by, name))
}

// A proof can't compare two walks, so the last two compare only refusals. The methods' own claims
// say that their lists hold just the reader's rows.
pub fn tree_leaks_nothing(edit state: State, change: RowEdit, by: Reader) -> ProofOnly<Bool> {
  claim result

  answers_alike(edit state, change, by.host, it => { _ = it.tree(by) })
}

pub fn history_leaks_nothing(
  edit state: State,
  change: RowEdit,
  by: Reader,
  name: Name,
) -> ProofOnly<Bool> {
  claim result

  answers_alike(edit state, change, by.host, it => { _ = it.rejections_of(by, name) })
}
