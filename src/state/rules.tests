// These tests break each rule in `State.rules` on purpose. The routes never do, so nothing else
// would notice if a rule were weakened or removed.
import ../sample_maps { map_of, single_ids }

// A map of `length` ids from 0 on, which are the parent's from `outside` on.
fn shifted(outside: Int, length: Int) -> IdMap { map_of([(0, outside, length)]) }

fn State.set(edit self, name: Str, take namespace: Namespace) {
  @namespaces.put(("web", name), Frozen.of(namespace))
}

fn empty_proposal() -> RejectedProposal {
  reason = RejectionReason.bad_map(:no_lines)
  RejectedProposal { kind: :uid_map, lines: [], reason, proposed_at: Moment.epoch() }
}

// Under the root is "pod", which has 100 uids and no gid_map, and under that is "app", which
// has had one proposal rejected.
fn example_state() -> State {
  var state = State {}
  state.add_host("web", Moment.epoch())
  state.set("pod", Namespace { parent: "root", uid_map: shifted(5_000, 100) })
  state.set("app", Namespace { parent: "pod" })
  state.rejections.put(("web", "app", 0), empty_proposal())
  state
}

// Returns the name of the rule that this edit of the example breaks, if it breaks one.
fn broken_rule(make_edit: fn(edit State), role: Int = 0, before: State = example_state()) -> Text? {
  var after = copy before, tx = saved_state.fake_tx("someone", Moment.epoch(), role: role)
  make_edit(edit after)
  saved_state.run_rules(before, after, edit tx)
  tx.broken_rule.map(failure => "{failure.text()}")
}

test "only an operator adds a host, and it then stays" {
  host = Host { added_at: Moment.epoch() }
  expect broken_rule(state => state.hosts.put("db", host), role: operator_role) is none
  expect broken_rule(state => state.hosts.put("db", host)) is not none
  expect broken_rule(state => state.hosts.remove("web"), role: operator_role) is not none
}

test "a namespace's parent was registered before it" {
  rule = "a namespace's parent was registered before it"
  expect broken_rule(state => state.set("a", Namespace { parent: "root" })) is none
  expect broken_rule(state => state.set("a", Namespace { parent: "nobody" })) == rule
  expect broken_rule(state => state.set("a", Namespace { parent: "a" })) == rule
  expect broken_rule(state => state.set("a", Namespace { parent: none })) == rule
}

test "an isolated namespace's parent is a root or is isolated" {
  rule = "an isolated namespace's parent is a root or is isolated"
  var before = example_state()
  before.set("vault", Namespace { parent: "root", isolated: true })
  before.set("outer", Namespace { parent: "root", isolated: true })
  before.set("inner", Namespace { parent: "outer", isolated: true })
  cases: List<(Text, Namespace, Text?)> = [
    ("a", Namespace { parent: "root", isolated: true }, none),
    ("a", Namespace { parent: "vault", isolated: true }, none),
    ("a", Namespace { parent: "pod", isolated: true }, some(rule)),
    ("vault", Namespace { parent: "root" }, none),
    ("inner", Namespace { parent: "outer" }, none),
    ("outer", Namespace { parent: "root" }, some(rule)),
    ("pod", Namespace { ..before.find("web", "pod").value, isolated: true }, none),
    ("app", Namespace { parent: "pod", isolated: true }, some(rule)),
    ("root", Namespace { ..before.find("web", "root").value, isolated: true }, some(rule)),
  ]

  for (name, namespace, expected) in cases {
    expect broken_rule(state => state.set(name, namespace), before: before) == expected
  }
}

fn State.remove_app(edit self) {
  @namespaces.remove(("web", "app"))
  @rejections.remove(("web", "app", 0))
}

test "a root or a parent is never removed" {
  rule = "a root or a parent is never removed"
  expect broken_rule(state => state.remove_app()) is none
  expect broken_rule(state => state.namespaces.remove(("web", "pod"))) == rule

  var nested = example_state()
  nested.set("outer", Namespace { parent: "root", isolated: true })
  nested.set("inner", Namespace { parent: "outer", isolated: true })
  expect broken_rule(state => state.namespaces.remove(("web", "outer")), before: nested) == rule
  expect broken_rule(state => {
    state.remove_app()
    for name in ["pod", "root"] { state.namespaces.remove(("web", name)) }
  }) == rule
}

test "a new map lies within the parent's" {
  rule = "Linux would take a new map under the parent's"
  app = Namespace { parent: "pod" }
  expect broken_rule(state => state.set("app", Namespace { ..app, uid_map: shifted(1, 99) }))
    is none
  expect broken_rule(state => state.set("app", Namespace { ..app, uid_map: shifted(1, 100) }))
    == rule
  expect broken_rule(state => state.set("app", Namespace { ..app, gid_map: shifted(0, 1) })) == rule
}

test "a new map's range lies within one line of the parent's" {
  for (length, expected) in [
    (1, none),
    (2, some("Linux would take a new map under the parent's")),
  ] {
    expect broken_rule(state => {
      state.set("pod", Namespace {
        ..state.find("web", "pod").value,
        gid_map: map_of(single_ids(2)),
      })

      state.set("app", Namespace { parent: "pod", gid_map: shifted(0, length) })
    }) == expected
  }
}

test "a new map has no reserved id, though the root's maps do" {
  like_root = Namespace { parent: "root", uid_map: id_map.every_id() }
  expect broken_rule(state => state.set("a", like_root))
    == "Linux would take a new map under the parent's"
}

test "a namespace keeps its parent and its accepted maps" {
  rule = "a namespace keeps its parent and its accepted maps"
  narrower = Namespace { parent: "root", uid_map: shifted(5_000, 99) }
  expect broken_rule(state => state.set("pod", narrower)) == rule
  expect broken_rule(state => state.set("app", Namespace { parent: "root" })) == rule

  root = Namespace { parent: none, uid_map: id_map.every_id(), gid_map: shifted(0, 1) }
  expect broken_rule(state => state.set("root", root)) == rule
}

test "a registered namespace's history only grows" {
  rule = "a registered namespace's history only grows"
  other = RejectedProposal { ..empty_proposal(), kind: :gid_map }
  expect broken_rule(state => state.rejections.put(("web", "app", 1), other)) is none
  expect broken_rule(state => state.rejections.put(("web", "app", 0), other)) == rule
  expect broken_rule(state => state.rejections.remove(("web", "app", 0))) == rule
  expect broken_rule(state => state.rejections.put(("web", "nobody", 0), other)) == rule
}

test "a rejected proposal has the time it was judged" {
  misdated = RejectedProposal { ..empty_proposal(), proposed_at: Moment.epoch() + each(1ms, -1ms) }
  expect broken_rule(state => state.rejections.put(("web", "app", 1), misdated))
    == "a rejected proposal has the time it was judged"
}

fn proposal_of(line_count: Size) -> RejectedProposal {
  lines = List.filled(line_count, Line { inside: 0, outside: 0, length: 1 })
  RejectedProposal { ..empty_proposal(), lines }
}

// Each edit takes the example to one limit, or just past it.
test "a host stores no more than its share" {
  set_time_limit(120s)
  excess = each(0, 1)
  expected = if excess > 0 { some("a host stores no more than its share") } else { none }
  expect broken_rule(state => {
    for i in 3..100_000 + excess { state.set("n{i}", Namespace { parent: "root" }) }
  }) == expected

  expect broken_rule(state => {
    for at in 1..100_000 + excess { state.rejections.put(("web", "pod", at), empty_proposal()) }
  }) == expected

  expect broken_rule(state => {
    state.rejections.put(("web", "app", 1), proposal_of(10 + excess))
    for at in 0..1_000 { state.rejections.put(("web", "pod", at), proposal_of(11)) }
  }) == expected
}

// Adds namespaces that each have two maps of 11 lines.
fn State.add_long_maps(edit self, namespace_count: Int) {
  long = map_of(single_ids(11))
  for i in 0..namespace_count {
    @set("long-{i}", Namespace { parent: "root", uid_map: long, gid_map: long })
  }
}

test "a host's share has 2,000 long maps, of either kind" {
  (excess, kind) = (each(0, 1), each(Kind.all))
  map = map_of(single_ids(10 + excess))
  expect broken_rule(state => {
    state.add_long_maps(1_000)
    state.set("extra", match kind {
      :uid_map => Namespace { parent: "root", uid_map: map }
      :gid_map => Namespace { parent: "root", gid_map: map }
    })
  }) == if excess > 0 { some("a host stores no more than its share") } else { none }
}

test "a host that's over its share of long maps may do anything but gain one" {
  var crowded = example_state()
  crowded.add_long_maps(1_002)
  short = Namespace { parent: "root", uid_map: map_of(single_ids(10)) }
  expect broken_rule(state => state.set("extra", short), before: crowded) is none
  expect broken_rule(state => state.namespaces.remove(("web", "long-0")), before: crowded) is none

  long = Namespace { parent: "root", uid_map: map_of(single_ids(11)) }
  expect broken_rule(state => state.set("extra", long), before: crowded)
    == "a host stores no more than its share"
}
