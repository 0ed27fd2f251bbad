// These tests break each rule in `State.rules` on purpose. The routes never do, so nothing else
// would notice if a rule were weakened or removed.

fn example_state() -> State {
  var state = State {}
  state.add_host("web", Moment.epoch())
  state
}

// Returns the name of the rule that this edit of the example breaks, if it breaks one.
fn broken_rule(make_edit: fn(edit State), role: Int = 0) -> Text? {
  before = example_state()
  var after = copy before, tx = saved_state.fake_tx("someone", Moment.epoch(), role: role)
  make_edit(edit after)
  saved_state.run_rules(before, after, edit tx)
  tx.broken_rule.map(failure => "{failure.text()}")
}

test "only an operator adds a host, and it then stays" {
  host = Host { added_at: Moment.epoch() }
  expect broken_rule(state => state.hosts.put("db", host), role: operator_role) is none
  expect broken_rule(state => state.hosts.put("db", host)) is not none
  expect broken_rule(state => state.hosts.remove("web"), role: operator_role) is not none
}

fn State.set(edit self, name: Str, take namespace: Namespace) {
  @namespaces.put(("web", name), Frozen.of(namespace))
}

test "a namespace's parent was registered before it" {
  rule = "a namespace's parent was registered before it"
  expect broken_rule(state => state.set("a", Namespace { parent: "root" })) is none
  expect broken_rule(state => state.set("a", Namespace { parent: "nobody" })) == rule
  expect broken_rule(state => state.set("a", Namespace { parent: "a" })) == rule
  expect broken_rule(state => state.set("a", Namespace { parent: none })) == rule
}
