// These tests break each rule in `State.rules` on purpose. The routes never do, so nothing else
// would notice if a rule were weakened or removed.

fn sample_state() -> State {
  var state = State {}
  state.cameras.insert("gullfoss", Camera { title: "Gullfoss" })
  state
}

// Returns the rule that `caller` would break by making this edit to the sample.
fn broken_rule(caller: Str, make_edit: fn(edit State)) -> Text? {
  before = sample_state()
  role = if caller.starts_with("editor:") { editor_role } else { 0 }
  var after = copy before, tx = saved_state.fake_tx(caller, Moment.epoch(), role)
  make_edit(edit after)
  saved_state.run_rules(before, after, edit tx)
  tx.broken_rule.map(rule => "{rule.text()}")
}

test "only editors change cameras" {
  expect broken_rule("editor:edda", state => state.cameras.remove("gullfoss")) is none
  expect broken_rule(each("partner:pall", ""), state => state.cameras.remove("gullfoss"))
    == "only editors change cameras"
}
