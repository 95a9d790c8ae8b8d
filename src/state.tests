// These tests break each rule in `State.rules` on purpose. The routes never do, so nothing else
// would notice if a rule were weakened or removed.
import ./samples { at }

fn sample_frame() -> Frame {
  Frame { brightness: 50, clarity: 80, picture: attachments.fake_file(), format: :jpeg }
}

fn sample_state() -> State {
  var state = State {}
  state.cameras.insert("gullfoss", Camera { title: "Gullfoss", key_hash: "" })
  state
}

// Returns the rule that `caller` would break by making this edit to the sample.
fn broken_rule(caller: Str, make_edit: fn(edit State)) -> Text? {
  before = sample_state()
  role = if caller.starts_with("editor:") { editor_role } else { 0 }
  var after = copy before, tx = saved_state.fake_tx(caller, Moment.epoch(), role)
  make_edit(edit after)
  saved_state.run_rules(before, after, edit tx)
  tx.broken_rule.map(rule => "{rule.text()}")
}

test "only editors change cameras" {
  expect broken_rule("editor:edda", state => state.cameras.remove("gullfoss")) is none
  expect broken_rule(each("partner:pall", ""), state => state.cameras.remove("gullfoss"))
    == "only editors change cameras"
}

fn add_frame(edit state: State) {
  state.frames.insert(("gullfoss", at("2026-05-01T12:00")), sample_frame())
}

test "only a camera adds its own frames" {
  expect broken_rule("camera:gullfoss", add_frame) is none
  expect broken_rule(each("camera:dettifoss", "editor:gullfoss", ""), add_frame)
    == "only a camera adds its own frames"
}
