// These tests break each rule in `State.rules` on purpose. The routes never do, so nothing else
// would notice if a rule were weakened or removed.
import random
import tasks
import ./filling
import ./hours { Hours }
import ./samples { at, shot }

// When these tests make their changes.
const now = at("2026-01-31T11:59")

// A frame that's just been uploaded.
fn sample_frame() -> Frame {
  Frame {
    brightness: 50,
    clarity: 80,
    picture: attachments.fake_file(),
    format: :jpeg,
    review_at: now + 24h * 30,
  }
}

const saved_shot = shot("2026-01-01T12:00", 50)
const saved_key: FrameKey = ("gullfoss", saved_shot.taken_at)

fn sample_sequence() -> Sequence {
  period = Period { from: at("2026-01-01T00:00"), to: at("2026-01-02T00:00"), intervals: 1 }
  plan = Plan { period, limits: selection.usual_limits }
  Sequence { title: "A day", camera: "gullfoss", plan, gaps: [], cost: 0, saved_at: period.to }
}

// One camera, with a frame that's in the sequence "film".
fn sample_state() -> State {
  var state = State {}
  state.cameras.insert("gullfoss", Camera { title: "Gullfoss", key_hash: "" })
  state.frames.insert(saved_key, sample_frame())
  state.save_sequence("film", sample_sequence(), [saved_shot])
  state
}

// Returns the rule that `caller` would break by making this edit to the sample.
fn broken_rule(caller: Str, make_edit: fn(edit State)) -> Text? {
  broken_rule_from(sample_state(), caller, make_edit)
}

fn broken_rule_from(before: State, caller: Str, make_edit: fn(edit State)) -> Text? {
  role = if caller.starts_with("editor:") { editor_role } else { 0 }
  var after = copy before, tx = saved_state.fake_tx(caller, now, role)
  make_edit(edit after)
  saved_state.run_rules(before, after, edit tx)
  tx.broken_rule.map(rule => "{rule.text()}")
}

test "only editors change cameras and sequences" {
  expect broken_rule("editor:edda", state => state.cameras.remove("gullfoss")) is none
  expect broken_rule(each("partner:pall", ""), state => state.cameras.remove("gullfoss"))
    == "only editors change cameras and sequences"
  expect broken_rule("", state => state.sequences.remove("film"))
    == "only editors change cameras and sequences"
}

fn add_frame(edit state: State) {
  state.frames.insert(("gullfoss", at("2026-05-01T12:00")), sample_frame())
}

test "only a camera adds or mends its own frames" {
  expect broken_rule("camera:gullfoss", add_frame) is none
  expect broken_rule(each("camera:dettifoss", "editor:gullfoss", ""), add_frame)
    == "only a camera adds or mends its own frames"

  replaced = Frame { ..sample_frame(), picture: attachments.fake_file("other") }
  expect broken_rule("editor:edda", state => state.frames.put(saved_key, replaced))
    == "only a camera adds or mends its own frames"
}

fn strike_saved_frame(edit state: State) {
  state.frames.put(saved_key, Frame { ..sample_frame(), is_struck: true })
  state.strikes.put(sample_frame().fingerprint(saved_key), Strike {})
}

test "only editors strike frames, and a strike doesn't move a review" {
  expect broken_rule("editor:edda", strike_saved_frame) is none
  for caller in ["camera:gullfoss", "partner:pall", ""] {
    expect broken_rule(caller, strike_saved_frame) == "only editors strike frames"
  }

  moved = broken_rule("editor:edda", state => {
    strike_saved_frame(edit state)
    _ = state.frames.update(saved_key, frame => { frame.review_at = none })
  })

  expect moved == "a frame is never altered"
}

test "a frame is marked only as editors struck it" {
  rule = "a frame is marked only as editors struck it"
  struck = Frame { ..sample_frame(), is_struck: true }
  expect broken_rule("camera:gullfoss", state => state.frames.put(saved_key, struck)) == rule

  // The camera sends a frame that was struck and then thinned.
  var before = State {}
  before.strikes.put(struck.fingerprint(saved_key), Strike {})
  cases: List<(Frame, Text?)> = [(struck, none), (sample_frame(), rule)]
  for (frame, expected) in cases {
    expect broken_rule_from(before, "camera:gullfoss", state => state.frames.put(saved_key, frame))
      == expected
  }
}

test "a sequence is saved only with frames that are there" {
  broken = broken_rule("editor:edda", state => {
    state.sequences.insert("other", sample_sequence())
    state.picks.insert(("other", 1), Pick { frame: ("gullfoss", at("2026-01-01T13:00")) })
  })

  expect broken == "a sequence is saved only with frames that are there"
}

test "a struck frame is never newly selected" {
  var before = State {}
  before.frames.insert(saved_key, Frame { ..sample_frame(), is_struck: true })
  broken = broken_rule_from(before, "editor:edda", state => {
    state.sequences.insert("film", sample_sequence())
    state.picks.insert(("film", 1), Pick { frame: saved_key })
  })

  expect broken == "a struck frame is never newly selected"
}

test "saving is refused if a chosen frame has gone, or come back with other scores" {
  var state = sample_state()
  chosen = each(shot("2026-01-01T13:00", 50), Shot { ..saved_shot, brightness: 51 })
  expect state.save_sequence("other", sample_sequence(), [chosen]) fails error.Error {
    status: 409,
    ..,
  }
}

test "saving is refused if a chosen frame has been struck since" {
  var state = sample_state()
  state.frames.put(saved_key, Frame { ..sample_frame(), is_struck: true })
  expect state.save_sequence("other", sample_sequence(), [saved_shot]) fails e
    and e.status == 409
    and e.client_code() == "frame_struck"
}

test "a saved sequence keeps its frames and their numbers" {
  rule = "a saved sequence keeps its frames and their numbers"
  expect broken_rule("editor:edda", state => state.picks.remove(("film", 1))) == rule
  expect broken_rule("editor:edda", state => state.picks.insert(("film", 2), Pick {
    frame: saved_key,
  })) == rule
}

test "a saved sequence is never altered" {
  saved = sample_sequence()
  Plan { period, limits, .. } = saved.plan
  altered = each(
    Sequence { ..saved, gaps: [0] },
    Sequence { ..saved, cost: 1 },
    Sequence { ..saved, plan: Plan { ..saved.plan, fills_gaps: true } },
    Sequence { ..saved, camera: "dettifoss" },
    Sequence { ..saved, plan: Plan { period: Period { ..period, to: period.to + 1h }, limits } },
    Sequence {
      ..saved,
      plan: Plan { period: Period { ..period, hours: Hours { from: 0, to: 780 } }, limits },
    },
    Sequence {
      ..saved,
      plan: Plan { period, limits: selection.Limits { ..limits, min_clarity: 0 } },
    },
  )

  expect broken_rule("editor:edda", state => state.sequences.put("film", altered))
    == "a saved sequence is never altered"
}

test "a sequence has only its own camera's frames" {
  (camera, expected): (Text, Text?) =
    each(("gullfoss", none), ("dettifoss", "a sequence has only its own camera's frames"))

  broken = broken_rule("editor:edda", state => {
    state.sequences.insert("other", Sequence { ..sample_sequence(), camera })
    state.picks.insert(("other", 1), Pick { frame: saved_key })
  })

  expect broken == expected
}

// Returns the rule that's broken by saving three days with these gaps, and with the frames of these
// days under these numbers. The second day's frame is too dark.
fn broken_by_saving(picks: [(Int, Int)], gaps: List<Int>, fills_gaps: Bool = false) -> Text? {
  from = at("2026-03-01T00:00")
  var before = sample_state()
  for day, brightness in [50, 9, 50, 50] {
    before.frames.insert(("gullfoss", from + 24h * day), Frame { ..sample_frame(), brightness })
  }

  plan = Plan {
    period: Period { from, to: from + 72h, intervals: 3 },
    limits: selection.usual_limits,
    fills_gaps,
  }

  broken_rule_from(before, "editor:edda", state => {
    state.sequences.insert("other", Sequence { ..sample_sequence(), plan, gaps })
    for (number, day) in picks {
      state.picks.insert(("other", number), Pick { frame: ("gullfoss", from + 24h * day) })
    }
  })
}

test "a sequence fits its plan, and runs forward in time" {
  expect broken_by_saving([(1, 0), (2, 2)], [1]) is none
  expect broken_by_saving([], [0, 1, 2]) is none

  rule = "a sequence fits its plan, and runs forward in time"
  expect broken_by_saving([(1, 2), (2, 0)], [1]) == rule         // backward
  expect broken_by_saving([(1, 0), (2, 0)], [1]) == rule         // a frame twice
  expect broken_by_saving([(1, 0), (3, 2)], [1]) == rule         // a hole in the numbers
  expect broken_by_saving([(1, 0), (2, 3)], [1]) == rule         // just past the period
  expect broken_by_saving([(1, 0), (2, 1), (3, 2)], []) == rule  // too dark
  expect broken_by_saving([(1, 0), (2, 2)], []) == rule          // a gap that isn't reported
  expect broken_by_saving([(1, 0), (2, 2)], [1, 1]) == rule      // one that's reported twice
  expect broken_by_saving([(1, 0), (2, 2)], [1, 2]) == rule      // both a gap and a frame
}

test "a filled sequence has a frame for each interval, and a gap holds the right one" {
  expect broken_by_saving([(1, 0), (2, 0), (3, 2)], [1], fills_gaps: true) is none
  expect broken_by_saving([(1, 0), (2, 0), (3, 0)], [1, 2], fills_gaps: true) is none
  expect broken_by_saving([(1, 2), (2, 2), (3, 2)], [0, 1], fills_gaps: true) is none

  rule = "a sequence fits its plan, and runs forward in time"
  expect broken_by_saving([(1, 0), (2, 0), (3, 2)], [1]) == rule  // filled, though not asked to be
  bad: List<(List<(Int, Int)>, List<Int>)> = [
    ([(1, 0), (2, 2)], [1]),                  // too short
    ([(1, 0), (2, 0), (3, 2), (4, 2)], [1]),  // too long
    ([(1, 0), (3, 2)], [1]),                  // a hole in the numbers
    ([(1, 0), (2, 2), (3, 2)], [1]),          // the frame after the gap
    ([(1, 0), (2, 1), (3, 2)], [1]),          // a frame that wasn't selected
    ([(1, 0), (2, 0), (3, 2)], [0, 1]),       // the same, at the very start
    ([(1, 0), (2, 0), (3, 2)], []),           // a gap that filling hides
    ([(1, 0), (2, 0), (3, 0)], [0, 1, 2]),    // nothing selected
    ([], [0, 1, 2]),                          // nothing to hold
  ]

  for (picks, gaps) in bad {
    expect broken_by_saving(picks, gaps, fills_gaps: true) == rule
  }
}

test "a sequence has no frame from outside its hours, even in an interval that spans the night" {
  (hours, expected): (Hours, Text?) = each(
    (Hours { from: 12 * 60, to: 11 * 60 }, none),
    (Hours { from: 13 * 60, to: 12 * 60 }, "a sequence fits its plan, and runs forward in time"),
  )

  var sequence = sample_sequence()
  sequence.plan.period = Period { ..sequence.plan.period, hours }
  expect broken_rule("editor:edda", state => state.save_sequence("other", sequence, [saved_shot]))
    == expected
}

// A rule that's too strict would refuse editors. Tiny periods put most frames on an edge, and can
// have intervals with no time in them.
test "the rules accept any selection" (seed: u64, has_hours: Bool, fills_gaps: Bool) {
  var rng = random.new(seed), before = State {}

  // The hours close for a minute, from the period's tenth microsecond.
  hours: Hours? = if has_hours { Hours { from: 1, to: 0 } } else { none }
  from = at("2026-01-01T00:00") - 10us
  times =
    List.filled_by(22, i => from + 1us * (i - 1) + if has_hours and i > 12 { 1m - 3us } else { 0s })
  for taken_at in times {
    if rng.below(2) == 0 { continue }
    (brightness, clarity, is_struck) = (rng.below(101), 45 + rng.below(20), rng.below(5) == 0)
    frame = Frame { ..sample_frame(), brightness, clarity, is_struck }
    before.frames.insert(("gullfoss", taken_at), frame)
  }

  period = Period { from, to: times[2 + rng.below(20)], intervals: 1 + rng.below(25), hours }
  var plan = Plan { period, limits: selection.usual_limits }
  chosen = plan.select(before.shots_in("gullfoss", period))
  plan.fills_gaps = fills_gaps and not chosen.shots.is_empty()
  film = filling.film_of(plan, chosen)
  sequence = Sequence { ..sample_sequence(), plan, gaps: chosen.gaps, cost: chosen.cost }
  expect broken_rule_from(
    before,
    "editor:edda",
    state => state.save_sequence("film", sequence, film),
  ) is none
}

test "a deleted sequence protects no frames" {
  expect broken_rule("editor:edda", state => state.delete_sequence("film")) is none
  expect broken_rule("editor:edda", state => state.sequences.remove("film"))
    == "a deleted sequence protects no frames"
}

test "a frame in a saved sequence is never removed" {
  expect broken_rule("", state => state.frames.remove(saved_key))
    == "a frame in a saved sequence is never removed"
}

test "a frame is never altered" {
  altered = Frame { ..sample_frame(), picture: attachments.fake_file("other") }
  expect broken_rule("camera:gullfoss", state => state.frames.put(saved_key, altered))
    == "a frame is never altered"
}

test "only an old frame is thinned" {
  // The frame is a minute short of 30 days old.
  too_soon = broken_rule("editor:edda", state => {
    state.delete_sequence("film")
    state.frames.remove(saved_key)
  })

  expect too_soon == "only an old frame is thinned"
}

test "a frame is left alone for 30 days, and between its reviews" {
  rule = "a frame is left alone for 30 days, and between its reviews"
  key: FrameKey = ("gullfoss", at("2020-01-01T12:00"))
  hasty = Frame { ..sample_frame(), review_at: now + 24h * 30 - 1us }
  expect broken_rule("camera:gullfoss", state => state.frames.insert(key, hasty)) == rule

  cases: List<(Moment?, Text?)> = [(now, none), (now + 1us, rule), (none, rule)]
  for (review_at, expected) in cases {
    var before = sample_state()
    before.frames.insert(key, Frame { ..sample_frame(), review_at })
    expect broken_rule_from(before, "", state => state.frames.remove(key)) == expected

    sooner = Frame { ..sample_frame(), review_at: now - 1h }
    expect broken_rule_from(before, "", state => state.frames.put(key, sooner)) == expected
  }
}

test "no frame is removed or reviewed while thinning is paused" {
  rule = "no frame is removed or reviewed while thinning is paused"
  key: FrameKey = ("gullfoss", at("2020-01-01T12:00"))
  cases: List<(Moment?, Text?)> = [
    (none, none),
    (now + 24h * 1_000, none),
    (now - 24h * 7, none),
    (now - 24h * 7 - 1us, rule),
  ]

  for (noted_at, expected) in cases {
    var before = State { ..sample_state(), noted_at }
    before.frames.insert(key, Frame { ..sample_frame(), review_at: now })
    expect broken_rule_from(before, "", state => state.frames.remove(key)) == expected
    expect broken_rule_from(before, "", state => state.frames.put(key, sample_frame())) == expected
    expect broken_rule_from(before, "camera:gullfoss", add_frame) is none
  }
}

test "only the present is noted, and in a pause only by an editor" {
  rule = "only the present is noted, and in a pause only by an editor"
  (running, paused) = (State { noted_at: now - 24h * 7 }, State { noted_at: now - 24h * 8 })
  expect broken_rule_from(running, "", state => state.noted_at = now) is none
  expect broken_rule_from(paused, "editor:edda", state => state.noted_at = now) is none
  for caller in ["", "partner:pall", "camera:gullfoss"] {
    expect broken_rule_from(paused, caller, state => state.noted_at = now) == rule
  }

  expect broken_rule_from(running, "editor:edda", state => state.noted_at = now + 1ms) == rule
  expect broken_rule_from(running, "editor:edda", state => state.noted_at = none) == rule
}

// It's the only frame of its stretch, and is in no sequence.
const young_key: FrameKey = ("gullfoss", now - 1h)

fn state_with_young_frame() -> State {
  var state = sample_state()
  state.frames.insert(young_key, sample_frame())
  state
}

test "only editors erase, and they may at any age, between reviews and in a pause" {
  var before = state_with_young_frame()
  before.noted_at = now - 24h * each(0, 8)
  before.frames.put(young_key, Frame { ..sample_frame(), review_at: each(none, now, now + 1h) })

  // This frame may be the last that was erased, and have been sent again since.
  before.last_erasure = each(none, Erasure { number: 1, frame: young_key })
  expect broken_rule_from(before, "editor:edda", state => state.erase_frame(young_key)) is none
  for caller in ["camera:gullfoss", "partner:pall", ""] {
    expect broken_rule_from(before, caller, state => state.erase_frame(young_key))
      == "only editors erase frames"
  }
}

test "an erasure removes the frame that it names, and touches no other" {
  rule = "an erasure removes the frame that it names, and touches no other"
  old_key: FrameKey = ("gullfoss", at("2020-01-01T12:00"))
  var before = state_with_young_frame()
  before.frames.insert(old_key, Frame { ..sample_frame(), review_at: now })

  slip = each("keeps the frame", "removes another", "reviews another")
  broken = broken_rule_from(before, "editor:edda", state => {
    state.erase_frame(young_key)
    match slip {
      "keeps the frame" => state.frames.put(young_key, sample_frame())
      "removes another" => state.frames.remove(old_key)
      else => state.frames.put(old_key, sample_frame())
    }
  })

  expect broken == rule
}

test "an earlier erasure doesn't let its frame be removed again" {
  before = State {
    ..state_with_young_frame(),
    last_erasure: Erasure { number: 1, frame: young_key },
  }

  expect broken_rule_from(before, each("editor:edda", ""), state => state.frames.remove(young_key))
    == "only an old frame is thinned"
}

test "not even an erasure removes a frame that's in a saved sequence" {
  var refusing = sample_state()
  expect refusing.erase_frame(saved_key) fails e and e.client_code() == "frame_in_sequence"

  broken = broken_rule("editor:edda", state => {
    state.frames.remove(saved_key)
    state.last_erasure = Erasure { number: 1, frame: saved_key }
  })

  expect broken == "a frame in a saved sequence is never removed"
}

// A million frames once took more memory than a request may have.
test "reading a period's shots doesn't hold its whole frames" {
  var state = State {}
  period = sample_sequence().plan.period
  frame = sample_frame()
  for second in 0..16_000 {
    state.frames.insert(("gullfoss", period.from + 1s * second), frame)
  }

  limits = tasks.Limits { memory: 2 << 20 }
  expect tasks.isolated(limits: limits, () => state.shots_in("gullfoss", period).size) == 16_000
}
