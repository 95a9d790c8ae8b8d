import random
import tasks
import server/attachments
import ./samples { at, shot }
import ./state { Pick }

fn state_with(archive: [Shot]) -> State {
  var state = State {}
  for Shot { taken_at, brightness, clarity, is_struck } in archive {
    frame = Frame {
      brightness,
      clarity,
      picture: attachments.fake_file(),
      format: :jpeg,
      review_at: taken_at,
      is_struck,
    }

    state.frames.insert(("gullfoss", taken_at), frame)
  }

  state
}

test "stretches grow at 30, 180 and 730 days" {
  taken_at = at("2026-01-01T13:47")
  edges: List<(Int, Duration?, Duration)> = [(30, none, 10m), (180, 10m, 1h), (730, 1h, 6h)]
  for (days, before, after) in edges {
    edge = taken_at + 24h * days
    expect stretch_of(taken_at, edge - 1us).map(stretch => stretch.to - stretch.from) == before
    expect stretch_of(taken_at, edge).map(stretch => stretch.to - stretch.from) == after
    expect next_stage_at(taken_at, edge - 1us) == edge
  }

  expect next_stage_at(taken_at, taken_at + 24h * 730) is none
}

test "a usable frame beats sharper glare" {
  (glare, usable) = (shot("2026-01-01T12:00", 99, 100), shot("2026-01-01T12:01", 50, 60))
  expect rank_of(usable) < rank_of(glare)
}

test "in any order, reviews leave just the saved frames and the best of each stretch" (seed: u64) {
  var rng = random.new(seed), archive = List<Shot>()
  (days, stretch_seconds) = [(31, 600), (181, 3_600), (731, 21_600)][rng.below(3)]
  strike_odds = rng.below(5)
  var taken_at = at("2026-01-01T05:00")
  for _ in 0..30 {
    taken_at += 1m * (1 + rng.below(7))
    (brightness, clarity) = (rng.below(101), 48 + rng.below(5))
    archive.push(Shot { taken_at, brightness, clarity, is_struck: rng.below(4) < strike_odds })
  }

  var state = state_with(archive), expected = Set<Moment>()
  for stretch in archive.chunks_by(one => one.taken_at.seconds() / stretch_seconds) {
    ranked = stretch.sorted_by(one => {
      (one.is_struck, not (10 <= one.brightness <= 90 and one.clarity >= 50), -one.clarity)
    })

    expected.add(ranked[0].taken_at)
  }

  rng.shuffle(edit archive)
  for i, saved in archive[..5] {
    state.picks.insert(("film", i + 1), Pick { frame: ("gullfoss", saved.taken_at) })
    expected.add(saved.taken_at)
  }

  rng.shuffle(edit archive)
  for one in archive {
    review(edit state, ("gullfoss", one.taken_at), taken_at + 24h * days)
  }

  expect Set.of(state.frames.all().keys().map(key => key.1)) == expected
}

// In a test, CPU time is a count of calls and loop passes, and so the same on every machine.
fn within_cpu(limit: Duration) -> tasks.Limits { tasks.Limits { cpu: :total(limit) } }

test "a night of one frame a second isn't read again for each frame that's thinned" {
  dark = shot("2020-01-01T06:00", 0, 0)
  archive = List.filled_by(18_000, i => Shot { ..dark, taken_at: dark.taken_at + 1s * i })
    + [shot("2020-01-01T11:00", 50)]
  before = state_with(archive)
  left = tasks.isolated(limits: within_cpu(100ms), () => {
    var state = copy before
    for one in archive[..100] {
      review(edit state, ("gullfoss", one.taken_at), at("2026-01-01T00:00"))
    }

    state.frames.size()
  })

  expect left == archive.size - 100
}

// Other writers wait for a review, and a camera decides how many frames a stretch has, and their
// scores.
test "finding a better frame takes little time, however crowded its stretch is" (seed: u64) {
  var rng = random.new(seed), archive = List<Shot>()
  from = at("2026-01-01T06:00")
  for _ in 0..=rng.below(3) {
    (brightness, clarity) = (rng.below(101), rng.below(101))
    for _ in 0..rng.below(8_000) {
      archive.push(Shot { taken_at: from + 10ms * archive.size, brightness, clarity })
    }
  }

  state = state_with(archive)
  now = from + 24h * [31, 181, 731][rng.below(3)]
  rng.shuffle(edit archive)
  for one in archive.first_items(10) {
    _ = tasks.isolated(
      limits: within_cpu(500us),
      () => better_neighbor(state, "gullfoss", one, now),
    )
  }
}
