import ./periods { Period }
import ./samples { at, shot }

fn filled_days(days: periods.FrameCount) -> Plan {
  from = at("2026-01-01T00:00")
  period = Period { from, to: from + 24h * days, intervals: days }
  Plan { period, limits: selection.usual_limits, fills_gaps: true }
}

// Each bit of `present` says whether a day has a frame, so this tries every pattern of gaps.
test "a gap holds the frame before it, or at the very start the first one" {
  (plan, present) = (filled_days(6), each(1..64))
  days = List.filled_by(6, day => shot("2026-01-0{day + 1}T12:00", 50))
  var archive = List<Shot>()
  for day, frame in days {
    if (present >> day) % 2 == 1 { archive.push(frame) }
  }

  var expected = List<Shot>(), showing = archive[0]
  for frame in days {
    if archive.has(frame) { showing = frame }
    expected.push(showing)
  }

  chosen = plan.select(archive)
  expect film_of(plan, chosen) == expected
  expect film_of(Plan { ..plan, fills_gaps: false }, chosen) == archive
}

test "only a filled film needs a frame" {
  plan = filled_days(3)
  expect film_of(plan, plan.select([])) fails e and e.client_code() == "no_usable_frame"
  expect film_of(Plan { ..plan, fills_gaps: false }, plan.select([])).is_empty()
}
