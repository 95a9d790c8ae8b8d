import random
import ./hours { Hours }
import ./samples { at, shot }

fn days_of_january(days: periods.FrameCount) -> Plan {
  from = at("2026-01-01T00:00")
  Plan { period: Period { from, to: from + 24h * days, intervals: days }, limits: usual_limits }
}

test "darkness, glare, fog and silence are gaps, and the jump across them counts" {
  (first, last) = (shot("2026-01-01T12:00", 10, 50), shot("2026-01-06T12:30", 90))
  archive = [
    last,
    shot("2026-01-02T12:00", 9),
    shot("2026-01-03T12:00", 91),
    shot("2026-01-04T12:00", 50, 49),
    shot("2026-01-07T00:00", 50),
    first,
  ]

  expect days_of_january(6).select(archive)
    == Selection { shots: [first, last], occupied: [0, 5], gaps: [1, 2, 3, 4], cost: 830 }
}

test "an empty archive is all gaps" {
  expect days_of_january(2).select([])
    == Selection { shots: [], occupied: [], gaps: [0, 1], cost: 0 }
}

// Tries every sequence. It's written from README.md, and calls none of the program's code.
fn lowest_cost_by_trying_all(days: [List<Shot>], previous: Shot?) -> Int {
  today = days.first() else return 0
  usable =
    today.filter(one => not one.is_struck and 10 <= one.brightness <= 90 and one.clarity >= 50)
  costs =
    usable.map(next => model_jump(previous, next) + lowest_cost_by_trying_all(days[1..], next))
  costs.min() else lowest_cost_by_trying_all(days[1..], previous)
}

fn model_jump(previous: Shot?, next: Shot) -> Int {
  from = previous else return 0
  minutes = (next.taken_at.seconds() / 60 - from.taken_at.seconds() / 60) % 1_440
  10 * (next.brightness - from.brightness).abs() + min(minutes, 1_440 - minutes)
}

test "the cost is the lowest that trying every sequence finds" (seed: u64, has_hours: Bool) {
  var rng = random.new(seed), days = List<List<Shot>>()
  for day in 0..5 {
    var today = List<Shot>()
    for _ in 0..rng.below(8) {
      // Only eight times of day come up, so that shots often share a minute.
      taken_at = at("2026-01-01T00:00") + 24h * day + 200m * rng.below(8) + 1s * rng.below(60)
      (brightness, clarity) = (rng.below(101), 40 + rng.below(61))
      today.push(Shot { taken_at, brightness, clarity, is_struck: rng.below(5) == 0 })
    }

    days.push(today)
  }

  var archive = days.flat_map(today => today)
  rng.shuffle(edit archive)
  var plan = days_of_january(5)
  if has_hours {
    // Whatever the hours are, each day has as much of them, so it's still one interval.
    opens = rng.below(8)
    open_times = List.filled_by(1 + rng.below(7), i => 200 * ((opens + i) % 8))
    hours = Hours { from: 200 * opens, to: 200 * ((opens + open_times.size) % 8) }
    plan.period = Period { ..plan.period, hours }
    for edit today in days {
      today.retain(one => open_times.has(one.taken_at.seconds() / 60 % 1_440))
    }
  }

  expect plan.select(archive).cost == lowest_cost_by_trying_all(days, none)
}
