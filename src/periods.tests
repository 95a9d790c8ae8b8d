import random
import ./samples { at }

test "an edge belongs to the interval that it starts" {
  year = Period { from: at("2026-01-01T00:00"), to: at("2027-01-01T00:00"), intervals: 365 }
  expect year.start_of(31) == at("2026-02-01T00:00") and year.end_of(364) == year.to
  expect year.interval_of(at("2026-02-01T00:00")) == 31
  expect year.interval_of(at("2026-02-01T00:00") - 1us) == 30
  expect year.has(year.from) and not year.has(year.to)
}

test "the longest period doesn't overflow" {
  ages = Period { from: at("0001-01-01T00:00"), to: at("9999-12-31T23:59"), intervals: 10_000 }
  expect ages.interval_of(ages.to - 1us) == 9_999 and ages.end_of(9_999) == ages.to
}

test "nor does it with the narrowest or the widest hours" {
  (hours, start, end) = each(
    (Hours { from: 720, to: 721 }, at("0000-01-01T12:00"), at("9999-12-31T12:01")),
    (Hours { from: 721, to: 720 }, at("0000-01-01T00:00"), at("9999-12-31T23:59")),
  )

  (from, to) = (at("0000-01-01T00:00"), at("9999-12-31T23:59"))
  ages = Period { from, to, intervals: 10_000, hours }
  expect ages.start_of(0) == start and ages.end_of(9_999) == end
  expect ages.interval_of(start) == 0 and ages.interval_of(end - 1us) == 9_999
}

test "an interval with no time in it starts and ends with the one before, even at a closing" {
  (closing, opening) = (at("2026-01-01T14:00"), at("2026-01-02T12:00"))
  hours = Hours { from: 12 * 60, to: 14 * 60 }
  tiny = Period { from: closing - 1us, to: opening + 1us, intervals: 4, hours }
  expect List.filled_by(4, i => (tiny.start_of(i), tiny.end_of(i))) == [
    (closing - 1us, closing),
    (closing, closing),
    (opening, opening + 1us),
    (opening + 1us, opening + 1us),
  ]
}

// The model lists the period's minutes that are within the hours, as README.md describes, and
// counts along that list. Half of its times are on the hour, so that they often coincide.
test "the edges are those of laying the hours end to end" (seed: u64) {
  var rng = random.new(seed)
  step = if rng.below(2) == 0 { 1 } else { 60 }
  opens = step * rng.below(1_440 / step)
  closes = (opens + step * (1 + rng.below(1_440 / step - 1))) % 1_440
  first = step * rng.below(1_440 / step)
  last = first + step * (1 + rng.below(3 * 1_440 / step))
  (hours, midnight) = (Hours { from: opens, to: closes }, at("1969-12-30T00:00"))
  (from, to) = (midnight + 1m * first, midnight + 1m * last)

  var minutes = List<Moment>()
  for minute in first..last {
    (has_opened, has_closed) = (minute % 1_440 >= opens, minute % 1_440 >= closes)
    is_open = if opens < closes {
      has_opened and not has_closed
    } else {
      has_opened or not has_closed
    }

    if is_open { minutes.push(midnight + 1m * minute) }
  }

  total = minutes.size * 60_000_000
  expect micros_within(hours, from, to) == total
  if total == 0 { return }

  period = Period { from, to, intervals: 1 + rng.below(14), hours }
  for i in 0..period.intervals {
    start = (total * i).ceil_div(period.intervals)
    end = (total * (i + 1)).ceil_div(period.intervals)
    expect period.start_of(i) == minutes[start / 60_000_000] + 1us * (start % 60_000_000)
    expect period.end_of(i) == minutes[(end - 1) / 60_000_000] + 1us * ((end - 1) % 60_000_000 + 1)
    expect period.interval_of(period.start_of(i)) == i
    expect period.interval_of(period.end_of(i) - 1us) == i
  }
}
