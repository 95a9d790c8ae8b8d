import ./samples { at }

test "an edge belongs to the interval that it starts" {
  year = Period { from: at("2026-01-01T00:00"), to: at("2027-01-01T00:00"), intervals: 365 }
  expect year.start_of(31) == at("2026-02-01T00:00") and year.start_of(365) == year.to
  expect year.interval_of(at("2026-02-01T00:00")) == 31
  expect year.interval_of(at("2026-02-01T00:00") - 1us) == 30
  expect year.has(year.from) and not year.has(year.to)
}

test "the longest period doesn't overflow" {
  ages = Period { from: at("0001-01-01T00:00"), to: at("9999-12-31T23:59"), intervals: 10_000 }
  expect ages.interval_of(ages.to - 1us) == 9_999 and ages.start_of(10_000) == ages.to
}
