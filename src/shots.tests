import ./samples { shot }

test "a jump costs 10 for each point of brightness, and 1 for each minute of the day" {
  expect jump_cost(shot("2026-01-01T12:00", 40), shot("2026-07-09T12:00", 40)) == 0
  expect jump_cost(shot("2026-01-01T12:00", 40), shot("2026-01-02T12:00", 37)) == 30
  expect jump_cost(shot("2026-01-01T12:00", 0), shot("2026-01-02T00:00", 100)) == 1_720
}

test "the time of day wraps at midnight, even before 1970" {
  expect jump_cost(shot("2026-06-20T23:50", 30), shot("2026-06-22T00:10", 30)) == 20
  expect jump_cost(shot("1969-12-31T23:50", 30), shot("1970-01-01T00:10", 30)) == 20
}
