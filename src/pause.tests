import ./samples { at }

test "thinning is paused just when the clock is more than 7 days past the note" {
  noted = at("2026-01-03T00:00")
  state = State { noted_at: noted }
  expect not is_paused(state, noted + 24h * 7) and is_paused(state, noted + 24h * 7 + 1us)
  expect not is_paused(state, noted - 24h * 1_000) and not is_paused(State {}, noted)
}
