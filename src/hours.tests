import ./samples { at }

const afternoon = Hours { from: 12 * 60, to: 14 * 60 }
const night = Hours { from: 23 * 60, to: 60 }

test "the hours include their start and not their end, on either side of 1970" {
  midnight = at("{each("0000", "1969", "2026", "9999")}-06-01T00:00")
  for (hours, opening) in [(afternoon, midnight + 12h), (night, midnight - 1h)] {
    closing = opening + 2h
    expect hours.has(opening) and hours.has(closing - 1us)
    expect not hours.has(opening - 1us) and not hours.has(closing)
  }
}

test "the clock stands still from a closing to the next opening" {
  midnight = at("{each("0000", "1969", "2026", "9999")}-06-01T00:00")
  for (hours, opening) in [(afternoon, midnight + 12h), (night, midnight - 1h)] {
    at_closing = hours.elapsed(opening + 2h)
    expect at_closing - hours.elapsed(opening) == (2h).micros()
    expect hours.elapsed(opening + 9h) == at_closing and hours.elapsed(opening + 24h) == at_closing
    expect hours.time_at(at_closing - 1) == opening + 2h - 1us
    expect hours.time_at(at_closing) == opening + 24h
  }
}

test "just the times from 00:00 to 23:59 are read, and each is written as it was read" {
  for hour in 0..100 {
    for minute in 0..100 {
      text = "{hour.zero_pad(2)}:{minute.zero_pad(2)}"
      time = ClockTime.read(text)
      expect (time is not none) == (hour < 24 and minute < 60)
      if time is some(valid) {
        expect valid.minute == 60 * hour + minute and "{valid}" == text
      }
    }
  }

  for text in [
    "", ":", "12", "1200", "9:00", "09:0", "+9:00", "-0:00", " 9:00", "12:00:00", "é:00",
  ] {
    expect ClockTime.read(text) is none
  }
}
