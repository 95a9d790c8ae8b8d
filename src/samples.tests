// Values that the tests share.
import time
import ./shots { Score, Shot }

// Reads a time such as "2026-06-01T12:00", in UTC.
pub fn at(minute: Str) -> Moment { time.parse("{minute}:00Z") else panic("bad time in a test") }

pub fn shot(minute: Str, brightness: Score, clarity: Score = 80) -> Shot {
  Shot { taken_at: at(minute), brightness, clarity }
}
