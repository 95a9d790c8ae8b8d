// Values that the tests share.
import time
import ./shots { Score, Shot }

// Reads a time such as "2026-06-01T12:00", in UTC.
pub fn at(minute: Str) -> Moment { time.parse("{minute}:00Z") else panic("bad time in a test") }

pub fn shot(minute: Str, brightness: Score, clarity: Score = 80) -> Shot {
  Shot { taken_at: at(minute), brightness, clarity }
}

pub const january_3 = at("2026-01-03T00:00")
pub const january_5 = at("2026-01-05T00:00")

// The rest are the scenes' archives. A frame that a scene singles out has a name.

// ## Three days that are alike

pub const first_noon = shot("2026-01-01T12:00", 50)
pub const second_noon = shot("2026-01-02T12:00", 50)
pub const third_noon = shot("2026-01-03T12:00", 50)
pub const three_noons: List<Shot> = [first_noon, second_noon, third_noon]

// ## Four days, of which the second is foggy and the third has a choice

// Thinning prefers `bright`, which is clearer, and a film prefers `beside_bright`.
pub const foggy = shot("2026-01-02T12:00", 50, clarity: 20)
pub const bright = shot("2026-01-03T12:00", 80, clarity: 99)
pub const beside_bright = shot("2026-01-03T12:05", 52)
pub const fourth_day = shot("2026-01-04T12:05", 53)
pub const four_days: List<Shot> = [first_noon, foggy, bright, beside_bright, fourth_day]

// ## Two days, with a broken picture

// The broken frame has the top scores, and shares its ten minutes with `beside_broken`.
pub const first_day = shot("2026-01-01T13:00", 42, 85)
pub const broken = shot("2026-01-02T13:00", 42, 100)
pub const beside_broken = shot("2026-01-02T13:05", 44, 85)
pub const two_days: List<Shot> = [first_day, broken, beside_broken]

// ## Three days, with a visitor's face to erase

pub const before_face = shot("2026-01-01T12:00", 40)
pub const face = shot("2026-01-02T12:00", 42)
pub const beside_face = shot("2026-01-02T12:30", 45)
pub const after_face = shot("2026-01-03T12:00", 44)
pub const four_frames: List<Shot> = [before_face, face, beside_face, after_face]
pub const all_but_face: List<Shot> = [before_face, beside_face, after_face]

// ## Three days, with frames in and around the hours from 12:00 to 14:00

pub const first_midday = shot("2026-01-01T13:00", 40)
pub const clear_midday = shot("2026-01-01T13:50", 44, 90)
pub const at_closing = shot("2026-01-01T14:00", 45)
pub const at_opening = shot("2026-01-02T12:00", 45)
pub const before_midnight = shot("2026-01-02T23:30", 20)
pub const after_midnight = shot("2026-01-03T00:30", 22)
pub const last_midday = shot("2026-01-03T13:30", 46)

pub const seven_frames: List<Shot> = [
  first_midday,
  clear_midday,
  at_closing,
  at_opening,
  before_midnight,
  after_midnight,
  last_midday,
]

// What a film of those hours shows in six intervals: as it is, filled, and filled once `at_opening`
// is struck.
pub const midday_frames: List<Shot> = [first_midday, at_opening, last_midday]

pub const filled_frames: List<Shot> = [
  first_midday,
  first_midday,
  at_opening,
  at_opening,
  at_opening,
  last_midday,
]

pub const refilled_frames: List<Shot> = List.filled(5, clear_midday) + [last_midday]
