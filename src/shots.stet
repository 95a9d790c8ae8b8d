// What a camera says about a frame, and what it costs to cut from one frame to another.
import json { Json }

pub const max_score = 100
pub const minutes_per_day = 1_440

// One point of brightness is as jarring as this many minutes of the day.
pub const brightness_weight = 10

pub type Score = Int where 0 <= it <= max_score
pub type MinuteOfDay = Int where 0 <= it < minutes_per_day

// A frame without its picture, which is all that selecting and thinning look at.
pub data Shot { taken_at: Moment, brightness: Score, clarity: Score, is_struck: Bool = false }
pub Shot is Json { is_struck as "struck" }

// This is in UTC, which is Iceland's time all year.
pub fn Shot.minute_of_day(self) -> MinuteOfDay {
  claim result == @taken_at.micros().floor_mod((24h).micros()) / (1m).micros()

  @taken_at.micros().floor_div(60_000_000).floor_mod(minutes_per_day)
}

pub fn brightness_jump(a: Score, b: Score) -> Int { brightness_weight * (a - b).abs() }

// Goes the short way round the clock, so 23:50 and 00:10 are 20 minutes apart.
pub fn time_jump(a: MinuteOfDay, b: MinuteOfDay) -> Int {
  claim 0 <= result <= 720
  claim (a + result) % 1_440 == b or (b + result) % 1_440 == a

  apart = (a - b).abs()
  min(apart, minutes_per_day - apart)
}

pub fn jump_cost(a: Shot, b: Shot) -> Int {
  // This is README.md's formula, which is what "smoothest" means.
  spec minutes = (a.minute_of_day() - b.minute_of_day()).abs()
  claim result == 10 * (a.brightness - b.brightness).abs() + min(minutes, 1_440 - minutes)

  // No jump earns a reward, and only one that changes nothing is free.
  claim result >= 0
  claim (result == 0) == (a.brightness == b.brightness and a.minute_of_day() == b.minute_of_day())

  brightness_jump(a.brightness, b.brightness) + time_jump(a.minute_of_day(), b.minute_of_day())
}
