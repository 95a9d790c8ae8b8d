// A period of time, cut into intervals of equal length.

// This is nearly seven minutes of film, and is as many frames as one change should save.
pub const max_frame_count = 10_000

pub type FrameCount = Int where 1 <= it <= max_frame_count

// A time that a caller gives. With an offset, it could otherwise fall outside the years that
// RFC 3339 can write, and spoil every reply that showed it.
pub type CalendarTime = Moment
  where -62_167_219_200_000_000 <= it.micros() < 253_402_300_800_000_000,
    "must be within the years 0 to 9999 in UTC"

// The period and each of its intervals include their start, and not their end.
pub data Period { from: Moment, to: Moment, intervals: FrameCount } where from < to

pub fn Period.has(self, time: Moment) -> Bool { @from <= time < @to }

fn Period.micros(self) -> i128 { i128(@to.micros() - @from.micros()) }

// Intervals count from 0. Their edges are rounded up to a microsecond.
pub fn Period.start_of(self, interval: Int) -> Moment {
  require 0 <= interval <= @intervals
  claim (result.micros() - @from.micros())
    == ((@to.micros() - @from.micros()) * interval + @intervals - 1) / @intervals

  @from + Int((@micros() * interval + @intervals - 1) / @intervals) * 1us
}

pub fn Period.interval_of(self, time: Moment) -> Int {
  require @has(time)
  claim 0 <= result < @intervals

  Int(i128(time.micros() - @from.micros()) * @intervals / @micros())
}

// A time lies between the edges that are reported for its interval.
pub proof fn time_is_within_its_interval(period: Period, time: Moment) {
  require period.has(time)
  claim period.start_of(period.interval_of(time))
    <= time
    < period.start_of(period.interval_of(time) + 1)
}

pub proof fn intervals_run_forward(period: Period, a: Moment, b: Moment) {
  require period.has(a), period.has(b)
  claim if period.interval_of(a) < period.interval_of(b) { a < b }
}
