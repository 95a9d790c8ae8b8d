// A period of time, cut into intervals of equal length.
import ./hours { Hours }

// This is nearly seven minutes of film, and is as many frames as one change should save.
pub const max_frame_count = 10_000

pub type FrameCount = Int where 1 <= it <= max_frame_count

// A time that a caller gives. With an offset, it could otherwise fall outside the years that
// RFC 3339 can write, and spoil every reply that showed it.
pub type CalendarTime = Moment
  where -62_167_219_200_000_000 <= it.micros() < 253_402_300_800_000_000,
    "must be within the years 0 to 9999 in UTC"

// The period and each of its intervals include their start, and not their end. If it has hours,
// only the time within them counts, so an interval may span a night.
pub data Period { from: Moment, to: Moment, intervals: FrameCount, hours: Hours? = none }
  where from < to and (hours is none or micros_within(hours, from, to) > 0)

// How much of the time from `from` to `to` lies within the hours.
pub fn micros_within(hours: Hours?, from: Moment, to: Moment) -> Int {
  daily = hours else return to.micros() - from.micros()
  daily.elapsed(to) - daily.elapsed(from)
}

pub fn Period.has(self, time: Moment) -> Bool {
  claim result == (@from <= time < @to and if @hours is some(daily) { daily.include(time) })

  @from <= time < @to and (@hours is not some(daily) or daily.has(time))
}

// A time's offset is how many of the period's microseconds come before it.
pub fn Period.offset_of(self, time: Moment) -> Int { micros_within(@hours, @from, time) }

fn Period.micros(self) -> Int { @offset_of(@to) }

fn Period.time_at(self, offset: Int) -> Moment {
  require 0 <= offset < @micros()
  claim @has(result) and @offset_of(result) == offset

  daily = @hours else return @from + offset * 1us
  daily.time_at(daily.elapsed(@from) + offset)
}

// The offset at which an interval starts. Intervals count from 0, and their edges are rounded up to
// a microsecond.
fn Period.edge(self, interval: Int) -> Int {
  require 0 <= interval <= @intervals
  claim result == (@micros() * interval + @intervals - 1) / @intervals

  Int((i128(@micros()) * interval + @intervals - 1) / @intervals)
}

// The interval's first moment. One that has no time in it starts where it ends.
pub fn Period.start_of(self, interval: Int) -> Moment {
  require 0 <= interval < @intervals
  claim @offset_of(result) == @edge(interval)
  claim if @edge(interval) < @edge(interval + 1) {
    @has(result)
  } else {
    result == @end_of(interval)
  }

  edge = @edge(interval)
  if edge < @edge(interval + 1) { @time_at(edge) } else { @end_of(interval) }
}

// Just after the interval's last moment, so it may be a closing of the hours but never an opening.
pub fn Period.end_of(self, interval: Int) -> Moment {
  require 0 <= interval < @intervals
  claim @offset_of(result) == @edge(interval + 1) and @has(result - 1us)

  @time_at(@edge(interval + 1) - 1) + 1us
}

pub fn Period.interval_of(self, time: Moment) -> Int {
  require @has(time)
  claim 0 <= result < @intervals

  Int(i128(@offset_of(time)) * @intervals / @micros())
}

// The claims on edges are in offsets, so this says what those are: they count each of the period's
// microseconds once, and nothing else.
pub proof fn offsets_count_the_period(period: Period, time: Moment, next: Moment) {
  require period.from <= time < period.to, next.micros() == time.micros() + 1
  claim period.offset_of(period.from) == 0 and period.micros() == period.offset_of(period.to)
  claim period.offset_of(next) - period.offset_of(time) == if period.has(time) { 1 } else { 0 }
}

// A time lies between the edges that are reported for its interval, and for no other.
pub proof fn time_is_within_its_interval(period: Period, time: Moment, interval: Int) {
  require period.has(time), 0 <= interval < period.intervals
  claim (period.start_of(interval) <= time < period.end_of(interval))
    == (period.interval_of(time) == interval)

  spec offset = period.offset_of(time)
  prove (period.edge(interval) <= offset < period.edge(interval + 1))
    == (period.interval_of(time) == interval)

  // Comparing the time with the interval's start or end is the same as comparing their offsets.
  offsets_run_forward(period, time, period.start_of(interval))
  offsets_run_forward(period, time, period.end_of(interval))  // The prover can do without this one.
}

proof fn offsets_run_forward(period: Period, time: Moment, other: Moment) {
  require period.has(time)
  claim (time < other) == (period.offset_of(time) < period.offset_of(other))
}

pub proof fn intervals_run_forward(period: Period, a: Moment, b: Moment) {
  require period.has(a), period.has(b)
  claim if period.interval_of(a) < period.interval_of(b) { a < b }
}
