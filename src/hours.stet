// The hours of each day that a film is made from, and a clock that runs only during them.
import ./shots { MinuteOfDay, minutes_per_day }

const micros_per_minute = 60_000_000
const micros_per_day = minutes_per_day * micros_per_minute

// A time of day as callers write it, from 00:00 to 23:59.
pub data ClockTime { minute: MinuteOfDay }

pub ClockTime is Shown, FromText {
  misfit = "must be HH:MM, from 00:00 to 23:59"

  fn text(self) -> Text { "{(@minute / 60).zero_pad(2)}:{(@minute % 60).zero_pad(2)}" }

  fn read(text: Str) -> ClockTime? {
    (hour_digits, rest) = text.cut(':')
    (hour, minute) = (try two_digits(hour_digits), try two_digits(try rest))
    if hour < 24 and minute < 60 { ClockTime { minute: 60 * hour + minute } } else { none }
  }
}

fn two_digits(text: Str) -> Int? {
  if text.size == 2 { Int(try text.to_u64()) } else { none }
}

// These are in UTC, and include their start and not their end. If `to` is the earlier, they run
// past midnight.
pub data Hours { from: MinuteOfDay, to: MinuteOfDay } where from != to

// This is README.md's rule, for the claims. It shares no arithmetic with the code.
pub spec fn Hours.include(self, time: Moment) -> Bool {
  minute = time.micros().floor_mod((24h).micros()) / (1m).micros()
  if @from < @to { @from <= minute < @to } else { minute >= @from or minute < @to }
}

pub fn Hours.has(self, time: Moment) -> Bool {
  claim result == @include(time)

  @since_first_opening(time).floor_mod(micros_per_day) < @length()
}

// In microseconds, as is every count here.
fn Hours.length(self) -> Int { (@to - @from).floor_mod(minutes_per_day) * micros_per_minute }

// The first opening is the one on 1 January 1970.
fn Hours.since_first_opening(self, time: Moment) -> Int {
  time.micros() - @from * micros_per_minute
}

// How long the hours have been open by `time`, which is negative before the first opening. This
// lays them end to end without visiting each day, since a period may have millions.
pub fn Hours.elapsed(self, time: Moment) -> Int {
  since = @since_first_opening(time)
  since.floor_div(micros_per_day) * @length() + min(since.floor_mod(micros_per_day), @length())
}

// Undoes `elapsed`. The clock stands still from a closing to the next opening, and this gives the
// opening.
pub fn Hours.time_at(self, elapsed: Int) -> Moment {
  claim @include(result) and @elapsed(result) == elapsed

  opening = elapsed.floor_div(@length()) * micros_per_day + @from * micros_per_minute
  Moment.checked_from_micros(opening + elapsed.floor_mod(@length()))
    else panic("the count is one that a time has")
}

// The clock counts each microsecond that's within the hours, and no other.
pub proof fn only_the_hours_count(hours: Hours, time: Moment, next: Moment) {
  require next.micros() == time.micros() + 1
  claim hours.elapsed(next) - hours.elapsed(time) == if hours.include(time) { 1 } else { 0 }
}
