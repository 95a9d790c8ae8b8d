// Selects a time-lapse sequence from a camera's shots.
import ./periods { Period }
import ./shots { Score, Shot }
import ./smoothing { total_cost }

// These rule out darkness, glare and fog.
pub data Limits { min_brightness: Score, max_brightness: Score, min_clarity: Score }

pub const usual_limits = Limits { min_brightness: 10, max_brightness: 90, min_clarity: 50 }

pub fn Limits.allow(self, shot: Shot) -> Bool { not shot.is_struck and @allow_scores(shot) }

pub fn Limits.allow_scores(self, shot: Shot) -> Bool {
  @min_brightness <= shot.brightness <= @max_brightness and shot.clarity >= @min_clarity
}

// What an editor asks for.
pub data Plan { period: Period, limits: Limits, fills_gaps: Bool = false }

// Whether `shot` may stand for that interval. This spells out the limits, so that it doesn't share
// a slip with the code.
pub spec fn Plan.is_eligible(self, shot: Shot, interval: Int) -> Bool {
  not shot.is_struck
    and shot.brightness >= @limits.min_brightness
    and shot.brightness <= @limits.max_brightness
    and shot.clarity >= @limits.min_clarity
    and @period.from <= shot.taken_at < @period.to
    and (if @period.hours is some(hours) { hours.include(shot.taken_at) })
    and @period.interval_of(shot.taken_at) == interval
}

// Whether `intervals` lists, in order, all those that have an eligible shot.
pub spec fn Plan.are_occupied(self, intervals: [Int], archive: [Shot]) -> Bool {
  (every i in 1..intervals.size { intervals[i - 1] < intervals[i] })
    and every interval in 0..@period.intervals {
      intervals.has(interval) == any shot in archive { @is_eligible(shot, interval) }
    }
}

// Whether `sequence` has one eligible shot from the archive for each of `intervals`.
pub spec fn Plan.covers(self, sequence: [Shot], intervals: [Int], archive: [Shot]) -> Bool {
  sequence.size == intervals.size and every i in 0..sequence.size {
    archive.has(sequence[i]) and @is_eligible(sequence[i], intervals[i])
  }
}

// `shots[i]` stands for the interval `occupied[i]`, and `gaps` has the other intervals.
pub data Selection { shots: List<Shot>, occupied: List<Int>, gaps: List<Int>, cost: Int }

// The archive may be in any order, and may have shots from outside the period.
pub fn Plan.select(self, archive: [Shot]) -> Selection {
  // Each interval that has a usable shot gets exactly one.
  claim @are_occupied(result.occupied, archive) and @covers(result.shots, result.occupied, archive)

  // An interval is a gap just when it has none, and no interval is left out or reported twice.
  claim every interval in 0..@period.intervals {
    result.gaps.has(interval) == not any shot in archive { @is_eligible(shot, interval) }
  }

  claim result.shots.size + result.gaps.size == @period.intervals
  claim every i in 1..result.gaps.size { result.gaps[i - 1] < result.gaps[i] }

  // The film never runs backward, or shows a frame twice.
  claim every i in 1..result.shots.size { result.shots[i - 1].taken_at < result.shots[i].taken_at }

  // The cost is the true one, and no other sequence has a lower.
  claim result.cost == total_cost(result.shots)
  claim every other: List<Shot> {
    if @covers(other, result.occupied, archive) { result.cost <= total_cost(other) }
  }

  by_interval = @group_by_interval(archive)
  (occupied, gaps) = split_by_emptiness(by_interval)
  groups = occupied.map(interval => by_interval[interval])
  choice = smoothing.smoothest(groups)

  prove @covers(choice.shots, occupied, archive)
  prove every i in 1..choice.shots.size {
    choice.shots[i - 1].taken_at < choice.shots[i].taken_at
  } by {
    periods.intervals_run_forward(@period, choice.shots[i - 1].taken_at, choice.shots[i].taken_at)
  }

  // Any rival sequence is one of those that `smoothest` chose among.
  prove every other: List<Shot> {
    if @covers(other, occupied, archive) { smoothing.has_one_from_each(other, groups) }
  }

  Selection { shots: choice.shots, occupied, gaps, cost: choice.cost }
}

// Returns the eligible shots of each interval.
fn Plan.group_by_interval(self, archive: [Shot]) -> List<List<Shot>> {
  claim result.size == @period.intervals
  claim every i in 0..result.size {
    every shot in result[i] { archive.has(shot) and @is_eligible(shot, i) }
  }

  claim every i in 0..result.size {
    every shot in archive {
      if @is_eligible(shot, i) { result[i].has(shot) }
    }
  }

  var groups = List.filled(@period.intervals, List<Shot>())
  for shot in archive {
    if @limits.allow(shot) and @period.has(shot.taken_at) {
      groups[@period.interval_of(shot.taken_at)].push(shot)
    }
  }

  groups
}

// Returns the positions of the groups that have shots, and then of those that don't.
fn split_by_emptiness(groups: [List<Shot>]) -> (List<Int>, List<Int>) {
  claim every i in 1..result.0.size { result.0[i - 1] < result.0[i] }
  claim every i in 1..result.1.size { result.1[i - 1] < result.1[i] }
  claim every i in result.0 { 0 <= i < groups.size and groups[i].size > 0 }
  claim every i in 0..groups.size {
    result.0.has(i) == (groups[i].size > 0) and result.1.has(i) == (groups[i].size == 0)
  }

  claim result.0.size + result.1.size == groups.size

  var occupied = List<Int>(), empty = List<Int>()
  for at, group in groups {
    if group.is_empty() { empty.push(at) } else { occupied.push(at) }
  }

  (occupied, empty)
}
