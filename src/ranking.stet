// Ranks shots for thinning, so that an index can find the better ones of any ten minutes.
import ./selection { usual_limits }
import ./shots { Shot, max_score }

const clarity_count = max_score + 1
const rank_count = 4 * clarity_count

// The best rank is 0. A struck shot loses to any that isn't. Next, one with usable scores beats any
// other, however sharp the glare is, and then the clearer wins.
pub fn rank_of(shot: Shot) -> Int {
  for_strike = if shot.is_struck { 2 * clarity_count } else { 0 }
  for_scores = if usual_limits.allow_scores(shot) { 0 } else { clarity_count }
  for_strike + for_scores + max_score - shot.clarity
}

// Time is cut into ticks of ten minutes, which count from 1970.
pub fn tick_of(time: Moment) -> Int { time.micros().floor_div((10m).micros()) }

// Standings put shots in order of their ticks, and then of their ranks.
pub fn standing_of(shot: Shot) -> Int { first_standing(tick_of(shot.taken_at)) + rank_of(shot) }

pub fn first_standing(tick: Int) -> Int { tick * rank_count }
