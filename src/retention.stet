// What thinning may remove, as README.md puts it. Only claims use this. It spells out its own
// numbers and calls none of thinning's code, so that the two can't share a slip.
import ./shots { Shot }
import ./state { State }

// Whether the frame is old enough to thin, and its camera has a better one from the same stretch.
pub spec fn is_spare(state: State, camera: Str, shot: Shot, now: Moment) -> Bool {
  now - shot.taken_at >= 24h * 30 and any other: Shot {
    state.holds(camera, other)
      and is_in_stretch_of(other.taken_at, shot.taken_at, now)
      and outranks(other, shot)
  }
}

// A frame's stretch is its 10 minutes, its hour or its 6 hours, depending on its age.
pub spec fn is_in_stretch_of(time: Moment, taken_at: Moment, now: Moment) -> Bool {
  if now - taken_at >= 24h * 730 { return time.round_down(6h) == taken_at.round_down(6h) }
  if now - taken_at >= 24h * 180 { return time.round_down(1h) == taken_at.round_down(1h) }
  time.round_down(10m) == taken_at.round_down(10m)
}

// When the frame next gets a longer stretch, or none if it has the longest.
pub spec fn next_growth(taken_at: Moment, now: Moment) -> Moment? {
  if now - taken_at < 24h * 30 { return taken_at + 24h * 30 }
  if now - taken_at < 24h * 180 { return taken_at + 24h * 180 }
  if now - taken_at < 24h * 730 { return taken_at + 24h * 730 }
  none
}

pub spec fn outranks(a: Shot, b: Shot) -> Bool {
  merit(a) > merit(b) or (merit(a) == merit(b) and a.taken_at < b.taken_at)
}

// Being usable counts for more than any clarity, and a strike for more than both.
spec fn merit(shot: Shot) -> Int {
  is_usable = 10 <= shot.brightness <= 90 and shot.clarity >= 50
  shot.clarity + (if is_usable { 1_000 } else { 0 }) - (if shot.is_struck { 10_000 } else { 0 })
}
