// Thins old frames. Time is cut into stretches, which grow as frames age, and a frame goes once its
// stretch has a better one, unless it's in a saved sequence.
import server/http
import server/jobs
import ./pause { is_paused }
import ./ranking { first_standing, rank_of, standing_of, tick_of }
import ./retention { is_in_stretch_of, is_spare, outranks }
import ./selection { usual_limits }
import ./shots { Shot }
import ./state { Frame, FrameKey, State, database, grace_period }

const day = 24h

// A frame that's kept only for a sequence is looked at this often, in case that has been deleted.
const saved_review_interval = day * 7

// Each stretch is a whole number of the one before, so a stretch's best frame outlives earlier
// stages.
table Stage | age: Duration | length: Duration {
  month     | grace_period  | 10m
  half_year | day * 180     | 1h
  two_years | day * 730     | 6h
}

// The time within which frames compete to be kept. It includes its start, and not its end.
data Stretch { from: Moment, to: Moment }

spec fn Stretch.has(self, time: Moment) -> Bool { @from <= time < @to }

pub fn add_job(edit router: http.Router<Text>) {
  router.background(() => {
    pause.run_between_pauses(() => {
      jobs.when_due(
        database,
        state => state.frames.times(it => it.review),
        (state, tx, key) => {
          // The job takes a moment to stop after the clock leaps.
          if not is_paused(state, tx.now) { review(edit state, key, tx.now) }
        },
      )
    })
  })
}

// Removes the frame, or sets the time of its next review.
fn review(edit state: State, key: FrameKey, now: Moment) {
  claim state.frames.differs_only_at(old state.frames, key)

  // A frame goes just when it's due, spare and in no sequence, so the best of a stretch never does.
  claim if old state.frames.row(key) is some(frame) {
    (state.frames.row(key) is none)
      == (frame.is_due(now)
        and is_spare(old state, key.0, frame.shot(key.1), now)
        and state.picks.rows_with(it => it.frame, key).size() == 0)
  }

  // A frame that stays is looked at again: in 7 days if it's spare, and otherwise on the day
  // that its stretch grows.
  claim if (old state.frames.row(key))?.is_due(now) == true
      and state.frames.row(key) is some(kept) {
    if is_spare(old state, key.0, kept.shot(key.1), now) {
      kept.review_at == now + 24h * 7
    } else {
      kept.review_at == retention.next_growth(key.1, now)
    }
  }

  // A frame goes only if the camera keeps another from the same quarter of that day, which isn't
  // struck unless this one was, and is usable if this one was.
  claim if old state.frames.row(key) is some(removed) and state.frames.row(key) is none {
    any kept: Shot {
      state.holds(key.0, kept) and can_replace(kept, removed.shot(key.1))
    }
  }

  (camera, taken_at) = key
  frame = state.frames.get(key) else panic("a frame that's due is there")
  if not frame.is_due(now) { return }  // The job then tries again.
  better = better_neighbor(state, camera, frame.shot(taken_at), now)
  if better is none {
    state.frames.put(key, Frame { ..frame, review_at: next_stage_at(taken_at, now) })
  } else if state.picks.count_by(it => it.frame, key) > 0 {
    state.frames.put(key, Frame { ..frame, review_at: now + saved_review_interval })
  } else {
    state.frames.remove(key)
  }
}

spec fn can_replace(kept: Shot, removed: Shot) -> Bool {
  kept.taken_at.round_down(6h) == removed.taken_at.round_down(6h)
    and (removed.is_struck or not kept.is_struck)
    and (usual_limits.allow(kept) or not usual_limits.allow(removed))
}

// Returns a better shot from the same stretch, or none if `shot` is the best or too young to thin.
fn better_neighbor(state: State, camera: Str, shot: Shot, now: Moment) -> Shot? {
  claim if result is some(kept) {
    state.holds(camera, kept)
      and kept != shot
      and can_replace(kept, shot)
      and now - shot.taken_at >= grace_period
      and is_in_stretch_of(kept.taken_at, shot.taken_at, now)
      and outranks(kept, shot)
  }

  claim if result is none { not is_spare(state, camera, shot, now) }

  stretch = try stretch_of(shot.taken_at, now)

  // A stretch may have a million frames, so this asks the index, once for each ten minutes. Between
  // equal ranks the earlier wins, whether it's from the same tick or from one before.
  if earliest_with_standing(state, camera, standing_of(shot)) is some(first)
      and first.taken_at < shot.taken_at {
    return first
  }

  for tick in tick_of(stretch.from)..tick_of(stretch.to) {
    invariant every better: Shot {
      if stretch.has(better.taken_at) and state.holds(camera, better) and outranks(better, shot) {
        tick_of(better.taken_at) >= tick
      }
    }

    better_ranks = rank_of(shot) + if tick < tick_of(shot.taken_at) { 1 } else { 0 }
    from = first_standing(tick)
    if any_with_standing(state, camera, from, from + better_ranks) is some(other) { return other }
  }

  none
}

fn earliest_with_standing(state: State, camera: Str, standing: Int) -> Shot? {
  claim if result is some(first) {
    state.holds(camera, first) and standing_of(first) == standing
  }

  claim every time: Moment {
    if state.frames.row((camera, time)) is some(frame)
        and standing_of(frame.shot(time)) == standing {
      result is some(first) and first.taken_at <= time
    }
  }

  rows = state.frames.all_with_key(it => it.standing, (camera, standing))
  shot_at(state, try rows.limit(1).keys().first())
}

// Returns a shot whose standing is from `from` up to but not including `to`.
fn any_with_standing(state: State, camera: Str, from: Int, to: Int) -> Shot? {
  claim if result is some(found) {
    state.holds(camera, found) and from <= standing_of(found) < to
  }

  claim if result is none {
    every time: Moment {
      if state.frames.row((camera, time)) is some(frame) {
        not (from <= standing_of(frame.shot(time)) < to)
      }
    }
  }

  rows = state.frames.all_by(it => it.standing).from((camera, from)).before((camera, to))
  shot_at(state, try rows.limit(1).keys().first())
}

fn shot_at(state: State, key: FrameKey) -> Shot {
  frame = state.frames.get(key) else panic("a frame that's in an index is there")
  frame.shot(key.1)
}

fn stretch_of(taken_at: Moment, now: Moment) -> Stretch? {
  claim if result is some(stretch) {
    now - taken_at >= grace_period and every time: Moment {
      if stretch.has(time) { time.round_down(6h) == taken_at.round_down(6h) }
    }
  }

  claim (result is none) == (now - taken_at < 24h * 30)
  claim if result is some(stretch) {
    every time: Moment { stretch.has(time) == is_in_stretch_of(time, taken_at, now) }
  }

  stage = try Stage.all.last_where(each => now - taken_at >= each.age)
  (from, to) =
    (taken_at.round_down(stage.length), (taken_at + stage.length).round_down(stage.length))
  Stretch { from, to }
}

fn next_stage_at(taken_at: Moment, now: Moment) -> Moment? {
  stage = try Stage.all.first_where(each => now - taken_at < each.age)
  taken_at + stage.age
}
