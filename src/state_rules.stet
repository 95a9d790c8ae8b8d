// The rules that every change to the stored data has to follow, by subject. A change that breaks
// several is refused for the first.
part of state

fn access_rules(before: State, after: State, edit tx: Tx) {
  State { cameras, frames, sequences, strikes, last_erasure, .. } = after

  only_editors = tx.role >= editor_role
    or (cameras.all_changes(before.cameras, (_, _, _) => false)
      and sequences.all_changes(before.sequences, (_, _, _) => false))
  kept_only_editors = tx.keeps_rule("only editors change cameras and sequences", only_editors)
  proved require kept_only_editors

  only_own_frames = frames.all_changes(before.frames, ((camera, _), old_frame, new_frame) => {
    new_frame is none
      or new_frame?.picture == old_frame?.picture
      or access.camera_of(tx.user_id) == camera
  })

  kept_only_own_frames =
    tx.keeps_rule("only a camera adds or mends its own frames", only_own_frames)
  proved require kept_only_own_frames

  only_editors_strike =
    tx.role >= editor_role or strikes.all_changes(before.strikes, (_, _, _) => false)
  kept_only_editors_strike = tx.keeps_rule("only editors strike frames", only_editors_strike)
  proved require kept_only_editors_strike

  only_editors_erase = tx.role >= editor_role or last_erasure == before.last_erasure
  kept_only_editors_erase = tx.keeps_rule("only editors erase frames", only_editors_erase)
  proved require kept_only_editors_erase
}

// What may become of a frame that stays.
fn frame_rules(before: State, after: State, edit tx: Tx) {
  State { frames, strikes, .. } = after

  strikes_hold = frames.all_changes(before.frames, (key, old_frame, new_frame) => {
    frame = new_frame else return true
    old_frame?.is_struck == frame.is_struck
      or (frame.is_struck == strikes.has(frame.fingerprint(key))
        and (old_frame is none or tx.role >= editor_role))
  })

  kept_strikes_hold = tx.keeps_rule("a frame is marked only as editors struck it", strikes_hold)
  proved require kept_strikes_hold

  frames_are_fixed = frames.all_changes(before.frames, (_, old_frame, new_frame) => {
    (some(earlier), some(later)) = (old_frame, new_frame) else return true
    later == Frame { ..earlier, review_at: later.review_at }
      or later == Frame { ..earlier, is_struck: later.is_struck }
      or (later == Frame { ..earlier, picture: later.picture }
        and later.picture.sha256 == earlier.picture.sha256)
  })

  kept_frames_are_fixed = tx.keeps_rule("a frame is never altered", frames_are_fixed)
  proved require kept_frames_are_fixed
}

// What holds from a sequence's saving to its deletion. Not even an erasure is excused.
fn saved_sequence_rules(before: State, after: State, edit tx: Tx) {
  State { frames, sequences, picks, .. } = after

  picks_are_fixed = picks.all_changes(
    before.picks,
    ((id, _), _, _) => before.sequences.has(id) != sequences.has(id),
  )
  kept_picks_are_fixed =
    tx.keeps_rule("a saved sequence keeps its frames and their numbers", picks_are_fixed)
  proved require kept_picks_are_fixed

  sequences_are_fixed = sequences.all_changes(before.sequences, (_, old_sequence, sequence) => {
    old_sequence is none or sequence is none
  })

  kept_sequences_are_fixed = tx.keeps_rule("a saved sequence is never altered", sequences_are_fixed)
  proved require kept_sequences_are_fixed

  no_picks_left = sequences.all_changes(before.sequences, (id, _, sequence) => {
    sequence is not none or picks.count_under(id) == 0
  })

  kept_no_picks_left = tx.keeps_rule("a deleted sequence protects no frames", no_picks_left)
  proved require kept_no_picks_left

  saved_frames_stay = frames.all_changes(before.frames, (key, _, frame) => {
    frame is not none or picks.count_by(it => it.frame, key) == 0
  })

  kept_saved_frames_stay =
    tx.keeps_rule("a frame in a saved sequence is never removed", saved_frames_stay)
  proved require kept_saved_frames_stay
}

// What a sequence may be saved with.
fn new_sequence_rules(before: State, after: State, edit tx: Tx) {
  State { frames, sequences, picks, .. } = after

  picks_exist = picks.all_new_values(before.picks, pick => pick.frame, key => frames.has(key))
  kept_picks_exist =
    tx.keeps_rule("a sequence is saved only with frames that are there", picks_exist)
  proved require kept_picks_exist

  picks_are_unstruck = picks.all_new_values(
    before.picks,
    pick => pick.frame,
    key => frames.get(key)?.is_struck != true,
  )
  kept_picks_are_unstruck =
    tx.keeps_rule("a struck frame is never newly selected", picks_are_unstruck)
  proved require kept_picks_are_unstruck

  picks_are_own = picks.all_changes(before.picks, ((id, _), _, new_pick) => {
    pick = new_pick else return true

    // `get` would copy the sequence's gaps for each of its frames.
    sequences.read(id, sequence => sequence.camera == pick.frame.0) == true
  })

  kept_picks_are_own = tx.keeps_rule("a sequence has only its own camera's frames", picks_are_own)
  proved require kept_picks_are_own

  // `save` has claims of its own for this. The guard is for any other route that saves a
  // sequence.
  sequences_fit = sequences.all_changes(before.sequences, (id, _, new_sequence) => {
    after.fits_plan(id, new_sequence else return true)
  })

  tx.guard_rule("a sequence fits its plan, and runs forward in time", sequences_fit)
}

// Whether each interval, in order, is either a gap or has the next numbered frame, which was taken
// in it and is within the limits. A filled gap has a number too, and repeats its neighbor's frame.
fn State.fits_plan(self, id: Str, sequence: Sequence) -> Bool {
  Plan { period, limits, fills_gaps } = sequence.plan
  var picks_seen = 0, gaps_seen = 0
  for interval in 0..period.intervals {
    if sequence.gaps.get(gaps_seen) == interval {
      if fills_gaps {
        picks_seen += 1
        is_at_start = gaps_seen == interval
        neighbor = if is_at_start { picks_seen + 1 } else { picks_seen - 1 }
        held = @picks.get((id, picks_seen)) else return false
        if @picks.get((id, neighbor)) != held { return false }
      }

      gaps_seen += 1
      continue
    }

    picks_seen += 1
    pick = @picks.get((id, picks_seen)) else return false
    frame = @frames.get(pick.frame) else return false
    shot = frame.shot(pick.frame.1)
    is_in_interval = period.has(shot.taken_at)
      and period.start_of(interval) <= shot.taken_at < period.end_of(interval)
    if not (is_in_interval and limits.allow(shot)) { return false }
  }

  gaps_seen == sequence.gaps.size and picks_seen == @picks.count_under(id)
}

// Returns the frame that this change erases, if it erases one.
fn erased_frame(before: State, after: State) -> FrameKey? {
  if after.last_erasure != before.last_erasure { after.last_erasure?.frame } else { none }
}

fn erasing_rules(before: State, after: State, edit tx: Tx) {
  State { frames, .. } = after

  erasure_is_exact = erased_frame(before, after) is not some(named)
    or (not frames.has(named) and frames.all_changes(before.frames, (key, _, _) => key == named))
  kept_erasure_is_exact = tx.keeps_rule(
    "an erasure removes the frame that it names, and touches no other",
    erasure_is_exact,
  )
  proved require kept_erasure_is_exact
}

// When a frame may be reviewed or removed. These cover every frame but an erased one, even in an
// editor's change.
fn thinning_rules(before: State, after: State, edit tx: Tx) {
  State { frames, .. } = after
  erased = erased_frame(before, after)

  only_old_go = frames.all_changes(before.frames, (key, old_frame, new_frame) => {
    is_removed = old_frame is not none and new_frame is none
    not is_removed or erased == key or tx.now - key.1 >= grace_period
  })

  kept_only_old_go = tx.keeps_rule("only an old frame is thinned", only_old_go)
  proved require kept_only_old_go

  // A frame's first review is 30 days off, and until a review is due nothing moves it or removes
  // the frame. The number is spelled out, so that a shorter `grace_period` doesn't pass.
  frames_wait = frames.all_changes(before.frames, (key, old_frame, new_frame) => {
    match old_frame {
      none => new_frame?.review_at is some(first) and first >= tx.now + 24h * 30
      some(earlier) => erased == key
        or (earlier.review_at is some(due) and due <= tx.now)
        or (new_frame is some(later) and later.review_at == earlier.review_at)
    }
  })

  kept_frames_wait =
    tx.keeps_rule("a frame is left alone for 30 days, and between its reviews", frames_wait)
  proved require kept_frames_wait

  pause_holds = not is_in_pause(before, tx.now)
    or frames.all_changes(before.frames, (key, old_frame, new_frame) => {
      earlier = old_frame else return true
      erased == key or (new_frame is some(later) and later.review_at == earlier.review_at)
    })

  kept_pause_holds =
    tx.keeps_rule("no frame is removed or reviewed while thinning is paused", pause_holds)
  proved require kept_pause_holds

  // A frame goes only if its stretch is left with a better one. This is only proved, since checking
  // it would take a search.
  if not tx.skips_proof {
    proved require every key: FrameKey {
      if before.frames.row(key) is some(removed) and frames.row(key) is none and erased != key {
        retention.is_spare(after, key.0, removed.shot(key.1), tx.now)
      }
    }
  }
}

fn clock_rules(before: State, after: State, edit tx: Tx) {
  note_is_sound = after.noted_at == before.noted_at
    or (after.noted_at == some(tx.now)
      and (not is_in_pause(before, tx.now) or tx.role >= editor_role))
  kept_note_is_sound =
    tx.keeps_rule("only the present is noted, and in a pause only by an editor", note_is_sound)
  proved require kept_note_is_sound
}

// The 7 days are spelled out, so that this can't share a slip with thinning's own test.
fn is_in_pause(state: State, now: Moment) -> Bool {
  state.noted_at is some(noted) and now - noted > 24h * 7
}
