// The stored data, and the rules that every change to it has to follow.
import error
import server/attachments
import server/saved_state { Tx }
import server/store
import ./access { editor_role }
import ./periods { Period }
import ./ranking
import ./retention
import ./selection { Plan }
import ./shots { Score, Shot }

pub type CameraId = Text
  where 1 <= it.size <= 64 and it.bytes.all(byte => byte is 'a'..='z' | '0'..='9' | '-'),
    "must be 1 to 64 lower-case letters, digits or hyphens"

pub type Title = Text
  where not it.is_blank() and it.char_count() <= 200, "must be 1 to 200 characters, and not blank"

pub data Camera { title: Title, key_hash: Text }
pub data CameraIndexes { key_hash: store.Index<Text> }

pub CameraIndexes is store.Indexes<Text, Camera> {
  fn add_keys(edit self, _id: Text, camera: Camera) { @key_hash.add_unique(camera.key_hash) }
}

pub table PictureFormat | media_type: Str | extension: Str {
  jpeg                  | "image/jpeg"    | "jpg"
  png                   | "image/png"     | "png"
  webp                  | "image/webp"    | "webp"
}

// A camera's id, and the time that it took the frame.
pub type FrameKey = (Text, Moment)

pub data Frame {
  brightness: Score,
  clarity: Score,
  picture: attachments.File,
  format: PictureFormat,
  review_at: Moment?,  // When thinning next looks at it, or none once it's kept for good.
  is_struck: Bool = false,
}

// A frame is safe from thinning for this long after it's taken, and after it's uploaded.
pub const grace_period = 24h * 30

pub data FrameIndexes {
  review: store.Due,
  standing: store.Index<(Text, Int)>,
  bytes: store.Index<Text>,  // The size of each camera's pictures.
}

pub FrameIndexes is store.Indexes<FrameKey, Frame> {
  fn add_keys(edit self, key: FrameKey, frame: Frame) {
    @review.add(frame.review_at)
    @standing.add((key.0, ranking.standing_of(frame.shot(key.1))))
    @bytes.add_amount(key.0, frame.picture.blob.size)
  }
}

pub fn Frame.shot(self, taken_at: Moment) -> Shot {
  Shot { taken_at, brightness: @brightness, clarity: @clarity, is_struck: @is_struck }
}

pub fn Frame.is_due(self, now: Moment) -> Bool { @review_at is some(time) and time <= now }

// A frame's key, its scores and its picture's hash. That's all that a repeat has to match.
pub data Fingerprint { camera: Text, taken_at: Moment, brightness: Int, clarity: Int, sha256: Text }
pub Fingerprint is Ordered

pub fn Frame.fingerprint(self, key: FrameKey) -> Fingerprint {
  Fingerprint {
    camera: key.0,
    taken_at: key.1,
    brightness: @brightness,
    clarity: @clarity,
    sha256: @picture.sha256,
  }
}

// This outlasts its frame, which a camera may send again after it's thinned or erased.
pub data Strike {}

// A change that erases a frame has to name it in one of these, which is how the rules tell it from
// thinning. They count from 1, since a frame may be sent again and erased again.
pub data Erasure { number: Int, frame: FrameKey }

// A saved selection. Its frames are its picks, and a held frame is one more pick of its picture.
pub data Sequence {
  title: Title,
  camera: Text,
  plan: Plan,
  gaps: List<Int>,
  cost: Int,
  saved_at: Moment,
}

// A sequence's id, and a frame's number in it, from 1.
pub type PickKey = (Text, Int)

pub data Pick { frame: FrameKey }
pub data PickIndexes { frame: store.Index<FrameKey> }

pub PickIndexes is store.Indexes<PickKey, Pick> {
  fn add_keys(edit self, _key: PickKey, pick: Pick) { @frame.add(pick.frame) }
}

pub type State {
  pub cameras: store.Table<Text, Camera, store.InMemory, CameraIndexes> = store.Table(),
  pub frames: store.Table<FrameKey, Frame, store.InMemory, FrameIndexes> = store.Table(),
  pub sequences: store.Table<Text, Sequence> = store.Table(),
  pub picks: store.Table<PickKey, Pick, store.InMemory, PickIndexes> = store.Table(),
  pub strikes: store.Table<Fingerprint, Strike> = store.Table(),
  pub noted_at: Moment? = none,  // The last time that the clock was trusted.
  pub last_erasure: Erasure? = none,
}

pub State is store.Tables

pub const database = saved_state.Database<State>.new()

// Whether the camera has a frame with that time and those scores, which is struck if the shot is.
pub spec fn State.holds(self, camera: Str, shot: Shot) -> Bool {
  @frames.row((camera, shot.taken_at)) is some(frame)
    and frame.brightness == shot.brightness
    and frame.clarity == shot.clarity
    and frame.is_struck == shot.is_struck
}

pub fn State.shots_in(self, camera: Str, period: Period) -> List<Shot> {
  // A selection sees all of this camera's frames in the period's hours, and nothing else.
  claim every shot: Shot {
    if period.has(shot.taken_at) and @holds(camera, shot) { result.has(shot) }
  }

  claim every shot in result { period.has(shot.taken_at) and @holds(camera, shot) }

  // A list of the whole rows would take more memory than a request has, so this reads one at a
  // time.
  var shots = List<Shot>()
  for row in @frames.all().under(camera).from((camera, period.from)).before((camera, period.to)) {
    invariant every seen in shots { period.has(seen.taken_at) and @holds(camera, seen) }
    invariant every wanted: Shot {
      if period.has(wanted.taken_at) and @holds(camera, wanted) {
        shots.has(wanted) or _rest.rows_left().has((camera, wanted.taken_at))
      }
    }

    shot = row.value().shot(row.key().1)
    prove row.key().0 == camera
    prove @holds(camera, shot)
    if period.has(shot.taken_at) { shots.push(shot) }
  }

  shots
}

// This takes a frame that thinning would have to keep, unless a saved sequence has it.
pub fn State.erase_frame(edit self, key: FrameKey) {
  claim succeeds
    == (old @frames.row(key) is not none and @picks.rows_with(it => it.frame, key).size() == 0)

  // That frame goes, and nothing else changes: no other frame, no strike, no sequence and no pause.
  claim if succeeds { @frames.row(key) is none }
  claim @frames.differs_only_at(old @frames, key)
  claim identical(self, State { ..old self, frames: @frames, last_erasure: @last_erasure })

  _ = error.found(@frames.get(key))
  if @picks.count_by(it => it.frame, key) > 0 {
    fail error.conflict(
      "strike the frame, save the new film, delete the old sequences, and then erase",
      code: "frame_in_sequence",
    )
  }

  @frames.remove(key)
  @last_erasure = Erasure { number: (@last_erasure?.number else 0) + 1, frame: key }
}

// Selecting takes too long to do in a change, so a chosen frame may have gone or been struck by
// now.
pub fn State.save_sequence(edit self, id: Str, take sequence: Sequence, film: [Shot]) {
  claim succeeds
    == every shot in film { not shot.is_struck and @holds((old sequence).camera, shot) }

  claim if succeeds {
    every i in 0..film.size {
      @picks.row((id, i + 1)) == some(Pick { frame: ((old sequence).camera, film[i].taken_at) })
    }
  }

  // The sequence is stored as it was given, and gets no other frames.
  claim if succeeds { @sequences.row(id) == some(old sequence) }
  claim every number: Int {
    if number < 1 or number > film.size {
      @picks.row((id, number)) == (old @picks).row((id, number))
    }
  }

  for i, shot in film {
    key = (sequence.camera, shot.taken_at)
    current = @frames.get(key).map(frame => frame.shot(shot.taken_at))
    if current?.is_struck == true {
      fail error.conflict("a chosen frame was just struck, so ask again", code: "frame_struck")
    }

    if current != shot {
      fail error.conflict(
        "a chosen frame was just thinned or erased, so ask again",
        code: "frame_thinned",
      )
    }

    @picks.insert((id, i + 1), Pick { frame: key })
  }

  @sequences.insert(id, sequence)
}

pub fn State.delete_sequence(edit self, id: Str) {
  _ = error.found(@sequences.get(id))
  @sequences.remove(id)
  _ = @picks.remove_range(:under(id))
}

// Returns none if the sequence has no frame with that number.
pub fn State.numbered_frame(self, id: Str, number: Int) -> Frame? {
  claim result
    == if @picks.row((id, number)) is some(pick) { @frames.row(pick.frame) } else { none }

  @frame_of(try @picks.get((id, number)))
}

pub fn State.saved_film(self, id: Str) -> List<Shot> {
  // These are all of the sequence's frames, in the order of their numbers.
  claim result.size == @picks.count_under(id)
  claim every i, shot in result {
    @picks.row((id, i + 1)) is some(pick)
      and pick.frame.1 == shot.taken_at
      and @holds(pick.frame.0, shot)
  }

  List.filled_by(@picks.count_under(id), i => {
    pick = @picks.get((id, i + 1)) else panic("the rules leave no hole in a sequence's numbers")
    @frame_of(pick).shot(pick.frame.1)
  })
}

fn State.frame_of(self, pick: Pick) -> Frame {
  @frames.get(pick.frame) else panic("the rules keep every frame that's in a saved sequence")
}

// Whether each interval, in order, is either a gap or has the next numbered frame, which was taken
// in it and is within the limits. A filled gap has a number too, and repeats its neighbor's frame.
fn State.fits_plan(self, id: Str, sequence: Sequence) -> Bool {
  Plan { period, limits, fills_gaps } = sequence.plan
  var picks_seen = 0, gaps_seen = 0
  for interval in 0..period.intervals {
    if sequence.gaps.get(gaps_seen) == interval {
      if fills_gaps {
        picks_seen += 1
        is_at_start = gaps_seen == interval
        neighbor = if is_at_start { picks_seen + 1 } else { picks_seen - 1 }
        held = @picks.get((id, picks_seen)) else return false
        if @picks.get((id, neighbor)) != held { return false }
      }

      gaps_seen += 1
      continue
    }

    picks_seen += 1
    pick = @picks.get((id, picks_seen)) else return false
    frame = @frames.get(pick.frame) else return false
    shot = frame.shot(pick.frame.1)
    is_in_interval = period.has(shot.taken_at)
      and period.start_of(interval) <= shot.taken_at < period.end_of(interval)
    if not (is_in_interval and limits.allow(shot)) { return false }
  }

  gaps_seen == sequence.gaps.size and picks_seen == @picks.count_under(id)
}

pub State is saved_state.Stored {
  keeps_files = true

  // A camera's key may be replaced while its upload is still arriving.
  fn check_caller(self, user: saved_state.AppUser, _now: Moment) {
    if user.key_hash is some(hash) and @cameras.find(it => it.key_hash, hash) is none {
      fail error.new(401, code: "key_replaced")
    }
  }

  fn rules(before: State, after: State, edit tx: Tx) {
    // A new table won't compile until it's listed here.
    State { cameras, frames, sequences, picks, strikes, noted_at, last_erasure } = after

    // Thinning's rules, below, cover every frame but this one, even in an editor's change.
    erased = if last_erasure != before.last_erasure { last_erasure?.frame } else { none }

    only_editors_erase = tx.role >= editor_role or last_erasure == before.last_erasure
    kept_only_editors_erase = tx.keeps_rule("only editors erase frames", only_editors_erase)
    proved require kept_only_editors_erase

    erasure_is_exact = erased is not some(named)
      or (not frames.has(named) and frames.all_changes(before.frames, (key, _, _) => key == named))
    kept_erasure_is_exact = tx.keeps_rule(
      "an erasure removes the frame that it names, and touches no other",
      erasure_is_exact,
    )
    proved require kept_erasure_is_exact

    only_editors = tx.role >= editor_role
      or (cameras.all_changes(before.cameras, (_, _, _) => false)
        and sequences.all_changes(before.sequences, (_, _, _) => false))
    kept_only_editors = tx.keeps_rule("only editors change cameras and sequences", only_editors)
    proved require kept_only_editors

    only_own_frames = frames.all_changes(before.frames, ((camera, _), old_frame, new_frame) => {
      new_frame is none
        or new_frame?.picture == old_frame?.picture
        or access.camera_of(tx.user_id) == camera
    })

    kept_only_own_frames =
      tx.keeps_rule("only a camera adds or mends its own frames", only_own_frames)
    proved require kept_only_own_frames

    only_editors_strike =
      tx.role >= editor_role or strikes.all_changes(before.strikes, (_, _, _) => false)
    kept_only_editors_strike = tx.keeps_rule("only editors strike frames", only_editors_strike)
    proved require kept_only_editors_strike

    strikes_hold = frames.all_changes(before.frames, (key, old_frame, new_frame) => {
      frame = new_frame else return true
      old_frame?.is_struck == frame.is_struck
        or (frame.is_struck == strikes.has(frame.fingerprint(key))
          and (old_frame is none or tx.role >= editor_role))
    })

    kept_strikes_hold = tx.keeps_rule("a frame is marked only as editors struck it", strikes_hold)
    proved require kept_strikes_hold

    picks_exist = picks.all_new_values(before.picks, pick => pick.frame, key => frames.has(key))
    kept_picks_exist =
      tx.keeps_rule("a sequence is saved only with frames that are there", picks_exist)
    proved require kept_picks_exist

    picks_are_unstruck = picks.all_new_values(
      before.picks,
      pick => pick.frame,
      key => frames.get(key)?.is_struck != true,
    )
    kept_picks_are_unstruck =
      tx.keeps_rule("a struck frame is never newly selected", picks_are_unstruck)
    proved require kept_picks_are_unstruck

    picks_are_fixed = picks.all_changes(
      before.picks,
      ((id, _), _, _) => before.sequences.has(id) != sequences.has(id),
    )
    kept_picks_are_fixed =
      tx.keeps_rule("a saved sequence keeps its frames and their numbers", picks_are_fixed)
    proved require kept_picks_are_fixed

    sequences_are_fixed = sequences.all_changes(before.sequences, (_, old_sequence, sequence) => {
      old_sequence is none or sequence is none
    })

    kept_sequences_are_fixed =
      tx.keeps_rule("a saved sequence is never altered", sequences_are_fixed)
    proved require kept_sequences_are_fixed

    picks_are_own = picks.all_changes(before.picks, ((id, _), _, new_pick) => {
      pick = new_pick else return true

      // `get` would copy the sequence's gaps for each of its frames.
      sequences.read(id, sequence => sequence.camera == pick.frame.0) == true
    })

    kept_picks_are_own = tx.keeps_rule("a sequence has only its own camera's frames", picks_are_own)
    proved require kept_picks_are_own

    no_picks_left = sequences.all_changes(before.sequences, (id, _, sequence) => {
      sequence is not none or picks.count_under(id) == 0
    })

    kept_no_picks_left = tx.keeps_rule("a deleted sequence protects no frames", no_picks_left)
    proved require kept_no_picks_left

    saved_frames_stay = frames.all_changes(before.frames, (key, _, frame) => {
      frame is not none or picks.count_by(it => it.frame, key) == 0
    })

    kept_saved_frames_stay =
      tx.keeps_rule("a frame in a saved sequence is never removed", saved_frames_stay)
    proved require kept_saved_frames_stay

    frames_are_fixed = frames.all_changes(before.frames, (key, old_frame, new_frame) => {
      match (old_frame, new_frame) {
        (none, _) => true
        (some(earlier), some(later)) => later == Frame { ..earlier, review_at: later.review_at }
          or later == Frame { ..earlier, is_struck: later.is_struck }
          or (later == Frame { ..earlier, picture: later.picture }
            and later.picture.sha256 == earlier.picture.sha256)
        (some(_), none) => erased == key or tx.now - key.1 >= grace_period
      }
    })

    kept_frames_are_fixed =
      tx.keeps_rule("a frame is never altered, and only an old one is removed", frames_are_fixed)
    proved require kept_frames_are_fixed

    // A frame's first review is 30 days off, and until a review is due nothing moves it or removes
    // the frame. The number is spelled out, so that a shorter `grace_period` doesn't pass.
    frames_wait = frames.all_changes(before.frames, (key, old_frame, new_frame) => {
      match old_frame {
        none => new_frame?.review_at is some(first) and first >= tx.now + 24h * 30
        some(earlier) => erased == key
          or (earlier.review_at is some(due) and due <= tx.now)
          or (new_frame is some(later) and later.review_at == earlier.review_at)
      }
    })

    kept_frames_wait =
      tx.keeps_rule("a frame is left alone for 30 days, and between its reviews", frames_wait)
    proved require kept_frames_wait

    // This is spelled out too, so that it can't share a slip with thinning's own test.
    is_paused = before.noted_at is some(noted) and tx.now - noted > 24h * 7
    pause_holds = not is_paused
      or frames.all_changes(before.frames, (key, old_frame, new_frame) => {
        earlier = old_frame else return true
        erased == key or (new_frame is some(later) and later.review_at == earlier.review_at)
      })

    kept_pause_holds =
      tx.keeps_rule("no frame is removed or reviewed while thinning is paused", pause_holds)
    proved require kept_pause_holds

    note_is_sound = noted_at == before.noted_at
      or (noted_at == some(tx.now) and (not is_paused or tx.role >= editor_role))
    kept_note_is_sound =
      tx.keeps_rule("only the present is noted, and in a pause only by an editor", note_is_sound)
    proved require kept_note_is_sound

    // These are only proved, since checking them would take a search at each change.
    if not tx.skips_proof {
      // No sequence loses a frame. Unlike `saved_frames_stay`, this doesn't trust the picks' index,
      // which thinning also reads.
      proved require every key: PickKey {
        if picks.row(key) is some(pick) and before.frames.row(pick.frame) is not none {
          frames.row(pick.frame) is not none
        }
      }

      // A frame that isn't erased goes only if its stretch is left with a better one.
      proved require every key: FrameKey {
        if before.frames.row(key) is some(removed) and frames.row(key) is none and erased != key {
          retention.is_spare(after, key.0, removed.shot(key.1), tx.now)
        }
      }
    }

    // `save` has claims of its own for this. The guard is for any other route that saves a
    // sequence.
    sequences_fit = sequences.all_changes(before.sequences, (id, _, new_sequence) => {
      after.fits_plan(id, new_sequence else return true)
    })

    tx.guard_rule("a sequence fits its plan, and runs forward in time", sequences_fit)
  }
}
