// The stored data. The rules that every change to it has to follow are in src/state_rules.stet.
part state_rules

import error
import server/attachments
import server/saved_state { Tx }
import server/store
import ./access { editor_role }
import ./periods { Period }
import ./ranking
import ./retention
import ./selection { Plan }
import ./shots { Score, Shot }

pub type CameraId = Text
  where 1 <= it.size <= 64 and it.bytes.all(byte => byte is 'a'..='z' | '0'..='9' | '-'),
    "must be 1 to 64 lower-case letters, digits or hyphens"

pub type Title = Text
  where not it.is_blank() and it.char_count() <= 200, "must be 1 to 200 characters, and not blank"

pub data Camera { title: Title, key_hash: Text }
pub data CameraIndexes { key_hash: store.Index<Text> }

pub CameraIndexes is store.Indexes<Text, Camera> {
  fn add_keys(edit self, _id: Text, camera: Camera) { @key_hash.add_unique(camera.key_hash) }
}

pub table PictureFormat | media_type: Str | extension: Str {
  jpeg                  | "image/jpeg"    | "jpg"
  png                   | "image/png"     | "png"
  webp                  | "image/webp"    | "webp"
}

// A camera's id, and the time that it took the frame.
pub type FrameKey = (Text, Moment)

pub data Frame {
  brightness: Score,
  clarity: Score,
  picture: attachments.File,
  format: PictureFormat,
  review_at: Moment?,  // When thinning next looks at it, or none once it's kept for good.
  is_struck: Bool = false,
}

// A frame is safe from thinning for this long after it's taken, and after it's uploaded.
pub const grace_period = 24h * 30

pub data FrameIndexes {
  review: store.Due,
  standing: store.Index<(Text, Int)>,
  bytes: store.Index<Text>,  // The size of each camera's pictures.
}

pub FrameIndexes is store.Indexes<FrameKey, Frame> {
  fn add_keys(edit self, key: FrameKey, frame: Frame) {
    @review.add(frame.review_at)
    @standing.add((key.0, ranking.standing_of(frame.shot(key.1))))
    @bytes.add_amount(key.0, frame.picture.blob.size)
  }
}

pub fn Frame.shot(self, taken_at: Moment) -> Shot {
  Shot { taken_at, brightness: @brightness, clarity: @clarity, is_struck: @is_struck }
}

pub fn Frame.is_due(self, now: Moment) -> Bool { @review_at is some(time) and time <= now }

// A frame's key, its scores and its picture's hash. That's all that a repeat has to match.
pub data Fingerprint { camera: Text, taken_at: Moment, brightness: Int, clarity: Int, sha256: Text }
pub Fingerprint is Ordered

pub fn Frame.fingerprint(self, key: FrameKey) -> Fingerprint {
  Fingerprint {
    camera: key.0,
    taken_at: key.1,
    brightness: @brightness,
    clarity: @clarity,
    sha256: @picture.sha256,
  }
}

// This outlasts its frame, which a camera may send again after it's thinned or erased.
pub data Strike {}

// A change that erases a frame has to name it in one of these, which is how the rules tell it from
// thinning. They count from 1, since a frame may be sent again and erased again.
pub data Erasure { number: Int, frame: FrameKey }

// A saved selection. Its frames are its picks, and a held frame is one more pick of its picture.
pub data Sequence {
  title: Title,
  camera: Text,
  plan: Plan,
  gaps: List<Int>,
  cost: Int,
  saved_at: Moment,
}

// A sequence's id, and a frame's number in it, from 1.
pub type PickKey = (Text, Int)

pub data Pick { frame: FrameKey }
pub data PickIndexes { frame: store.Index<FrameKey> }

pub PickIndexes is store.Indexes<PickKey, Pick> {
  fn add_keys(edit self, _key: PickKey, pick: Pick) { @frame.add(pick.frame) }
}

pub type State {
  pub cameras: store.Table<Text, Camera, store.InMemory, CameraIndexes> = store.Table(),
  pub frames: store.Table<FrameKey, Frame, store.InMemory, FrameIndexes> = store.Table(),
  pub sequences: store.Table<Text, Sequence> = store.Table(),
  pub picks: store.Table<PickKey, Pick, store.InMemory, PickIndexes> = store.Table(),
  pub strikes: store.Table<Fingerprint, Strike> = store.Table(),
  pub noted_at: Moment? = none,  // The last time that the clock was trusted.
  pub last_erasure: Erasure? = none,
}

pub State is store.Tables

pub const database = saved_state.Database<State>.new()

// Whether the camera has a frame with that time and those scores, which is struck if the shot is.
pub spec fn State.holds(self, camera: Str, shot: Shot) -> Bool {
  @frames.row((camera, shot.taken_at)) is some(frame)
    and frame.brightness == shot.brightness
    and frame.clarity == shot.clarity
    and frame.is_struck == shot.is_struck
}

pub fn State.shots_in(self, camera: Str, period: Period) -> List<Shot> {
  // A selection sees all of this camera's frames in the period's hours, and nothing else.
  claim every shot: Shot {
    if period.has(shot.taken_at) and @holds(camera, shot) { result.has(shot) }
  }

  claim every shot in result { period.has(shot.taken_at) and @holds(camera, shot) }

  // A list of the whole rows would take more memory than a request has, so this reads one at a
  // time.
  var shots = List<Shot>()
  for row in @frames.all().under(camera).from((camera, period.from)).before((camera, period.to)) {
    invariant every seen in shots { period.has(seen.taken_at) and @holds(camera, seen) }
    invariant every wanted: Shot {
      if period.has(wanted.taken_at) and @holds(camera, wanted) {
        shots.has(wanted) or _rest.rows_left().has((camera, wanted.taken_at))
      }
    }

    shot = row.value().shot(row.key().1)
    prove row.key().0 == camera
    prove @holds(camera, shot)
    if period.has(shot.taken_at) { shots.push(shot) }
  }

  shots
}

// This takes a frame that thinning would have to keep, unless a saved sequence has it.
pub fn State.erase_frame(edit self, key: FrameKey) {
  claim succeeds
    == (old @frames.row(key) is not none and @picks.rows_with(it => it.frame, key).size() == 0)

  // That frame goes, and nothing else changes: no other frame, no strike, no sequence and no pause.
  claim if succeeds { @frames.row(key) is none }
  claim @frames.differs_only_at(old @frames, key)
  claim identical(self, State { ..old self, frames: @frames, last_erasure: @last_erasure })

  _ = error.found(@frames.get(key))
  if @picks.count_by(it => it.frame, key) > 0 {
    fail error.conflict(
      "strike the frame, save the new film, delete the old sequences, and then erase",
      code: "frame_in_sequence",
    )
  }

  @frames.remove(key)
  @last_erasure = Erasure { number: (@last_erasure?.number else 0) + 1, frame: key }
}

// Selecting takes too long to do in a change, so a chosen frame may have gone or been struck by
// now.
pub fn State.save_sequence(edit self, id: Str, take sequence: Sequence, film: [Shot]) {
  claim succeeds
    == every shot in film { not shot.is_struck and @holds((old sequence).camera, shot) }

  claim if succeeds {
    every i in 0..film.size {
      @picks.row((id, i + 1)) == some(Pick { frame: ((old sequence).camera, film[i].taken_at) })
    }
  }

  // The sequence is stored as it was given, and gets no other frames.
  claim if succeeds { @sequences.row(id) == some(old sequence) }
  claim every number: Int {
    if number < 1 or number > film.size {
      @picks.row((id, number)) == (old @picks).row((id, number))
    }
  }

  for i, shot in film {
    key = (sequence.camera, shot.taken_at)
    current = @frames.get(key).map(frame => frame.shot(shot.taken_at))
    if current?.is_struck == true {
      fail error.conflict("a chosen frame was just struck, so ask again", code: "frame_struck")
    }

    if current != shot {
      fail error.conflict(
        "a chosen frame was just thinned or erased, so ask again",
        code: "frame_thinned",
      )
    }

    @picks.insert((id, i + 1), Pick { frame: key })
  }

  @sequences.insert(id, sequence)
}

pub fn State.delete_sequence(edit self, id: Str) {
  _ = error.found(@sequences.get(id))
  @sequences.remove(id)
  _ = @picks.remove_range(:under(id))
}

// Returns none if the sequence has no frame with that number.
pub fn State.numbered_frame(self, id: Str, number: Int) -> Frame? {
  claim result
    == if @picks.row((id, number)) is some(pick) { @frames.row(pick.frame) } else { none }

  @frame_of(try @picks.get((id, number)))
}

pub fn State.saved_film(self, id: Str) -> List<Shot> {
  // These are all of the sequence's frames, in the order of their numbers.
  claim result.size == @picks.count_under(id)
  claim every i, shot in result {
    @picks.row((id, i + 1)) is some(pick)
      and pick.frame.1 == shot.taken_at
      and @holds(pick.frame.0, shot)
  }

  List.filled_by(@picks.count_under(id), i => {
    pick = @picks.get((id, i + 1)) else panic("the rules leave no hole in a sequence's numbers")
    @frame_of(pick).shot(pick.frame.1)
  })
}

fn State.frame_of(self, pick: Pick) -> Frame {
  @frames.get(pick.frame) else panic("the rules keep every frame that's in a saved sequence")
}

pub State is saved_state.Stored {
  keeps_files = true

  // A camera's key may be replaced while its upload is still arriving.
  fn check_caller(self, user: saved_state.AppUser, _now: Moment) {
    if user.key_hash is some(hash) and @cameras.find(it => it.key_hash, hash) is none {
      fail error.new(401, code: "key_replaced")
    }
  }

  fn rules(before: State, after: State, edit tx: Tx) {
    // A new table won't compile until it's listed here, which is the time to give it rules.
    State {
      cameras: _,
      frames: _,
      sequences: _,
      picks: _,
      strikes: _,
      noted_at: _,
      last_erasure: _,
    } = after

    access_rules(before, after, edit tx)
    frame_rules(before, after, edit tx)
    saved_sequence_rules(before, after, edit tx)
    new_sequence_rules(before, after, edit tx)
    erasing_rules(before, after, edit tx)
    thinning_rules(before, after, edit tx)
    clock_rules(before, after, edit tx)

    // No sequence loses a frame. Unlike `saved_frames_stay`, this doesn't trust the picks' index,
    // which thinning also reads. It's only proved, since checking it would take a search.
    //
    // It has to stay here. Only a function with a `proved require` of its own passes those of the
    // groups above on to the routes and jobs (`stet doc 18.2`).
    if not tx.skips_proof {
      proved require every key: PickKey {
        if after.picks.row(key) is some(pick) and before.frames.row(pick.frame) is not none {
          after.frames.row(pick.frame) is not none
        }
      }
    }
  }
}
