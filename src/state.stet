// The stored data, and the rules that every change to it has to follow.
import error
import server/attachments
import server/saved_state { Tx }
import server/store
import ./access { editor_role }
import ./periods { Period }
import ./shots { Score, Shot }

pub type CameraId = Text
  where 1 <= it.size <= 64 and it.bytes.all(byte => byte is 'a'..='z' | '0'..='9' | '-'),
    "must be 1 to 64 lower-case letters, digits or hyphens"

pub type Title = Text
  where not it.is_blank() and it.char_count() <= 200, "must be 1 to 200 characters, and not blank"

pub data Camera { title: Title, key_hash: Text }
pub data CameraIndexes { key_hash: store.Index<Text> }

pub CameraIndexes is store.Indexes<Text, Camera> {
  fn add_keys(edit self, _id: Text, camera: Camera) { @key_hash.add_unique(camera.key_hash) }
}

pub table PictureFormat | media_type: Str | extension: Str {
  jpeg                  | "image/jpeg"    | "jpg"
  png                   | "image/png"     | "png"
  webp                  | "image/webp"    | "webp"
}

// A camera's id, and the time that it took the frame.
pub type FrameKey = (Text, Moment)

pub data Frame {
  brightness: Score,
  clarity: Score,
  picture: attachments.File,
  format: PictureFormat,
}

pub fn Frame.shot(self, taken_at: Moment) -> Shot {
  Shot { taken_at, brightness: @brightness, clarity: @clarity }
}

pub type State {
  pub cameras: store.Table<Text, Camera, store.InMemory, CameraIndexes> = store.Table(),
  pub frames: store.Table<FrameKey, Frame> = store.Table(),
}

pub State is store.Tables

pub const database = saved_state.Database<State>.new()

// Whether the camera has a frame with that time and those scores.
pub spec fn State.holds(self, camera: Str, shot: Shot) -> Bool {
  @frames.row((camera, shot.taken_at)) is some(frame)
    and frame.brightness == shot.brightness
    and frame.clarity == shot.clarity
}

pub fn State.shots_in(self, camera: Str, period: Period) -> List<Shot> {
  // A selection sees all of this camera's frames in the period, and nothing else.
  claim every shot: Shot {
    result.has(shot) == (period.has(shot.taken_at) and @holds(camera, shot))
  }

  rows =
    @frames.all().under(camera).from((camera, period.from)).before((camera, period.to)).to_list()
  prove every row in rows { row.0.0 == camera and period.has(row.0.1) }
  rows.map((((_, taken_at), frame)) => frame.shot(taken_at))
}

pub State is saved_state.Stored {
  keeps_files = true

  // A camera's key may be replaced while its upload is still arriving.
  fn check_caller(self, user: saved_state.AppUser, _now: Moment) {
    if user.key_hash is some(hash) and @cameras.find(it => it.key_hash, hash) is none {
      fail error.new(401, code: "key_replaced")
    }
  }

  fn rules(before: State, after: State, edit tx: Tx) {
    // A new table won't compile until it's listed here.
    State { cameras, frames } = after

    only_editors = tx.role >= editor_role or cameras.all_changes(before.cameras, (_, _, _) => false)
    tx.guard_rule("only editors change cameras", only_editors)

    only_own_frames = frames.all_changes(before.frames, ((camera, _), old_frame, _) => {
      old_frame is not none or access.camera_of(tx.user_id) == camera
    })

    tx.guard_rule("only a camera adds its own frames", only_own_frames)
  }
}
