// The route that takes frames from cameras, within their quotas.
import codec
import error
import json { Json }
import settings
import system
import server/attachments
import server/http { Request }
import server/verbs { Verbs }
import ./access { CameraCaller }
import ./patient_disk { PatientDisk }
import ./periods { CalendarTime }
import ./shots { Score }
import ./state { Frame, FrameKey, PictureFormat, State, database, grace_period }

const max_picture_bytes = 20 << 20

// How fast a camera's clock may be.
const max_clock_lead = 1h

// The most that one camera may have in the archive.
pub data Quota { max_bytes: Size, max_frames: Int }

pub fn add_routes(edit router: http.Router<Text>) {
  options = http.Options {
    caller_kinds: ["camera"],
    max_body: max_picture_bytes,
    stream_body: true,
    time_limit: 30m,
  }

  router.with(options, group => group.write_stream("POST /frames", upload))
}

data Reading is http.Query { taken_at: CalendarTime, brightness: Score, clarity: Score }
data Receipt is Json { taken_at: Moment, brightness: Score, clarity: Score }

// The body is the picture. A camera can send the same frame again, if it got no reply, or to mend a
// picture that the disk has lost or damaged.
fn upload(caller: CameraCaller, edit out: http.Stream, request: Request, reading: Reading) {
  Reading { taken_at, brightness, clarity } = reading

  // The library holds up an upload until its owner's removed files have left the disk, and those
  // wait behind thinning's. So no two uploads share an owner. One picture is far within an owner's
  // default limits, and it's `check_room` that keeps a camera to its quota.
  owner = codec.hex(Random.bytes(8))

  // allow(bypassed-provider): it only changes syncs, and those all go through Disk.
  with system.Disk = PatientDisk {} {
    attachments.receive_only(
      [:jpeg, :png, :webp],
      request,
      caller,
      database.upload_folder(),
      max_picture_bytes,
      edit out,
      database,
      (_, tx) => {
        error.check(
          taken_at <= tx.now + max_clock_lead,
          "taken_at is in the future",
          code: "future_frame",
        )
        owner
      },
      (state, tx, picture, file_type) => {
        format = format_of(file_type)
        sent = Frame { brightness, clarity, picture, format, review_at: tx.now + grace_period }
        is_new = store_frame(edit state, (camera_calling(tx.user_id), taken_at), sent)
        if not is_new { tx.allow_when_full() }
        http.json_of(if is_new { 201 } else { 200 }, Receipt { taken_at, brightness, clarity })
      },
    )
  }
}

fn camera_calling(caller_id: Str) -> Str {
  access.camera_of(caller_id) else panic("only cameras upload")
}

// Returns false for a repeat.
fn store_frame(edit state: State, key: FrameKey, sent: Frame) -> Bool {
  // A camera is only told that its frame is safe if the frame now has the file that just arrived.
  claim if succeeds {
    state.frames.row(key) is some(stored) and stored.picture == sent.picture
  }

  // A repeat is accepted however full the archive is, and anything else at that time is refused.
  claim if old state.frames.row(key) is some(earlier) {
    succeeds
      == (earlier.brightness == sent.brightness
        and earlier.clarity == sent.clarity
        and earlier.picture.sha256 == sent.picture.sha256)
  }

  fingerprint = sent.fingerprint(key)
  if state.frames.get(key) is some(earlier) {
    if earlier.fingerprint(key) != fingerprint {
      fail error.conflict("another frame has that time", code: "frame_exists")
    }

    state.frames.put(key, Frame { ..earlier, picture: sent.picture })
    return false
  }

  check_room(state, key.0, sent.picture.blob.size)
  state.frames.insert(key, Frame { ..sent, is_struck: state.strikes.has(fingerprint) })
  true
}

fn check_room(state: State, camera: Str, picture_bytes: Size) {
  quota = settings.Given<Quota>.get()
  if picture_bytes > quota.max_bytes - state.frames.sum_by(it => it.bytes, camera) {
    fail error.new(403, "this camera has no room for the picture", code: "over_quota")
  }

  if state.frames.count_under(camera) >= quota.max_frames {
    fail error.new(507, "this camera has too many frames", code: "too_many_files")
  }
}

fn format_of(file_type: attachments.FileType) -> PictureFormat {
  claim result.media_type == file_type.media_type

  match file_type {
    :jpeg => :jpeg
    :png => :png
    :webp => :webp
    else => panic("no other type is accepted")
  }
}
