// Looks at the frames' stored files, before they're sent or erased.
//
// Only this module calls server/blobs, which has no docs here (see NOTES.md). The scenes show that
// `blobs.read(folder, blob, 0, count, f)` opens the file and checks that many of its bytes. It
// fails with the cause :missing if there's no file, and :damaged if what's there is wrong.
import error
import server/attachments
import server/blobs
import server/http
import ./state { Frame, database }

// Runs `attempt` on the frame that `find` returns. A repeat may replace the frame's file, and free
// the old one, between the two. So if `attempt` fails and there's a new file, it's run again.
pub fn with_latest<T: Owned>(
  find: fn() -> Frame fails error.Error,
  attempt: fn(Frame) -> T fails error.Error,
) -> T {
  loop {
    frame = find()
    return attempt(frame) catch e {
      if find().picture == frame.picture { fail e }
      continue
    }
  }
}

// Fails with 503 if the picture is lost or damaged.
pub fn send_latest(
  edit out: http.Stream,
  find: fn() -> Frame fails error.Error,
  send: fn(edit http.Stream, Frame) fails error.Error,
) {
  // Once the reply has begun, it's too late to try another file.
  late_failure = with_latest<error.Error?>(find, frame => {
    check_sound(frame.picture)
    send(edit out, frame) catch e {
      has_begun = out.status() != 0
      if has_begun { return e }
      fail e
    }

    none
  })

  if late_failure is some(e) { fail e }
}

// The library only finds damage as it reaches it, which is too late once the reply has begun.
fn check_sound(picture: attachments.File) {
  blobs.read(database.upload_folder(), picture.blob, 0, picture.blob.size, _ => {}) catch e {
    if e.cause is :damaged { fail error.with_context(e, "a picture is damaged") }
    if e.cause is :missing { fail error.with_context(e, "a picture is missing") }
    fail e
  }
}

// Fails unless the picture's file is there, sound or damaged. Its bytes don't matter, so this reads
// none of them, which still opens the file.
pub fn check_present(picture: attachments.File) {
  blobs.read(database.upload_folder(), picture.blob, 0, 0, _ => {}) catch e {
    if e.cause is not :damaged { fail e }
  }
}
