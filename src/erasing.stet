// The route by which an editor erases a frame and its picture for good.
import error
import server/http { Request, Response }
import server/verbs { Verbs }
import ./access { Editor }
import ./pictures
import ./state { FrameKey, State, database }

pub fn add_routes(edit router: http.Router<Text>) {
  router.write("DELETE /cameras/:id/frames/:taken_at", erase)
}

fn erase(editor: Editor, request: Request, id: Str, taken_at: Moment) -> Response {
  // No frame is erased but the one that the editor named.
  claim before State.erase_frame(_, key) { key == (id, taken_at) }

  // A change can't look at the disk, but a retry's first reply, a 404 and a 409 have to come first.
  refusal = refusal_unless_stored((id, taken_at))
  database.write(request, editor, (state, _) => {
    state.erase_frame((id, taken_at))
    if refusal is some(reason) { fail reason }
    http.empty(204)
  })
}

// Returns none if the frame's file is there. One that can't be found may be on a disk that's away,
// and the library would take it for removed.
fn refusal_unless_stored(key: FrameKey) -> error.Error? {
  pictures.with_latest(
    () => error.found(database.state().frames.get(key)),
    frame => pictures.check_present(frame.picture) catch e {
      fail error.with_client_message(e, "the picture can't be found, so nothing was erased")
    },
  ) catch e {
    return e
  }

  none
}
