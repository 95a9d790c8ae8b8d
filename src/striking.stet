// The routes by which an editor strikes a frame out, or takes the strike back.
import error
import server/http { Request, Response }
import server/verbs { Verbs }
import ./access { Editor }
import ./state { Frame, FrameKey, Strike, database }

pub fn add_routes(edit router: http.Router<Text>) {
  router.write("PUT /cameras/:id/frames/:taken_at/struck", strike)
  router.write("DELETE /cameras/:id/frames/:taken_at/struck", take_strike_back)
}

fn strike(editor: Editor, request: Request, id: Str, taken_at: Moment) -> Response {
  set_struck(editor, request, (id, taken_at), true)
}

fn take_strike_back(editor: Editor, request: Request, id: Str, taken_at: Moment) -> Response {
  set_struck(editor, request, (id, taken_at), false)
}

fn set_struck(editor: Editor, request: Request, key: FrameKey, is_struck: Bool) -> Response {
  database.write(request, editor, (state, _) => {
    frame = error.found(state.frames.get(key))
    state.frames.put(key, Frame { ..frame, is_struck })
    fingerprint = frame.fingerprint(key)
    if is_struck {
      state.strikes.put(fingerprint, Strike {})
    } else {
      state.strikes.remove(fingerprint)
    }

    http.empty(204)
  })
}
