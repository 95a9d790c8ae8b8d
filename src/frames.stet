// The routes by which editors list a camera's frames, and look at their pictures.
import error
import server/attachments
import server/http { Request }
import server/saved_state
import server/verbs { Verbs }
import ./access { Editor }
import ./paging { Page, PageSize }
import ./pictures
import ./shots { Shot }
import ./state { State, database }

pub fn add_routes(edit router: http.Router<Text>) {
  router.read("GET /cameras/:id/frames", list)
  router.stream("GET /cameras/:id/frames/:taken_at", show_picture)
}

data FrameQuery is http.Query {
  from: Moment?,
  to: Moment?,
  cursor: Text = "",
  limit: PageSize = 100,
}

fn list(_: Editor, request: Request, id: Str, query: FrameQuery) -> Page<Shot> {
  database.read(request, state => {
    _ = error.found(state.cameras.get(id))
    Page.of<Shot>(
      "frames of {id}",
      query.cursor,
      shot => shot.taken_at.sort_key(),
      last => {
        var rows = state.frames.all().under(id)
        if query.from is some(from) { rows = rows.from((id, from)) }
        if query.to is some(to) { rows = rows.before((id, to)) }
        if last is some(position) {
          rows = rows.after((id, Moment.from_sort_key(position) else fail paging.bad_cursor()))
        }

        rows.page("", query.limit, ((_, taken_at), frame) => frame.shot(taken_at))
      },
    )
  })
}

fn show_picture(_: Editor, edit out: http.Stream, request: Request, id: Str, taken_at: Moment) {
  // What's sent is the picture of a frame that this request found in the archive, at that time.
  claim before attachments.show(_, _, picture, _, _) {
    any saved_state.Database<State>.state(_) returned archive {
      archive.frames.row((id, taken_at)) is some(frame) and picture == frame.picture
    }
  }

  pictures.send_latest(
    edit out,
    () => error.found(database.state().frames.get((id, taken_at))),
    (stream, frame) => {
      attachments.show(
        request,
        database.upload_folder(),
        frame.picture,
        frame.format.media_type,
        edit stream,
      )
    },
  )
}
