// The routes by which editors select and save sequences, and partners download them.
import error
import format { Flat }
import json { Json }
import server/attachments
import server/http { Request, Response }
import server/verbs { Verbs }
import ./access { Editor, EditorOrPartner }
import ./filling { film_of, is_film_of }
import ./manifest { Manifest }
import ./paging { Page, PageQuery }
import ./pictures
import ./plan_input { PlanInput, read_plan_input }
import ./selection { Plan, Selection }
import ./state { Sequence, State, Title, database }
import ./summary { SequenceView, Summary }

pub fn add_routes(edit router: http.Router<Text>) {
  // Selecting from the largest archive takes seconds. These options let a read and a write go on
  // past the usual CPU limit, even on a busy server.
  router.with(
    http.Options { slow: :finish },
    group => group.read("GET /cameras/:id/preview", preview),
  )
  router.with(http.Options { time_limit: 60s }, group => group.write("POST /sequences", save))

  router.write("DELETE /sequences/:id", delete)
  router.read("GET /sequences", list)
  router.read("GET /sequences/:id", show)
  router.stream("GET /sequences/:id/frames/:number", download)
}

fn select(request: Request, camera: Str, plan: Plan) -> Selection {
  // It's what `Plan.select` gave for this plan, and for this camera's frames in its period.
  claim if succeeds {
    any State.shots_in(_, read_camera, period) returned archive {
      read_camera == camera
        and period == plan.period
        and any Plan.select(used, given) returned chosen {
          used == plan and given == archive and chosen == result
        }
    }
  }

  database.read(request, state => {
    _ = error.found(state.cameras.get(camera))
    plan.select(state.shots_in(camera, plan.period))
  })
}

fn preview(_: Editor, request: Request, id: Str, query: http.Later<PlanInput>) -> Manifest {
  // A preview shows the selection for the camera and the options that were asked for.
  claim if succeeds {
    any read_plan_input(_, _) returned input {
      any select(_, camera, selected_for) returned selected {
        camera == id and input.asks_for(selected_for) and any film_of(_, _) returned film {
          is_film_of(film, selected_for, selected)
            and result == Manifest(selected_for, film, selected.gaps, selected.cost)
        }
      }
    }
  }

  plan = read_plan_input(request, query).plan()
  chosen = select(request, id, plan)
  Manifest(plan, film_of(plan, chosen), chosen.gaps, chosen.cost)
}

data NewSequence is Json { title: Title, camera: Text, input: Flat<PlanInput> }

fn save(editor: Editor, request: Request, new: NewSequence) -> Response {
  // What's saved is the selection for the camera and the options that were asked for.
  claim before State.save_sequence(_, _, sequence, _) {
    sequence.title == new.title
      and sequence.camera == new.camera
      and new.input.value.asks_for(sequence.plan)
  }

  claim before State.save_sequence(_, _, sequence, film) {
    any select(_, camera, selected_for) returned chosen {
      (camera, selected_for) == (sequence.camera, sequence.plan)
        and (sequence.gaps, sequence.cost) == (chosen.gaps, chosen.cost)
        and is_film_of(film, sequence.plan, chosen)
    }
  }

  plan = new.input.value.plan()
  chosen = select(request, new.camera, plan)
  Selection { gaps, cost, .. } = chosen
  database.write(request, editor, (state, tx) => {
    // This may refuse, so it's in the change. A retry of a save that worked doesn't get this far.
    film = film_of(plan, chosen)
    id = tx.new_id()
    sequence = Sequence { title: new.title, camera: new.camera, plan, gaps, cost, saved_at: tx.now }
    state.save_sequence(id, sequence, film)
    http.json_of(201, Summary(id, sequence))
  })
}

fn delete(editor: Editor, request: Request, id: Str) -> Response {
  database.write(request, editor, (state, _) => {
    state.delete_sequence(id)
    http.empty(204)
  })
}

fn list(_: EditorOrPartner, request: Request, query: PageQuery) -> Page<Summary> {
  database.read(request, state => {
    Page.of<Summary>(
      "sequences",
      query.cursor,
      summary => summary.id,
      last_id => {
        state.sequences.all()
          .after(last_id)
          .page("", query.limit, (id, sequence) => Summary(id, sequence))
      },
    )
  })
}

fn show(_: EditorOrPartner, request: Request, id: Str) -> SequenceView {
  claim if succeeds {
    any SequenceView.new(_, shown_id) returned view { shown_id == id and view == result }
  }

  database.read(request, state => SequenceView(state, id))
}

// The picture is named by its number, as in 00042.jpg.
fn download(_: EditorOrPartner, edit out: http.Stream, request: Request, id: Str, number: Int) {
  // What's sent is the picture that this sequence has under this number, with its own type.
  claim before attachments.send(_, _, picture, media_type, _, _) {
    any State.numbered_frame(_, sequence, wanted) returned found {
      sequence == id
        and wanted == number
        and found is some(frame)
        and picture == frame.picture
        and media_type == frame.format.media_type
    }
  }

  pictures.send_latest(
    edit out,
    () => error.found(database.read(request, state => state.numbered_frame(id, number))),
    (stream, frame) => {
      name = "{number.zero_pad(5)}.{frame.format.extension}"
      attachments.send(
        request,
        database.upload_folder(),
        frame.picture,
        frame.format.media_type,
        name,
        edit stream,
      )
    },
  )
}
