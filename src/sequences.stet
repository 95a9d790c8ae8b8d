// The routes by which editors select and save sequences, and partners download them.
import error
import format { Flat }
import json { Json }
import url
import server/attachments
import server/http { Request, Response }
import server/verbs { Verbs }
import ./access { Editor, EditorOrPartner }
import ./filling { film_of, is_film_of }
import ./hours { ClockTime, Hours }
import ./manifest { Manifest }
import ./paging { Page, PageQuery }
import ./periods { CalendarTime, FrameCount, Period, micros_within }
import ./pictures
import ./selection { Limits, Plan, Selection, usual_limits }
import ./shots { Score }
import ./state { Sequence, State, Title, database }

pub fn add_routes(edit router: http.Router<Text>) {
  // Selecting from the largest archive takes seconds. These options let a read and a write go on
  // past the usual CPU limit, even on a busy server.
  router.with(
    http.Options { slow: :finish },
    group => group.read("GET /cameras/:id/preview", preview),
  )
  router.with(http.Options { time_limit: 60s }, group => group.write("POST /sequences", save))

  router.write("DELETE /sequences/:id", delete)
  router.read("GET /sequences", list)
  router.read("GET /sequences/:id", show)
  router.stream("GET /sequences/:id/frames/:number", download)
}

data PlanInput {
  from: CalendarTime,
  to: CalendarTime,
  frame_count: FrameCount,
  min_brightness: Score = usual_limits.min_brightness,
  max_brightness: Score = usual_limits.max_brightness,
  min_clarity: Score = usual_limits.min_clarity,
  daily_from: ClockTime? = none,
  daily_to: ClockTime? = none,
  fill_gaps: Bool = false,
}

PlanInput is http.Query { null_is_none = false }  // An empty time is a badly formed one.
PlanInput is Json

spec fn PlanInput.asks_for(self, plan: Plan) -> Bool {
  plan.period.from == @from
    and plan.period.to == @to
    and plan.period.intervals == @frame_count
    and plan.period.hours?.from == @daily_from?.minute
    and plan.period.hours?.to == @daily_to?.minute
    and plan.limits.min_brightness == @min_brightness
    and plan.limits.max_brightness == @max_brightness
    and plan.limits.min_clarity == @min_clarity
    and plan.fills_gaps == @fill_gaps
}

fn PlanInput.hours(self) -> Hours? {
  match (@daily_from, @daily_to) {
    (none, none) => none
    (some(from), some(to)) if from != to => Hours { from: from.minute, to: to.minute }
    else => fail error.bad_request(
      "daily_from and daily_to go together, and must differ",
      code: "bad_hours",
    )
  }
}

fn PlanInput.plan(self) -> Plan {
  claim succeeds
    == (@from < @to and @min_brightness <= @max_brightness and match (@daily_from, @daily_to) {
      (some(opens), some(closes)) => opens != closes
        and micros_within(Hours { from: opens.minute, to: closes.minute }, @from, @to) > 0
      (none, none) => true
      else => false
    })

  claim if succeeds { @asks_for(result) }

  PlanInput { from, to, frame_count, min_brightness, max_brightness, min_clarity, .. } = self
  error.check(from < to, "from must be before to", code: "empty_period")
  hours = @hours()
  error.check(
    micros_within(hours, from, to) > 0,
    "the period has no time within those hours",
    code: "empty_period",
  )
  error.check(
    min_brightness <= max_brightness,
    "min_brightness is over max_brightness",
    code: "empty_limits",
  )

  Plan {
    period: Period { from, to, intervals: frame_count, hours },
    limits: Limits { min_brightness, max_brightness, min_clarity },
    fills_gaps: @fill_gaps,
  }
}

fn select(request: Request, camera: Str, plan: Plan) -> Selection {
  // It's what `Plan.select` gave for this plan, and for this camera's frames in its period.
  claim if succeeds {
    any State.shots_in(_, read_camera, period) returned archive {
      read_camera == camera
        and period == plan.period
        and any Plan.select(used, given) returned chosen {
          used == plan and given == archive and chosen == result
        }
    }
  }

  database.read(request, state => {
    _ = error.found(state.cameras.get(camera))
    plan.select(state.shots_in(camera, plan.period))
  })
}

fn preview(_: Editor, request: Request, id: Str, query: http.Later<PlanInput>) -> Manifest {
  // A preview shows the selection for the camera and the options that were asked for.
  claim if succeeds {
    any read_plan_input(_, _) returned input {
      any select(_, camera, selected_for) returned selected {
        camera == id and input.asks_for(selected_for) and any film_of(_, _) returned film {
          is_film_of(film, selected_for, selected)
            and result == Manifest(selected_for, film, selected.gaps, selected.cost)
        }
      }
    }
  }

  plan = read_plan_input(request, query).plan()
  chosen = select(request, id, plan)
  Manifest(plan, film_of(plan, chosen), chosen.gaps, chosen.cost)
}

const plan_input_names: List<Text> =
  format.names_of<PlanInput, http.InQuery>().map(name => copy name)

// The library refuses an unknown name in a save's body, but ignores one in a query. It would also
// take other words for true and false there.
fn read_plan_input(request: Request, query: http.Later<PlanInput>) -> PlanInput {
  (_, query_text) = request.target().cut('?')
  for url.Param { name, value } in url.parse_query(query_text else "") {
    if not plan_input_names.has(name) {
      fail error.with_field(error.bad_request("isn't a known field", code: "unknown_name"), name)
    }

    if name == "fill_gaps" and value != "true" and value != "false" {
      fail error.with_field(error.bad_request("must be true or false"), name)
    }
  }

  query.read()
}

data Summary {
  id: Text,
  title: Text,
  camera: Text,
  from: Moment,
  to: Moment,
  frame_count: Int,
  limits: Flat<Limits>,
  daily_from: ClockTime?,
  daily_to: ClockTime?,
  fill_gaps: Bool,
  selected_count: Int,
  gap_count: Int,
  film_length: Int,
  saved_at: Moment,
}

Summary is Json { writes_null = true }

fn Summary.new(id: Str, sequence: Sequence) -> Summary {
  Plan { period, limits, fills_gaps } = sequence.plan
  selected_count = period.intervals - sequence.gaps.size
  Summary {
    id,
    title: sequence.title,
    camera: sequence.camera,
    from: period.from,
    to: period.to,
    frame_count: period.intervals,
    limits: Flat(limits),
    daily_from: period.hours.map(hours => ClockTime { minute: hours.from }),
    daily_to: period.hours.map(hours => ClockTime { minute: hours.to }),
    fill_gaps: fills_gaps,
    selected_count,
    gap_count: sequence.gaps.size,
    film_length: if fills_gaps { period.intervals } else { selected_count },
    saved_at: sequence.saved_at,
  }
}

data NewSequence is Json { title: Title, camera: Text, input: Flat<PlanInput> }

fn save(editor: Editor, request: Request, new: NewSequence) -> Response {
  // What's saved is the selection for the camera and the options that were asked for.
  claim before State.save_sequence(_, _, sequence, _) {
    sequence.title == new.title
      and sequence.camera == new.camera
      and new.input.value.asks_for(sequence.plan)
  }

  claim before State.save_sequence(_, _, sequence, film) {
    any select(_, camera, selected_for) returned chosen {
      (camera, selected_for) == (sequence.camera, sequence.plan)
        and (sequence.gaps, sequence.cost) == (chosen.gaps, chosen.cost)
        and is_film_of(film, sequence.plan, chosen)
    }
  }

  plan = new.input.value.plan()
  chosen = select(request, new.camera, plan)
  Selection { gaps, cost, .. } = chosen
  database.write(request, editor, (state, tx) => {
    // This may refuse, so it's in the change. A retry of a save that worked doesn't get this far.
    shots = film_of(plan, chosen)
    id = tx.new_id()
    sequence = Sequence { title: new.title, camera: new.camera, plan, gaps, cost, saved_at: tx.now }
    state.save_sequence(id, sequence, shots)
    http.json_of(201, Summary(id, sequence))
  })
}

fn delete(editor: Editor, request: Request, id: Str) -> Response {
  database.write(request, editor, (state, _) => {
    state.delete_sequence(id)
    http.empty(204)
  })
}

fn list(_: EditorOrPartner, request: Request, query: PageQuery) -> Page<Summary> {
  database.read(request, state => {
    Page.of<Summary>(
      "sequences",
      query.cursor,
      summary => summary.id,
      last_id => {
        state.sequences.all()
          .after(last_id)
          .page("", query.limit, (id, sequence) => Summary(id, sequence))
      },
    )
  })
}

data SequenceView is Json { summary: Flat<Summary>, manifest: Flat<Manifest> }

fn SequenceView.new(state: State, id: Str) -> SequenceView {
  // The manifest has the sequence's own frames, period, gaps and cost.
  claim if succeeds {
    state.sequences.row(id) is some(saved)
      and any State.shots_of(_, read_id) returned saved_shots {
        read_id == id
          and result.manifest.value == Manifest(saved.plan, saved_shots, saved.gaps, saved.cost)
      }
  }

  sequence = error.found(state.sequences.get(id))
  SequenceView {
    summary: Flat(Summary(id, sequence)),
    manifest: Flat(Manifest(sequence.plan, state.shots_of(id), sequence.gaps, sequence.cost)),
  }
}

fn show(_: EditorOrPartner, request: Request, id: Str) -> SequenceView {
  claim if succeeds {
    any SequenceView.new(_, shown_id) returned view { shown_id == id and view == result }
  }

  database.read(request, state => SequenceView(state, id))
}

// The picture is named by its number, as in 00042.jpg.
fn download(_: EditorOrPartner, edit out: http.Stream, request: Request, id: Str, number: Int) {
  // What's sent is the picture that this sequence has under this number, with its own type.
  claim before attachments.send(_, _, picture, media_type, _, _) {
    any State.numbered_frame(_, sequence, wanted) returned found {
      sequence == id
        and wanted == number
        and found is some(frame)
        and picture == frame.picture
        and media_type == frame.format.media_type
    }
  }

  pictures.send_latest(
    edit out,
    () => error.found(database.read(request, state => state.numbered_frame(id, number))),
    (stream, frame) => {
      name = "{number.zero_pad(5)}.{frame.format.extension}"
      attachments.send(
        request,
        database.upload_folder(),
        frame.picture,
        frame.format.media_type,
        name,
        edit stream,
      )
    },
  )
}
