// The routes by which editors select sequences.
import error
import server/http { Request }
import server/verbs { Verbs }
import ./access { Editor }
import ./manifest { Manifest }
import ./periods { FrameCount, Period }
import ./selection { Limits, Plan, Selection, usual_limits }
import ./shots { Score }
import ./state { database }

pub fn add_routes(edit router: http.Router<Text>) {
  // Selecting from a camera's largest archive takes a few seconds.
  router.with(http.Options { time_limit: 60s }, group => {
    group.read("GET /cameras/:id/preview", preview)
  })
}

data PlanInput {
  from: Moment,
  to: Moment,
  frame_count: FrameCount,
  min_brightness: Score = usual_limits.min_brightness,
  max_brightness: Score = usual_limits.max_brightness,
  min_clarity: Score = usual_limits.min_clarity,
}

PlanInput is http.Query

fn PlanInput.plan(self) -> Plan {
  PlanInput { from, to, frame_count, min_brightness, max_brightness, min_clarity } = self
  error.check(from < to, "from must be before to", code: "empty_period")
  error.check(
    min_brightness <= max_brightness,
    "min_brightness is over max_brightness",
    code: "empty_limits",
  )

  Plan {
    period: Period { from, to, intervals: frame_count },
    limits: Limits { min_brightness, max_brightness, min_clarity },
  }
}

fn select(request: Request, camera: Str, plan: Plan) -> Selection {
  database.read(request, state => {
    _ = error.found(state.cameras.get(camera))
    plan.select(state.shots_in(camera, plan.period))
  })
}

fn preview(_: Editor, request: Request, id: Str, input: PlanInput) -> Manifest {
  plan = input.plan()
  chosen = select(request, id, plan)
  Manifest(plan.period, chosen.shots, chosen.gaps, chosen.cost)
}
