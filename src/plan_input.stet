// Reads what an editor asks for, from a preview's query or a save's body, and makes a plan of it.
import error
import format
import json { Json }
import url
import server/http { Request }
import ./hours { ClockTime, Hours }
import ./periods { CalendarTime, FrameCount, Period, micros_within }
import ./selection { Limits, Plan, usual_limits }
import ./shots { Score }

pub data PlanInput {
  from: CalendarTime,
  to: CalendarTime,
  frame_count: FrameCount,
  min_brightness: Score = usual_limits.min_brightness,
  max_brightness: Score = usual_limits.max_brightness,
  min_clarity: Score = usual_limits.min_clarity,
  daily_from: ClockTime? = none,
  daily_to: ClockTime? = none,
  fill_gaps: Bool = false,
}

pub PlanInput is http.Query { null_is_none = false }  // An empty time is a badly formed one.
pub PlanInput is Json

pub spec fn PlanInput.asks_for(self, plan: Plan) -> Bool {
  plan.period.from == @from
    and plan.period.to == @to
    and plan.period.intervals == @frame_count
    and plan.period.hours?.from == @daily_from?.minute
    and plan.period.hours?.to == @daily_to?.minute
    and plan.limits.min_brightness == @min_brightness
    and plan.limits.max_brightness == @max_brightness
    and plan.limits.min_clarity == @min_clarity
    and plan.fills_gaps == @fill_gaps
}

fn PlanInput.hours(self) -> Hours? {
  match (@daily_from, @daily_to) {
    (none, none) => none
    (some(from), some(to)) if from != to => Hours { from: from.minute, to: to.minute }
    else => fail error.bad_request(
      "daily_from and daily_to go together, and must differ",
      code: "bad_hours",
    )
  }
}

pub fn PlanInput.plan(self) -> Plan {
  claim succeeds
    == (@from < @to and @min_brightness <= @max_brightness and match (@daily_from, @daily_to) {
      (some(opens), some(closes)) => opens != closes
        and micros_within(Hours { from: opens.minute, to: closes.minute }, @from, @to) > 0
      (none, none) => true
      else => false
    })

  claim if succeeds { @asks_for(result) }

  PlanInput { from, to, frame_count, min_brightness, max_brightness, min_clarity, .. } = self
  error.check(from < to, "from must be before to", code: "empty_period")
  hours = @hours()
  error.check(
    micros_within(hours, from, to) > 0,
    "the period has no time within those hours",
    code: "empty_period",
  )
  error.check(
    min_brightness <= max_brightness,
    "min_brightness is over max_brightness",
    code: "empty_limits",
  )

  Plan {
    period: Period { from, to, intervals: frame_count, hours },
    limits: Limits { min_brightness, max_brightness, min_clarity },
    fills_gaps: @fill_gaps,
  }
}

const plan_input_names: List<Text> =
  format.names_of<PlanInput, http.InQuery>().map(name => copy name)

// The library refuses an unknown name in a save's body, but ignores one in a query. It would also
// take other words for true and false there.
pub fn read_plan_input(request: Request, query: http.Later<PlanInput>) -> PlanInput {
  (_, query_text) = request.target().cut('?')
  for url.Param { name, value } in url.parse_query(query_text else "") {
    if not plan_input_names.has(name) {
      fail error.with_field(error.bad_request("isn't a known field", code: "unknown_name"), name)
    }

    if name == "fill_gaps" and value != "true" and value != "false" {
      fail error.with_field(error.bad_request("must be true or false"), name)
    }
  }

  query.read()
}
