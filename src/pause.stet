// Pauses thinning while the clock is in doubt. The server keeps a note of the time. A clock that's
// far past it is either wrong, or has run on through a long stop, and only an editor can say which.
import json { Json }
import tasks
import server/http { Request, Response }
import server/rules
import server/verbs { Verbs }
import ./access { Editor }
import ./state { State, database }

const max_leap = 24h * 7
const note_interval = 1h
const poll_interval = 1s

pub fn add_routes(edit router: http.Router<Text>) {
  router.read("GET /thinning", show)
  router.write("POST /thinning/resume", resume)
  router.background(keep_note)
}

pub fn is_paused(state: State, now: Moment) -> Bool {
  state.noted_at is some(noted) and now - noted > max_leap
}

data Status is Json { paused: Bool }

fn show(_: Editor) -> Status { Status { paused: is_paused_now() } }

fn is_paused_now() -> Bool { is_paused(database.state(), Clock.now()) }

fn resume(editor: Editor, request: Request) -> Response {
  database.write(request, editor, (state, tx) => {
    state.noted_at = tx.now
    http.json_of(200, Status { paused: is_paused(state, tx.now) })
  })
}

// `jobs.every` wouldn't do, since a new archive needs its note at once.
fn keep_note() {
  while wait_until(() => needs_note(database.state(), Clock.now())) {
    database.change(rules.no_caller(), (state, tx) => {
      // Otherwise a week of a full disk would pause the thinning that could free it.
      tx.allow_when_full()
      if needs_note(state, tx.now) { state.noted_at = tx.now }
    })
  }
}

// The note follows a clock that's set back, since one that's left in the future guards nothing.
fn needs_note(state: State, now: Moment) -> Bool {
  noted = state.noted_at else return true
  not is_paused(state, now) and (now - noted).abs() >= note_interval
}

// Runs `work` until the server stops. It's canceled at each pause, and begun again afterward.
pub fn run_between_pauses(work: fn()) {
  while not tasks.is_canceled() {
    if is_paused_now() {
      Log.line("thinning is paused, since the clock is over 7 days past the time last noted")
      Log.line("put the clock right, or if it's right, have an editor POST /thinning/resume")
      if not wait_until(() => not is_paused_now()) { return }
      Log.line("thinning is no longer paused")
    }

    tasks.cancel_when(work, () => { _ = wait_until(is_paused_now) })
  }
}

// Returns false if the task is canceled first. It polls, since nothing reports a leap of the clock.
fn wait_until(test: fn() -> Bool) -> Bool {
  while not test() {
    if tasks.sleep(poll_interval) is not :woke { return false }
  }

  true
}
