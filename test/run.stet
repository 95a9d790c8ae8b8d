// Tries the built server on real sockets and files, with the largest picture and the longest
// sequence. PROGRAM is the server's path, and URL is where it will listen.
import exec
import io
import json { Json }
import settings
import tasks
import time
import web

data Registered is Json { key: Text }
data Saved is Json { id: Text, selected_count: Int, gap_count: Int, film_length: Int }
data NumberedFrame { number: Int, taken_at: Moment, held: Bool = false }
data Manifest is Json { cost: Int, frames: List<NumberedFrame> }

const editor_token = "edda-token-0123456789"
const largest_picture = 20 << 20
const longest_sequence = 10_000

// Starts the server, and waits until it says that it's ready.
fn start() -> exec.Child {
  program = settings.program("PROGRAM") else panic("PROGRAM isn't set")
  options = exec.Start {
    output: :pipe,
    env: [exec.Variable { name: "EDITOR_TOKENS", value: "edda:{editor_token}" }],
    overrides: exec.any_environment(),
  }

  :started(server) = exec.start(program, options) else panic("the server didn't start")
  if Exec.stream(server, :output)?.next() is none { panic("the server didn't start") }
  server
}

fn time_of(hour: Int) -> Moment {
  (time.parse("2020-01-01T00:00:00Z") else panic("that's a time")) + 1h * hour
}

fn picture_of(hour: Int) -> List<u8> {
  var picture: List<u8> = [0xff, 0xd8, 0xff, 0xe0]
  picture.extend("the picture of hour {hour}")
  if hour == 0 { picture.grow_to(largest_picture, 7) }
  picture
}

// The period is the longest there is, so its intervals are about a year each, and only those of
// 2020 and 2021 have frames. The largest picture is the first at midnight, and is held until then.
fn try_longest_hold(editor: web.Client) {
  wanted = json.object()
    .put("title", "All time")
    .put("camera", "gullfoss")
    .put("from", "0000-01-01T00:00:00Z")
    .put("to", "9999-12-31T23:59:59.999999Z")
    .put("frame_count", longest_sequence)
    .put("daily_from", "00:00")
    .put("daily_to", "00:01")
    .put("fill_gaps", true)
  saved = editor.post_json<Saved>("/sequences", wanted.finish())
  if saved.selected_count != 2 or saved.film_length != longest_sequence {
    panic("the filled film has the wrong length")
  }

  frames = editor.get_json<Manifest>("/sequences/{saved.id}").frames
  if frames.size != longest_sequence or frames.count(frame => not frame.held) != 2 {
    panic("the filled manifest is wrong")
  }

  download =
    editor.request("/sequences/{saved.id}/frames/1", web.Request { max_body: largest_picture })
  if download.body != picture_of(0) { panic("a held picture is wrong") }
  _ = editor.request("/sequences/{saved.id}", web.Request { method: "DELETE" })
}

// Returns the status that the editor gets for the largest picture.
fn status_of_largest(editor: web.Client, method: Str) -> u16? {
  editor.send("/cameras/gullfoss/frames/{time_of(0)}", web.Request { method }).status()
}

fn damage_end_of_largest() {
  [file] = io.list("data/blobs").filter(entry => entry.stat.size >= largest_picture)
    else panic("the largest picture isn't in just one file")
  path: Path = "data/blobs/{file.name}"
  var contents = io.read(path)
  contents[largest_picture - 1] ^= 1
  io.save(path, contents)
}

fn main() {
  url = settings.url("URL") else panic("URL isn't set")
  var server = start()
  editor = web.Client { site: web.site(url), auth: web.bearer_from_secret(editor_token, url) }
  key = editor.post_json<Registered>("/cameras", `{"id":"gullfoss","title":"Gullfoss"}`).key
  camera = web.Client { site: web.site(url), auth: web.bearer_from_secret(copy key, url) }

  // There's a frame for each hour, sent sixteen at a time.
  _ = tasks.map_index(16, first => {
    for hour in first..longest_sequence by 16 {
      _ = camera.post(
        "/frames?taken_at={time_of(hour)}&brightness=50&clarity=80",
        :bytes("image/jpeg", picture_of(hour)),
      )
    }
  })

  wanted = json.object()
    .put("title", "Every hour")
    .put("camera", "gullfoss")
    .put("from", time_of(0))
    .put("to", time_of(longest_sequence))
    .put("frame_count", longest_sequence)
  saved = editor.post_json<Saved>("/sequences", wanted.finish())
  if saved.selected_count != longest_sequence or saved.gap_count != 0 {
    panic("a frame is missing")
  }

  damage_end_of_largest()
  if status_of_largest(editor, "GET") != 503 { panic("a damaged picture wasn't refused") }

  // A repeat mends it.
  _ = camera.post(
    "/frames?taken_at={time_of(0)}&brightness=50&clarity=80",
    :bytes("image/jpeg", picture_of(0)),
  )

  _ = exec.stop(server, :kill, 0s)
  server = start()
  manifest = editor.get_json<Manifest>("/sequences/{saved.id}")
  expected = List.filled_by(longest_sequence, hour => NumberedFrame {
    number: hour + 1,
    taken_at: time_of(hour),
  })

  if manifest != (Manifest { cost: 60 * (longest_sequence - 1), frames: expected }) {
    panic("the manifest is wrong")
  }

  for hour in [0, 1, longest_sequence - 1] {
    download = editor.request("/sequences/{saved.id}/frames/{hour + 1}", web.Request {
      max_body: largest_picture,
    })

    if download.body != picture_of(hour) { panic("a picture is wrong") }
  }

  if status_of_largest(editor, "DELETE") != 409 { panic("a saved frame wasn't protected") }
  _ = editor.request("/sequences/{saved.id}", web.Request { method: "DELETE" })
  try_longest_hold(editor)

  if status_of_largest(editor, "DELETE") != 204 { panic("a frame wasn't erased") }
  _ = exec.stop(server, :kill, 0s)
  server = start()
  if status_of_largest(editor, "GET") != 404 { panic("an erased frame came back") }
  if exec.stop(server, :term, 30s) is not :exited(0) { panic("the server didn't stop cleanly") }
}
