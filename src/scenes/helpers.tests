// What the scenes share. A scene runs the real server on a simulated network, disk and clock.
import json
import server/scenarios {
  Reply, TestClient, as_user, count_files_containing, kill, move_clock, power_loss, start, wait,
}
import ../main
import ../samples { at, january_5 }
import ../shots { Shot }

// ## Callers

pub const token_settings: List<Text> = [
  "EDITOR_TOKENS=edda:edda-token-0123456789",
  "PARTNER_TOKENS=pall:pall-token-0123456789",
]

pub fn bearer(name: Str, token: Str) -> TestClient {
  as_user(name).with_header("authorization", "Bearer {token}")
}

pub fn editor() -> TestClient { bearer("edda", "edda-token-0123456789") }

pub fn partner() -> TestClient { bearer("pall", "pall-token-0123456789") }

pub fn new_camera(id: Str) -> TestClient {
  body = json.object().put("id", id).put("title", "The falls").finish()
  bearer(id, editor().post("/cameras", body).text_at("key"))
}

// ## Starting and stopping

pub fn with_server(scene: fn()) { scenarios.run(main.main, settings: token_settings, scene) }

// Starts a fresh archive at `now`, with these frames of gullfoss, and passes `scene` that camera.
pub fn with_archive(archive: [Shot], now: Moment = january_5, scene: fn(TestClient)) {
  scenarios.run(main.main, autostart: false, settings: token_settings, () => {
    move_clock(now - Clock.now())
    start([])
    scene(camera_with("gullfoss", archive))
  })
}

// Stopping the server keeps the simulation of a long time cheap. After over 7 days, thinning waits
// for `resume`.
pub fn stop_for(length: Duration) {
  kill()
  wait(length)
  start([])
}

pub fn skip_days(days: Int) {
  stop_for(24h * days)
  resume()
  wait(1m)
}

pub fn resume() {
  expect editor().post("/thinning/resume", "").body == `{"paused":false}`
}

pub fn is_paused() -> Bool {
  body = editor().get("/thinning").body
  expect body == `{"paused":true}` or body == `{"paused":false}`
  body == `{"paused":true}`
}

// ## Frames

// Returns bytes that begin as a JPEG does, and differ for each time.
pub fn picture_of(shot: Shot) -> List<u8> {
  start: List<u8> = [0xff, 0xd8, 0xff, 0xe0]
  concat([start, "picture at {shot.taken_at}"])
}

pub fn upload_path(shot: Shot) -> Text {
  "/frames?taken_at={shot.taken_at}&brightness={shot.brightness}&clarity={shot.clarity}"
}

pub fn upload(camera: TestClient, shot: Shot) -> Reply {
  camera.call_with_bytes("POST", upload_path(shot), picture_of(shot))
}

pub fn camera_with(id: Str, archive: [Shot]) -> TestClient {
  camera = new_camera(id)
  for frame in archive { expect upload(camera, frame).status() == 201 }
  camera
}

pub fn frame_path(frame: Shot) -> Text { "/cameras/gullfoss/frames/{frame.taken_at}" }

pub fn strike_path(frame: Shot) -> Text { "{frame_path(frame)}/struck" }

pub fn strike(frame: Shot) { expect editor().put(strike_path(frame), "").status() == 204 }

pub fn struck(frame: Shot) -> Shot { Shot { ..frame, is_struck: true } }

pub fn erase(frame: Shot) {
  reply = editor().delete(frame_path(frame))
  expect reply.status() == 204 and reply.body == ""
}

data Listed is json.Json { items: List<Shot> }

pub fn shots_listed(page: Reply) -> List<Shot> { json.decode<Listed>(page.body).items }

pub fn archived(camera: Str) -> List<Shot> {
  shots_listed(editor().get("/cameras/{camera}/frames"))
}

// ## Films

// A request that can be sent as a preview or as a save. An option that's none is left out. A time
// of day that's `some(none)` is null in a save.
pub data Film {
  title: Text = "A film",
  camera: Text = "gullfoss",
  from: Text = "2026-01-01T00:00:00Z",
  to: Text = "2026-01-04T00:00:00Z",
  frame_count: Int,
  min_brightness: Int? = none,
  max_brightness: Int? = none,
  min_clarity: Int? = none,
  daily_from: Text?? = none,
  daily_to: Text?? = none,
  fill_gaps: Bool? = none,
  mistake: (Text, Text)? = none,  // A name and a text that the other fields can't express.
}

pub Film is json.Json { skip mistake }

pub fn Film.body(self) -> Text {
  body = json.encode(self)
  (name, text) = @mistake else return body
  "{body.trim_suffix("}")},{json.quote(name)}:{json.quote(text)}}"
}

pub fn Film.preview(self, caller: TestClient = editor()) -> Reply {
  fields = json.try_decode<Map<Text, json.Tree>>(@body()) else panic("a body is an object")
  var query = List<Text>()
  for name, value in fields {
    text = value.as_text() else value.json()
    if name == "title" or name == "camera" or text == "null" { continue }
    query.push("{name}={text.replace("+", "%2B")}")
  }

  caller.get("/cameras/{@camera}/preview?{query.join("&")}")
}

pub fn Film.save(self, caller: TestClient = editor()) -> Reply {
  caller.post("/sequences", @body())
}

pub fn Film.saved_id(self) -> Text { @save().text_at("id") }

// Returns the preview, once a save has been seen to give the same frames, gaps and cost.
pub fn Film.preview_and_save(self) -> Reply {
  (preview, saved) = (@preview(), partner().get("/sequences/{@saved_id()}"))
  for field in ["cost", "frames", "gaps"] { expect saved.json_at(field) == preview.json_at(field) }
  preview
}

pub const two_day_film = Film { title: "Two days", to: "2026-01-03T00:00:00Z", frame_count: 2 }
pub const four_day_film = Film { title: "New year", to: "2026-01-05T00:00:00Z", frame_count: 4 }

// Unlike those two, this spells out that it has no hours and isn't filled.
pub const three_day_film = Film {
  frame_count: 3,
  daily_from: some(none),
  daily_to: some(none),
  fill_gaps: false,
}

pub const midday_film = Film {
  frame_count: 6,
  daily_from: "12:00",
  daily_to: "14:00",
  fill_gaps: false,
}

pub const filled_film = Film { ..midday_film, fill_gaps: true }

// Checks these fields in the reply to a save, and after a restart in the list and the sequence.
pub fn expect_summary(film: Film, fields: [(Str, Str)]) -> Text {
  saved = film.save()
  id = saved.text_at("id")
  power_loss()
  start([])
  (listed, shown) = (partner().get("/sequences"), partner().get("/sequences/{id}"))
  for (field, value) in fields {
    expect saved.json_at(field) == value and shown.json_at(field) == value
    expect listed.json_at("items.0.{field}") == value
  }

  id
}

pub fn expect_downloads(id: Str, expected: [Shot]) {
  for i, frame in expected {
    picture = partner().get("/sequences/{id}/frames/{i + 1}")
    expect picture.status() == 200 and picture.bytes() == picture_of(frame)
    expect picture.header("content-disposition").contains("0000{i + 1}.jpg")
  }

  for number in [0, expected.size + 1] {
    expect partner().get("/sequences/{id}/frames/{number}").status() == 404
  }
}

data Chosen is json.Json { frames: List<Shot> }

pub fn frames_in(manifest: Reply) -> List<Shot> { json.decode<Chosen>(manifest.body).frames }

pub fn of_each_frame(manifest: Reply, field: Str) -> Text {
  count = manifest.int_at("frames.size")
  List.filled_by(count, i => manifest.json_at("frames.{i}.{field}")).join(" ")
}

pub data ShownGap { interval: Int, from: Moment, to: Moment }

data Gaps is json.Json { gaps: List<ShownGap> }

pub fn gaps_in(manifest: Reply) -> List<ShownGap> { json.decode<Gaps>(manifest.body).gaps }

pub fn gap(interval: Int, from: Str, to: Str) -> ShownGap {
  ShownGap { interval, from: at("2026-01-{from}"), to: at("2026-01-{to}") }
}

// ## Pictures on the disk

pub fn files_with_picture(frame: Shot) -> Int {
  count_files_containing("picture at {frame.taken_at}")
}

// Returns the path and the contents of the file that has the frame's picture.
pub fn file_of(frame: Shot) -> (Text, List<u8>) {
  [file] = scenarios.main_host().edit_disk(disk => {
    disk.files.filter_map((name, bytes) => {
      if bytes.contains(picture_of(frame)) { some((copy name, copy bytes)) } else { none }
    })
  }) else panic("the picture isn't in just one file")

  file
}

pub type Damage = lost | one_byte | cut_short | emptied | lengthened

pub fn damage_picture(frame: Shot, damage: Damage) {
  (path, stored) = file_of(frame)
  match damage {
    :lost => scenarios.remove_file(path)
    :one_byte => scenarios.write_file(path, stored.replace("picture", "pictury"))
    :cut_short => scenarios.write_file(path, stored[..5])
    :emptied => scenarios.write_file(path, "")
    :lengthened => scenarios.write_file(path, concat([stored, "more"]))
  }
}

pub fn expect_whole(path: Str, picture: [u8]) {
  reply = editor().get(path)
  is_whole = reply.bytes() == picture  // So that a failure doesn't print it.
  expect reply.status() == 200 and is_whole
}
