// These tests run the real server on a simulated network, disk and clock.
import random
import tasks
import server/scenarios {
  Reply, TestClient, anonymous, checkpoint, count_files_containing, kill, move_clock, power_loss,
  set_disk_fault, start, wait,
}
import ./samples {
  after_face, after_midnight, all_but_face, at_opening, before_face, beside_bright, beside_broken,
  beside_face, broken, face, filled_frames, first_day, first_noon, four_days, four_frames,
  fourth_day, january_3, january_5, second_noon, seven_frames, shot, third_noon, three_noons,
  two_days,
}
import ./scenes/helpers {
  Damage, Film, archived, camera_with, damage_picture, editor, erase, expect_downloads,
  expect_whole, file_of, files_with_picture, filled_film, four_day_film, frame_path, frames_in, gap,
  gaps_in, is_paused, new_camera, partner, picture_of, resume, skip_days, stop_for, strike,
  strike_path, struck, three_day_film, token_settings, two_day_film, upload, upload_path,
  with_archive, with_server,
}
import ./shots { Shot }

with scenarios

// ## Sequences

test "each kind of picture is sent with its own type and extension, whatever the camera called it" {
  with_server(() => {
    camera = new_camera("gullfoss").with_header("content-type", "image/gif")
    png_start: List<u8> = [0x89, 'P', 'N', 'G', 0x0d, 0x0a, 0x1a, 0x0a]
    kinds: List<(Shot, List<u8>, Text, Text)> = [
      (first_noon, concat([png_start, "a picture"]), "image/png", "00001.png"),
      (beside_bright, concat(["RIFF0000WEBPVP8 a picture"]), "image/webp", "00002.webp"),
      (fourth_day, picture_of(fourth_day), "image/jpeg", "00003.jpg"),
    ]

    for (frame, picture, _, _) in kinds {
      expect camera.call_with_bytes("POST", upload_path(frame), picture).status() == 201
    }

    id = four_day_film.saved_id()
    power_loss()
    start([])
    for i, (frame, picture, media_type, name) in kinds {
      download = partner().get("/sequences/{id}/frames/{i + 1}")
      expect download.header("content-disposition").contains(`"` + name + `"`)
      for reply in [download, editor().get("/cameras/gullfoss/frames/{frame.taken_at}")] {
        expect reply.bytes() == picture and reply.header("content-type") == media_type
      }
    }
  })
}

// ## Strikes

test "a struck frame isn't selected, whatever the limits, until its strike is taken back" {
  with_archive(two_days, now: january_3, camera => {
    unlimited = Film { ..two_day_film, min_brightness: 0, max_brightness: 100, min_clarity: 0 }
    original = two_day_film.preview()
    expect frames_in(original) == [first_day, broken] and original.int_at("cost") == 0

    strike(broken)
    strike(broken)
    repeat = upload(camera, broken)
    expect repeat.status() == 200
    expect repeat.body == `{"taken_at":"2026-01-02T13:00:00.000Z","brightness":42,"clarity":100}`
    power_loss()
    start([])
    id = two_day_film.saved_id()
    for reply in [two_day_film.preview(), unlimited.preview(), editor().get("/sequences/{id}")] {
      expect frames_in(reply) == [first_day, beside_broken] and reply.int_at("cost") == 25
    }

    listed = editor().get("/cameras/gullfoss/frames")
    expect listed.json_at("items.0.struck") == "false"
      and listed.json_at("items.1.struck") == "true"
    expect editor().get("/cameras/gullfoss/frames/{broken.taken_at}").bytes() == picture_of(broken)

    strike(beside_broken)
    gapped = two_day_film.preview()
    expect frames_in(gapped) == [first_day] and gapped.int_at("gaps.0.interval") == 2

    for _ in 0..2 { expect editor().delete(strike_path(broken)).status() == 204 }
    expect two_day_film.preview().body == original.body
  })
}

test "only an editor strikes, and only a frame that's there" {
  with_archive(two_days, now: january_3, camera => {
    for method in ["PUT", "DELETE"] {
      expect partner().call(method, strike_path(broken), "").status() == 403
      expect camera.call(method, strike_path(broken), "").status() == 401
      for (good, bad) in [("13:00", "13:01"), ("gullfoss", "dettifoss")] {
        expect editor().call(method, strike_path(broken).replace(good, bad), "").status() == 404
      }
    }

    expect archived("gullfoss") == two_days
  })
}

test "a broken picture that's struck out doesn't push out the real one beside it" {
  beside = each(beside_broken, Shot { ..beside_broken, brightness: 2, clarity: 10 })
  with_archive([first_day, broken, beside], now: january_3, _ => {
    wait(24h * 29)
    strike(broken)
    wait(23h)
    expect archived("gullfoss") == [first_day, struck(broken), beside]
    wait(2h)
    expect archived("gullfoss") == [first_day, beside]
  })
}

test "a struck frame that's thinned is still struck if its camera sends it again" {
  (sent, picture, is_struck) = each(
    (broken, picture_of(broken), true),
    (broken, picture_of(first_day), false),
    (Shot { ..broken, clarity: 99 }, picture_of(broken), false),
  )

  with_archive(two_days, now: january_3, camera => {
    strike(broken)
    skip_days(31)
    expect editor().delete(strike_path(broken)).status() == 404
    expect camera.call_with_bytes("POST", upload_path(sent), picture).status() == 201
    expect archived("gullfoss") == [first_day, Shot { ..sent, is_struck }, beside_broken]
  })
}

test "a strike that was taken back doesn't return with its frame" {
  with_archive(two_days, now: january_3, camera => {
    strike(beside_broken)
    expect editor().delete(strike_path(beside_broken)).status() == 204
    skip_days(31)
    expect upload(camera, beside_broken).status() == 201 and archived("gullfoss") == two_days
  })
}

test "of two struck frames, thinning keeps the better" {
  with_archive(two_days, now: january_3, _ => {
    strike(broken)
    strike(beside_broken)
    wait(24h * 31)
    expect archived("gullfoss") == [first_day, struck(broken)]
  })
}

test "a saved sequence keeps a frame that's struck, and thinning keeps the real one too" {
  with_archive(two_days, now: january_3, _ => {
    id = two_day_film.saved_id()
    saved = partner().get("/sequences/{id}")
    strike(broken)
    wait(24h * 31)
    expect archived("gullfoss") == [first_day, struck(broken), beside_broken]
    expect partner().get("/sequences/{id}").body == saved.body and saved.int_at("cost") == 0
    expect_downloads(id, [first_day, broken])
  })
}

test "a frame that's kept for good can be struck, even in a pause" {
  with_archive([first_day], now: january_3, _ => {
    skip_days(1_000)
    move_clock(24h * 8)
    strike(first_day)
    expect is_paused() and archived("gullfoss") == [struck(first_day)]
  })
}

test "a save that races with a strike and a repeat is whole, or isn't saved" {
  with_archive(two_days, now: january_3, camera => {
    replies = simulate(only: [], () => tasks.map_index(3, i => match i {
      0 => two_day_film.save()
      1 => editor().put(strike_path(broken), "")
      else => upload(camera, broken)
    }))

    expect replies[1].status() == 204 and replies[2].status() == 200
    expect archived("gullfoss") == [first_day, struck(broken), beside_broken]
    if replies[0].status() == 409 {
      expect replies[0].text_at("error") == "frame_struck"
      expect partner().get("/sequences").int_at("items.size") == 0
    } else {
      id = replies[0].text_at("id")
      was_saved_first = partner().get("/sequences/{id}").int_at("cost") == 0
      expect_downloads(id, [first_day, if was_saved_first { broken } else { beside_broken }])
    }
  })
}

// ## Disk and quota

// What a camera can run out of, and the refusal that it then gets.
table Shortage | status: Int | code: Str {
  frames       | 507         | "too_many_files"
  bytes        | 403         | "over_quota"
}

fn Shortage.refused(self, reply: Reply) -> Bool {
  reply.status() == @status and reply.text_at("error") == @code
}

// Runs `scene` twice, with room for just `count` pictures: by their number, and then by their size.
fn with_room_for(count: Size, scene: fn(Shortage)) {
  shortage = each(Shortage.all)
  quota = match shortage {
    :frames => frames.Quota { ..camera_quota, max_frames: count }
    :bytes => frames.Quota { ..camera_quota, max_bytes: count * picture_of(broken).size }
  }

  scenarios.run(
    () => {
      serve(quota)
      0
    },
    settings: token_settings,
    () => scene(shortage),
  )
}

test "a thinned picture stops counting against its camera's quota, which is its own" {
  with_room_for(5, shortage => {
    camera = camera_with("gullfoss", four_days)
    (sixth, seventh) = (shot("2026-02-01T12:00", 50), shot("2026-02-02T12:00", 50))
    expect shortage.refused(upload(camera, sixth))
    expect upload(new_camera("dettifoss"), sixth).status() == 201

    // A scene only restarts `main` itself with fresh providers, so this keeps the server up.
    move_clock(24h * 30)
    resume()
    wait(1m)
    expect archived("gullfoss").size == 4
    expect upload(camera, sixth).status() == 201
    expect shortage.refused(upload(camera, seventh))
    expect upload(camera, sixth).status() == 200  // A repeat needs no room.
  })
}

// ## Mending

test "sending a frame again mends its lost or damaged picture" {
  with_archive(two_days, now: january_3, camera => {
    id = two_day_film.saved_id()
    damage_picture(first_day, :lost)
    damage_picture(broken, :one_byte)
    for number in 1..=2 {
      expect partner().get("/sequences/{id}/frames/{number}").status() == 503
    }

    expect camera.call_with_bytes("POST", upload_path(first_day), picture_of(broken)).status()
      == 409
    expect upload(camera, first_day).status() == 200 and upload(camera, broken).status() == 200
    expect_downloads(id, [first_day, broken])

    power_loss()
    start([])
    expect_downloads(id, [first_day, broken])
  })
}

test "a repeat mends any damage in every sequence, and changes nothing else" {
  (damage, days, is_struck) = (each(Damage.all), each(0, 29), each(false, true))
  with_archive(two_days, now: january_3, camera => {
    ids = List.filled_by(2, _ => two_day_film.saved_id())
    manifests = ids.map(id => partner().get("/sequences/{id}").body)
    if is_struck { strike(broken) }
    for frame in two_days { damage_picture(frame, damage) }
    skip_days(days)

    expect upload(camera, Shot { ..broken, clarity: 99 }).status() == 409
    for frame in two_days { expect upload(camera, frame).status() == 200 }
    for id in ids { expect_downloads(id, [first_day, broken]) }
    expect ids.map(id => partner().get("/sequences/{id}").body) == manifests
    wait(1m)
    expect two_days.map(files_with_picture) == [1, 1, 1] and count_files_containing("pictury") == 0

    // The first review is still 30 days after the first upload.
    skip_days(30 - days)
    marked = Shot { ..broken, is_struck }
    expect archived("gullfoss")
      == if is_struck { [first_day, marked, beside_broken] } else { [first_day, marked] }
    for id in ids { expect_downloads(id, [first_day, broken]) }
  })
}

test "a frame is mended even when its camera's quota is full" {
  with_room_for(3, shortage => {
    camera = camera_with("gullfoss", two_days)
    id = two_day_film.saved_id()
    for damage in Damage.all {
      for frame in two_days {
        damage_picture(frame, damage)
        expect upload(camera, frame).status() == 200
      }

      expect_downloads(id, [first_day, broken])
      wait(1m)
    }

    expect shortage.refused(upload(camera, first_noon))
  })
}

// ## Filled gaps

test "held frames take none of the quota, and one repeat mends them all" {
  with_room_for(7, shortage => {
    camera = camera_with("gullfoss", seven_frames.filter(frame => frame != after_midnight))
    id = filled_film.saved_id()
    expect upload(camera, after_midnight).status() == 201
    expect shortage.refused(upload(camera, broken))

    damage_picture(at_opening, :lost)
    for number in 3..=5 {
      expect partner().get("/sequences/{id}/frames/{number}").status() == 503
    }

    expect upload(camera, at_opening).status() == 200
    expect_downloads(id, filled_frames)
  })
}

// ## Erasing

fn expect_preview(film: Film, expected: [Shot], cost: Int) {
  preview = film.preview()
  expect frames_in(preview) == expected and preview.int_at("cost") == cost
}

test "an erased frame isn't listed, shown or selected, and leaves the disk" {
  with_archive(four_frames, _ => {
    expect_preview(three_day_film, [before_face, face, after_face], 40)
    erase(face)
    for restarts in [false, true] {
      if restarts {
        power_loss()
        start([])
      }

      expect editor().get(frame_path(face)).status() == 404
      expect archived("gullfoss") == all_but_face
      expect_preview(three_day_film, all_but_face, 120)
    }

    expect four_frames.map(files_with_picture) == [1, 0, 1, 1]
    expect_downloads(three_day_film.saved_id(), all_but_face)
  })
}

test "an interval whose frames are all erased is a gap" {
  with_archive(four_frames, _ => {
    erase(face)
    erase(beside_face)
    expect_preview(three_day_film, [before_face, after_face], 40)
    expect gaps_in(three_day_film.preview()) == [gap(2, "02T00:00", "03T00:00")]
    expect_preview(
      Film { ..three_day_film, fill_gaps: true },
      [before_face, before_face, after_face],
      40,
    )
  })
}

test "only an editor erases, and only the frame that's named, if it's there" {
  with_archive(four_frames, camera => {
    _ = camera_with("gullfoss-2", four_frames)
    path = frame_path(face)
    expect partner().delete(path).status() == 403
    for caller in [camera, anonymous()] { expect caller.delete(path).status() == 401 }
    for (good, bad) in [("12:00", "12:01"), (".000Z", ".000001Z"), ("gullfoss", "dettifoss")] {
      expect editor().delete(path.replace(good, bad)).status() == 404
    }

    expect archived("gullfoss") == four_frames
    erase(face)
    expect editor().delete(path).status() == 404
    expect archived("gullfoss") == all_but_face and archived("gullfoss-2") == four_frames
    expect editor().get(path.replace("gullfoss", "gullfoss-2")).bytes() == picture_of(face)
  })
}

test "an erased frame's time is free again" {
  with_archive(four_frames, camera => {
    (other, picture) = (Shot { ..face, brightness: 39 }, picture_of(broken))
    refusal = camera.call_with_bytes("POST", upload_path(other), picture)
    expect refusal.status() == 409 and refusal.text_at("error") == "frame_exists"

    erase(face)
    expect camera.call_with_bytes("POST", upload_path(other), picture).status() == 201
    expect_preview(three_day_film, [before_face, other, after_face], 60)
    expect editor().get(frame_path(other)).bytes() == picture
    erase(other)
  })
}

test "a struck frame that's erased is still struck if its camera sends it again" {
  with_archive(four_frames, camera => {
    strike(face)
    erase(face)
    expect upload(camera, face).status() == 201
    expect archived("gullfoss") == [before_face, struck(face), beside_face, after_face]
    expect_preview(three_day_film, all_but_face, 120)
  })
}

test "thinning goes on among the frames that are left" {
  is_erased = each(true, false)
  with_archive(four_frames, _ => {
    if is_erased { erase(face) }
    wait(24h * 731, jumps: 200)
    expect not is_paused()
    expect archived("gullfoss")
      == [before_face, if is_erased { beside_face } else { face }, after_face]

    erase(before_face)  // By now it's kept for good.
    expect archived("gullfoss").size == 2
  })
}

test "a frame is erased while thinning is paused, and the pause goes on" {
  with_archive(four_frames, _ => {
    move_clock(24h * 8)
    expect is_paused()
    erase(face)
    wait(1m)
    expect archived("gullfoss") == all_but_face and files_with_picture(face) == 0 and is_paused()
  })
}

test "an erased frame makes room at once, and another with the same bytes keeps its picture" {
  fault = each(scenarios.DiskFault.ok, :slow(1s))
  with_room_for(4, shortage => {
    move_clock(january_5 - Clock.now())
    camera = camera_with("gullfoss", [face, beside_face, after_face])
    expect camera.call_with_bytes("POST", upload_path(before_face), picture_of(face)).status()
      == 201
    fifth = shot("2026-01-04T12:00", 44)
    expect shortage.refused(upload(camera, fifth))

    set_disk_fault(fault)
    erase(face)
    expect upload(camera, fifth).status() == 201 and shortage.refused(upload(camera, face))
    wait(1m)
    expect editor().get(frame_path(before_face)).bytes() == picture_of(face)
    expect files_with_picture(face) == 1
  })
}

test "a frame isn't erased until the last sequence that has it is deleted" {
  with_archive(four_frames, _ => {
    ids = List.filled_by(2, _ => three_day_film.saved_id())
    erase(beside_face)  // It's in their period, but wasn't selected.
    for id in ids {
      refusal = editor().delete(frame_path(face))
      expect refusal.status() == 409 and refusal.text_at("error") == "frame_in_sequence"
      wait(1m)
      expect_downloads(id, [before_face, face, after_face])
      expect editor().delete("/sequences/{id}").status() == 204
    }

    erase(face)
    expect archived("gullfoss") == [before_face, after_face]
  })
}

test "a retry erases nothing more, and brings nothing back" {
  with_archive([], now: january_3, camera => {
    (sending, erasing) =
      (camera.with_header("idempotency-key", "b"), editor().with_header("idempotency-key", "b"))
    for _ in 0..2 { expect upload(sending, face).status() == 201 }
    expect erasing.delete(frame_path(face)).status() == 204
    expect upload(sending, face).status() == 201
    wait(1m)
    expect archived("gullfoss").is_empty() and files_with_picture(face) == 0

    expect upload(camera, face).status() == 201
    expect erasing.delete(frame_path(face)).status() == 204 and archived("gullfoss") == [face]
  })
}

test "a browser isn't told that its copy of an erased picture is still good" {
  with_archive(four_frames, _ => {
    tag = editor().get(frame_path(face)).header("etag")
    browser = editor().with_header("if-none-match", tag)
    expect browser.get(frame_path(face)).status() == 304
    erase(face)
    expect browser.get(frame_path(face)).status() == 404
  })
}

// ## Damaged pictures

fn padded_picture(frame: Shot, size: Int) -> List<u8> {
  var picture = picture_of(frame)
  picture.grow_to(size, 7)
  picture
}

fn upload_padded(camera: TestClient, frame: Shot, size: Int) -> Reply {
  camera.call_with_bytes("POST", upload_path(frame), padded_picture(frame, size))
}

fn edit_file_of(frame: Shot, change: fn(edit List<u8>)) {
  (path, stored) = file_of(frame)
  var contents = stored
  change(edit contents)
  scenarios.write_file(path, contents)
}

test "a picture that's damaged far into its file gets 503, until it's mended" {
  (size, flipped): (Int, Int?) = (300_009, each(200_000, 60_000, 70_000, none))
  with_archive([], camera => {
    for frame in three_noons { expect upload_padded(camera, frame, size).status() == 201 }
    film = "/sequences/{three_day_film.saved_id()}/frames"
    edit_file_of(second_noon, file => {
      if flipped is some(place) { file[place] ^= 1 } else { file.truncate(file.size - 1_000) }
    })

    expect partner().get("{film}/2").end is :status(503)
    expect editor().get(frame_path(second_noon)).end is :status(503)
    expect_whole("{film}/1", padded_picture(first_noon, size))
    expect_whole("{film}/3", padded_picture(third_noon, size))

    expect upload_padded(camera, second_noon, size).status() == 200
    expect_whole("{film}/2", padded_picture(second_noon, size))
  })
}

test "the largest picture arrives whole, or gets 503 if just its last byte is damaged" {
  set_time_limit(5m)
  size = 20 << 20
  with_archive([first_noon, third_noon], camera => {
    expect upload_padded(camera, second_noon, size).status() == 201
    path = "/sequences/{three_day_film.saved_id()}/frames/2"
    expect_whole(path, padded_picture(second_noon, size))

    edit_file_of(second_noon, file => file[size - 1] ^= 1)
    expect partner().get(path).end is :status(503)
  })
}

test "a sound picture arrives whole and any other gets 503, however it's asked for" (seed: u64) {
  var rng = random.new(seed)
  size = 40 + rng.below([100, 70_000, 400_000][rng.below(3)])
  with_archive([], camera => {
    expect upload_padded(camera, first_noon, size).status() == 201
    paths: List<Text> = [frame_path(first_noon), "/sequences/{three_day_film.saved_id()}/frames/1"]
    for path in paths { expect_whole(path, padded_picture(first_noon, size)) }
    tag = editor().get(paths[0]).header("etag")

    edit_file_of(first_noon, file => {
      place = rng.below(file.size)
      match rng.below(4) {
        0 => file.truncate(place)
        1 => file.insert(place, 0)
        else => file[place] ^= u8(1 + rng.below(255))
      }
    })

    since = checkpoint()
    resuming =
      editor().with_header("range", "bytes={rng.below(size)}-").with_header("if-range", tag)
    for path in paths {
      for asker in [editor(), resuming, editor().with_header("if-none-match", tag)] {
        for method in ["GET", "HEAD"] { expect asker.call(method, path, "").end is :status(503) }
      }
    }

    expect since.was_logged("is damaged")
  })
}

// ## Erasing a picture that can't be found

// Leaves `to` with just the files that `from` had, and `from` empty.
fn move_files(from: Str, to: Str) {
  for path in scenarios.main_host().edit_disk(disk => disk.files.keys()) {
    if path.starts_with(to) { scenarios.remove_file(path) }
  }

  for path in scenarios.main_host().edit_disk(disk => disk.files.keys()) {
    name = path.strip_prefix(from) else continue
    contents = scenarios.read_file_bytes(path) else panic("it was just listed")
    scenarios.write_file("{to}{name}", contents)
    scenarios.remove_file(path)
  }
}

fn take_pictures_away() { move_files("data/blobs/", "away/") }
fn put_pictures_back() { move_files("away/", "data/blobs/") }

// The library's own files there begin with a hyphen.
fn picture_file_count() -> Int {
  scenarios.main_host().edit_disk(disk => {
    disk.files.count((path, _) => path.starts_with("data/blobs/") and not path.contains("/-"))
  })
}

fn erasure_status(frame: Shot, caller: TestClient = editor()) -> Int {
  caller.delete(frame_path(frame)).status()
}

test "a frame isn't erased while its picture's disk is away, and is once that's back" {
  starts_without_disk = each(false, true)
  with_archive(three_noons, _ => {
    take_pictures_away()
    if starts_without_disk { start([]) }
    expect erasure_status(second_noon) == 503 and archived("gullfoss") == three_noons

    wait(5s)
    put_pictures_back()
    start([])
    expect_whole(frame_path(second_noon), picture_of(second_noon))
    erase(second_noon)
    wait(1m)
    expect three_noons.map(files_with_picture) == [1, 0, 1]
  })
}

test "a damaged picture is erased, but a lost one only once it's mended" {
  with_archive(three_noons, camera => {
    damage_picture(first_noon, :one_byte)
    damage_picture(second_noon, :lost)
    erase(first_noon)
    wait(1m)
    expect count_files_containing("pictury") == 0

    expect erasure_status(second_noon, partner()) == 403 and erasure_status(second_noon) == 503
    strike(second_noon)
    expect_downloads(three_day_film.saved_id(), [third_noon])
    damage_picture(third_noon, :lost)
    refusal = editor().delete(frame_path(third_noon))
    expect refusal.status() == 409 and refusal.text_at("error") == "frame_in_sequence"

    expect upload(camera, second_noon).status() == 200
    erase(second_noon)
  })
}

test "whatever befalls the disk, an erased picture leaves it, and a refusal changes nothing" (
  seed: u64,
) {
  var rng = random.new(seed), left = copy three_noons, is_away = false
  var lost = Set<Moment>(), damaged = Set<Moment>()
  with_archive(three_noons, camera => {
    for _ in 0..12 {
      frame = three_noons[rng.below(3)]
      is_stored = left.has(frame) and not is_away and not lost.has(frame.taken_at)
      match rng.below(8) {
        0 | 1 => {
          if is_away { put_pictures_back() } else { take_pictures_away() }
          is_away = not is_away
        }
        2 => start([])
        3 => if is_stored and not damaged.has(frame.taken_at) {
          damage = Damage.all[rng.below(Damage.all.size)]
          damage_picture(frame, damage)
          if damage is :lost { lost.add(frame.taken_at) } else { damaged.add(frame.taken_at) }
        }
        4 => if left.has(frame) and not is_away {
          expect upload(camera, frame).status() == 200
          _ = (lost.swap_remove(frame.taken_at), damaged.swap_remove(frame.taken_at))
        }
        else => {
          expect erasure_status(frame)
            == if is_stored { 204 } else if left.has(frame) { 503 } else { 404 }
          if is_stored { left.retain(other => other != frame) }
        }
      }

      wait(5s)
      expect archived("gullfoss") == left
    }

    if is_away { put_pictures_back() }
    expect picture_file_count() == left.size - lost.size
  })
}

test "a retry of an erasure gets its 204 while the disk is away, and a retry of a 503 erases" {
  with_archive(three_noons, camera => {
    (first, second) =
      (editor().with_header("idempotency-key", "a"), editor().with_header("idempotency-key", "b"))
    expect erasure_status(first_noon, first) == 204 and upload(camera, first_noon).status() == 201
    wait(1m)
    take_pictures_away()
    expect erasure_status(first_noon, first) == 204 and erasure_status(second_noon, second) == 503
    expect erasure_status(second_noon, anonymous()) == 401 and archived("gullfoss") == three_noons

    put_pictures_back()
    expect erasure_status(second_noon, second) == 204
      and archived("gullfoss") == [first_noon, third_noon]
  })
}

test "a frame whose file is replaced and freed just as it's being looked for is still erased" {
  with_archive(three_noons, camera => {
    (old_file, _) = file_of(second_noon)
    set_disk_fault(:stalled(old_file))
    _ = tasks.all(
      () => erase(second_noon),
      () => {
        wait(1s)
        expect upload(camera, second_noon).status() == 200
        scenarios.remove_file(old_file)
        set_disk_fault(:ok)
      },
    )

    wait(1m)
    expect three_noons.map(files_with_picture) == [1, 0, 1]
  })
}

// ## Erasing a frame from a saved film

// The film has the dull frames, though thinning prefers the clearer ones beside them.
const first_dull = Shot { ..first_noon, clarity: 70 }
const second_dull = Shot { ..second_noon, clarity: 70 }
const third_dull = Shot { ..third_noon, clarity: 70 }
const dull_noons: List<Shot> = [first_dull, second_dull, third_dull]

const beside_first_dull = shot("2026-01-01T12:05", 20, 90)

const clear_neighbors: List<Shot> = [
  beside_first_dull,
  shot("2026-01-02T12:05", 80, 90),
  shot("2026-01-03T12:05", 20, 90),
]

test "a film that's made again without a frame, as the refusal advises, keeps its other frames" {
  with_archive(dull_noons + clear_neighbors, _ => {
    old_id = three_day_film.saved_id()
    expect_preview(three_day_film, dull_noons, 0)
    skip_days(31)
    refusal = editor().delete(frame_path(first_dull))
    expect refusal.status() == 409 and refusal.text_at("error") == "frame_in_sequence"
    expect refusal.text_at("message")
      .ends_with("strike the frame, save the new film, delete the old sequences, and then erase")

    strike(first_dull)
    id = three_day_film.saved_id()
    expect editor().delete("/sequences/{old_id}").status() == 204
    erase(first_dull)

    (film, expected) =
      (partner().get("/sequences/{id}"), [beside_first_dull, second_dull, third_dull])
    expect frames_in(film) == expected and film.int_at("cost") == 305
    skip_days(8)
    expect_downloads(id, expected)
  })
}

type RemakingStep = erase | save | strike | delete

test "however slowly the refusal's advice is followed, the new film can use the old one's frames" (
  seed: u64,
) {
  var rng = random.new(seed)
  archive = (dull_noons + clear_neighbors).map(frame => {
    Shot { ..frame, brightness: 10 + rng.below(81) }
  })

  with_archive(archive, _ => {
    old_path = "/sequences/{three_day_film.saved_id()}"
    var others = frames_in(partner().get(old_path))
    unwanted = others.remove(rng.below(3))
    skip_days(25 + rng.below(14))

    // A step that the advice leaves out comes last.
    advice = editor().delete(frame_path(unwanted)).text_at("message").words().list()
    for step in RemakingStep.all.sorted_by(each => advice.find(each.name) else advice.size) {
      is_there = archived("gullfoss").any(frame => frame.taken_at == unwanted.taken_at)
      match step {
        :strike => if is_there { strike(unwanted) }
        :delete => expect editor().delete(old_path).status() == 204
        :erase => expect erasure_status(unwanted) == if is_there { 204 } else { 404 }
        :save => {
          left = archived("gullfoss")
          expect others.all(frame => left.has(frame)) and three_day_film.save().status() == 201
        }
      }

      skip_days(rng.below(9))
    }

    expect files_with_picture(unwanted) == 0
  })
}

// ## Races and failures

test "whatever fails during a repeat, a sound picture stays, and a lost one is mended by a 200" {
  set_time_limit(5m)
  with_archive(two_days, now: january_3, camera => {
    id = two_day_film.saved_id()
    damage_picture(broken, :lost)
    (_, mending) = simulate(() => (upload(camera, first_day), upload(camera, broken)))

    wait(1m)
    if mending.end is not :status(200) { expect upload(camera, broken).status() == 200 }
    power_loss()
    start([])
    expect_downloads(id, [first_day, broken])
  })
}

test "a picture whose file is replaced just as it's being opened is still sent" {
  is_download = each(true, false)
  with_archive(two_days, now: january_3, camera => {
    id = two_day_film.saved_id()
    (old_file, _) = file_of(first_day)

    // The request finds the frame, but by the time the disk answers, that file is no good.
    damage_picture(first_day, :one_byte)
    set_disk_fault(:stalled(old_file))
    (picture, _) = tasks.all(
      () => editor().get(
        if is_download {
          "/sequences/{id}/frames/1"
        } else {
          "/cameras/gullfoss/frames/{first_day.taken_at}"
        }
      ),
      () => {
        wait(1s)
        expect upload(camera, first_day).status() == 200
        set_disk_fault(:ok)
      },
    )

    expect picture.status() == 200 and picture.bytes() == picture_of(first_day)
  })
}

test "a download that races with a repeat of its frame gets the picture" {
  with_archive(two_days, now: january_3, camera => {
    id = two_day_film.saved_id()
    _ = simulate(only: [], () => tasks.map_index(3, i => {
      for _ in 0..3 {
        if i == 0 {
          expect partner().get("/sequences/{id}/frames/1").bytes() == picture_of(first_day)
        } else {
          expect upload(camera, first_day).status() == 200
        }
      }
    }))
  })
}

test "of two erasures that race with a save, one wins, or the sequence keeps its frame" {
  with_archive(four_frames, _ => {
    replies = simulate(only: [], () => tasks.map_index(3, i => {
      if i == 0 { return three_day_film.save() }
      erasing = editor().delete(frame_path(face))
      expect editor().get(frame_path(face)).status()
        == if erasing.status() == 409 { 200 } else { 404 }
      erasing
    }))

    wait(1m)
    (saved, statuses) = (replies[0], replies[1..].map(reply => reply.status()).sorted())
    if statuses == [409, 409] {
      expect_downloads(saved.text_at("id"), [before_face, face, after_face])
      return
    }

    expect statuses == [204, 404] and files_with_picture(face) == 0
    if saved.status() == 409 {
      expect saved.text_at("error") == "frame_thinned"
      expect partner().get("/sequences").int_at("items.size") == 0
    } else {
      expect_downloads(saved.text_at("id"), all_but_face)
    }
  })
}

test "a repeat that races with an erasure is erased too, or is a new upload" {
  delay = each(0ms, 5ms, 10ms, 1s)
  with_archive(four_frames, camera => {
    (repeat, _) = simulate(
      only: [],
      () => tasks.all(
        () => upload(camera, face),
        () => {
          wait(delay)
          erase(face)
        },
      ),
    )

    wait(1m)
    if repeat.status() == 200 {
      expect archived("gullfoss") == all_but_face and files_with_picture(face) == 0
    } else {
      expect repeat.status() == 201 and files_with_picture(face) == 1
      expect editor().get(frame_path(face)).bytes() == picture_of(face)
    }
  })
}

// Thinning is about to take `beside_face`, because `face` is better.
test "a frame that's erased just as it or its neighbor is due doesn't upset thinning" {
  (erased, lead) = (each(face, beside_face), each(-1s, -1ms, 0ms, 1ms, 2ms, 1s))
  with_archive([face], now: january_3, camera => {
    expect upload(camera, beside_face).status() == 201
    due = beside_face.taken_at + 24h * 180
    skip_days(31)
    stop_for(due - Clock.now() - 1m)
    resume()
    wait(due - Clock.now() - 2s)

    since = checkpoint()
    reply = simulate(only: [], () => {
      wait(2s - lead)
      editor().delete(frame_path(erased))
    })

    wait(1m)
    expect not since.was_logged("panic")
    left = archived("gullfoss")
    if erased == beside_face {
      expect left == [face] and (reply.status() == 204 or (reply.status() == 404 and lead < 1s))
    } else {
      expect reply.status() == 204
      expect (left == [beside_face] and lead > -1s) or (left.is_empty() and lead < 1s)
    }
  })
}

test "an erasure that can't be saved is refused, and works once the disk does" {
  with_archive(four_frames, _ => {
    set_disk_fault(:full)
    expect editor().delete(frame_path(face)).status() == 507
    wait(1m)
    expect editor().get(frame_path(face)).bytes() == picture_of(face)

    set_disk_fault(:ok)
    wait(1m)
    erase(face)
    wait(1m)
    expect archived("gullfoss") == all_but_face and files_with_picture(face) == 0
  })
}

test "whatever fails, a frame is whole or is erased from the disk, and a 204 means erased" {
  set_time_limit(5m)
  with_archive(four_frames, _ => {
    reply = simulate(() => {
      erasing = editor().delete(frame_path(face))
      wait(5s)  // This lets the faults reach the removal of its file.
      erasing
    })

    wait(1m)
    power_loss()
    start([])
    wait(5m)
    picture = editor().get(frame_path(face))
    if picture.status() == 404 {
      expect archived("gullfoss") == all_but_face
        and four_frames.map(files_with_picture) == [1, 0, 1, 1]
    } else {
      expect reply.end is not :status(204)
      expect archived("gullfoss") == four_frames and picture.bytes() == picture_of(face)
    }
  })
}

// ## Access

test "with no partners listed, a partner's token is refused" {
  scenarios.run(main, settings: token_settings[..1], () => {
    expect partner().get("/sequences").status() == 401
      and editor().get("/sequences").status() == 200
  })
}

test "the server doesn't start if a partner's token is also an editor's" {
  with_server(() => {
    kill()
    since = checkpoint()
    start(["EDITOR_TOKENS=edda:edda-token-0123456789,old:pall-token-0123456789"])
    expect since.exit_codes() == [2] and not since.was_logged("pall-token-0123456789")
  })
}
