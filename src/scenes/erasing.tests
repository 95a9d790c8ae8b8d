// Erasing frames, and their pictures.
import random
import tasks
import server/scenarios {
  TestClient, anonymous, checkpoint, count_files_containing, move_clock, power_loss, set_disk_fault,
  start, wait,
}
import ../samples {
  after_face, all_but_face, before_face, beside_face, broken, face, first_noon, four_frames,
  january_3, second_noon, shot, third_noon, three_noons,
}
import ../shots { Shot }
import ./helpers {
  Damage, Film, archived, camera_with, damage_picture, editor, erase, expect_downloads,
  expect_whole, file_of, files_with_picture, frame_path, frames_in, gap, gaps_in, is_paused,
  partner, picture_of, resume, skip_days, stop_for, strike, struck, three_day_film, upload,
  upload_path, with_archive,
}

with scenarios

// ## What goes, and what stays

fn expect_preview(film: Film, expected: [Shot], cost: Int) {
  preview = film.preview()
  expect frames_in(preview) == expected and preview.int_at("cost") == cost
}

test "an erased frame isn't listed, shown or selected, and leaves the disk" {
  with_archive(four_frames, _ => {
    expect_preview(three_day_film, [before_face, face, after_face], 40)
    erase(face)
    for restarts in [false, true] {
      if restarts {
        power_loss()
        start([])
      }

      expect editor().get(frame_path(face)).status() == 404
      expect archived("gullfoss") == all_but_face
      expect_preview(three_day_film, all_but_face, 120)
    }

    expect four_frames.map(files_with_picture) == [1, 0, 1, 1]
    expect_downloads(three_day_film.saved_id(), all_but_face)
  })
}

test "an interval whose frames are all erased is a gap" {
  with_archive(four_frames, _ => {
    erase(face)
    erase(beside_face)
    expect_preview(three_day_film, [before_face, after_face], 40)
    expect gaps_in(three_day_film.preview()) == [gap(2, "02T00:00", "03T00:00")]
    expect_preview(
      Film { ..three_day_film, fill_gaps: true },
      [before_face, before_face, after_face],
      40,
    )
  })
}

test "only an editor erases, and only the frame that's named, if it's there" {
  with_archive(four_frames, camera => {
    _ = camera_with("gullfoss-2", four_frames)
    path = frame_path(face)
    expect partner().delete(path).status() == 403
    for caller in [camera, anonymous()] { expect caller.delete(path).status() == 401 }
    for (good, bad) in [("12:00", "12:01"), (".000Z", ".000001Z"), ("gullfoss", "dettifoss")] {
      expect editor().delete(path.replace(good, bad)).status() == 404
    }

    expect archived("gullfoss") == four_frames
    erase(face)
    expect editor().delete(path).status() == 404
    expect archived("gullfoss") == all_but_face and archived("gullfoss-2") == four_frames
    expect editor().get(path.replace("gullfoss", "gullfoss-2")).bytes() == picture_of(face)
  })
}

test "an erased frame's time is free again" {
  with_archive(four_frames, camera => {
    (other, picture) = (Shot { ..face, brightness: 39 }, picture_of(broken))
    refusal = camera.call_with_bytes("POST", upload_path(other), picture)
    expect refusal.status() == 409 and refusal.text_at("error") == "frame_exists"

    erase(face)
    expect camera.call_with_bytes("POST", upload_path(other), picture).status() == 201
    expect_preview(three_day_film, [before_face, other, after_face], 60)
    expect editor().get(frame_path(other)).bytes() == picture
    erase(other)
  })
}

test "a struck frame that's erased is still struck if its camera sends it again" {
  with_archive(four_frames, camera => {
    strike(face)
    erase(face)
    expect upload(camera, face).status() == 201
    expect archived("gullfoss") == [before_face, struck(face), beside_face, after_face]
    expect_preview(three_day_film, all_but_face, 120)
  })
}

test "thinning goes on among the frames that are left" {
  is_erased = each(true, false)
  with_archive(four_frames, _ => {
    if is_erased { erase(face) }
    wait(24h * 731, jumps: 200)
    expect not is_paused()
    expect archived("gullfoss")
      == [before_face, if is_erased { beside_face } else { face }, after_face]

    erase(before_face)  // By now it's kept for good.
    expect archived("gullfoss").size == 2
  })
}

test "a frame is erased while thinning is paused, and the pause goes on" {
  with_archive(four_frames, _ => {
    move_clock(24h * 8)
    expect is_paused()
    erase(face)
    wait(1m)
    expect archived("gullfoss") == all_but_face and files_with_picture(face) == 0 and is_paused()
  })
}

test "a retry erases nothing more, and brings nothing back" {
  with_archive([], now: january_3, camera => {
    (sending, erasing) =
      (camera.with_header("idempotency-key", "b"), editor().with_header("idempotency-key", "b"))
    for _ in 0..2 { expect upload(sending, face).status() == 201 }
    expect erasing.delete(frame_path(face)).status() == 204
    expect upload(sending, face).status() == 201
    wait(1m)
    expect archived("gullfoss").is_empty() and files_with_picture(face) == 0

    expect upload(camera, face).status() == 201
    expect erasing.delete(frame_path(face)).status() == 204 and archived("gullfoss") == [face]
  })
}

test "a browser isn't told that its copy of an erased picture is still good" {
  with_archive(four_frames, _ => {
    tag = editor().get(frame_path(face)).header("etag")
    browser = editor().with_header("if-none-match", tag)
    expect browser.get(frame_path(face)).status() == 304
    erase(face)
    expect browser.get(frame_path(face)).status() == 404
  })
}

// ## A frame that's in a saved film

test "a frame isn't erased until the last sequence that has it is deleted" {
  with_archive(four_frames, _ => {
    ids = List.filled_by(2, _ => three_day_film.saved_id())
    erase(beside_face)  // It's in their period, but wasn't selected.
    for id in ids {
      refusal = editor().delete(frame_path(face))
      expect refusal.status() == 409 and refusal.text_at("error") == "frame_in_sequence"
      wait(1m)
      expect_downloads(id, [before_face, face, after_face])
      expect editor().delete("/sequences/{id}").status() == 204
    }

    erase(face)
    expect archived("gullfoss") == [before_face, after_face]
  })
}

// The film has the dull frames, though thinning prefers the clearer ones beside them.
const first_dull = Shot { ..first_noon, clarity: 70 }

const second_dull = Shot { ..second_noon, clarity: 70 }
const third_dull = Shot { ..third_noon, clarity: 70 }
const dull_noons: List<Shot> = [first_dull, second_dull, third_dull]
const beside_first_dull = shot("2026-01-01T12:05", 20, 90)

const clear_neighbors: List<Shot> = [
  beside_first_dull,
  shot("2026-01-02T12:05", 80, 90),
  shot("2026-01-03T12:05", 20, 90),
]

test "a film that's made again without a frame, as the refusal advises, keeps its other frames" {
  with_archive(dull_noons + clear_neighbors, _ => {
    old_id = three_day_film.saved_id()
    expect_preview(three_day_film, dull_noons, 0)
    skip_days(31)
    refusal = editor().delete(frame_path(first_dull))
    expect refusal.status() == 409 and refusal.text_at("error") == "frame_in_sequence"
    expect refusal.text_at("message")
      .ends_with("strike the frame, save the new film, delete the old sequences, and then erase")

    strike(first_dull)
    id = three_day_film.saved_id()
    expect editor().delete("/sequences/{old_id}").status() == 204
    erase(first_dull)

    (film, expected) =
      (partner().get("/sequences/{id}"), [beside_first_dull, second_dull, third_dull])
    expect frames_in(film) == expected and film.int_at("cost") == 305
    skip_days(8)
    expect_downloads(id, expected)
  })
}

fn erasure_status(frame: Shot, caller: TestClient = editor()) -> Int {
  caller.delete(frame_path(frame)).status()
}

type RemakingStep = erase | save | strike | delete

test "however slowly the refusal's advice is followed, the new film can use the old one's frames" (
  seed: u64,
) {
  var rng = random.new(seed)
  archive = (dull_noons + clear_neighbors).map(frame => {
    Shot { ..frame, brightness: 10 + rng.below(81) }
  })

  with_archive(archive, _ => {
    old_path = "/sequences/{three_day_film.saved_id()}"
    var others = frames_in(partner().get(old_path))
    unwanted = others.remove(rng.below(3))
    skip_days(25 + rng.below(14))

    // A step that the advice leaves out comes last.
    advice = editor().delete(frame_path(unwanted)).text_at("message").words().list()
    for step in RemakingStep.all.sorted_by(each => advice.find(each.name) else advice.size) {
      is_there = archived("gullfoss").any(frame => frame.taken_at == unwanted.taken_at)
      match step {
        :strike => if is_there { strike(unwanted) }
        :delete => expect editor().delete(old_path).status() == 204
        :erase => expect erasure_status(unwanted) == if is_there { 204 } else { 404 }
        :save => {
          left = archived("gullfoss")
          expect others.all(frame => left.has(frame)) and three_day_film.save().status() == 201
        }
      }

      skip_days(rng.below(9))
    }

    expect files_with_picture(unwanted) == 0
  })
}

// ## A picture that can't be found

// Leaves `to` with just the files that `from` had, and `from` empty.
fn move_files(from: Str, to: Str) {
  for path in scenarios.main_host().edit_disk(disk => disk.files.keys()) {
    if path.starts_with(to) { scenarios.remove_file(path) }
  }

  for path in scenarios.main_host().edit_disk(disk => disk.files.keys()) {
    name = path.strip_prefix(from) else continue
    contents = scenarios.read_file_bytes(path) else panic("it was just listed")
    scenarios.write_file("{to}{name}", contents)
    scenarios.remove_file(path)
  }
}

fn take_pictures_away() { move_files("data/blobs/", "away/") }

fn put_pictures_back() { move_files("away/", "data/blobs/") }

test "a frame isn't erased while its picture's disk is away, and is once that's back" {
  starts_without_disk = each(false, true)
  with_archive(three_noons, _ => {
    take_pictures_away()
    if starts_without_disk { start([]) }
    expect erasure_status(second_noon) == 503 and archived("gullfoss") == three_noons

    wait(5s)
    put_pictures_back()
    start([])
    expect_whole(frame_path(second_noon), picture_of(second_noon))
    erase(second_noon)
    wait(1m)
    expect three_noons.map(files_with_picture) == [1, 0, 1]
  })
}

test "a damaged picture is erased, but a lost one only once it's mended" {
  with_archive(three_noons, camera => {
    damage_picture(first_noon, :one_byte)
    damage_picture(second_noon, :lost)
    erase(first_noon)
    wait(1m)
    expect count_files_containing("pictury") == 0

    expect erasure_status(second_noon, partner()) == 403 and erasure_status(second_noon) == 503
    strike(second_noon)
    expect_downloads(three_day_film.saved_id(), [third_noon])
    damage_picture(third_noon, :lost)
    refusal = editor().delete(frame_path(third_noon))
    expect refusal.status() == 409 and refusal.text_at("error") == "frame_in_sequence"

    expect upload(camera, second_noon).status() == 200
    erase(second_noon)
  })
}

// The library's own files there begin with a hyphen.
fn picture_file_count() -> Int {
  scenarios.main_host().edit_disk(disk => {
    disk.files.count((path, _) => path.starts_with("data/blobs/") and not path.contains("/-"))
  })
}

test "a folder in place of a picture's file counts as a lost picture" {
  with_archive(three_noons, camera => {
    (path, _) = file_of(second_noon)
    scenarios.remove_file(path)
    scenarios.main_host().edit_disk(disk => { disk.folders[path] = true })
    expect scenarios.main_host().edit_disk(disk => disk.is_folder(path))
    expect editor().get(frame_path(second_noon)).status() == 503
    expect erasure_status(second_noon) == 503

    expect upload(camera, second_noon).status() == 200
    erase(second_noon)
  })
}

test "whatever befalls the disk, an erased picture leaves it, and a refusal changes nothing" (
  seed: u64,
) {
  var rng = random.new(seed), left = copy three_noons, is_away = false
  var lost = Set<Moment>(), damaged = Set<Moment>()
  with_archive(three_noons, camera => {
    for _ in 0..12 {
      frame = three_noons[rng.below(3)]
      is_stored = left.has(frame) and not is_away and not lost.has(frame.taken_at)
      match rng.below(8) {
        0 | 1 => {
          if is_away { put_pictures_back() } else { take_pictures_away() }
          is_away = not is_away
        }
        2 => start([])
        3 => if is_stored and not damaged.has(frame.taken_at) {
          damage = Damage.all[rng.below(Damage.all.size)]
          damage_picture(frame, damage)
          if damage is :lost { lost.add(frame.taken_at) } else { damaged.add(frame.taken_at) }
        }
        4 => if left.has(frame) and not is_away {
          expect upload(camera, frame).status() == 200
          _ = (lost.swap_remove(frame.taken_at), damaged.swap_remove(frame.taken_at))
        }
        else => {
          expect erasure_status(frame)
            == if is_stored { 204 } else if left.has(frame) { 503 } else { 404 }
          if is_stored { left.retain(other => other != frame) }
        }
      }

      wait(5s)
      expect archived("gullfoss") == left
    }

    if is_away { put_pictures_back() }
    expect picture_file_count() == left.size - lost.size
  })
}

test "a retry of an erasure gets its 204 while the disk is away, and a retry of a 503 erases" {
  with_archive(three_noons, camera => {
    (first, second) =
      (editor().with_header("idempotency-key", "a"), editor().with_header("idempotency-key", "b"))
    expect erasure_status(first_noon, first) == 204 and upload(camera, first_noon).status() == 201
    wait(1m)
    take_pictures_away()
    expect erasure_status(first_noon, first) == 204 and erasure_status(second_noon, second) == 503
    expect erasure_status(second_noon, anonymous()) == 401 and archived("gullfoss") == three_noons

    put_pictures_back()
    expect erasure_status(second_noon, second) == 204
      and archived("gullfoss") == [first_noon, third_noon]
  })
}

test "a frame whose file is replaced and freed just as it's being looked for is still erased" {
  with_archive(three_noons, camera => {
    (old_file, _) = file_of(second_noon)
    set_disk_fault(:stalled(old_file))
    _ = tasks.all(
      () => erase(second_noon),
      () => {
        wait(1s)
        expect upload(camera, second_noon).status() == 200
        scenarios.remove_file(old_file)
        set_disk_fault(:ok)
      },
    )

    wait(1m)
    expect three_noons.map(files_with_picture) == [1, 0, 1]
  })
}

// ## Races and failures

test "of two erasures that race with a save, one wins, or the sequence keeps its frame" {
  with_archive(four_frames, _ => {
    replies = simulate(only: [], () => tasks.map_index(3, i => {
      if i == 0 { return three_day_film.save() }
      erasing = editor().delete(frame_path(face))
      expect editor().get(frame_path(face)).status()
        == if erasing.status() == 409 { 200 } else { 404 }
      erasing
    }))

    wait(1m)
    (saved, statuses) = (replies[0], replies[1..].map(reply => reply.status()).sorted())
    if statuses == [409, 409] {
      expect_downloads(saved.text_at("id"), [before_face, face, after_face])
      return
    }

    expect statuses == [204, 404] and files_with_picture(face) == 0
    if saved.status() == 409 {
      expect saved.text_at("error") == "frame_thinned"
      expect partner().get("/sequences").int_at("items.size") == 0
    } else {
      expect_downloads(saved.text_at("id"), all_but_face)
    }
  })
}

test "a repeat that races with an erasure is erased too, or is a new upload" {
  delay = each(0ms, 5ms, 10ms, 1s)
  with_archive(four_frames, camera => {
    (repeat, _) = simulate(
      only: [],
      () => tasks.all(
        () => upload(camera, face),
        () => {
          wait(delay)
          erase(face)
        },
      ),
    )

    wait(1m)
    if repeat.status() == 200 {
      expect archived("gullfoss") == all_but_face and files_with_picture(face) == 0
    } else {
      expect repeat.status() == 201 and files_with_picture(face) == 1
      expect editor().get(frame_path(face)).bytes() == picture_of(face)
    }
  })
}

// Thinning is about to take `beside_face`, because `face` is better.
test "a frame that's erased just as it or its neighbor is due doesn't upset thinning" {
  (erased, lead) = (each(face, beside_face), each(-1s, -1ms, 0ms, 1ms, 2ms, 1s))
  with_archive([face], now: january_3, camera => {
    expect upload(camera, beside_face).status() == 201
    due = beside_face.taken_at + 24h * 180
    skip_days(31)
    stop_for(due - Clock.now() - 1m)
    resume()
    wait(due - Clock.now() - 2s)

    since = checkpoint()
    reply = simulate(only: [], () => {
      wait(2s - lead)
      editor().delete(frame_path(erased))
    })

    wait(1m)
    expect not since.was_logged("panic")
    left = archived("gullfoss")
    if erased == beside_face {
      expect left == [face] and (reply.status() == 204 or (reply.status() == 404 and lead < 1s))
    } else {
      expect reply.status() == 204
      expect (left == [beside_face] and lead > -1s) or (left.is_empty() and lead < 1s)
    }
  })
}

test "an erasure that can't be saved is refused, and works once the disk does" {
  with_archive(four_frames, _ => {
    set_disk_fault(:full)
    expect editor().delete(frame_path(face)).status() == 507
    wait(1m)
    expect editor().get(frame_path(face)).bytes() == picture_of(face)

    set_disk_fault(:ok)
    wait(1m)
    erase(face)
    wait(1m)
    expect archived("gullfoss") == all_but_face and files_with_picture(face) == 0
  })
}

test "whatever fails, a frame is whole or is erased from the disk, and a 204 means erased" {
  set_time_limit(5m)
  with_archive(four_frames, _ => {
    reply = simulate(() => {
      erasing = editor().delete(frame_path(face))
      wait(5s)  // This lets the faults reach the removal of its file.
      erasing
    })

    wait(1m)
    power_loss()
    start([])
    wait(5m)
    picture = editor().get(frame_path(face))
    if picture.status() == 404 {
      expect archived("gullfoss") == all_but_face
        and four_frames.map(files_with_picture) == [1, 0, 1, 1]
    } else {
      expect reply.end is not :status(204)
      expect archived("gullfoss") == four_frames and picture.bytes() == picture_of(face)
    }
  })
}
