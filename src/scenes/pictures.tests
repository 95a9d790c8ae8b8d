// Sending pictures, refusing those that are lost or damaged, and mending them.
import random
import tasks
import server/scenarios {
  Reply, TestClient, checkpoint, count_files_containing, power_loss, set_disk_fault, start, wait,
}
import ../samples {
  beside_bright, beside_broken, broken, first_day, first_noon, fourth_day, january_3, second_noon,
  third_noon, three_noons, two_days,
}
import ../shots { Shot }
import ./helpers {
  Damage, archived, damage_picture, editor, expect_downloads, expect_whole, file_of,
  files_with_picture, four_day_film, frame_path, new_camera, partner, picture_of, skip_days, strike,
  three_day_film, two_day_film, upload, upload_path, with_archive, with_server,
}

with scenarios

// ## Sending

test "each kind of picture is sent with its own type and extension, whatever the camera called it" {
  with_server(() => {
    camera = new_camera("gullfoss").with_header("content-type", "image/gif")
    png_start: List<u8> = [0x89, 'P', 'N', 'G', 0x0d, 0x0a, 0x1a, 0x0a]
    kinds: List<(Shot, List<u8>, Text, Text)> = [
      (first_noon, concat([png_start, "a picture"]), "image/png", "00001.png"),
      (beside_bright, concat(["RIFF0000WEBPVP8 a picture"]), "image/webp", "00002.webp"),
      (fourth_day, picture_of(fourth_day), "image/jpeg", "00003.jpg"),
    ]

    for (frame, picture, _, _) in kinds {
      expect camera.call_with_bytes("POST", upload_path(frame), picture).status() == 201
    }

    id = four_day_film.saved_id()
    power_loss()
    start([])
    for i, (frame, picture, media_type, name) in kinds {
      download = partner().get("/sequences/{id}/frames/{i + 1}")
      expect download.header("content-disposition").contains(`"` + name + `"`)
      for reply in [download, editor().get("/cameras/gullfoss/frames/{frame.taken_at}")] {
        expect reply.bytes() == picture and reply.header("content-type") == media_type
      }
    }
  })
}

test "a download is resumed only if it names the picture's tag" {
  with_archive(three_noons, _ => {
    (path, picture) = ("/sequences/{three_day_film.saved_id()}/frames/2", picture_of(second_noon))
    tag = partner().get(path).header("etag")
    ranging = partner().with_header("range", "bytes=10-")
    (resumed, whole) = (ranging.with_header("if-range", tag).get(path), ranging.get(path))
    expect resumed.status() == 206 and resumed.bytes() == picture[10..]
    expect whole.status() == 200 and whole.bytes() == picture
  })
}

// ## Damage

fn padded_picture(frame: Shot, size: Int) -> List<u8> {
  var picture = picture_of(frame)
  picture.grow_to(size, 7)
  picture
}

fn upload_padded(camera: TestClient, frame: Shot, size: Int) -> Reply {
  camera.call_with_bytes("POST", upload_path(frame), padded_picture(frame, size))
}

fn edit_file_of(frame: Shot, change: fn(edit List<u8>)) {
  (path, stored) = file_of(frame)
  var contents = stored
  change(edit contents)
  scenarios.write_file(path, contents)
}

test "a picture that's damaged far into its file gets 503, until it's mended" {
  (size, flipped): (Int, Int?) = (300_009, each(200_000, 60_000, 70_000, none))
  with_archive([], camera => {
    for frame in three_noons { expect upload_padded(camera, frame, size).status() == 201 }
    film = "/sequences/{three_day_film.saved_id()}/frames"
    edit_file_of(second_noon, file => {
      if flipped is some(place) { file[place] ^= 1 } else { file.truncate(file.size - 1_000) }
    })

    expect partner().get("{film}/2").end is :status(503)
    expect editor().get(frame_path(second_noon)).end is :status(503)
    expect_whole("{film}/1", padded_picture(first_noon, size))
    expect_whole("{film}/3", padded_picture(third_noon, size))

    expect upload_padded(camera, second_noon, size).status() == 200
    expect_whole("{film}/2", padded_picture(second_noon, size))
  })
}

test "the largest picture arrives whole, or gets 503 if just its last byte is damaged" {
  set_time_limit(5m)
  size = 20 << 20
  with_archive([first_noon, third_noon], camera => {
    expect upload_padded(camera, second_noon, size).status() == 201
    path = "/sequences/{three_day_film.saved_id()}/frames/2"
    expect_whole(path, padded_picture(second_noon, size))

    edit_file_of(second_noon, file => file[size - 1] ^= 1)
    expect partner().get(path).end is :status(503)
  })
}

test "a sound picture arrives whole and any other gets 503, however it's asked for" (seed: u64) {
  var rng = random.new(seed)
  size = 40 + rng.below([100, 70_000, 400_000][rng.below(3)])
  with_archive([], camera => {
    expect upload_padded(camera, first_noon, size).status() == 201
    paths: List<Text> = [frame_path(first_noon), "/sequences/{three_day_film.saved_id()}/frames/1"]
    for path in paths { expect_whole(path, padded_picture(first_noon, size)) }
    tag = editor().get(paths[0]).header("etag")

    edit_file_of(first_noon, file => {
      place = rng.below(file.size)
      match rng.below(4) {
        0 => file.truncate(place)
        1 => file.insert(place, 0)
        else => file[place] ^= u8(1 + rng.below(255))
      }
    })

    since = checkpoint()
    resuming =
      editor().with_header("range", "bytes={rng.below(size)}-").with_header("if-range", tag)
    for path in paths {
      for asker in [editor(), resuming, editor().with_header("if-none-match", tag)] {
        for method in ["GET", "HEAD"] { expect asker.call(method, path, "").end is :status(503) }
      }
    }

    expect since.was_logged("is damaged")
  })
}

// ## Mending

test "sending a frame again mends its lost or damaged picture" {
  with_archive(two_days, now: january_3, camera => {
    id = two_day_film.saved_id()
    damage_picture(first_day, :lost)
    damage_picture(broken, :one_byte)
    for number in 1..=2 {
      expect partner().get("/sequences/{id}/frames/{number}").status() == 503
    }

    expect camera.call_with_bytes("POST", upload_path(first_day), picture_of(broken)).status()
      == 409
    expect upload(camera, first_day).status() == 200 and upload(camera, broken).status() == 200
    expect_downloads(id, [first_day, broken])

    power_loss()
    start([])
    expect_downloads(id, [first_day, broken])
  })
}

test "a repeat mends any damage in every sequence, and changes nothing else" {
  (damage, days, is_struck) = (each(Damage.all), each(0, 29), each(false, true))
  with_archive(two_days, now: january_3, camera => {
    ids = List.filled_by(2, _ => two_day_film.saved_id())
    manifests = ids.map(id => partner().get("/sequences/{id}").body)
    if is_struck { strike(broken) }
    for frame in two_days { damage_picture(frame, damage) }
    skip_days(days)

    expect upload(camera, Shot { ..broken, clarity: 99 }).status() == 409
    for frame in two_days { expect upload(camera, frame).status() == 200 }
    for id in ids { expect_downloads(id, [first_day, broken]) }
    expect ids.map(id => partner().get("/sequences/{id}").body) == manifests
    wait(1m)
    expect two_days.map(files_with_picture) == [1, 1, 1] and count_files_containing("pictury") == 0

    // The first review is still 30 days after the first upload.
    skip_days(30 - days)
    marked = Shot { ..broken, is_struck }
    expect archived("gullfoss")
      == if is_struck { [first_day, marked, beside_broken] } else { [first_day, marked] }
    for id in ids { expect_downloads(id, [first_day, broken]) }
  })
}

// ## Races and failures

test "whatever fails during a repeat, a sound picture stays, and a lost one is mended by a 200" {
  set_time_limit(5m)
  with_archive(two_days, now: january_3, camera => {
    id = two_day_film.saved_id()
    damage_picture(broken, :lost)
    (_, mending) = simulate(() => (upload(camera, first_day), upload(camera, broken)))

    wait(1m)
    if mending.end is not :status(200) { expect upload(camera, broken).status() == 200 }
    power_loss()
    start([])
    expect_downloads(id, [first_day, broken])
  })
}

test "a picture whose file is replaced just as it's being opened is still sent" {
  is_download = each(true, false)
  with_archive(two_days, now: january_3, camera => {
    id = two_day_film.saved_id()
    (old_file, _) = file_of(first_day)

    // The request finds the frame, but by the time the disk answers, that file is no good.
    damage_picture(first_day, :one_byte)
    set_disk_fault(:stalled(old_file))
    (picture, _) = tasks.all(
      () => editor().get(
        if is_download {
          "/sequences/{id}/frames/1"
        } else {
          "/cameras/gullfoss/frames/{first_day.taken_at}"
        }
      ),
      () => {
        wait(1s)
        expect upload(camera, first_day).status() == 200
        set_disk_fault(:ok)
      },
    )

    expect picture.status() == 200 and picture.bytes() == picture_of(first_day)
  })
}

test "a download that races with a repeat of its frame gets the picture" {
  with_archive(two_days, now: january_3, camera => {
    id = two_day_film.saved_id()
    _ = simulate(only: [], () => tasks.map_index(3, i => {
      for _ in 0..3 {
        if i == 0 {
          expect partner().get("/sequences/{id}/frames/1").bytes() == picture_of(first_day)
        } else {
          expect upload(camera, first_day).status() == 200
        }
      }
    }))
  })
}
