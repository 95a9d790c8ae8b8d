// What thinning removes, and when.
import server/scenarios { power_loss, start, wait }
import ../samples { beside_bright, bright, first_noon, four_days, fourth_day, shot }
import ../shots { Shot }
import ./helpers {
  archived, camera_with, editor, expect_downloads, files_with_picture, four_day_film, new_camera,
  partner, picture_of, resume, skip_days, stop_for, upload, upload_path, with_server,
}

with scenarios

// ## Stages

test "frames are thinned in three stages, even if the server was down at the time" {
  with_server(() => {
    frames = [
      shot("2027-02-28T12:00", 50, 60),
      shot("2027-02-28T12:05", 50, 70),
      shot("2027-02-28T12:30", 50, 80),
      shot("2027-02-28T15:00", 50, 90),
      shot("2027-02-28T23:00", 0, 0),
    ]

    _ = camera_with("gullfoss", frames)
    _ = camera_with("dettifoss", frames[..1])
    for (days, removed) in [(29, 0), (2, 1), (147, 1), (3, 2), (547, 2), (3, 3)] {
      skip_days(days)
      expect archived("gullfoss") == frames[removed..] and archived("dettifoss") == frames[..1]
    }
  })
}

test "an old archive that's uploaded today is left whole for 30 days" {
  with_server(() => {
    _ = camera_with("gullfoss", four_days)
    skip_days(29)
    expect archived("gullfoss") == four_days
    wait(24h)
    expect archived("gullfoss").size == 4
  })
}

// Its age passes 30 days between two of the store's milliseconds, and after its first review.
test "a frame from a fast clock waits until it's 30 days old, and is then thinned" {
  with_server(() => {
    best = shot("2027-03-01T09:50", 50)
    spare = Shot { ..best, taken_at: best.taken_at + 5m + 500us }
    _ = camera_with("gullfoss", [best, spare])
    skip_days(30)
    wait(spare.taken_at + 24h * 30 - Clock.now() - 5s)
    expect archived("gullfoss") == [best, spare]
    wait(10s)
    expect archived("gullfoss") == [best]
  })
}

// ## Saved sequences and the disk

test "a frame is safe until the last sequence that has it is deleted" {
  with_server(() => {
    _ = camera_with("gullfoss", four_days)
    (first, second) = (four_day_film.saved_id(), four_day_film.saved_id())
    expect editor().delete("/sequences/{first}").status() == 204
    skip_days(1_000)
    expect_downloads(second, [first_noon, beside_bright, fourth_day])

    expect editor().delete("/sequences/{second}").status() == 204
    skip_days(7)
    expect archived("gullfoss") == four_days.filter(frame => frame != beside_bright)
  })
}

test "a thinned picture leaves the disk, and so does one that was refused or repeated" {
  with_server(() => {
    camera = camera_with("gullfoss", four_days)
    refused = shot("2020-01-01T00:00", 0)
    expect camera.call_with_bytes("POST", upload_path(first_noon), picture_of(refused)).status()
      == 409
    expect upload(camera, first_noon).status() == 200
    wait(1m)
    expect four_days.map(files_with_picture) == [1, 1, 1, 1, 1] and files_with_picture(refused) == 0

    skip_days(30)
    expect four_days.map(files_with_picture) == [1, 1, 1, 0, 1]
    expect editor().get("/cameras/gullfoss/frames/{beside_bright.taken_at}").status() == 404
  })
}

test "a saved picture survives when a frozen camera's copies of it are thinned" {
  with_server(() => {
    // The dark copies are uploaded before and after it, so it's neither the first nor the last.
    (camera, saved) = (new_camera("gullfoss"), shot("2026-01-01T12:04", 50))
    for frame in [shot("2026-01-01T12:00", 0), saved, shot("2026-01-01T12:08", 0)] {
      expect camera.call_with_bytes("POST", upload_path(frame), picture_of(saved)).status() == 201
    }

    id = four_day_film.saved_id()
    skip_days(30)
    expect archived("gullfoss") == [saved] and files_with_picture(saved) == 1
    expect_downloads(id, [saved])

    power_loss()
    start([])
    wait(1m)
    expect_downloads(id, [saved])
  })
}

// ## Races and failures

// The smoothest sequence has `beside_bright`, which is due to be thinned just as the editor asks.
test "a sequence that's saved during thinning is whole, or isn't saved" {
  with_server(() => {
    camera = camera_with("gullfoss", four_days.filter(frame => frame != beside_bright))
    expect upload(camera, beside_bright).status() == 201
    due = Clock.now() + 24h * 30
    stop_for(due - Clock.now() - 1m)
    resume()

    lead = each(-1s, -1ms, 0ms, 1ms, 2ms, 1s)
    wait(due - Clock.now() - 2s)
    reply = simulate(only: [], () => {
      wait(2s - lead)
      four_day_film.save()
    })

    wait(1m)
    was_thinned = not archived("gullfoss").has(beside_bright)
    if reply.status() == 409 {
      expect was_thinned and partner().get("/sequences").int_at("items.size") == 0
    } else {
      expect_downloads(reply.text_at("id"), [
        first_noon,
        if was_thinned { bright } else { beside_bright },
        fourth_day,
      ])
    }
  })
}

test "whatever fails during thinning, it finishes and spares the saved pictures" {
  set_time_limit(5m)
  with_server(() => {
    _ = camera_with("gullfoss", four_days + [shot("2026-01-03T12:07", 0)])
    id = four_day_film.saved_id()
    stop_for(24h * 30 - 1m)
    resume()
    wait(55s)
    simulate(() => wait(10s))

    wait(5m)
    expect archived("gullfoss") == four_days
    expect_downloads(id, [first_noon, beside_bright, fourth_day])
  })
}
