// Striking frames out, and taking strikes back.
import tasks
import server/scenarios { move_clock, power_loss, start, wait }
import ../samples { beside_broken, broken, first_day, january_3, two_days }
import ../shots { Shot }
import ./helpers {
  Film, archived, editor, expect_downloads, frames_in, is_paused, partner, picture_of, skip_days,
  strike, strike_path, struck, two_day_film, upload, upload_path, with_archive,
}

with scenarios

test "a struck frame isn't selected, whatever the limits, until its strike is taken back" {
  with_archive(two_days, now: january_3, camera => {
    unlimited = Film { ..two_day_film, min_brightness: 0, max_brightness: 100, min_clarity: 0 }
    original = two_day_film.preview()
    expect frames_in(original) == [first_day, broken] and original.int_at("cost") == 0

    strike(broken)
    strike(broken)
    repeat = upload(camera, broken)
    expect repeat.status() == 200
    expect repeat.body == `{"taken_at":"2026-01-02T13:00:00.000Z","brightness":42,"clarity":100}`
    power_loss()
    start([])
    id = two_day_film.saved_id()
    for reply in [two_day_film.preview(), unlimited.preview(), editor().get("/sequences/{id}")] {
      expect frames_in(reply) == [first_day, beside_broken] and reply.int_at("cost") == 25
    }

    listed = editor().get("/cameras/gullfoss/frames")
    expect listed.json_at("items.0.struck") == "false"
      and listed.json_at("items.1.struck") == "true"
    expect editor().get("/cameras/gullfoss/frames/{broken.taken_at}").bytes() == picture_of(broken)

    strike(beside_broken)
    gapped = two_day_film.preview()
    expect frames_in(gapped) == [first_day] and gapped.int_at("gaps.0.interval") == 2

    for _ in 0..2 { expect editor().delete(strike_path(broken)).status() == 204 }
    expect two_day_film.preview().body == original.body
  })
}

test "only an editor strikes, and only a frame that's there" {
  with_archive(two_days, now: january_3, camera => {
    for method in ["PUT", "DELETE"] {
      expect partner().call(method, strike_path(broken), "").status() == 403
      expect camera.call(method, strike_path(broken), "").status() == 401
      for (good, bad) in [("13:00", "13:01"), ("gullfoss", "dettifoss")] {
        expect editor().call(method, strike_path(broken).replace(good, bad), "").status() == 404
      }
    }

    expect archived("gullfoss") == two_days
  })
}

test "a broken picture that's struck out doesn't push out the real one beside it" {
  beside = each(beside_broken, Shot { ..beside_broken, brightness: 2, clarity: 10 })
  with_archive([first_day, broken, beside], now: january_3, _ => {
    wait(24h * 29)
    strike(broken)
    wait(23h)
    expect archived("gullfoss") == [first_day, struck(broken), beside]
    wait(2h)
    expect archived("gullfoss") == [first_day, beside]
  })
}

test "a struck frame that's thinned is still struck if its camera sends it again" {
  (sent, picture, is_struck) = each(
    (broken, picture_of(broken), true),
    (broken, picture_of(first_day), false),
    (Shot { ..broken, clarity: 99 }, picture_of(broken), false),
  )

  with_archive(two_days, now: january_3, camera => {
    strike(broken)
    skip_days(31)
    expect editor().delete(strike_path(broken)).status() == 404
    expect camera.call_with_bytes("POST", upload_path(sent), picture).status() == 201
    expect archived("gullfoss") == [first_day, Shot { ..sent, is_struck }, beside_broken]
  })
}

test "a strike that was taken back doesn't return with its frame" {
  with_archive(two_days, now: january_3, camera => {
    strike(beside_broken)
    expect editor().delete(strike_path(beside_broken)).status() == 204
    skip_days(31)
    expect upload(camera, beside_broken).status() == 201 and archived("gullfoss") == two_days
  })
}

test "of two struck frames, thinning keeps the better" {
  with_archive(two_days, now: january_3, _ => {
    strike(broken)
    strike(beside_broken)
    wait(24h * 31)
    expect archived("gullfoss") == [first_day, struck(broken)]
  })
}

test "a saved sequence keeps a frame that's struck, and thinning keeps the real one too" {
  with_archive(two_days, now: january_3, _ => {
    id = two_day_film.saved_id()
    saved = partner().get("/sequences/{id}")
    strike(broken)
    wait(24h * 31)
    expect archived("gullfoss") == [first_day, struck(broken), beside_broken]
    expect partner().get("/sequences/{id}").body == saved.body and saved.int_at("cost") == 0
    expect_downloads(id, [first_day, broken])
  })
}

test "a frame that's kept for good can be struck, even in a pause" {
  with_archive([first_day], now: january_3, _ => {
    skip_days(1_000)
    move_clock(24h * 8)
    strike(first_day)
    expect is_paused() and archived("gullfoss") == [struck(first_day)]
  })
}

test "a save that races with a strike and a repeat is whole, or isn't saved" {
  with_archive(two_days, now: january_3, camera => {
    replies = simulate(only: [], () => tasks.map_index(3, i => match i {
      0 => two_day_film.save()
      1 => editor().put(strike_path(broken), "")
      else => upload(camera, broken)
    }))

    expect replies[1].status() == 204 and replies[2].status() == 200
    expect archived("gullfoss") == [first_day, struck(broken), beside_broken]
    if replies[0].status() == 409 {
      expect replies[0].text_at("error") == "frame_struck"
      expect partner().get("/sequences").int_at("items.size") == 0
    } else {
      id = replies[0].text_at("id")
      was_saved_first = partner().get("/sequences/{id}").int_at("cost") == 0
      expect_downloads(id, [first_day, if was_saved_first { broken } else { beside_broken }])
    }
  })
}
