// Uploads neither wait for thinning nor fail because of it, even on a very slow disk.
import tasks
import server/scenarios { TestClient, count_files_containing, kill, set_disk_fault, start, wait }
import ../samples { at, january_3, second_noon, shot }
import ../shots { Shot }
import ./helpers {
  archived, camera_with, erase, resume, skip_days, stop_for, upload, with_archive, with_server,
}

with scenarios

// Returns `count` shots, of which the first is at `last`, and each of the others is a step earlier.
fn shots_up_to(last: Shot, step: Duration, count: Int) -> List<Shot> {
  List.filled_by(count, i => Shot { ..last, taken_at: last.taken_at - step * i })
}

const crowd = shots_up_to(second_noon, 1s, 500)

// Starts `scene` on 3 February, with this many of the crowd due, and thinning paused.
fn with_crowd_due(count: Int = crowd.size, scene: fn(TestClient)) {
  with_archive(crowd[..count], now: january_3, camera => {
    stop_for(24h * 31)
    scene(camera)
  })
}

// The earliest frame of each of the crowd's two stretches.
const best_of_crowd: List<Shot> = [
  Shot { ..second_noon, taken_at: second_noon.taken_at - 499s },
  second_noon,
]

fn expect_crowd_thinned() {
  wait(5m)
  expect archived("gullfoss").filter(frame => frame.taken_at < at("2026-01-03T00:00"))
    == best_of_crowd
  expect count_files_containing("picture at 2026-01") == 2
}

// ## Thinning alone

test "a camera's upload is accepted while its old frames are thinned after a long stop" {
  with_server(() => {
    camera = camera_with("gullfoss", shots_up_to(shot("2020-01-01T12:00", 50), 1s, 500))
    kill()
    wait(24h * 30)
    set_disk_fault(:slow(1s))
    start([])
    resume()
    wait(5s)
    expect upload(camera, shot("2027-03-31T09:00", 50)).status() == 201
  })
}

test "at no stage does an upload wait for thinning to finish, however slow the disk is" {
  // The frames outlive the earlier stages, and then most of them go at once.
  (step, stops): (Duration, List<Int>) = each((1m, [31]), (10m, [31, 150]), (1h, [31, 150, 550]))
  sync_time = each(50ms, 1s)
  with_server(() => {
    camera = camera_with("gullfoss", shots_up_to(shot("2027-03-01T09:00", 50), step, 200))
    for days in stops[..stops.size - 1] { skip_days(days) }
    kill()
    wait(24h * stops[stops.size - 1])
    set_disk_fault(:slow(sync_time))
    start([])
    resume()

    for frame in shots_up_to(shot("2027-03-31T09:00", 50), 6h, 8) {
      sent_at = Clock.now()
      expect upload(camera, frame).status() == 201
      expect Clock.now() - sent_at < sync_time * 6
    }

    wait(5m)
    expect archived("gullfoss").size < 50
  })
}

test "on a very slow disk, new frames are accepted during thinning and after it" {
  with_crowd_due(camera => {
    set_disk_fault(:slow(1s))
    resume()
    for frame in shots_up_to(shot("2026-02-02T12:00", 50), 1m, 60) {
      expect upload(camera, frame).status() == 201
    }

    expect_crowd_thinned()
  })
}

test "no moment of thinning, or of the tidying after it, refuses a new frame" {
  set_time_limit(5m)
  sync_time = each(1s, 1.5s, 3s)
  with_crowd_due(camera => {
    set_disk_fault(:slow(sync_time))
    resume()

    // They overlap, so that at any time there's one at each step of being stored.
    frames = shots_up_to(shot("2026-02-02T12:00", 50), 1m, 300)
    tasks.each_index(frames.size, i => {
      wait(sync_time / 3 * i)
      expect upload(camera, frames[i]).status() == 201
    })

    expect_crowd_thinned()
  })
}

// ## With repeats and erasures

test "no upload waits while frames that were mended that day are thinned" {
  archive = crowd[..200]
  with_crowd_due(archive.size, camera => {
    for frame in archive { expect upload(camera, frame).status() == 200 }
    wait(1m)
    set_disk_fault(:slow(1s))
    resume()

    for frame in shots_up_to(shot("2026-02-02T12:00", 50), 6h, 4) {
      for status in [201, 200] {
        sent_at = Clock.now()
        expect upload(camera, frame).status() == status and Clock.now() - sent_at < 6s
      }
    }

    wait(5m)
    expect archived("gullfoss").size == 6
  })
}

test "on a very slow disk, a new frame is accepted during thinning, after 400 repeats at once" {
  with_crowd_due(camera => {
    repeated = shots_up_to(shot("2026-02-02T12:00", 50), 1m, 400)
    for frame in repeated { expect upload(camera, frame).status() == 201 }
    wait(2m)
    set_disk_fault(:slow(1s))
    resume()
    expect tasks.map(repeated, frame => upload(camera, frame).status()).all(status => status == 200)
    expect upload(camera, shot("2026-02-02T13:00", 50)).status() == 201
    expect_crowd_thinned()
  })
}

test "no upload waits for thinning because that day's frames were erased" {
  with_crowd_due(camera => {
    visit = shots_up_to(shot("2026-02-02T12:00", 50), 1m, 200)
    for frame in visit { expect upload(camera, frame).status() == 201 }
    set_disk_fault(:slow(1s))
    resume()

    // This picture is still arriving as they're erased.
    began_at = Clock.now()
    (arriving, _) = tasks.all(
      () => upload(camera.with_slow_body(10s), shot("2026-02-02T13:00", 50)),
      () => {
        wait(5s)
        _ = tasks.map_index(visit.size, i => erase(visit[i]))
      },
    )

    expect arriving.status() == 201 and Clock.now() - began_at < 10s + 6s
    for frame in shots_up_to(shot("2026-02-02T18:00", 50), 1h, 4) {
      sent_at = Clock.now()
      expect upload(camera, frame).status() == 201 and Clock.now() - sent_at < 6s
    }
  })
}

type Traffic = repeats | repeats_of_one | erasures

test "whatever frees files just before or beside it, an upload doesn't wait for thinning" {
  set_time_limit(5m)
  traffic = each(Traffic.all)
  with_crowd_due(camera => {
    (kept, busy) =
      (shot("2026-02-02T13:00", 50), shots_up_to(shot("2026-02-02T12:00", 50), 1m, 400))
    new_frames = shots_up_to(shot("2026-02-02T18:00", 50), 1m, 20)
    for frame in [kept] + busy { expect upload(camera, frame).status() == 201 }
    set_disk_fault(:slow(1s))
    resume()

    _ = tasks.all(
      () => tasks.each_index(busy.size, i => match traffic {
        :repeats => expect upload(camera, busy[i]).status() == 200
        :repeats_of_one => expect upload(camera, kept).status() == 200
        :erasures => erase(busy[i])
      }),
      () => tasks.each_index(20, i => {
        wait(400ms * i)
        (frame, status) = if i % 2 == 0 { (new_frames[i], 201) } else { (kept, 200) }
        sent_at = Clock.now()
        expect upload(camera, frame).status() == status and Clock.now() - sent_at < 8s
      }),
    )
  })
}
