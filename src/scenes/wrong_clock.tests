// Pausing thinning while the clock is in doubt.
import server/scenarios { checkpoint, kill, move_clock, power_loss, set_disk_fault, start, wait }
import ../main
import ../samples { broken, first_day, january_3, shot, two_days }
import ./helpers {
  Film, archived, is_paused, partner, resume, stop_for, token_settings, two_day_film, upload,
  with_archive,
}

with scenarios

test "ten seconds with the clock 1,000 days ahead lose no frame" {
  with_archive(two_days, now: january_3, _ => {
    for restarts in [false, true] {
      since = checkpoint()
      if restarts { kill() }
      move_clock(24h * 1_000)
      if restarts { start([]) }
      wait(10s)
      expect is_paused() and archived("gullfoss") == two_days
      expect since.log_lines().count(line => line.contains("thinning is paused, since")) == 1

      move_clock(24h * -1_000)
      expect not is_paused()
      wait(2s)
    }

    wait(24h * 31)
    expect archived("gullfoss") == [first_day, broken]
  })
}

test "a leap that's over before the job can stop loses no frame, and delays no review" {
  (offset, length) = (each(0ms, 250ms, 500ms, 750ms), each(100ms, 400ms, 900ms))
  with_archive(two_days, now: january_3, _ => {
    wait(offset)
    move_clock(24h * 1_000)
    wait(length)
    move_clock(24h * -1_000)
    expect archived("gullfoss") == two_days
    wait(24h * 31)
    expect archived("gullfoss") == [first_day, broken]
  })
}

test "after a long stop, only thinning waits, until an editor vouches for the clock" {
  with_archive(two_days, now: january_3, camera => {
    stop_for(24h * 31)
    expect is_paused() and archived("gullfoss") == two_days

    power_loss()
    start([])
    wait(1m)
    since = checkpoint()
    wait(24h)
    expect not since.was_logged("is stuck")  // It doesn't keep trying the frames that are due.
    expect is_paused() and archived("gullfoss") == two_days

    fresh = shot("2026-02-03T12:00", 50)
    expect upload(camera, fresh).status() == 201 and two_day_film.preview().status() == 200
    expect Film { ..two_day_film, to: "2026-01-02T00:00:00Z" }.save().status() == 201
    expect partner().post("/thinning/resume", "").status() == 403
    expect partner().get("/thinning").status() == 403 and is_paused()

    resume()
    wait(10s)
    expect archived("gullfoss") == [first_day, broken, fresh]
    resume()
    power_loss()
    start([])
    expect not is_paused()
  })
}

test "neither short stops nor 60 idle days pause thinning" {
  with_archive(two_days, now: january_3, _ => {
    for _ in 0..2 {
      stop_for(24h * 5)
      expect not is_paused()
      wait(1s)
    }

    wait(24h * 60)
    expect not is_paused() and archived("gullfoss") == [first_day, broken]
  })
}

test "a clock that's put right after a start years ahead is still guarded" {
  scenarios.run(main.main, autostart: false, settings: token_settings, () => {
    move_clock(24h * 1_000)
    start([])
    wait(10s)
    move_clock(24h * -1_000)
    wait(10s)
    expect not is_paused()
    move_clock(24h * 8)
    expect is_paused()
  })
}

test "the time is noted again once a failing disk has recovered" {
  fault = each(scenarios.DiskFault.full, :error)
  with_archive(two_days, now: january_3, _ => {
    set_disk_fault(fault)
    wait(3h)
    set_disk_fault(:ok)
    wait(24h * 31)
    expect not is_paused() and archived("gullfoss") == [first_day, broken]
  })
}
