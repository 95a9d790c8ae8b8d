// The scenes that vary how the server is set up. The others are in src/scenes.
import server/scenarios { Reply, checkpoint, kill, move_clock, set_disk_fault, start, wait }
import ./samples {
  after_face, after_midnight, at_opening, before_face, beside_face, broken, face, filled_frames,
  first_day, first_noon, four_days, january_5, seven_frames, shot, two_days,
}
import ./scenes/helpers {
  Damage, archived, camera_with, damage_picture, editor, erase, expect_downloads,
  files_with_picture, filled_film, frame_path, new_camera, partner, picture_of, resume,
  token_settings, two_day_film, upload, upload_path, with_server,
}

with scenarios

// ## Settings

test "with no partners listed, a partner's token is refused" {
  scenarios.run(main, settings: token_settings[..1], () => {
    expect partner().get("/sequences").status() == 401
      and editor().get("/sequences").status() == 200
  })
}

test "the server doesn't start if a partner's token is also an editor's" {
  with_server(() => {
    kill()
    since = checkpoint()
    start(["EDITOR_TOKENS=edda:edda-token-0123456789,old:pall-token-0123456789"])
    expect since.exit_codes() == [2] and not since.was_logged("pall-token-0123456789")
  })
}

// ## A camera's quota

// What a camera can run out of, and the refusal that it then gets.
table Shortage | status: Int | code: Str {
  frames       | 507         | "too_many_files"
  bytes        | 403         | "over_quota"
}

fn Shortage.refused(self, reply: Reply) -> Bool {
  reply.status() == @status and reply.text_at("error") == @code
}

// Runs `scene` twice, with room for just `count` pictures: by their number, and then by their size.
fn with_room_for(count: Size, scene: fn(Shortage)) {
  shortage = each(Shortage.all)
  quota = match shortage {
    :frames => uploads.Quota { ..camera_quota, max_frames: count }
    :bytes => uploads.Quota { ..camera_quota, max_bytes: count * picture_of(broken).size }
  }

  scenarios.run(
    () => {
      serve(quota)
      0
    },
    settings: token_settings,
    () => scene(shortage),
  )
}

test "a thinned picture stops counting against its camera's quota, which is its own" {
  with_room_for(5, shortage => {
    camera = camera_with("gullfoss", four_days)
    (sixth, seventh) = (shot("2026-02-01T12:00", 50), shot("2026-02-02T12:00", 50))
    expect shortage.refused(upload(camera, sixth))
    expect upload(new_camera("dettifoss"), sixth).status() == 201

    // A scene only restarts `main` itself with fresh providers, so this keeps the server up.
    move_clock(24h * 30)
    resume()
    wait(1m)
    expect archived("gullfoss").size == 4
    expect upload(camera, sixth).status() == 201
    expect shortage.refused(upload(camera, seventh))
    expect upload(camera, sixth).status() == 200  // A repeat needs no room.
  })
}

test "a frame is mended even when its camera's quota is full" {
  with_room_for(3, shortage => {
    camera = camera_with("gullfoss", two_days)
    id = two_day_film.saved_id()
    for damage in Damage.all {
      for frame in two_days {
        damage_picture(frame, damage)
        expect upload(camera, frame).status() == 200
      }

      expect_downloads(id, [first_day, broken])
      wait(1m)
    }

    expect shortage.refused(upload(camera, first_noon))
  })
}

test "held frames take none of the quota, and one repeat mends them all" {
  with_room_for(7, shortage => {
    camera = camera_with("gullfoss", seven_frames.filter(frame => frame != after_midnight))
    id = filled_film.saved_id()
    expect upload(camera, after_midnight).status() == 201
    expect shortage.refused(upload(camera, broken))

    damage_picture(at_opening, :lost)
    for number in 3..=5 {
      expect partner().get("/sequences/{id}/frames/{number}").status() == 503
    }

    expect upload(camera, at_opening).status() == 200
    expect_downloads(id, filled_frames)
  })
}

test "an erased frame makes room at once, and another with the same bytes keeps its picture" {
  fault = each(scenarios.DiskFault.ok, :slow(1s))
  with_room_for(4, shortage => {
    move_clock(january_5 - Clock.now())
    camera = camera_with("gullfoss", [face, beside_face, after_face])
    expect camera.call_with_bytes("POST", upload_path(before_face), picture_of(face)).status()
      == 201
    fifth = shot("2026-01-04T12:00", 44)
    expect shortage.refused(upload(camera, fifth))

    set_disk_fault(fault)
    erase(face)
    expect upload(camera, fifth).status() == 201 and shortage.refused(upload(camera, face))
    wait(1m)
    expect editor().get(frame_path(before_face)).bytes() == picture_of(face)
    expect files_with_picture(face) == 1
  })
}
