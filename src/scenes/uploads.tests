// Storing the frames that cameras send.
import tasks
import server/scenarios { anonymous, power_loss, set_disk_fault, start }
import ../samples { first_noon, second_noon, shot, three_noons }
import ../shots { Shot }
import ./helpers {
  archived, editor, expect_whole, frame_path, new_camera, partner, picture_of, upload, upload_path,
  with_archive, with_server,
}

with scenarios

test "a frame can be sent again, but not replaced" {
  with_server(() => {
    (camera, noon) = (new_camera("gullfoss"), shot("2027-02-01T12:00", 50))
    statuses = simulate(only: [], () => tasks.map_index(2, _ => upload(camera, noon).status()))
    expect statuses.sorted() == [200, 201]
    expect upload(camera, Shot { ..noon, clarity: 1 }).status() == 409
    other_picture = picture_of(shot("2020-01-01T00:00", 0))
    expect camera.call_with_bytes("POST", upload_path(noon), other_picture).status() == 409
  })
}

test "a repeat may give its time with an offset, and a name that isn't known" {
  with_archive(three_noons, camera => {
    path = "/frames?taken_at=2026-01-02T13:00:00%2B01:00&brightness=50&clarity=80&colour=red"
    repeat = camera.call_with_bytes("POST", path, picture_of(second_noon))
    expect repeat.status() == 200 and repeat.text_at("taken_at") == "2026-01-02T12:00:00.000Z"
    expect archived("gullfoss") == three_noons
  })
}

test "a frame needs a picture, scores in range and a time that has come" {
  with_server(() => {
    (camera, noon) = (new_camera("gullfoss"), shot("2027-02-01T12:00", 50))
    expect camera.call_with_bytes("POST", upload_path(noon), "<html>not a picture</html>").status()
      == 415
    expect camera.call_with_bytes("POST", upload_path(noon), "GIF89a, a picture").status() == 415
    for (good, bad) in [("=50", "=101"), ("=80", "=-1"), ("02-01", "02-30"), ("&clarity=80", "")] {
      expect camera.call_with_bytes("POST", upload_path(noon).replace(good, bad), picture_of(noon))
          .status()
        == 400
    }

    // A scene begins just after 09:00 on this day.
    expect upload(camera, shot("2027-03-01T10:05", 50)).text_at("error") == "future_frame"
    expect editor().get("/cameras/gullfoss/frames").int_at("items.size") == 0
    expect upload(camera, shot("2027-03-01T09:55", 50)).status() == 201
  })
}

test "only cameras upload, and only editors browse the archive" {
  with_server(() => {
    (camera, noon) = (new_camera("gullfoss"), shot("2027-02-01T12:00", 50))
    for caller in [editor(), partner(), anonymous()] { expect upload(caller, noon).status() == 401 }
    expect upload(camera, noon).status() == 201
    expect camera.get("/cameras").status() == 401
    expect partner().get("/cameras/gullfoss/frames").status() == 403
    expect partner().get("/cameras/gullfoss/frames/{noon.taken_at}").status() == 403
  })
}

test "an upload that waited out a slow sync outlasts a power cut" {
  with_archive([first_noon], camera => {
    set_disk_fault(:slow(6s))
    expect upload(camera, second_noon).status() == 201
    power_loss()
    set_disk_fault(:ok)
    start([])
    expect_whole(frame_path(second_noon), picture_of(second_noon))
  })
}
