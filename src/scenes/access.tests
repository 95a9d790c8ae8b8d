// Who may call each route, and what a caller can learn.
import server/access_test { Customer }
import server/request_search
import server/scenarios { anonymous, checkpoint, count_writes_containing }
import server/two_worlds
import ../samples { beside_face, first_noon, foggy, four_days, fourth_day }
import ./helpers {
  Film, bearer, camera_with, editor, filled_film, four_day_film, frame_path, new_camera, partner,
  strike_path, upload, with_server,
}

with scenarios

test "a key is shown once, and no key or token reaches the disk or the log" {
  with_server(() => {
    since = checkpoint()
    issuing = [
      ("/cameras", `{"id":"gullfoss","title":"Gullfoss"}`, first_noon),
      ("/cameras/gullfoss/key", "", foggy),
    ]
    for i, (path, body, frame) in issuing {
      retrying = editor().with_header("idempotency-key", "issue-{i}")
      key = retrying.post(path, body).text_at("key")
      expect upload(bearer("gullfoss", key), frame).status() == 201
      expect retrying.post(path, body).text_at("error") == "already_done"
      expect not partner().get("/cameras").contains(key)
      expect count_writes_containing(key) == 0 and not since.was_logged(key)
    }

    for token in ["edda-token-0123456789", "pall-token-0123456789"] {
      expect count_writes_containing(token) == 0 and not since.was_logged(token)
    }
  })
}

test "partners and other cameras can't tell that a frame was uploaded, or a key replaced" {
  set_time_limit(5m)
  two_worlds.run(with_server, worlds => {
    (camera, neighbor) = (camera_with("gullfoss", [first_noon]), new_camera("dettifoss"))
    _ = four_day_film.saved_id()
    outsiders = [partner(), neighbor, anonymous()]
    _ = worlds.secretly(owner: editor(), outsiders, () => upload(camera, fourth_day))
    _ = worlds.secretly(
      owner: editor(),
      outsiders,
      () => editor().post("/cameras/gullfoss/key", ""),
    )

    // Another camera's frame at the same time is no conflict.
    _ = upload(neighbor, fourth_day)
    for outsider in outsiders { _ = outsider.delete(frame_path(fourth_day)) }
  })
}

// Everyone shares one archive, so a "customer" is just a camera with a sequence.
fn set_up_customer(name: Str) -> Customer {
  camera = camera_with(name, four_days + [beside_face])
  (filled, plain) = (Film { ..filled_film, camera: name }, Film { ..four_day_film, camera: name })
  _ = (filled.preview(), filled.save(), plain.preview())
  _ = editor().get("/cameras/{name}/frames/{first_noon.taken_at}")
  id = plain.saved_id()
  _ = editor().get("/sequences/{id}/frames/1")
  _ = editor().put(strike_path(foggy).replace("gullfoss", name), "")
  _ = editor().delete(frame_path(beside_face).replace("gullfoss", name))
  Customer {
    people: [editor(), partner(), camera],
    refused: [
      (partner(), "POST PUT DELETE /*"),
      (partner(), "/cameras/:id/*"),
      (partner(), "/thinning"),
      (camera, "/* except /frames /healthz"),
    ],
  }
}

test "each route refuses strangers, and the callers that it isn't for" {
  set_time_limit(5m)
  access_test.run(with_server, set_up_customer, [:shared("/*")])
}

test "no sequence of requests breaks a rule, panics or gets a 500" (seed: request_search.Seed) {
  request_search.run(with_server, seed, set_up_customer)
}
