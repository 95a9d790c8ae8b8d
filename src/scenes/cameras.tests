// Registering cameras, and replacing their keys.
import json
import tasks
import server/scenarios { anonymous, kill, start, wait }
import ../samples { shot, three_noons }
import ./helpers { bearer, editor, new_camera, partner, upload, with_archive, with_server }

with scenarios

test "a camera is registered once, and outlasts a crash" {
  with_server(() => {
    expect editor().post("/cameras", `{"id":"skogafoss","title":"Skógafoss"}`).status() == 201
    expect editor().post("/cameras", `{"id":"skogafoss","title":"Other"}`).status() == 409
    expect editor().post("/cameras", `{"id":"No/Good","title":"Other"}`).status() == 400

    kill()
    start([])
    expect partner().get("/cameras").body
      == `{"items":[{"id":"skogafoss","title":"Skógafoss"}],"next":null}`
  })
}

test "an id may have 64 letters, and a title 200 that aren't all blank" {
  (longest_id, longest_title) = ("a".repeat(64), "ó".repeat(200))
  cases: List<(Text, Text, Int)> = [
    (longest_id, longest_title, 201),
    ("{longest_id}a", "Dettifoss", 400),
    ("", "Dettifoss", 400),
    ("dettifoss", "{longest_title}ó", 400),
    ("dettifoss", "   ", 400),
  ]

  with_archive(three_noons, _ => {
    for (id, title, status) in cases {
      body = json.object().put("id", id).put("title", title).finish()
      expect editor().post("/cameras", body).status() == status
    }

    expect editor().get("/cameras").int_at("items.size") == 2
  })
}

test "only an editor registers a camera" {
  with_server(() => {
    body = `{"id":"gullfoss","title":"Gullfoss"}`
    expect partner().post("/cameras", body).status() == 403
    expect anonymous().post("/cameras", body).status() == 401
    expect bearer("eve", "a-guess-0123456789").post("/cameras", body).status() == 401
  })
}

test "a new key ends the old one, even in the middle of an upload" {
  with_server(() => {
    (camera, noon) = (new_camera("gullfoss"), shot("2027-02-01T12:00", 50))
    replies = tasks.map_index(2, i => {
      if i == 0 { return upload(camera.with_slow_body(10s), noon) }
      wait(5s)
      editor().post("/cameras/gullfoss/key", "")
    })

    expect replies[0].status() == 401 and upload(camera, noon).status() == 401
    expect upload(bearer("gullfoss", replies[1].text_at("key")), noon).status() == 201
  })
}
