// These tests run the real server on a simulated network, disk and clock.
import server/scenarios { anonymous, kill, start }
import ./clients { bearer, editor, partner }

with scenarios

fn with_server(scene: fn()) { scenarios.run(main, settings: clients.token_settings, scene) }

// ## Cameras

test "a camera is registered once, and outlasts a crash" {
  with_server(() => {
    expect editor().post("/cameras", `{"id":"skogafoss","title":"Skógafoss"}`).status() == 201
    expect editor().post("/cameras", `{"id":"skogafoss","title":"Other"}`).status() == 409
    expect editor().post("/cameras", `{"id":"No/Good","title":"Other"}`).status() == 400

    kill()
    start([])
    expect partner().get("/cameras").body
      == `{"items":[{"id":"skogafoss","title":"Skógafoss"}],"next":null}`
  })
}

test "only an editor registers a camera" {
  with_server(() => {
    body = `{"id":"gullfoss","title":"Gullfoss"}`
    expect partner().post("/cameras", body).status() == 403
    expect anonymous().post("/cameras", body).status() == 401
    expect bearer("eve", "a-guess-0123456789").post("/cameras", body).status() == 401
  })
}
