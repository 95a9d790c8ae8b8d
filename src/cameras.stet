// The routes that register and list cameras, and issue their keys.
import codec
import error
import json { Json }
import server/auth
import server/http { Request, Response }
import server/verbs { Verbs }
import ./access { Editor, EditorOrPartner }
import ./paging { Page, PageQuery }
import ./state { Camera, CameraId, Title, database }

pub fn add_routes(edit router: http.Router<Text>) {
  router.write("POST /cameras", register)
  router.read("GET /cameras", list)
  router.write("POST /cameras/:id/key", replace_key)
}

data NewCamera is Json { id: CameraId, title: Title }
data CameraView is Json { id: Text, title: Text }

fn register(editor: Editor, request: Request, new: NewCamera) -> Response {
  key = auth.new_token()
  database.write(request, editor, (state, _) => {
    if state.cameras.has(new.id) {
      fail error.conflict("a camera already has that id", code: "camera_exists")
    }

    state.cameras.insert(new.id, Camera { title: new.title, key_hash: codec.hex(key.hash) })
    http.json_of(201, CameraView { id: new.id, title: new.title }).with_token("key", key)
  })
}

// The camera's old key stops working.
fn replace_key(editor: Editor, request: Request, id: Str) -> Response {
  key = auth.new_token()
  database.write(request, editor, (state, _) => {
    camera = error.found(state.cameras.get(id))
    state.cameras.put(id, Camera { ..camera, key_hash: codec.hex(key.hash) })
    http.json_of(201, CameraView { id, title: camera.title }).with_token("key", key)
  })
}

fn list(_: EditorOrPartner, request: Request, query: PageQuery) -> Page<CameraView> {
  database.read(request, state => {
    Page.of<CameraView>(
      "cameras",
      query.cursor,
      camera => camera.id,
      last_id => {
        state.cameras.all()
          .after(last_id)
          .page("", query.limit, (id, camera) => CameraView { id, title: camera.title })
      },
    )
  })
}
