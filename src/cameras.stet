// The routes that register and list cameras.
import error
import json { Json }
import server/http { Request, Response }
import server/verbs { Verbs }
import ./access { Editor, EditorOrPartner }
import ./paging { Page, PageQuery }
import ./state { Camera, CameraId, Title, database }

pub fn add_routes(edit router: http.Router<Text>) {
  router.write("POST /cameras", register)
  router.read("GET /cameras", list)
}

data NewCamera is Json { id: CameraId, title: Title }
data CameraView is Json { id: Text, title: Text }

fn register(editor: Editor, request: Request, new: NewCamera) -> Response {
  database.write(request, editor, (state, _) => {
    if state.cameras.has(new.id) {
      fail error.conflict("a camera already has that id", code: "camera_exists")
    }

    state.cameras.insert(new.id, Camera { title: new.title })
    http.json_of(201, CameraView { id: new.id, title: new.title })
  })
}

fn list(_: EditorOrPartner, request: Request, query: PageQuery) -> Page<CameraView> {
  database.read(request, state => {
    Page.of(state.cameras.all()
      .page(query.cursor, query.limit, (id, camera) => CameraView { id, title: camera.title }))
  })
}
