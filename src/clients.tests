// The callers that the scenes share.
import json
import server/scenarios { Reply, TestClient, as_user }
import ./shots { Shot }

pub const token_settings: List<Text> = [
  "EDITOR_TOKENS=edda:[REDACTED]",
  "PARTNER_TOKENS=pall:[REDACTED]",
]

pub fn bearer(name: Str, token: Str) -> TestClient {
  as_user(name).with_header("authorization", "Bearer {token}")
}

pub fn editor() -> TestClient { bearer("edda", "[REDACTED]") }
pub fn partner() -> TestClient { bearer("pall", "[REDACTED]") }

pub fn new_camera(id: Str) -> TestClient {
  body = json.object().put("id", id).put("title", "The falls").finish()
  bearer(id, editor().post("/cameras", body).text_at("key"))
}

// Returns bytes that begin as a JPEG does, and differ for each time.
pub fn picture_of(shot: Shot) -> List<u8> {
  start: List<u8> = [0xff, 0xd8, 0xff, 0xe0]
  concat([start, "picture at {shot.taken_at}"])
}

pub fn upload_path(shot: Shot) -> Text {
  "/frames?taken_at={shot.taken_at}&brightness={shot.brightness}&clarity={shot.clarity}"
}

pub fn upload(camera: TestClient, shot: Shot) -> Reply {
  camera.call_with_bytes("POST", upload_path(shot), picture_of(shot))
}
