// An archive of webcam pictures, which selects smooth time-lapse sequences from them. README.md has
// its routes and settings, and NOTES.md has the rules that must always hold.

import cores
import settings
import system
import server/attachments
import server/blobs
import server/config
import server/http
import server/saved_state
import ./access
import ./cameras
import ./erasing
import ./frames
import ./pause
import ./sequences
import ./state { database }
import ./striking
import ./thinning
import ./uploads

// A camera that sends a megabyte every minute stays far under these, once its frames are thinned.
const camera_quota = uploads.Quota { max_bytes: 1 << 40, max_frames: 1_000_000 }

// No route begins to send a picture until all of it has been read back from the disk.
claim before attachments.send(_, _, picture, _, _, _) {
  blobs.read(_, picture.blob, 0, picture.blob.size, _) returned _
}

claim before attachments.show(_, _, picture, _, _) {
  blobs.read(_, picture.blob, 0, picture.blob.size, _) returned _
}

fn add_routes(edit router: http.Router<Text>) {
  cameras.add_routes(edit router)
  uploads.add_routes(edit router)
  frames.add_routes(edit router)
  erasing.add_routes(edit router)
  striking.add_routes(edit router)
  sequences.add_routes(edit router)
  pause.add_routes(edit router)
  thinning.add_job(edit router)
  router.health("/healthz", () => true)
}

fn main() { serve(camera_quota) }

fn serve(quota: uploads.Quota) {
  system.private_file_modes()  // so that this machine's other users can't read what it saves
  host = settings.host("HOST") else "127.0.0.1"
  port = settings.port("PORT") else 8080
  tokens = access.Tokens.from_settings()
  http_config = http.Config {
    max_body: 65_536,
    staff_role: access.editor_role,
    logged_params: ["id"],
  }

  // Check the settings first, since opening the data may upgrade it, and that can't be undone.
  http_config.validate(host)
  with saved_state.Store = database.open(), settings.Given = settings.give(quota) {
    cores.each(config.core_count(port), _ => {
      http.serve(
        host,
        port,
        http_config,
        request => access.sign_in(tokens, request),
        http.coded_errors,
        add_routes,
        store: database.upkeep(),
      )
    })
  }
}
