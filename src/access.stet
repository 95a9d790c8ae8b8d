// Who is calling. Editors and partners have tokens that the operator lists in the settings, and
// each camera has a key that an editor issues.
import codec
import settings
import server/auth
import server/config
import server/http
import ./state { database }

pub const editor_role = 1
const no_role = 0

// A handler takes one of these first, to say who may call it.
pub type Editor = http.Staff<Text>
pub type EditorOrPartner = http.SignedIn<Text>

// This goes with `caller_kinds: ["camera"]`. No route without that option accepts a camera's key.
pub type CameraCaller = http.SignedIn<Text>

pub type Tokens { editors: config.Tokens, partners: config.Tokens }

pub fn Tokens.from_settings() -> Tokens {
  editors = config.tokens_from_env("EDITOR_TOKENS")
  partners = if settings.has("PARTNER_TOKENS") {
    config.tokens_from_env("PARTNER_TOKENS")
  } else {
    config.empty_tokens()
  }

  // Such a partner would sign in as an editor.
  if partners.overlaps(editors) {
    fail settings.invalid("PARTNER_TOKENS", "one of its tokens is also in EDITOR_TOKENS")
  }

  Tokens { editors, partners }
}

// Each kind of caller has a prefix, so that two with the same name aren't taken for one.
pub fn sign_in(tokens: Tokens, request: http.SignInRequest) -> auth.SignIn<Text> {
  if auth.verify_token(request.bearer(), tokens.editors) is some(proof) {
    return auth.by_proof_lookup(proof, editor => :found("editor:{editor.id}", editor_role))
  }

  if auth.verify_token(request.bearer(), tokens.partners) is some(proof) {
    return auth.by_proof_lookup(proof, partner => :found("partner:{partner.id}", no_role))
  }

  camera = auth.by_hash(request.bearer(), hash => {
    (id, _) = database.state().cameras.find(it => it.key_hash, codec.hex(hash)) else return :unknown
    :found("camera:{id}", no_role)
  })

  auth.restrict_to_routes_of_kind("camera", camera)
}

// Returns none if the caller isn't a camera.
pub fn camera_of(caller_id: Str) -> Str? { caller_id.strip_prefix("camera:") }
