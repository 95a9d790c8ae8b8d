// The callers that the scenes share.
import server/scenarios { TestClient, as_user }

pub const token_settings: List<Text> = [
  "EDITOR_TOKENS=edda:[REDACTED]",
  "PARTNER_TOKENS=pall:[REDACTED]",
]

pub fn bearer(name: Str, token: Str) -> TestClient {
  as_user(name).with_header("authorization", "Bearer {token}")
}

pub fn editor() -> TestClient { bearer("edda", "[REDACTED]") }
pub fn partner() -> TestClient { bearer("pall", "[REDACTED]") }
