// The ADMIN_TOKEN setting, which is the first admin's token. No other module sees its text.
import error
import settings
import sha256
import server/config

pub type AdminToken { pub readonly hash: [u8; 32] }

// Fails unless the value is long enough to be safe, and can be sent as a bearer token.
pub fn from_settings() -> AdminToken {
  secret = settings.secret("ADMIN_TOKEN") else fail invalid("it isn't set")
  bytes = secret.expose().exact_bytes()
  text = bytes.utf8() else fail invalid("it isn't UTF-8, so no request could send it")
  if text.char_list().any(c => c is '\u{0}'..='\u{1f}' | '\u{7f}'..='\u{9f}') {
    fail invalid("it has a control character, such as a line feed, so no request could send it")
  }

  if text.starts_with(" ") or text.ends_with(" ") {
    fail invalid("it begins or ends with a space, so no request could send it")
  }

  if text.size < 16 { fail invalid("it's under 16 bytes, so it could be guessed") }
  if text.size > 2048 { fail invalid("it's over 2,048 bytes") }
  AdminToken { hash: sha256.sha256(text) }
}

fn invalid(take reason: LogLine) -> error.Error { config.invalid("ADMIN_TOKEN", reason) }
