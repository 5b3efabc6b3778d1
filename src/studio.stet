// The studio key, which keeps strangers from filling the server with weddings.
import settings { Secret }
import sha256

const min_key_chars = 16

pub type Studio { key: Secret? }

pub fn from_settings() -> Studio {
  if not settings.has("STUDIO_KEY") { return Studio { key: none } }

  // `secret` is none for an empty value, which mustn't leave the server open.
  if settings.secret("STUDIO_KEY") is some(key) and key.expose().char_count() >= min_key_chars {
    return Studio { key }
  }

  fail settings.invalid("STUDIO_KEY", "must have at least {min_key_chars} characters")
}

pub fn Studio.accepts(self, sent: Str?) -> Bool {
  key = @key else return true
  sent is some(given) and sha256.constant_time_eq(given, key.expose())
}
