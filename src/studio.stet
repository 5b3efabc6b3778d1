// The studio key, which keeps strangers from filling the server with weddings.
import settings { Secret }
import sha256

const min_key_chars = 16

pub type Studio { key: Secret? }

pub fn from_settings() -> Studio {
  // To `settings`, an empty value isn't set, and that would leave the server open.
  is_set = Env.names().has("STUDIO_KEY")
  match settings.secret("STUDIO_KEY") {
    some(key) if key.expose().char_count() >= min_key_chars => Studio { key }
    none if not is_set => Studio { key: none }
    else => fail settings.invalid("STUDIO_KEY", "must have at least {min_key_chars} characters")
  }
}

pub fn Studio.accepts(self, sent: Str?) -> Bool {
  claim result == match @key {
    some(required) => sent is some(given) and given.bytes == required.expose().bytes
    none => true
  }

  key = @key else return true
  sent is some(given) and sha256.constant_time_eq(given, key.expose())
}
