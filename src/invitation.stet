// Keeps strangers out. While the setting INVITE holds a secret, starting a lab needs it.
import error
import settings
import sha256
import unicode

fn secret() -> settings.Secret? { settings.secret("INVITE") }

pub fn is_needed() -> Bool { secret() is not none }

// Permission to join the lab that has this code, if there is one, or without a code to start a lab.
pub check Admission { pub readonly lab_code: Text? }

// Fails with 403 for a stranger. Call it before signing anyone up, so that they get that whatever
// their name and password are, and cost no password hash.
pub fn admit(lab_code: Str?, invite: Str?, ignores_blanks: Bool = false) -> Admission {
  if lab_code is none and secret() is some(expected) {
    is_invited = invite is some(given) and matches(given, expected.expose(), ignores_blanks)
    if not is_invited {
      fail error.forbidden("Starting a lab here needs the right invite.", code: "invite_needed")
    }
  }

  Admission { lab_code }
}

fn matches(given: Str, expected: Str, ignores_blanks: Bool) -> Bool {
  if not ignores_blanks { return sha256.constant_time_eq(given, expected) }
  sha256.constant_time_eq(unicode.trim(given), unicode.trim(expected))
}
