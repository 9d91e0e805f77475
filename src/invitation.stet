// Keeps strangers out. While the setting INVITE holds a secret, starting a lab needs it.
import error
import settings
import sha256
import unicode
import ./state { database }

fn secret() -> settings.Secret? { settings.secret("INVITE") }

pub fn is_needed() -> Bool { secret() is not none }

// Permission to join the lab that has this code, or without a code to start a lab.
pub check Admission { pub readonly lab_code: Text? }

// Fails with 400 for a code that no lab has, and with 403 for any other stranger. Call it before
// signing anyone up, so that they can't learn whether a name is taken, and cost no password hash.
pub fn admit(lab_code: Str?, invite: Str?, ignores_blanks: Bool = false) -> Admission {
  if lab_code is some(code) {
    database.state().labs.check_code(code)
  } else if secret() is some(expected) {
    is_invited = invite is some(given) and matches(given, expected.expose(), ignores_blanks)
    if not is_invited {
      fail error.forbidden("Starting a lab here needs the right invite.", code: "invite_needed")
    }
  }

  Admission { lab_code }
}

fn matches(given: Str, expected: Str, ignores_blanks: Bool) -> Bool {
  if not ignores_blanks { return sha256.constant_time_eq(given, expected) }
  sha256.constant_time_eq(unicode.trim(given), unicode.trim(expected))
}
