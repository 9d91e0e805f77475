// Keeps strangers out. While the setting INVITE holds a secret, starting a lab needs it.
import error
import settings
import sha256
import unicode
import ./state { database }

fn secret() -> settings.Secret? { settings.secret("INVITE") }

pub fn is_needed() -> Bool { secret() is not none }

// Permission to join the lab that has this code, or without a code to start a lab.
pub check Admission { pub readonly lab_code: Text? }

// Whether blanks around a lab's code or an invite count. A form ignores them, since they come along
// when a text is pasted.
pub type Blanks = counted | ignored

fn Blanks.lab_code(self, code: Str) -> Str {
  if self is :ignored { code.trim() } else { code }
}

fn Blanks.invite(self, invite: Str) -> Str {
  if self is :ignored { unicode.trim(invite) } else { invite }
}

// What someone shows to get in.
pub data Pass { lab_code: Str? = none, invite: Str? = none, blanks: Blanks = :counted }

// Fails with 400 for a code that no lab has, and with 403 for any other stranger.
pub fn admit(pass: Pass) -> Admission {
  lab_code = pass.lab_code.map(code => pass.blanks.lab_code(code))
  if lab_code is some(code) {
    database.state().labs.check_code(code)
  } else if secret() is some(expected) and not pass.has_invite(expected) {
    fail error.forbidden("Starting a lab here needs the right invite.", code: "invite_needed")
  }

  Admission { lab_code }
}

fn Pass.has_invite(self, expected: settings.Secret) -> Bool {
  given = @invite else return false
  sha256.constant_time_eq(@blanks.invite(given), @blanks.invite(expected.expose()))
}
