// Signing up, logging in and leaving.
import error
import json { Json }
import server/account
import server/http { Anyone, NoLimit, Request, Response, SignedIn }
import server/members
import server/saved_state
import server/verbs { Verbs }
import ./invitation { Pass }
import ./state { database, State }

pub fn add_routes(edit router: http.Router<Text>) {
  router.write("POST /logout", log_out)
  router.read("GET /lab", show_lab)

  // These hash a password, so they get a longer time limit.
  router.with(members.slow, group => {
    group.write("POST /join", join)
    group.write("POST /login", log_in)
    group.write("DELETE /me", leave)
  })

  members.on_removed(edit router, database, State.remove_member)
}

// Makes an account, puts it in a lab and signs it in. Without a code, the member starts a lab of
// their own.
pub fn enroll(
  request: Request,
  login: members.Login,
  pass: Pass,
  respond: fn(members.Member) -> Response,
) -> Response {
  // This comes first, so that a stranger can't learn whether a name is taken, and costs no password
  // hash.
  admission = invitation.admit(pass)
  members.sign_up_and_log_in(request, login, database, (saved_state.Draft { state, tx }, new) => {
    state.labs.join(edit tx, admission)
    respond(new.to_member())
  })
}

data Join is Json { name: Text, password: account.Password, lab_code: Text?, invite: Text? }

// server/members limits these two itself.
fn join(_: Anyone<NoLimit>, request: Request, new: Join) -> Response {
  pass = Pass { lab_code: new.lab_code, invite: new.invite, blanks: :counted }
  enroll(request, members.Login(new.name, new.password), pass, member => member.to_response(201))
}

fn log_in(_: Anyone<NoLimit>, request: Request) -> Response {
  members.log_in_by_name(request, database)
}

fn log_out(caller: SignedIn<Text>, request: Request) -> Response {
  members.log_out(request, caller, database)
}

// Ten minutes after logging in, a member has to send their password to do this.
fn leave(caller: SignedIn<Text>, request: Request) -> Response {
  password = account.password_if_sent(request)
  members.delete_account(request, caller, password, database, password_grace: 600s)
}

data LabReply is Json { code: Text }

fn show_lab(caller: SignedIn<Text>) -> LabReply {
  LabReply { code: error.found(database.state().labs.code_for(caller)) }
}
