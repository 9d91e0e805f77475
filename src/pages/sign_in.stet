// Joining and signing in from a browser, and the page for a request that's refused.
import error
import markup
import server/account
import server/http { Anyone, NoLimit, Request, Response, SignedIn }
import server/members
import server/verbs { Verbs }
import /src/accounts
import /src/invitation { Pass }
import /src/state { database }
import ./layout

pub fn add_routes(edit router: http.Router<Text>) {
  router.write("POST /app/logout", log_out)
  router.with(members.slow, group => {
    group.write("POST /app/join", join)
    group.write("POST /app/login", log_in)
  })
}

data JoinForm is http.Form {
  name: Text,
  password: account.Password,
  lab_code: Text?,
  invite: Text?,
}

fn join(_: Anyone<NoLimit>, request: Request, form: JoinForm) -> Response {
  pass = Pass { lab_code: form.lab_code, invite: form.invite, blanks: :ignored }
  accounts.enroll(request, members.Login(form.name, form.password), pass, _ => http.redirect("/"))
}

fn log_in(_: Anyone<NoLimit>, request: Request) -> Response {
  members.log_in(request, members.login_in(request, "name"), database, (_, _) => http.redirect("/"))
}

fn log_out(caller: SignedIn<Text>, request: Request) -> Response {
  members.log_out(request, caller, database, http.redirect("/"))
}

// Someone who isn't signed in gets the forms for that, in place of the page that they asked for.
pub fn error_page(failure: error.Error) -> Response {
  if failure.status == 401 {
    note: Html = if failure.client_code() == "bad_password" {
      `<p class="rejected">That name and password don't match.</p>`
    } else {
      ""
    }

    return layout.for_anyone(401, "Space groups from their generators", "{note}{forms()}")
  }

  layout.failure_page(failure.status, """
    {layout.reason(failure.public_message())}
    <p>Go back to try again, or see <a href="/">your sets</a>.</p>
    """)
}

fn forms() -> Html {
  invite_field: Html = if invitation.is_needed() {
    `<label>The invite, if you're starting a lab <input name="invite" autocomplete="off"></label>`
  } else {
    ""
  }

  """
    <div class="columns">
      <form method="post" action="/app/login">
        <h2>Sign in</h2>
        <label>Name <input name="name" autocomplete="username" required></label>
        <label>Password <input name="password" type="password" autocomplete="current-password" required></label>
        <button>Sign in</button>
      </form>
      <form method="post" action="/app/join">
        <h2>Join</h2>
        <label>Name <input name="name" autocomplete="username" required></label>
        <label>Password <input name="password" type="password" autocomplete="new-password" minlength="8" required></label>
        <label>Your lab's code, or blank to start a lab <input name="lab_code"></label>
        {invite_field}
        <button>Join</button>
      </form>
    </div>
    """
}
