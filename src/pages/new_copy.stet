// The form that copies a set to another origin.
import markup
import server/http { Request, Response, SignedIn }
import server/verbs { Verbs }
import /src/names
import /src/sets
import /src/state { database }
import ./forms
import ./layout
import ./set as set_page

pub fn add_routes(edit router: http.Router<Text>) {
  router.write("POST /app/sets/:id/copy", create)

  // A copy that's refused leaves the browser here, and live.js redraws a page from its address.
  router.read("GET /app/sets/:id/copy", set_page.show)
}

// The fields take any text, so that a form that's refused can be shown again as it was typed.
data CopyForm is http.Form { name: Text, origin: Text = "" }

pub fn blank_form(id: Str) -> Html { form(id, CopyForm { name: "" }, "") }

fn form(id: Str, typed: CopyForm, reason: Html) -> Html {
  """
    <h2>Copy to another origin</h2>
    <p>Say where the copy's origin, p, lies in this set's coordinates. A point at x here is at x - p in the copy.</p>
    <form method="post" action="/app/sets/{id}/copy">
      <label>Name <input name="name" value="{typed.name}" maxlength="200" required></label>
      <label>Origin <input name="origin" value="{typed.origin}" spellcheck="false" placeholder="-1/8,-1/8,-1/8" required></label>
      <button>Copy this set</button>
    </form>
    {reason}
    """
}

fn create(caller: SignedIn<Text>, request: Request, id: Str, posted: CopyForm) -> Response {
  forms.attempt(
    "a form's copy wasn't saved",
    () => save(caller, request, id, posted),
    (status, why) => {
      refused = form(id, posted, layout.focused_reason(why))
      set_page.draw_refused(caller, request, id, status, :new_copy(refused))
    },
  )
}

fn save(caller: SignedIn<Text>, request: Request, id: Str, posted: CopyForm) -> Response {
  name = names.from_form(posted.name)
  database.write(request, caller, (state, tx) => {
    (copy_id, _) = sets.add_copy(edit state, edit tx, id, name, posted.origin)
    http.redirect("/app/sets/{copy_id}")
  })
}
