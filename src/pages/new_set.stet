// The form that posts a set as triplets, which can be pasted from a structure file.
import error
import markup
import server/http { Request, Response, SignedIn }
import server/verbs { Verbs }
import /src/names
import /src/operation { GeneratorSet }
import /src/sets
import /src/state { database }
import /src/triplet
import ./forms
import ./layout

pub fn add_routes(edit router: http.Router<Text>) { router.write("POST /app/sets", create) }

// The fields take any text, so that a form that's refused can be shown again as it was typed.
data SetForm is http.Form { name: Text, generators: Text = "", centering: Text = "" }

pub fn blank_form() -> Html { form(SetForm { name: "" }) }

fn form(typed: SetForm) -> Html {
  """
    <h2>Post a set</h2>
    <form method="post" action="/app/sets">
      <label>Name <input name="name" value="{typed.name}" maxlength="200" required></label>
      <label>Generators, one on each line
        <textarea name="generators" rows="5" placeholder="-x,y,-z+1/2&#10;-x,-y,-z">{typed.generators}</textarea>
      </label>
      <label>Centering vectors, one on each line
        <textarea name="centering" rows="3" placeholder="1/2,1/2,0">{typed.centering}</textarea>
      </label>
      <button>Close this set</button>
    </form>
    """
}

fn create(caller: SignedIn<Text>, request: Request, posted: SetForm) -> Response {
  forms.attempt(
    "a form's set wasn't saved",
    () => save(caller, request, posted),
    (status, why) => {
      layout.failure_page(status, "{layout.reason(why)}\n{form(posted)}")
    },
  )
}

fn save(caller: SignedIn<Text>, request: Request, posted: SetForm) -> Response {
  name = names.from_form(posted.name)
  set = read_set(posted)
  database.write(request, caller, (state, tx) => {
    (id, _) = sets.add(edit state, edit tx, name, set)
    http.redirect("/app/sets/{id}")
  })
}

fn read_set(posted: SetForm) -> GeneratorSet {
  var set = GeneratorSet { generators: [], centering: [] }
  for at, line in triplet_lines(posted.generators) {
    set.generators.push(
      triplet.parse_operation(line) else fail error.bad_request(
        "Generator {at + 1} isn't a rotation with a translation in twelfths, such as -x,y+1/2,-z."
      )
    )
  }

  for at, line in triplet_lines(posted.centering) {
    set.centering.push(
      triplet.parse_translation(line) else fail error.bad_request(
        "Centering vector {at + 1} isn't a vector in twelfths, such as 1/2,1/2,0."
      )
    )
  }

  set
}

// Unlike a text of atoms, these boxes have no comments, and a CR alone doesn't end a line. It's
// accepted as a space inside a triplet, and such a line has to keep its meaning. Two triplets with
// just a CR between them are refused, so neither is lost.
fn triplet_lines(text: Str) -> List<Str> {
  lines = text.lines().filter(line => not line.is_blank())
  error.check(
    lines.size <= sets.max_list_size,
    "A list can have at most {sets.max_list_size} lines.",
  )
  lines
}
