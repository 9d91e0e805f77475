// The box in which a structure's atoms are pasted, and what a check says about them.
import markup
import server/http { Request, Response, SignedIn }
import server/verbs { Verbs }
import /src/checks
import /src/replies { AtomReply, CheckReply }
import ./forms
import ./layout
import ./set as set_page

// The form is posted to the set's own page, so that the address is still one that can be redrawn.
pub fn add_routes(edit router: http.Router<Text>) {
  router.with(checks.options, group => group.stream("POST /app/sets/:id", check_atoms))
}

// `download` is sent by the button for that.
data AtomsForm is http.Form { atoms: Text, download: Bool }

pub fn blank_form(id: Str) -> Html { form(id, "", "") }

// `outcome` is the answer, or the reason that there's none.
fn form(id: Str, typed: Str, outcome: Html) -> Html {
  """
    <h2>Check a structure</h2>
    <form method="post" action="/app/sets/{id}">
      <label>Atoms: a label, x, y, z and perhaps an occupancy on each line, or one CIF atom loop
        <textarea name="atoms" class="wide" rows="8" spellcheck="false" placeholder="O1 0.2624(1) 0.2624(1) 0.2624(1)">{typed}</textarea>
      </label>
      <button>Check these atoms</button>
      <button name="download" value="true">Download the cell</button>
    </form>
    {outcome}
    """
}

fn check_atoms(
  caller: SignedIn<Text>,
  edit out: http.Stream,
  request: Request,
  id: Str,
  posted: AtomsForm,
) {
  page = forms.attempt(
    "a form's atoms weren't checked",
    () => answer(caller, edit out, request, id, posted),
    (status, why) => {
      refused = form(id, posted.atoms, layout.focused_reason(why))
      set_page.draw_refused(caller, request, id, status, :atoms(refused))
    },
  )

  if page is some(response) { out.send(response) }
}

// Returns the page with the answer, or none if the cell has been sent as a download.
fn answer(
  caller: SignedIn<Text>,
  edit out: http.Stream,
  request: Request,
  id: Str,
  posted: AtomsForm,
) -> Response? {
  if posted.download {
    checks.send_cell(caller, edit out, request, id, posted.atoms)
    return none
  }

  answered = form(id, posted.atoms, tables(checks.answer(caller, request, id, posted.atoms)))
  set_page.draw(caller, request, id, 200, :atoms(answered))
}

// This takes the focus, which scrolls the page to it.
fn tables(reply: CheckReply) -> Html {
  var atoms = List<Html>(), contents = List<Html>()
  for at, atom in reply.atoms { atoms.push(row(at + 1, atom, reply.atoms)) }
  for entry in reply.contents {
    contents.push("<tr><td>{entry.element}</td><td>{entry.count}</td></tr>")
  }

  left_out: Html = if reply.dummies is some(labels) {
    "<p>Left out as dummy atoms: {layout.codes(labels)}</p>"
  } else {
    ""
  }

  """
    <h3 tabindex="-1" autofocus>Atoms</h3>
    <table>
      <tr><th>Atom</th><th>Label</th><th>Element</th><th>Placed at</th><th>Orbit</th><th>Representative</th><th>Multiplicity</th><th>Site symmetry</th><th>Notes</th></tr>
      {atoms}
    </table>
    {left_out}
    <h3>Contents of the cell</h3>
    <table>
      <tr><th>Element</th><th>Count</th></tr>
      {contents}
    </table>
    """
}

fn row(number: Int, atom: AtomReply, all: [AtomReply]) -> Html {
  var notes = List<Html>()
  if atom.same_site_as is some(earlier) {
    notes.push("<mark>Same site as {all[earlier - 1].label} (atom {earlier})</mark>")
  }

  if atom.near_own_image == true {
    notes.push(
      "<mark>Near its own image, so it may belong on a special site and be counted too often</mark>"
    )
  }

  """
    <tr>
      <td>{number}</td>
      <td>{atom.label}</td>
      <td>{atom.element}</td>
      <td><code>{atom.placed}</code></td>
      <td>{atom.orbit}</td>
      <td><code>{atom.representative}</code></td>
      <td>{atom.multiplicity}</td>
      <td>{atom.site_symmetry}</td>
      <td>{notes}</td>
    </tr>
    """
}
