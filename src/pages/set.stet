// One set's page, with its group and orbits or the reason that it was rejected.
import markup
import server/http { Request, Response, SignedIn }
import server/verbs { Verbs }
import /src/access
import /src/checks
import /src/names
import /src/replies { GroupReply, OrbitReply, SetReply }
import /src/sets
import /src/state { database }
import /src/triplet
import ./check
import ./forms
import ./layout
import ./new_copy { CopyForm }

pub fn add_routes(edit router: http.Router<Text>) {
  router.read("GET /app/sets/:id", show)
  router.with(checks.options, group => group.stream("POST /app/sets/:id", check_atoms))
  router.write("POST /app/sets/:id/delete", delete)
  router.write("POST /app/sets/:id/copy", create_copy)

  // A copy that's refused leaves the browser here, and live.js redraws a page from its address.
  router.read("GET /app/sets/:id/copy", show)
}

fn show(caller: SignedIn<Text>, request: Request, id: Str) -> Response {
  set_page(caller, request, id, 200, check.section(id, "", ""))
}

// Only a closed set's page has the `box` for atoms and the form for a copy, which is blank unless
// it's given.
fn set_page(
  caller: SignedIn<Text>,
  request: Request,
  id: Str,
  status: u16,
  box: Html,
  copy_form: Html? = none,
) -> Response {
  database.read(request, state => {
    set = replies.of_set(id, access.submission(state, access.viewer_for(caller), id))
    generators = set.generators.map(triplet.format_operation)
    centering = set.centering.map(triplet.format_translation)
    both: Html = "{box}{copy_form else new_copy.blank_section(id)}"
    forms_if_closed: Html = if set.group is none { "" } else { layout.kept(both) }
    layout.for_member(
      names.shown(set.name),
      """
        {layout.live(answer(set))}
        {forms_if_closed}
        <h2>As posted</h2>
        <p>{numbered("g", generators)}</p>
        <p>{numbered("c", centering)}</p>
        <form method="post" action="/app/sets/{id}/delete"><button>Delete this set</button></form>
        """,
      status,
    )
  })
}

// `download` is sent by the button for that.
data AtomsForm is http.Form { atoms: Text, download: Bool }

fn check_atoms(
  caller: SignedIn<Text>,
  edit out: http.Stream,
  request: Request,
  id: Str,
  posted: AtomsForm,
) {
  page = forms.attempt<Response?>(
    "a form's atoms weren't checked",
    () => {
      if posted.download {
        checks.send_cell(caller, edit out, request, id, posted.atoms)
        return none
      }

      tables = check.tables(checks.answer(caller, request, id, posted.atoms))
      set_page(caller, request, id, 200, check.section(id, posted.atoms, tables))
    },
    (status, why) => {
      box = check.section(id, posted.atoms, layout.focused_reason(why))

      // The text comes back even if the set has been deleted.
      set_page(caller, request, id, status, box) catch _ { layout.failure_page(status, box) }
    },
  )

  if page is some(response) { out.send(response) }
}

fn create_copy(caller: SignedIn<Text>, request: Request, id: Str, posted: CopyForm) -> Response {
  forms.attempt(
    "a form's copy wasn't saved",
    () => {
      name = names.from_form(posted.name)
      database.write(request, caller, (state, tx) => {
        (copy_id, _) = sets.add_copy(edit state, edit tx, id, name, posted.origin)
        http.redirect("/app/sets/{copy_id}")
      })
    },
    (status, why) => {
      form = new_copy.section(id, posted, layout.focused_reason(why))

      // What was typed comes back even if the set has been deleted.
      set_page(caller, request, id, status, check.section(id, "", ""), form) catch _ {
        layout.failure_page(status, form)
      }
    },
  )
}

fn delete(caller: SignedIn<Text>, request: Request, id: Str) -> Response {
  database.write(request, caller, (state, tx) => {
    sets.remove(edit state, tx, id)
    http.redirect("/")
  })
}

fn answer(set: SetReply) -> Html {
  if set.group is some(group) { return describe(set.id, group) }

  detail = set.rejection?.message else ""
  """
    <p class="{set.status}">This set's status is {set.status}. {detail}</p>
    """
}

fn describe(id: Str, group: GroupReply) -> Html {
  """
    <p class="closed">This set closes into a group of order {group.order}, with point group {group.point_group}.</p>
    <h2>Wyckoff orbits</h2>
    <p>To each position, add {layout.codes(group.centering.map(triplet.format_translation))}</p>
    <table>
      <tr><th>Orbit</th><th>Multiplicity</th><th>Site symmetry</th><th>Representative</th><th>Coordinates</th></tr>
      {List.filled_by(group.orbits.size, at => row(at + 1, group.orbits[at]))}
    </table>
    <p><a id="download" href="/sets/{id}/orbits.csv">Download the orbit table</a></p>
    <h2>Operations</h2>
    <p>{numbered("", group.operations.map(op => op.triplet))}</p>
    """
}

fn row(number: Int, orbit: OrbitReply) -> Html {
  """
    <tr>
      <td>{number}</td>
      <td>{orbit.multiplicity}</td>
      <td>{orbit.site_symmetry}</td>
      <td><code>{orbit.representative}</code></td>
      <td>{layout.codes(orbit.coordinates)}</td>
    </tr>
    """
}

fn numbered(prefix: Str, texts: [Text]) -> List<Html> {
  layout.codes(List.filled_by(texts.size, at => "({prefix}{at + 1}) {texts[at]}"))
}
