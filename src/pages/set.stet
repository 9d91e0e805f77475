// One set's page, with its group and orbits or the reason that it was rejected.
import markup
import server/http { Request, Response, SignedIn }
import server/verbs { Verbs }
import /src/access
import /src/names
import /src/replies { GroupReply, OrbitReply, SetReply }
import /src/sets
import /src/state { database }
import /src/triplet
import ./check
import ./layout
import ./new_copy

pub fn add_routes(edit router: http.Router<Text>) {
  router.read("GET /app/sets/:id", show)
  router.write("POST /app/sets/:id/delete", delete)
}

pub fn show(caller: SignedIn<Text>, request: Request, id: Str) -> Response {
  draw(caller, request, id, 200, none)
}

// One of the page's forms as it was typed, with its answer or the reason that it was refused.
pub type SentForm = atoms(Html) | new_copy(Html)

// Only a closed set's page has forms. Each is blank unless it's the one that was `sent`.
pub fn draw(
  caller: SignedIn<Text>,
  request: Request,
  id: Str,
  status: u16,
  sent: SentForm?,
) -> Response {
  database.read(request, state => {
    set = replies.of_set(id, access.submission(state, access.viewer_for(caller), id))
    generators = set.generators.map(triplet.format_operation)
    centering = set.centering.map(triplet.format_translation)
    forms_if_closed: Html = if set.group is none { "" } else { layout.kept(both_forms(id, sent)) }
    layout.for_member(
      names.shown(set.name),
      """
        {layout.live(answer(set))}
        {forms_if_closed}
        <h2>As posted</h2>
        <p>{numbered("g", generators)}</p>
        <p>{numbered("c", centering)}</p>
        <form method="post" action="/app/sets/{id}/delete"><button>Delete this set</button></form>
        """,
      status,
    )
  })
}

// If the set has been deleted, the form comes back by itself, so that what was typed isn't lost.
pub fn draw_refused(
  caller: SignedIn<Text>,
  request: Request,
  id: Str,
  status: u16,
  sent: SentForm,
) -> Response {
  draw(caller, request, id, status, sent) catch _ {
    match sent {
      :atoms(form) | :new_copy(form) => layout.failure_page(status, form)
    }
  }
}

fn both_forms(id: Str, sent: SentForm?) -> Html {
  atoms_form = if sent is some(:atoms(form)) { form } else { check.blank_form(id) }
  copy_form = if sent is some(:new_copy(form)) { form } else { new_copy.blank_form(id) }
  "{atoms_form}{copy_form}"
}

fn delete(caller: SignedIn<Text>, request: Request, id: Str) -> Response {
  database.write(request, caller, (state, tx) => {
    sets.remove(edit state, tx, id)
    http.redirect("/")
  })
}

fn answer(set: SetReply) -> Html {
  if set.group is some(group) { return describe(set.id, group) }

  detail = set.rejection?.message else ""
  """
    <p class="{set.status}">This set's status is {set.status}. {detail}</p>
    """
}

fn describe(id: Str, group: GroupReply) -> Html {
  """
    <p class="closed">This set closes into a group of order {group.order}, with point group {group.point_group}.</p>
    <h2>Wyckoff orbits</h2>
    <p>To each position, add {layout.codes(group.centering.map(triplet.format_translation))}</p>
    <table>
      <tr><th>Orbit</th><th>Multiplicity</th><th>Site symmetry</th><th>Representative</th><th>Coordinates</th></tr>
      {List.filled_by(group.orbits.size, at => row(at + 1, group.orbits[at]))}
    </table>
    <p><a id="download" href="/sets/{id}/orbits.csv">Download the orbit table</a></p>
    <h2>Operations</h2>
    <p>{numbered("", group.operations.map(op => op.triplet))}</p>
    """
}

fn row(number: Int, orbit: OrbitReply) -> Html {
  """
    <tr>
      <td>{number}</td>
      <td>{orbit.multiplicity}</td>
      <td>{orbit.site_symmetry}</td>
      <td><code>{orbit.representative}</code></td>
      <td>{layout.codes(orbit.coordinates)}</td>
    </tr>
    """
}

fn numbered(prefix: Str, texts: [Text]) -> List<Html> {
  layout.codes(List.filled_by(texts.size, at => "({prefix}{at + 1}) {texts[at]}"))
}
