// Two groups side by side, and the form that picks them.
import markup
import server/http { Request, Response, SignedIn }
import server/verbs { Verbs }
import /src/names
import /src/replies { ComparisonReply, SetSummary, SideReply }
import /src/sets { Pair }
import ./layout

pub fn add_routes(edit router: http.Router<Text>) { router.read("GET /app/compare", show) }

pub fn form(own: [SetSummary]) -> Html {
  var options = List<Html>()
  for set in own {
    if set.status == "closed" {
      options.push("<option value=\"{set.id}\">{names.shown(set.name)}</option>")
    }
  }

  if options.size < 2 { return "" }

  """
    <h2>Compare two groups</h2>
    <form action="/app/compare">
      <label>First <select id="left" name="left" required>{options}</select></label>
      <label>Second <select id="right" name="right" required>{options}</select></label>
      <button id="compare">Compare</button>
    </form>
    """
}

fn show(caller: SignedIn<Text>, request: Request, pair: Pair) -> Response {
  var found = sets.compare(caller, request, pair)
  found.left.name = names.shown(found.left.name)
  found.right.name = names.shown(found.right.name)
  layout.for_member(
    "{found.left.name} and {found.right.name}",
    """
      <p>In the cell and origin as posted, {verdict(found)}.</p>
      <div class="columns">{side(found.left)}{side(found.right)}</div>
      """,
  )
}

fn verdict(found: ComparisonReply) -> Text {
  (left, right) = (found.left, found.right)
  match found.relation {
    :same => "these are the same group"
    :subgroup => "{left.name} is a subgroup of {right.name}, of index {right.order / left.order}"
    :supergroup => "{right.name} is a subgroup of {left.name}, of index {left.order / right.order}"
    :neither =>
      "neither group contains the other. They share a subgroup of order {found.shared_order}"
  }
}

fn side(group: SideReply) -> Html {
  var rows = List<Html>()
  for orbit in group.orbits {
    rows.push("""
      <tr><td>{orbit.multiplicity}</td><td>{orbit.site_symmetry}</td><td><code>{orbit.representative}</code></td></tr>
      """)
  }

  """
    <section>
      <h2>{group.name}</h2>
      <p>Order {group.order}, point group {group.point_group}</p>
      <p>Operations that the other lacks: {listed(group.extra_operations)}</p>
      <p>Centering that the other lacks: {listed(group.extra_centering)}</p>
      <table>
        <tr><th>Multiplicity</th><th>Site symmetry</th><th>Representative</th></tr>
        {rows}
      </table>
    </section>
    """
}

fn listed(triplets: [Text]) -> Html {
  if triplets.is_empty() { "none" } else { "{layout.codes(triplets)}" }
}
