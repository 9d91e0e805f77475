// A member's own page, which follows the progress of their sets.
import error
import markup
import server/http { Request, Response, SignedIn }
import server/verbs { Verbs }
import /src/access
import /src/names
import /src/replies { SetSummary }
import /src/sets
import /src/state { database, max_sets_per_member }
import ./compare
import ./layout
import ./new_set

pub fn add_routes(edit router: http.Router<Text>) { router.read("GET /", show) }

fn show(caller: SignedIn<Text>, request: Request) -> Response {
  database.read(request, state => {
    own = sets.newest_first(state, access.viewer_for(caller), "", max_sets_per_member).items
    lab_code = error.found(state.labs.code_for(caller))
    layout.for_member(
      "Your sets",
      """
        {layout.live(progress(own))}
        {new_set.blank_form()}
        <h2>Your lab</h2>
        <p>Labs take turns on the workers. Others join yours with the code <code>{lab_code}</code></p>
        """,
    )
  })
}

fn progress(own: [SetSummary]) -> Html {
  if own.is_empty() { return "<p>You haven't posted a set yet.</p>" }

  done = own.count(set => set.status != "queued")
  """
    <p><progress value="{done}" max="{own.size}"></progress> {done} of {own.size} done</p>
    <table>
      <tr><th>Set</th><th>Status</th><th>Point group</th><th>Order</th></tr>
      {own.map(row)}
    </table>
    {compare.form(own)}
    """
}

fn row(set: SetSummary) -> Html {
  order: Text = if set.order is some(n) { "{n}" } else { "" }
  """
    <tr>
      <td><a id="set-{set.id}" href="/app/sets/{set.id}">{names.shown(set.name)}</a></td>
      <td class="{set.status}">{set.status}</td>
      <td>{set.point_group else ""}</td>
      <td>{order}</td>
    </tr>
    """
}
