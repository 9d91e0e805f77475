import json { Json }
import settings
import server/http
import server/members
import server/private_rows { Private }
import server/saved_state
import server/scenarios { TestClient, start, stored_rows, wait }
import server/verbs { Verbs }
import ./accounts
import ./closing
import ./main as server
import ./samples { set_of }
import ./scenes { sign_up, with_server }
import ./state { database, Name, Submission }
import ./wyckoff

with scenarios

// Posts a set by the JSON route and by the form, and returns the two statuses.
fn post_both(member: TestClient, name: Str) -> (Int, Int) {
  body = json.object().put("name", name).put("generators", List<Int>()).finish()
  (
    member.post("/sets", body).status(),
    member.post("/app/sets", "name={name.percent_encode()}", :form).status(),
  )
}

fn stored_names(member: TestClient) -> List<Text> {
  list = member.get("/sets")
  List.filled_by(list.int_at("sets.size"), at => list.text_at("sets.{at}.name"))
}

test "a name that's only white space, or has a control character, is refused" {
  with_server(() => {
    ann = sign_up("ann")
    for name in ["   ", "\u{a0}", "a\tb"] { expect post_both(ann, name) == (400, 400) }
    expect post_both(ann, " a ") == (202, 303)
    expect stored_names(ann) == [" a ", " a "]
  })
}

data OldSet is Json { name: Name, is_closed: Bool }

fn store_old_set(
  caller: http.SignedIn<Text>,
  request: http.Request,
  posted: OldSet,
) -> http.Response {
  database.write(request, caller, (state, tx) => {
    (id, set) = (tx.new_id(), set_of(if posted.is_closed { "-x,-y,-z" } else { "" }))
    var submission = Submission { name: posted.name, posted_at: tx.now, set }
    if posted.is_closed {
      submission.outcome = :closed(wyckoff.solve(set) catch _ { panic("P-1 closes") })
    }

    state.sets.insert((tx.user_id, id), Private(tx.user_id, submission))
    http.text(200, id)
  })
}

// Until NEW is set, this stands in for a release that took any name. It has no workers.
fn main() {
  if settings.has("NEW") { return server.serve(closing.Limits {}) }

  options = saved_state.Options { members: members.Options { token_transport: :cookie } }
  with saved_state.Store = database.open(options) {
    http.serve(
      "127.0.0.1",
      scenarios.port,
      http.Config {},
      request => members.identify_caller(request, database.members()),
      http.coded_errors,
      router => {
        accounts.add_routes(edit router)
        router.write("POST /sets", store_old_set)
      },
      store: database.upkeep(),
    )
  }
}

// Starts this release on an older one's data, in which a member has two sets of this name: P-1,
// which is closed, and P1, which is queued. Passes on the member and the two ids.
fn with_old_sets(name: Name, scene: fn(TestClient, Str, Str)) {
  scenarios.run(main, () => {
    ann = sign_up("ann")
    ids = [true, false].map(
      is_closed => ann.post("/sets", json.encode(OldSet { name, is_closed })).body
    )
    start(["NEW=1"])
    wait(1s)
    scene(ann, ids[0], ids[1])
  })
}

test "a set that was stored with a blank name opens, and gets its answer" {
  with_old_sets("   ", (ann, closed, queued) => {
    for (id, order) in [(closed, 2), (queued, 1)] {
      set = ann.get("/sets/{id}")
      expect set.text_at("name") == "   " and set.int_at("group.order") == order
      expect ann.get("/").contains("href=\"/app/sets/{id}\">(no name)</a>")
      expect ann.get("/").contains("<option value=\"{id}\">(no name)</option>")
      expect ann.get("/app/sets/{id}").contains("<h1>(no name)</h1>")
    }
  })
}
