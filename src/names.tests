import json { Json }
import settings
import server/http
import server/members
import server/private_rows { Private }
import server/saved_state
import server/scenarios { TestClient, fill_in_path, served_routes, start, wait }
import server/verbs { Verbs }
import ./accounts
import ./closing
import ./main as server
import ./samples { set_of }
import ./scenes { copy_body, post_triplets, sign_up, with_server }
import ./state { database, Name, Submission }
import ./wyckoff

with scenarios

// Posts a set by the JSON route and by the form, and returns the two statuses.
fn post_both(member: TestClient, name: Str) -> (Int, Int) {
  body = json.object().put("name", name).put("generators", List<Int>()).finish()
  (
    member.post("/sets", body).status(),
    member.post("/app/sets", "name={name.percent_encode()}", :form).status(),
  )
}

fn copy_both(member: TestClient, id: Str, name: Str) -> (Int, Int) {
  (
    member.post("/sets/{id}/copy", copy_body(name, "0,0,0")).status(),
    member.post("/app/sets/{id}/copy", "name={name.percent_encode()}&origin=0,0,0", :form).status(),
  )
}

fn last_two_names(member: TestClient) -> List<Text> {
  list = member.get("/sets?limit=2")
  List.filled_by(list.int_at("sets.size"), at => list.text_at("sets.{at}.name"))
}

test "a name that's only white space, or has a control character, is refused" {
  with_server(() => {
    ann = sign_up("ann")
    for name in ["   ", "\u{a0}", "a\tb"] { expect post_both(ann, name) == (400, 400) }
    expect post_both(ann, " a ") == (202, 303)
    expect last_two_names(ann) == [" a ", " a "]
  })
}

test "a set or a copy can't be named with only zero-width characters, but may have one" {
  with_server(() => {
    ann = sign_up("ann")
    id = post_triplets(ann, "")
    for name in ["\u{200b}", "\u{feff} \u{2060}"] {
      expect post_both(ann, name) == (400, 400) and copy_both(ann, id, name) == (400, 400)
    }

    joined = "a\u{200d}b"
    expect post_both(ann, joined) == (202, 303) and last_two_names(ann) == [joined, joined]
    expect copy_both(ann, id, joined) == (202, 303) and last_two_names(ann) == [joined, joined]
  })
}

// These are Unicode's White_Space and the zero-width characters, and then the control characters.
fn is_white_code(code: Int) -> Bool {
  code is 0x9..=0xd | 0x20 | 0x85 | 0xa0 | 0x1680 | 0x2000..=0x200a | 0x2028 | 0x2029 | 0x202f
    | 0x205f | 0x3000 | 0x200b..=0x200d | 0x2060 | 0xfeff
}

fn is_control_code(code: Int) -> Bool { code is 0..=0x1f | 0x7f..=0x9f }

test "in all of Unicode, a name is accepted and shown just when it has a character that isn't blank" {
  plane = each(0..17)
  for code in plane * 0x10000..(plane + 1) * 0x10000 {
    char = Char.of(u32(code)) else continue
    name = "\u{200c}{char} "
    is_blank = is_white_code(code) or is_control_code(code)
    expect (PostedName.of(name) is none) == is_blank and (shown(name) == "(no name)") == is_blank
  }
}

test "any character is refused, or stored as typed, by what it is and what's beside it" {
  (from, to) = each(
    (0, 0x60),
    (0x60, 0xb0),
    (0x167f, 0x1682),
    (0x1fff, 0x2061),
    (0x2fff, 0x3002),
    (0xfeff, 0xff00),
  )
  with_server(() => {
    ann = sign_up("ann")
    for code in from..to {
      char = Char.of(u32(code)) else panic("none of these is a surrogate")
      for (name, has_letter) in [("{char}", false), (" {char}\u{a0}", false), ("a{char}", true)] {
        if is_control_code(code) or (is_white_code(code) and not has_letter) {
          expect post_both(ann, name) == (400, 400)
        } else {
          expect post_both(ann, name) == (202, 303)
          expect last_two_names(ann) == [name, name]
        }
      }
    }
  })
}

data OldSet is Json { name: Name, is_closed: Bool }

fn store_old_set(
  caller: http.SignedIn<Text>,
  request: http.Request,
  posted: OldSet,
) -> http.Response {
  database.write(request, caller, (state, tx) => {
    (id, set) = (tx.new_id(), set_of(if posted.is_closed { "-x,-y,-z" } else { "" }))
    var submission = Submission { name: posted.name, posted_at: tx.now, set }
    if posted.is_closed {
      submission.outcome = :closed(wyckoff.solve(set) catch _ { panic("P-1 closes") })
    }

    state.sets.insert((tx.user_id, id), Private(tx.user_id, submission))
    http.text(200, id)
  })
}

// Until NEW is set, this stands in for a release that took any name. It has no workers.
fn main() {
  if settings.has("NEW") { return server.serve(closing.Limits {}) }

  options = saved_state.Options { members: members.Options { token_transport: :cookie } }
  with saved_state.Store = database.open(options) {
    http.serve(
      "127.0.0.1",
      scenarios.port,
      http.Config {},
      request => members.identify_caller(request, database.members()),
      http.coded_errors,
      router => {
        accounts.add_routes(edit router)
        router.write("POST /sets", store_old_set)
      },
      store: database.upkeep(),
    )
  }
}

// A member who has two sets of one name: P-1, which was closed, and P1, which was left queued.
data OldMember { client: TestClient, ids: List<Text> }

// Starts this release on an older one's data, which has a member for each of these names.
fn with_old_sets(names: [Name], scene: fn([OldMember])) {
  scenarios.run(main, () => {
    var owners = List<OldMember>()
    for at, name in names {
      client = sign_up("member{at}")
      bodies = [true, false].map(is_closed => json.encode(OldSet { name, is_closed }))
      owners.push(OldMember { client, ids: bodies.map(body => client.post("/sets", body).body) })
    }

    start(["NEW=1"])
    wait(1s)
    scene(owners)
  })
}

test "a set that was stored with a blank name opens, and gets its answer" {
  name: Name = each("   ", "\u{200b}")
  with_old_sets([name], owners => {
    ann = owners[0].client
    for at, id in owners[0].ids {
      set = ann.get("/sets/{id}")
      expect set.text_at("name") == name and set.int_at("group.order") == [2, 1][at]
      expect ann.get("/").contains("href=\"/app/sets/{id}\">(no name)</a>")
      expect ann.get("/").contains("<option value=\"{id}\">(no name)</option>")
      expect ann.get("/app/sets/{id}").contains("<h1>(no name)</h1>")
    }
  })
}

// Finds each page by itself, and counts the text in it, for every choice of the member's sets.
fn OldMember.counts_in_pages(self, text: Str) -> List<Int> {
  var counts = List<Int>()
  for (method, pattern) in served_routes() {
    if method != "GET" or not (pattern == "/" or pattern.starts_with("/app/")) { continue }
    for path in fill_in_path("{pattern}?left=:left&right=:right", @ids) {
      page = @client.get(path)
      expect page.status() == 200
      counts.push(page.body.count(text))
    }
  }

  counts
}

test "wherever a page names a set, it has (no name) for one that can't be seen, and for no other" {
  (name, is_blank): (Name, Bool) = each(
    (" ", true),
    ("\u{a0}\u{3000}", true),
    ("\u{0}\u{7f}", true),
    ("\t \u{9f}\n", true),
    ("\u{200b}", true),
    ("\u{feff}\u{1} \u{200c}\u{200d}\u{2060}", true),
    ("a\tb", false),
    ("a\u{200d}b", false),
    (" . ", false),
  )

  with_old_sets(["marker", name], owners => {
    places = owners[0].counts_in_pages("marker")
    expect places.sum() > 0
    expect owners[1].counts_in_pages(if is_blank { "(no name)" } else { name }) == places
    expect last_two_names(owners[1].client) == [name, name]
  })
}
