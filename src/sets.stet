// The JSON routes for a member's generator sets.
import csv
import json { Json }
import server/http { Accepted, Reply, Request, Response, SignedIn }
import server/private_rows { Private }
import server/saved_state { Tx }
import server/sheets
import server/store
import server/updates
import server/verbs { Verbs }
import ./access { Viewer }
import ./matrix { Vector }
import ./names { PostedName }
import ./operation { GeneratorSet, Operation, PostedRotation }
import ./origins
import ./replies { ComparisonReply, SetReply, SetSummary }
import ./triplet
import ./state { database, State, Submission }

pub fn add_routes(edit router: http.Router<Text>) {
  router.write("POST /sets", create)
  router.read("GET /sets", list)
  router.read("GET /sets/:id", show)
  router.read("GET /sets/:id/orbits.csv", download_orbits)
  router.write("POST /sets/:id/copy", create_copy)
  router.write("DELETE /sets/:id", delete)
  router.read("GET /compare", compare)
  router.stream("GET /events", watch)
}

// There's room to post all 192 operations of the largest space groups as generators.
pub const max_list_size = 256

data NewGenerator { rotation: PostedRotation, translation: Vector = [0, 0, 0] }
type NewGenerators = List<NewGenerator> where it.size <= max_list_size
type NewCentering = List<Vector> where it.size <= max_list_size

data NewSet is Json { name: PostedName, generators: NewGenerators, centering: NewCentering = [] }

fn NewSet.reduced(self) -> GeneratorSet {
  GeneratorSet {
    generators: @generators.map(new => {
      Operation { rotation: new.rotation, translation: operation.reduce(new.translation) }
    }),
    centering: @centering.map(operation.reduce),
  }
}

fn create(caller: SignedIn<Text>, request: Request, new: NewSet) -> Response {
  database.write(request, caller, (state, tx) => {
    (id, submission) = add(edit state, edit tx, new.name, new.reduced())
    Accepted(replies.of_set(id, submission)).respond()
  })
}

// Saves a set as queued, for closing.stet to pick up. Returns its id and its row.
pub fn add(
  edit state: State,
  edit tx: Tx,
  name: PostedName,
  take set: GeneratorSet,
) -> (Text, Submission) {
  (id, submission) = (tx.new_id(), Submission { name, posted_at: tx.now, set })
  state.sets.insert(access.writer_for(tx).key(id), Private(tx.user_id, submission))
  (id, submission)
}

// `origin` takes any value, so that one that isn't a string gets `bad_origin` too.
data NewCopy is Json { name: PostedName, origin: json.Tree = :null }

fn create_copy(caller: SignedIn<Text>, request: Request, id: Str, new: NewCopy) -> Response {
  database.write(request, caller, (state, tx) => {
    (copy_id, submission) =
      add_copy(edit state, edit tx, id, new.name, new.origin.as_text() else "")
    Accepted(replies.of_set(copy_id, submission)).respond()
  })
}

// Like `add`, for one of the member's closed sets as it's seen from `origin`.
pub fn add_copy(
  edit state: State,
  edit tx: Tx,
  id: Str,
  name: PostedName,
  origin: Str,
) -> (Text, Submission) {
  original = access.submission(state, access.writer_for(tx), id)
  _ = original.space_group()  // This fails unless the set is closed.
  add(edit state, edit tx, name, origins.seen_from(original.set, origins.parse(origin)))
}

fn show(caller: SignedIn<Text>, request: Request, id: Str) -> SetReply {
  database.read(request, state => {
    replies.of_set(id, access.submission(state, access.viewer_for(caller), id))
  })
}

type PageSize = Int where 1 <= it <= 200
data Wanted is http.Query { from: Text = "", limit: PageSize = 50 }

data ListReply { sets: List<SetSummary>, next: Text? }
ListReply is Json { writes_null = true }

fn list(caller: SignedIn<Text>, request: Request, wanted: Wanted) -> ListReply {
  database.read(request, state => {
    page = newest_first(state, access.viewer_for(caller), wanted.from, wanted.limit)
    ListReply { sets: page.items, next: page.next }
  })
}

pub fn newest_first(state: State, viewer: Viewer, from: Str, limit: Int) -> store.Page<SetSummary> {
  rows = state.sets.all().under(viewer.member()).reversed()
  rows.page(from, limit, ((_, id), stored) => replies.summary_of(id, try viewer.open(stored)))
}

fn delete(caller: SignedIn<Text>, request: Request, id: Str) -> Response {
  database.write(request, caller, (state, tx) => {
    remove(edit state, tx, id)
    http.empty(204)
  })
}

pub fn remove(edit state: State, tx: Tx, id: Str) {
  require tx.caller_id != ""  // A job mustn't delete a set.

  writer = access.writer_for(tx)
  _ = access.submission(state, writer, id)  // This fails unless the member has such a set.
  state.sets.remove(writer.key(id))
}

// No cell has a member's own text, so symbols such as -3m are written as they are.
fn download_orbits(caller: SignedIn<Text>, request: Request, id: Str) -> Response {
  database.read(request, state => {
    group = replies.of_group(access.submission(state, access.viewer_for(caller), id).space_group())
    centering = group.centering.map(v => triplet.format_translation(v)).join(" ")

    var sheet = csv.Writer.for_programs(',')
    sheet.write_row([
      "multiplicity", "site_symmetry", "site_order", "representative", "coordinates", "centering",
    ])
    for orbit in group.orbits {
      sheet.write_row([
        "{orbit.multiplicity}",
        orbit.site_symmetry,
        "{orbit.site_order}",
        orbit.representative,
        orbit.coordinates.join(" "),
        centering,
      ])
    }

    sheets.download("orbits-{id}.csv", sheet)
  })
}

pub data Pair is http.Query { left: Text, right: Text }

pub fn compare(caller: SignedIn<Text>, request: Request, pair: Pair) -> ComparisonReply {
  database.read(request, state => {
    viewer = access.viewer_for(caller)
    replies.of_comparison(
      access.submission(state, viewer, pair.left),
      access.submission(state, viewer, pair.right),
    )
  })
}

// Sends an event named `changed` at once, and whenever one of the caller's sets is posted, gets its
// answer or is deleted.
fn watch(caller: SignedIn<Text>, edit out: http.Stream, request: Request) {
  updates.notify_on_change(request, caller.id, edit out, () => {
    some(database.state().revisions.get(caller.id) else 0)
  })
}
