// The JSON routes for a member's generator sets.
import json { Json }
import server/http { Accepted, Reply, Request, Response, SignedIn }
import server/private_rows { Private }
import server/verbs { Verbs }
import ./access
import ./matrix { Vector }
import ./operation { GeneratorSet, Operation, PostedRotation }
import ./replies { SetReply }
import ./state { database, Name, Submission }

pub fn add_routes(edit router: http.Router<Text>) {
  router.write("POST /sets", create)
  router.read("GET /sets/:id", show)
}

// There's room to post all 192 operations of the largest space groups as generators.
const max_list_size = 256

data NewGenerator { rotation: PostedRotation, translation: Vector = [0, 0, 0] }
type NewGenerators = List<NewGenerator> where it.size <= max_list_size
type NewCentering = List<Vector> where it.size <= max_list_size

data NewSet is Json { name: Name, generators: NewGenerators, centering: NewCentering = [] }

fn NewSet.reduced(self) -> GeneratorSet {
  GeneratorSet {
    generators: @generators.map(new => {
      Operation { rotation: new.rotation, translation: operation.reduce(new.translation) }
    }),
    centering: @centering.map(operation.reduce),
  }
}

// Once the set is saved as queued, closing.stet picks it up.
fn create(caller: SignedIn<Text>, request: Request, new: NewSet) -> Response {
  database.write(request, caller, (state, tx) => {
    id = tx.new_id()
    submission = Submission { name: new.name, posted_at: tx.now, set: new.reduced() }
    state.sets.insert(access.writer_for(tx).key(id), Private(tx.user_id, submission))
    Accepted(replies.of_set(id, submission)).respond()
  })
}

fn show(caller: SignedIn<Text>, request: Request, id: Str) -> SetReply {
  database.read(request, state => {
    replies.of_set(id, access.submission(state, access.viewer_for(caller), id))
  })
}
