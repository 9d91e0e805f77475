// The JSON routes for a member's generator sets.
import json { Json }
import server/http { Accepted, Reply, Request, Response, SignedIn }
import server/private_rows { Private }
import server/verbs { Verbs }
import ./access
import ./matrix { Vector }
import ./operation { GeneratorSet, Operation, PostedRotation, Translation }
import ./state { database, Name, Submission }

pub fn add_routes(edit router: http.Router<Text>) {
  router.write("POST /sets", create)
  router.read("GET /sets/:id", show)
}

// There's room to post all 192 operations of the largest space groups as generators.
const max_list_size = 256

data NewGenerator { rotation: PostedRotation, translation: Vector = [0, 0, 0] }
type NewGenerators = List<NewGenerator> where it.size <= max_list_size
type NewCentering = List<Vector> where it.size <= max_list_size

data NewSet is Json { name: Name, generators: NewGenerators, centering: NewCentering = [] }

fn NewSet.reduced(self) -> GeneratorSet {
  GeneratorSet {
    generators: @generators.map(new => {
      Operation { rotation: new.rotation, translation: operation.reduce(new.translation) }
    }),
    centering: @centering.map(operation.reduce),
  }
}

data SetReply is Json {
  id: Text,
  name: Text,
  posted_at: Moment,
  generators: List<Operation>,
  centering: List<Translation>,
}

fn set_reply(id: Str, submission: Submission) -> SetReply {
  Submission { name, posted_at, set } = submission
  SetReply { id, name, posted_at, generators: set.generators, centering: set.centering }
}

fn create(caller: SignedIn<Text>, request: Request, new: NewSet) -> Response {
  database.write(request, caller, (state, tx) => {
    id = tx.new_id()
    submission = Submission { name: new.name, posted_at: tx.now, set: new.reduced() }
    state.sets.insert(access.writer_for(tx).key(id), Private(tx.user_id, submission))
    Accepted(set_reply(id, submission)).respond()
  })
}

fn show(caller: SignedIn<Text>, request: Request, id: Str) -> SetReply {
  database.read(request, state => {
    set_reply(id, access.submission(state, access.viewer_for(caller), id))
  })
}
