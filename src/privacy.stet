// Proves that looking up a set tells a member nothing about anyone else's. Nothing calls this.
import error
import server/private_rows { Private }
import ./access { Viewer }
import ./state { SetKey, State, Submission }

// Adds, replaces or removes another member's set, and compares what the viewer gets for any id.
// Every route that takes a set's id reads it through `access.submission`.
pub fn others_sets_make_no_difference(
  edit state: State,
  viewer: Viewer,
  asked_id: Str,
  key: SetKey,
  take row: Private<Submission>?,
) -> ProofOnly<Bool> fails nothing {
  claim result

  if key.0 == viewer.member() { return proof_only(true) }
  before = look_up(state, viewer, asked_id)
  if take row is some(new_row) { state.sets.put(key, new_row) } else { state.sets.remove(key) }
  after = look_up(state, viewer, asked_id)
  proof_only(identical(before, after))
}

// A refusal could give a set away too.
type Answer = found(Submission) | refused(error.Error)

fn look_up(state: State, viewer: Viewer, id: Str) -> Answer {
  :found(access.submission(state, viewer, id) catch refusal { return :refused(refusal) })
}
