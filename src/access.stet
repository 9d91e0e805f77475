// Who may read what. A member's sets are their own, and handlers look inside rows only through
// these functions.

import error
import server/http
import server/private_rows { Private, Reader }
import server/saved_state { Tx }
import ./operation { GeneratorSet }
import ./state { SetKey, State, Submission }

// Who is asking. The field is private, so that handlers can't read a row themselves.
pub check Viewer { reader: Reader }

pub fn viewer_for(caller: http.SignedIn<Text>) -> Viewer {
  claim result.reader.owner == caller.id

  Viewer { reader: private_rows.read_as(caller.id) }
}

// Who a change is for, which a handler can't set.
pub fn writer_for(tx: Tx) -> Viewer {
  claim result.reader.owner == tx.user_id

  Viewer { reader: private_rows.read_as(tx.user_id) }
}

pub fn Viewer.member(self) -> Str { @reader.owner }

// The key of one of the viewer's sets.
pub fn Viewer.key(self, id: Str) -> SetKey { (@member(), id) }

// Returns none if the row is someone else's.
pub fn Viewer.open(self, stored: Private<Submission>) -> read Submission? {
  claim if result is not none { stored.owner == @reader.owner }

  stored.read(@reader)
}

// Someone else's set gets 404, as if it didn't exist.
pub fn submission(state: State, viewer: Viewer, id: Str) -> Submission {
  error.found(viewer.open(error.found(state.sets.get(viewer.key(id)))))
}

// Returns anyone's set, if it's still queued. package.stet keeps this for the workers.
pub fn queued_set(state: State, key: SetKey) -> GeneratorSet? {
  stored = try state.sets.get(key)
  submission = try stored.read(private_rows.read_as(key.0))
  if submission.outcome is :queued { submission.set } else { none }
}
