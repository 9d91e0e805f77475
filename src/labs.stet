// Which lab each member is in. A lab decides whose jobs share a turn on the workers, and gives no
// access to anyone's sets. It lasts for as long as it has a member.
import codec
import error
import server/http
import server/saved_state { Tx }
import server/store
import ./invitation { Admission }

// The server logs a busy lab's id, so the code that lets someone join is a different text.
data Lab { id: Text, code: Text }

data LabIndexes { code: store.Index<Text> }

LabIndexes is store.Indexes<Text, Lab> {
  fn add_keys(edit self, _member: Text, lab: Lab) { @code.add(lab.code) }
}

pub type Labs { by_member: store.Table<Text, Lab, store.InMemory, LabIndexes> = store.Table() }
pub Labs is store.Tables

pub fn Labs.new() -> Labs { Labs {} }

// Fails with 400 `unknown_lab` unless a lab has this code.
pub fn Labs.check_code(self, code: Str) { _ = @with_code(code) }

fn Labs.with_code(self, code: Str) -> Lab {
  @by_member.all_with_key(it => it.code, code).limit(1).values().first()
    else fail error.bad_request("No lab has that code.", code: "unknown_lab")
}

// Puts the change's member in the lab that has their code, or without one, in a new lab. Fails with
// 400 `unknown_lab` if the lab's last member has left since they were admitted.
pub fn Labs.join(edit self, edit tx: Tx, admission: Admission) {
  lab = if admission.lab_code is some(given) {
    @with_code(given)
  } else {
    Lab { id: tx.new_id(), code: codec.hex(Random.bytes(16)) }
  }

  @by_member.insert(tx.user_id, lab)
}

pub fn Labs.leave(edit self, tx: Tx) { @by_member.remove(tx.user_id) }

pub fn Labs.lab_of(self, member: Str) -> Text? { @by_member.get(member)?.id }

pub fn Labs.code_for(self, caller: http.SignedIn<Text>) -> Text? { @by_member.get(caller.id)?.code }
