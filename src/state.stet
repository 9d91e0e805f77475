// The stored data, and the rules that it follows. Rows are kept in memory, and each change is
// synced to a log on disk before its response is sent.
import error
import server/private_rows { Private }
import server/saved_state { Tx }
import server/store
import ./access
import ./group
import ./labs { Labs }
import ./operation { GeneratorSet }
import ./rejection { Rejection }
import ./wyckoff { SpaceGroup }

pub const max_sets_per_member = 1_000

pub type Name = Text where 1 <= it.char_count() <= 200

// A set is a group or is rejected, and can't be both. `failed` means that a bug stopped its job.
pub type Outcome = queued | closed(SpaceGroup) | rejected(Rejection) | failed

pub table Outcome.status(self) -> Str {
  :queued      => "queued"
  :closed(_)   => "closed"
  :rejected(_) => "rejected"
  :failed      => "failed"
}

// Closes the set again, which takes far less time than finding its orbits.
fn Outcome.fits(self, set: GeneratorSet) -> Bool {
  if self is :queued | :failed { return true }
  closed = group.close(set) catch rejected {
    return self is :rejected(stored) and stored == rejected
  }

  self is :closed(found) and found.group == closed
}

pub data Submission { name: Name, posted_at: Moment, set: GeneratorSet, outcome: Outcome = :queued }

// Fails with 409 unless the set is closed.
pub fn Submission.space_group(self) -> SpaceGroup {
  :closed(found) =
    @outcome else fail error.conflict("That set isn't a closed group.", code: "not_closed")
  found
}

// A set's member and its id. Ids are in the order that the sets were posted.
pub type SetKey = (Text, Text)

pub data SetIndexes { queued: store.Index<Text> }

pub SetIndexes is store.Indexes<SetKey, Private<Submission>> {
  fn add_keys(edit self, key: SetKey, stored: Private<Submission>) {
    if stored.read_for_index(@queued).outcome is :queued { @queued.add(key.1) }
  }
}

pub type State {
  pub labs: Labs = Labs(),
  pub sets: store.Table<SetKey, Private<Submission>, store.InMemory, SetIndexes> = store.Table(),

  // How many times each member's sets have changed, which their open pages watch.
  pub revisions: store.Table<Text, Int> = store.Table(),
}

pub State is store.Tables

pub const database = saved_state.Database<State>.new()

pub fn State.queued_after(self, id: Str, limit: Size) -> List<SetKey> {
  @sets.all_by(it => it.queued).after(id).limit(limit).keys()
}

// Deletes what a removed member stored. The library calls it as that member.
pub fn State.remove_member(edit self, edit tx: Tx, _member_id: Str) {
  // A new table won't compile until it's listed here.
  State { labs: _, sets: _, revisions: _ } = self
  @labs.leave(tx)
  @revisions.remove(tx.user_id)
  _ = @sets.remove_range(:under(tx.user_id))
}

pub State is saved_state.Stored {
  keeps_members = true

  fn add_to_change(before: State, edit after: State, edit tx: Tx) {
    is_unchanged = after.sets.all_changes(before.sets, (_, _, _) => false)
    has_left = after.labs.lab_of(tx.user_id) is none
    if is_unchanged or has_left { return }
    after.revisions.put(tx.user_id, (after.revisions.get(tx.user_id) else 0) + 1)
  }

  // This runs after every change, whichever route or job made it. If a rule is broken, nothing is
  // saved.
  fn rules(before: State, after: State, edit tx: Tx) {
    // A new table won't compile until it's listed here.
    State { labs: _, sets, revisions: _ } = after

    only_own_sets = sets.all_changes(before.sets, ((owner, _), _, _) => owner == tx.user_id)
    kept_only_own_sets = tx.keeps_rule("a member can change only their own sets", only_own_sets)
    proved require kept_only_own_sets

    // A row's owner decides who can read it.
    true_owner = sets.all_new_values(before.sets, row => row.owner, id => id == tx.user_id)
    kept_true_owner = tx.keeps_rule("a set belongs to the member who posted it", true_owner)
    proved require kept_true_owner

    // A job acts for a member too, but has no caller.
    may_delete = tx.caller_id != "" or after.labs.lab_of(tx.user_id) is none
    is_kept = may_delete or sets.all_changes(before.sets, (_, _, new_row) => new_row is not none)
    kept_is_kept = tx.keeps_rule("no job deletes a set, unless its member has left", is_kept)
    proved require kept_is_kept

    // The first two rules refuse any row that the writer can't open.
    writer = access.writer_for(tx)
    is_final = sets.all_changes(before.sets, (_, old_row, new_row) => {
      (some(was), some(now)) = (old_row, new_row) else return true
      writer.open(was) is some(queued)
        and queued.outcome is :queued
        and writer.open(now)?.set == queued.set
    })

    kept_is_final = tx.keeps_rule("a set's generators and its answer never change", is_final)
    proved require kept_is_final

    is_own_answer = sets.all_changes(before.sets, (_, _, new_row) => {
      submission = writer.open(new_row else return true) else return false
      submission.outcome.fits(submission.set)
    })

    tx.guard_rule("a stored group or rejection is the one that its set gives", is_own_answer)

    // A request may break this rule, and then gets 409 with the message.
    tx.guard_rule(
      "a member has at most 1,000 sets",
      sets.count_under(tx.user_id) <= max_sets_per_member,
      message: "You have 1,000 sets already. Delete one first.",
    )
  }
}
