// The stored data, and the rules that it follows. Rows are kept in memory, and each change is
// synced to a log on disk before its response is sent.
import server/private_rows { Private }
import server/saved_state { Tx }
import server/store
import ./labs { Labs }
import ./operation { GeneratorSet }

pub const max_sets_per_member = 1_000

pub type Name = Text where 1 <= it.char_count() <= 200

pub data Submission { name: Name, posted_at: Moment, set: GeneratorSet }

pub type State {
  pub labs: Labs = Labs(),

  // A set's key is its member and its id.
  pub sets: store.Table<(Text, Text), Private<Submission>> = store.Table(),
}

pub State is store.Tables

pub const database = saved_state.Database<State>.new()

// Deletes what a removed member stored. The library calls it as that member.
pub fn State.remove_member(edit self, edit tx: Tx, _member_id: Str) {
  State { labs: _, sets: _ } = self  // A new table won't compile until it's listed here.
  @labs.leave(tx)
  _ = @sets.remove_range(:under(tx.user_id))
}

pub State is saved_state.Stored {
  keeps_members = true

  // This runs after every change, whichever route or job made it. If a rule is broken, nothing is
  // saved.
  fn rules(before: State, after: State, edit tx: Tx) {
    State { labs: _, sets } = after  // A new table won't compile until it's listed here.

    only_own_sets = sets.all_changes(before.sets, ((owner, _), _, _) => owner == tx.user_id)
    tx.guard_rule("a member can change only their own sets", only_own_sets)

    // A row's owner decides who can read it.
    true_owner = sets.all_new_values(before.sets, row => row.owner, id => id == tx.user_id)
    tx.guard_rule("a set belongs to the member who posted it", true_owner)

    // A request may break this rule, and then gets 409 with the message.
    tx.guard_rule(
      "a member has at most 1,000 sets",
      sets.count_under(tx.user_id) <= max_sets_per_member,
      message: "You have 1,000 sets already. Delete one first.",
    )
  }
}
