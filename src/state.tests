// These tests break each rule in `State.rules` on purpose. The routes never do, so nothing else
// would notice if a rule were weakened or removed.
import ./invitation
import ./rejection { Factor }
import ./samples { set_of }

// Returns whether the rules let `user_id` make this edit, starting from a State in which Ann has
// one set.
fn is_allowed(user_id: Str, make_edit: fn(edit State)) -> Bool {
  var before = State {}
  add_set(edit before, "ann", 0)
  var after = copy before, tx = saved_state.fake_tx(user_id, Moment.epoch())
  make_edit(edit after)
  saved_state.run_rules(before, after, edit tx)
  tx.broken_rule is none
}

const no_generators = GeneratorSet { generators: [], centering: [] }

fn submission() -> Submission {
  Submission { name: "P1", posted_at: Moment.epoch(), set: no_generators }
}

fn add_set(edit state: State, owner: Str, number: Int) {
  state.sets.put((owner, "{number}"), Private(owner, submission()))
}

test "a member can change only their own sets" {
  expect is_allowed("ann", state => state.sets.remove(("ann", "0")))
  expect not is_allowed("bo", state => state.sets.remove(("ann", "0")))
  expect not is_allowed("bo", state => add_set(edit state, "ann", 1))
}

test "a set belongs to the member who posted it" {
  expect not is_allowed("bo", state => state.sets.insert(("bo", "1"), Private("ann", submission())))
}

// A fake change can't act for someone, so the member here has the empty id of a job's caller.
test "no job deletes a set, unless its member has left" {
  var before = State {}, tx = saved_state.fake_tx("", Moment.epoch())
  before.labs.join(edit tx, invitation.admit(invitation.Pass {}))
  add_set(edit before, "", 0)

  var after = copy before
  after.sets.remove(("", "0"))
  has_left = each(false, true)
  if has_left { after.labs.leave(tx) }
  saved_state.run_rules(before, after, edit tx)
  expect (tx.broken_rule is none) == has_left
}

fn with_outcome(outcome: Outcome, set: GeneratorSet = no_generators) -> Private<Submission> {
  Private("ann", Submission { ..submission(), set, outcome })
}

test "a set's generators and its answer never change" {
  closed = with_outcome(:closed(wyckoff.solve(no_generators)))
  expect is_allowed("ann", state => state.sets.put(("ann", "0"), closed))
  expect not is_allowed(
    "ann",
    state => state.sets.put(("ann", "0"), with_outcome(:queued, set_of("-x,y,z"))),
  )

  var before = State {}, tx = saved_state.fake_tx("ann", Moment.epoch())
  rejected = Rejection { reason: :infinite_order, product: [] }
  before.sets.put(("ann", "0"), with_outcome(:rejected(rejected)))
  var after = copy before
  after.sets.put(("ann", "0"), closed)
  saved_state.run_rules(before, after, edit tx)
  expect tx.broken_rule is not none
}

fn may_store(outcome: Outcome, set: GeneratorSet) -> Bool {
  is_allowed("ann", state => state.sets.put(("ann", "1"), with_outcome(outcome, set)))
}

test "a stored group is the one that its set gives, and no smaller or larger" {
  mirror = Outcome.closed(wyckoff.solve(set_of("-x,y,z")))
  expect may_store(mirror, set_of("-x,y,z"))

  other = each(
    set_of("-x,y,z -x,y+1/2,z"),
    set_of("-x,y,z", "1/2,1/2,0"),
    set_of("-x,y,z x,-y,z"),
    no_generators,
  )
  expect not may_store(mirror, other)
}

test "a stored rejection is the one that its set gives" {
  stray = set_of("x+1/2,y,z")
  rejected = Outcome.rejected(Rejection {
    reason: :stray_translation([6, 0, 0]),
    product: [Factor { source: :generator(1) }],
  })

  expect may_store(rejected, stray)
  expect not may_store(
    rejected,
    each(no_generators, set_of("x,y+1/2,z"), set_of("x,y,z x+1/2,y,z")),
  )
}

test "a member has at most 1,000 sets" {
  expect is_allowed("ann", state => for i in 1..1_000 { add_set(edit state, "ann", i) })
  expect not is_allowed("ann", state => for i in 1..1_001 { add_set(edit state, "ann", i) })
}

test "a removed member's sets are deleted, and nobody else's are" {
  var state = State {}, tx = saved_state.fake_tx("ann", Moment.epoch())
  for owner in ["ann", "bo"] { add_set(edit state, owner, 0) }
  state.remove_member(edit tx, "ann")
  expect state.sets.size() == 1 and state.sets.has(("bo", "0"))
}
