// Closes queued sets in the background, on workers that the labs share.
//
// The work queue is in memory, so the stored rows are the record of what's left to do. One task
// hands them to the queue, and it begins again from the first after a restart.
import error
import runtime
import tasks
import server/http
import server/private_rows { Private }
import server/rules
import server/saved_state { Operator }
import server/work_queue
import ./access
import ./backlog { Backlog }
import ./state { database, Outcome, SetKey }
import ./rejection { Rejection }
import ./wyckoff { SpaceGroup }

pub locked port Closures = work_queue.Queue<SetKey, ()>

// The sets whose answers couldn't be saved, which are tried again however busy the queue is.
pub locked port Unsaved = KeyList { add, take_all }

pub data KeyList { keys: List<SetKey> = [] }

pub fn KeyList.add(edit self, key: SetKey) { @keys.push(key) }

pub fn KeyList.take_all(edit self) -> List<SetKey> { replace(edit @keys, []) }

// Tests pass smaller ones.
pub data Limits {
  // Any more sets than this wait their turn outside the queue.
  queue_capacity: Size = 10_000,

  // The hardest sets take a fraction of a second.
  cpu_per_set: Duration = 30s,
}

const worker_count = 4
const retry_interval = 10s
const room_interval = 100ms

// What stopped one job, such as a full store, is likely to stop the next too.
const rest_after_failure = 5s

pub fn add_tasks(edit router: http.Router<Text>, limits: Limits) {
  router.background(hand_out_sets)
  database.background(edit router, operator => {
    tasks.each_index(worker_count, _ => work_queue.worker(Closures, key => {
      finish(operator, key, limits) catch failure {
        Unsaved.add(key)
        _ = tasks.sleep(rest_after_failure)
        fail failure
      }
    }))
  })
}

fn hand_out_sets() {
  var backlog = Backlog<SetKey>(), last_id = "", retry_at = Clock.monotonic() + retry_interval
  while not tasks.is_canceled() {
    for key in database.state().queued_after(last_id, limit: 1_000) {
      line_up(edit backlog, key)
      last_id = key.1
    }

    backlog.hand_out(offer)

    news = database.watch(state => not state.queued_after(last_id, limit: 1).is_empty())
    patience = if backlog.is_empty() { retry_interval } else { room_interval }
    _ = news.key.wait_until(patience, () => news.is_due())
    _ = tasks.yield_now()

    if Clock.monotonic() >= retry_at {
      retry_at = Clock.monotonic() + retry_interval
      unsaved = Unsaved.take_all()
      if backlog.is_empty() and Closures.waiting() == 0 {
        last_id = ""  // This also finds a set whose job was stopped before it could say so.
      } else {
        for key in unsaved { line_up(edit backlog, key) }
      }
    }
  }
}

fn line_up(edit backlog: Backlog<SetKey>, key: SetKey) {
  // A member has no lab once they've left, and their sets went with them.
  backlog.add(database.state().labs.lab_of(key.0) else return, key)
}

// Returns false if the queue has no room for this lab.
fn offer(lab: Str, key: SetKey) -> Bool {
  runtime.set_tenant(tenant_number(lab))
  var has_room = true
  work_queue.add(Closures, key) catch error.Error { status: 503, .. } { has_room = false }
  runtime.set_tenant(0)
  has_room
}

// An id ends in random hex digits. 0 would mean no tenant.
fn tenant_number(lab: Str) -> Int {
  1 + Int(lab.last_bytes(15).parse_digits(16) else panic("an id is in hex"))
}

// A set may be handed out twice, or deleted while it's being closed. The first answer stands.
fn finish(operator: Operator, key: SetKey, limits: Limits) {
  set = access.queued_set(database.state(), key) else return
  outcome = outcome_of(limits, () => wyckoff.solve(set))
  database.change(rules.no_caller(), (state, tx) => {
    if access.queued_set(state, key) is none { return }
    tx.act_for(operator, key.0)
    var submission = access.submission(state, access.writer_for(tx), key.1)
    submission.outcome = outcome
    state.sets.put(key, Private(key.0, submission))
  })
}

fn outcome_of(limits: Limits, solve: concurrent fn() -> SpaceGroup fails Rejection) -> Outcome {
  tasks.isolated_yielding(tasks.Limits { cpu: :total(limits.cpu_per_set) }, 5m, () => {
    Outcome.closed(solve()) catch rejection { :rejected(rejection) }
  }) catch stop {
    match stop.reason {
      // This is a bug, and would happen at every try.
      :panic | :cpu => {
        Log.line("a closure failed: {stop}")
        :failed
      }
      :memory | :canceled | :shutdown => fail error.unavailable("the closure was interrupted")
    }
  }
}
