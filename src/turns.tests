import runtime
import tasks
import server/slots

// Starts work that lasts an hour for each of these labs, and then returns how long lab 9 waits.
fn wait_behind(labs: [Int], kind: Work) -> Duration? {
  waits = tasks.map_index(labs.size + 1, at => {
    runtime.set_tenant(labs.get(at) else 9)
    _ = tasks.sleep(1ms * at)
    began = Clock.monotonic()
    take_turn(kind, () => {
      waited = Clock.monotonic() - began
      _ = tasks.sleep(1h)
      some(waited)
    }) catch failure {
      expect failure.status == 503 and failure.client_code() == "busy"
      none
    }
  })

  waits[labs.size]
}

test "one lab never has every turn, and a request that gets none is refused"
    with slots.Slots = slots.SlotTable.new() {
  kind = each(Work.all)
  expect wait_behind(List.filled(40, 1), kind) == 0s
  expect wait_behind(List.filled(kind.per_lab, 9), kind) is none
  expect wait_behind(List.filled_by(kind.at_once, at => 10 + at), kind) is none
}
