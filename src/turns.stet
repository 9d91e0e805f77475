// Labs take turns at checks and downloads, so that one lab's can't use up the processor or the
// memory that sets and pages need.
import error
import server/slots

// How many may run at once, on all cores together.
pub table Work | at_once: Int | per_lab: Int {
  computing    | 2            | 1

  // A download lasts until a client, however slow, has read it.
  downloading  | 16           | 2
}

const max_wait = 2m

// Waits for a turn for the caller's lab, and then runs `work`. Fails with 503 if none comes.
pub fn take_turn<R>(kind: Work, work: fn() -> R fails error.Error) -> R {
  slots.run_when_free(kind.name, () => kind.at_once, max_wait, max_per_tenant: kind.per_lab, work)
    else fail error.with_client_message(
      error.unavailable(code: "busy"),
      "Too many checks are waiting. Try again soon.",
    )
}
