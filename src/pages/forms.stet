// Handles a form that may be refused, and then has to come back as it was typed.
import error
import /src/refusal

// Runs a form's `action`. If that fails, `redraw` is given the status and the reason to show.
// `log_note` is logged only if the server is at fault.
pub fn attempt<R: Owned>(
  log_note: LogLine,
  action: fn() -> R fails error.Error,
  redraw: fn(u16, Str) -> R,
) -> R {
  action() catch failure {
    if failure.status >= 500 { Log.line("{log_note}: {failure}") }
    redraw(failure.status, refusal.message(failure))
  }
}
