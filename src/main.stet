// The Wyckoff position service. NOTES.md lists what must always hold.
// - Routes: accounts.stet, sets.stet and checks.stet speak JSON, and replies.stet words their
//   answers. pages/ has the browser's, where each form is in one file with its handler.
// - Data: state.stet has it, access.stet says who may read what, and invitation.stet who may join.
// - Closing a set: closing.stet runs the jobs, whose mathematics is in group.stet and wyckoff.stet.
// - A check: structure.stet does the work. atoms.stet reads the atoms, site.stet places each one,
//   and rounding.stet gives its coordinates six places.
// - A copy: origins.stet reads the origin, and moves the generators to it.

import cores
import error
import settings
import system
import server/auth
import server/config
import server/http
import server/members
import server/private_rows
import server/saved_state
import server/slots
import server/work_queue
import ./access
import ./accounts
import ./checks
import ./closing { Closures, Unsaved }
import ./pages/check as check_page
import ./pages/compare as compare_page
import ./pages/home as home_page
import ./pages/layout
import ./pages/new_copy as new_copy_page
import ./pages/new_set as new_set_page
import ./pages/set as set_page
import ./pages/sign_in as sign_in_page
import ./privacy
import ./refusal
import ./sets
import ./state { database }

// A saved set can only be read for its owner, once they've signed in or in a change that's made
// for them, or by the worker that closes it. That takes this claim and the three in
// src/access.stet.
// - It trusts sign-in, and doesn't cover another program that opens the same data.
// - It doesn't follow a set's contents once that's been read. Nor does it hide keys, counts or
//   what's in an index, and `==` can confirm an exact guess.
claim never uses private_rows.read_as except [
  access.viewer_for,
  access.writer_for,
  access.queued_set,
]

fn add_routes(edit router: http.Router<Text>, limits: closing.Limits) {
  accounts.add_routes(edit router)
  sets.add_routes(edit router)
  checks.add_routes(edit router)
  layout.add_routes(edit router)
  sign_in_page.add_routes(edit router)
  home_page.add_routes(edit router)
  new_set_page.add_routes(edit router)
  set_page.add_routes(edit router)
  check_page.add_routes(edit router)
  new_copy_page.add_routes(edit router)
  compare_page.add_routes(edit router)
  closing.add_tasks(edit router, limits)
  router.health("/healthz", () => true)
}

// A lab's members have one share of the server and its workers between them.
fn sign_in(request: http.SignInRequest) -> auth.SignIn<Text> {
  members.identify_caller(request, database.members())
    .limit_by_tenant(member => database.state().labs.lab_of(member) else "")
}

// Pages are at / and under /app/, and every other route speaks JSON.
fn errors(request: http.Request, failure: error.Error) -> http.Response {
  is_page = request.path == "/" or request.path.starts_with("/app/")
  if is_page { sign_in_page.error_page(failure) } else { refusal.as_json(request, failure) }
}

fn main() { serve(closing.Limits {}) }

// HOSTS lists the names that the server answers to, and DATA is the folder for its data.
pub fn serve(limits: closing.Limits) {
  system.private_file_modes()  // so that this machine's other users can't read what it saves
  host = settings.host("HOST") else "127.0.0.1"
  port = settings.port("PORT") else 8080

  http_config = http.Config {
    max_body: 256 << 10,
    logged_params: ["id"],  // The log shows each write's :id, so it mustn't be a secret.
  }

  // Check the settings first, since opening the data may upgrade it, and that can't be undone.
  http_config.validate(host)
  with Closures = work_queue.new(limits.queue_capacity),
      Unsaved = closing.KeyList {},
      slots.Slots = slots.SlotTable.new(),
      saved_state.Store = database.open(saved_state.Options {
        members: members.Options { token_transport: :cookie },
      }) {
    // Up to four cores serve requests. They share what's provided above, and each has its own
    // copy of anything that's created inside this call.
    cores.each(config.core_count(port), _ => {
      http.serve(
        host,
        port,
        http_config,
        sign_in,
        errors,
        router => add_routes(edit router, limits),
        store: database.upkeep(),
      )
    })
  }
}
