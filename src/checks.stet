// The routes that check a structure's atoms against one of a member's groups.
import json { Json }
import server/http { Request, SignedIn }
import server/sheets
import server/verbs { Verbs }
import ./access
import ./replies { CheckReply }
import ./state { database }
import ./structure
import ./turns { take_turn }
import ./wyckoff { SpaceGroup }

pub const options = http.Options {
  // There's room for 1,000 atoms with the longest labels and many columns, even from a form.
  max_body: 1 << 20,
  cpu: 10s,

  // With a limit of its own, a request that waits for its turn doesn't take a page's place.
  time_limit: 15m,
}

pub fn add_routes(edit router: http.Router<Text>) {
  // A route that's added with `read` or `stream` can't save anything.
  router.with(options, group => {
    group.read("POST /sets/:id/check", check)
    group.stream("POST /sets/:id/cell.csv", download)
  })
}

data Posted is Json { atoms: Text = "" }

fn check(caller: SignedIn<Text>, request: Request, id: Str, posted: Posted) -> CheckReply {
  answer(caller, request, id, posted.atoms)
}

fn download(
  caller: SignedIn<Text>,
  edit out: http.Stream,
  request: Request,
  id: Str,
  posted: Posted,
) {
  send_cell(caller, edit out, request, id, posted.atoms)
}

pub fn answer(caller: SignedIn<Text>, request: Request, id: Str, text: Str) -> CheckReply {
  found = own_group(caller, request, id)
  take_turn(:computing, () => {
    request.compute(() => replies.of_check(structure.check(text, found), found))
  })
}

// A cell's file can have tens of megabytes, so it's written only as fast as the client reads it.
const rows_per_batch = 5_000

pub fn send_cell(
  caller: SignedIn<Text>,
  edit out: http.Stream,
  request: Request,
  id: Str,
  text: Str,
) {
  found = own_group(caller, request, id)
  take_turn(:downloading, () => {
    placed = take_turn(:computing, () => {
      request.compute(() => structure.place_all(text, found.group).placed)
    })

    out.send_with(http.bytes(200, sheets.content_type, []).as_attachment("cell-{id}.csv"), to => {
      to.add(replies.cell_header)
      for batch in placed.chunks(rows_per_batch.ceil_div(found.group.order())) {
        to.add(request.compute(() => replies.cell_rows(batch, found)))
      }
    })
  })
}

fn own_group(caller: SignedIn<Text>, request: Request, id: Str) -> SpaceGroup {
  database.read(request, state => {
    access.submission(state, access.viewer_for(caller), id).space_group()
  })
}
