# Wyckoff Position Service

An HTTP service that closes a few generators into a full space group, and works out the group's
Wyckoff orbits. A set whose products include a translation that's neither a lattice vector nor a
centering vector is rejected, with the generators that show it. The work is done in background
jobs, at which labs take turns.

## Running it

    stet build
    tmp/main

It serves http://127.0.0.1:8080 and keeps its data in data/. HOST, PORT and DATA change those, and
HOSTS lists the names that it answers to. Sessions use a cookie, so put it behind TLS to deploy it.

**Set INVITE on any server that strangers can reach,** or they can make accounts and fill it with
sets. It holds a secret that's then needed to start a lab. Make it long and random, since wrong
guesses aren't limited. A lab's code lets people in without it, so someone who has a code can still
make many accounts. Setting or changing INVITE does nothing to those who are members already. If
it's unset or empty, anyone may join.

In a browser, join and paste in generators such as `-x,y,-z+1/2`, or a structure file's lines such
as `2 '-X, 0.5+Y, -Z'`. A decimal is read as the nearest twelfth if it's at most 0.001 from that, so
0.333 is 1/3, and a line with 0.33 is refused. The page updates as each set finishes, and lets you
compare two groups or download an orbit table. Or use the JSON routes:

    curl -c jar 127.0.0.1:8080/join --json '{"name": "ann", "password": "a long password"}'
    curl -b jar 127.0.0.1:8080/sets --json '{"name": "C2/c", "centering": [[6,6,0]], "generators": [
      {"rotation": [[-1,0,0],[0,1,0],[0,0,-1]], "translation": [0,0,6]},
      {"rotation": [[-1,0,0],[0,-1,0],[0,0,-1]]}]}'
    curl -b jar 127.0.0.1:8080/sets

A rotation is three rows that act on a column (x, y, z). Translations and centering vectors are in
whole twelfths.

| Route | What it does |
|-|-|
| `POST /join` | Takes `name`, `password`, and optionally `lab_code` and `invite`. Without a code, it starts a lab, or gets 403 `invite_needed` if INVITE is set and `invite` isn't it |
| `POST /login`, `POST /logout`, `DELETE /me` | Sign in, sign out, and delete your account and sets |
| `GET /lab` | The code that others join your lab with |
| `POST /sets` | Stores a set, and answers 202 with its `id`. It honors `idempotency-key` |
| `GET /sets?limit=&from=` | Your sets, newest first. Pass a page's `next` as `from` |
| `GET /sets/:id` | Its `status`: `queued`, `closed` with a `group`, `rejected` with a `rejection`, or `failed` |
| `GET /sets/:id/orbits.csv` | The orbit table |
| `DELETE /sets/:id` | Deletes it |
| `GET /compare?left=ID&right=ID` | Whether left is the `same` group as right, a `subgroup`, a `supergroup` or `neither`, and what each has that the other lacks |
| `GET /events` | A server-sent event, `changed`, whenever one of your sets changes |

## How sure it is

**Proved**, for calls that return. A job that panics, as on an overflow, ends as `failed`.
- Reducing a translation gives components from 0 to 11, moves it only by a lattice vector, and
  leaves a reduced one unchanged. That holds modulo whole cells, and modulo centering too.
- The digits after a decimal's point, however many, are read as the twelfth that's within 0.001 of
  them, and are refused if there's none. Finding them in a line, and adding the decimal's sign and
  whole part, are only tested.
- A group's lattice has the whole cells and the posted centering vectors, and nothing but their sums.
- Every group, whether just closed or read back from the disk, is closed: the reduced product of any
  two of its operations is one of them. Each rotation keeps the lattice, so the operations of a
  whole cell are closed too.
- When a set closes, its group has every product of its generators, their inverses and its lattice,
  and nothing else. So a set that yields a stray translation never closes.
- When a set is rejected for a stray translation, the product that's named really is that
  translation, give or take a lattice vector, and isn't a lattice vector itself. That's for
  generators that have inverses, as all that can be posted do. The three other reasons for a
  rejection are only tested, and so is that a valid set does close.
- Each orbit lists each image of its representative once, and just the operations that fix it. Its
  multiplicity times the order of its site symmetry is the order of the group. Both sides count the
  lattice points in a cell by one formula, which is only tested.
- A change that's made for one member touches nobody else's sets, and nothing edits a stored set's
  generators or an answer once it's given. A job acts for a set's owner, but deletes none of their
  sets while they're in a lab. That last part rests on a check at each delete.
- Looking up a set by its id gives the same set or refusal, whatever sets other members have. That
  trusts each route to pass the real caller, and doesn't cover timing. Lists and events are only
  tested.

The last two trust Stet's store. Apart from decimals, the proofs stop at the stored values: reading
a request, and writing JSON, CSV, triplets and a rejection's words and list of generators, are only
tested. So are the symbols of point groups and site symmetries, and that a saved group reads back in
its order.

**Checked at run time**
- Every stored translation is from 0 to 11.
- As each table is built: it begins with the general position, and no orbit comes twice. The table
  also has the orbit of each point, line or plane that one more operation fixes in a representative,
  by a proof that rests on a check at each new orbit. Finding those points, lines and planes, and
  telling whether two are the same, are only tested.
- As a table is read from the disk: each orbit keeps the rule about the order.
- At each save: a group or a rejection is the one that closing its set gives, so a rejected set is
  never stored as a group. A member has at most 1,000 sets.

**Tested**
- All 230 space groups have the point group and the number of Wyckoff positions that the
  International Tables give, 1,731 in all. In each, every special point on a grid of 24ths is in
  exactly one orbit, and multiplicities and site symmetries agree with a brute-force count. Samples
  of them are also tried in other origins, and in skewed and larger cells.
- All 3,612 centerings list and count the right lattice points.
- Closure agrees with a plain model on which sets are rejected.
- While INVITE is set, no route gives an account to someone who has neither it nor a lab's code, and
  no reply or log has the secret.
- Which names are refused, and that a set that was stored with a blank one opens as `(no name)`.
- Turns between labs, even with more sets than the queue holds, and a job that ends as `failed`.
- While nothing can be saved, the workers are nearly idle. slow/full_store.py measures that on the
  built server, and the gate doesn't run it.
- Comparison, recovery from crashes and full disks, live events, the pages, and keeping members
  apart.
- The script that redraws a page runs against the built server, with a stand-in for the browser,
  through outages, background tabs and the end of a session. No real browser has run it. That test
  needs `nodejs`, and is skipped without it.
