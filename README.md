# Wyckoff Position Service

An HTTP service that closes a few generators into a full space group, and works out the group's
Wyckoff orbits. A set whose products include a translation that's neither a lattice vector nor a
centering vector is rejected, with the generators that show it. The work is done in background
jobs, at which labs take turns. A structure file's atoms can then be checked against the group.

## Running it

    stet build
    tmp/main

It serves http://127.0.0.1:8080 and keeps its data in data/. HOST, PORT and DATA change those, and
HOSTS lists the names that it answers to. Sessions use a cookie, so put it behind TLS to deploy it.

**Back up the data,** since the server keeps only one copy. After a crash, it starts on whatever is
left of a file that was cut short. Stop the server while you copy its folder.

**Set INVITE on any server that strangers can reach,** or they can make accounts and fill it with
sets. It holds a secret that's then needed to start a lab. Make it long and random, since wrong
guesses at it, or at a lab's code, aren't limited. A lab's code lets people in without it, so someone who has a code can still
make many accounts. Setting or changing INVITE does nothing to those who are members already. If
it's unset or empty, anyone may join. A join doesn't tell a stranger who is a member, but someone who
may join can still learn that a name is taken.

In a browser, join and paste in generators such as `-x,y,-z+1/2`, or a structure file's lines such
as `2 '-X, 0.5+Y, -Z'`. A decimal is read as the nearest twelfth if it's at most 0.001 from that, so
0.333 is 1/3, and a line with 0.33 is refused. The page updates as each set finishes, and lets you
compare two groups, download an orbit table, check a structure's atoms or copy a group to another
origin. Or use the JSON routes:

    curl -c jar 127.0.0.1:8080/join --json '{"name": "ann", "password": "a long password"}'
    curl -b jar 127.0.0.1:8080/sets --json '{"name": "C2/c", "centering": [[6,6,0]], "generators": [
      {"rotation": [[-1,0,0],[0,1,0],[0,0,-1]], "translation": [0,0,6]},
      {"rotation": [[-1,0,0],[0,-1,0],[0,0,-1]]}]}'
    curl -b jar 127.0.0.1:8080/sets

A rotation is three rows that act on a column (x, y, z). Translations and centering vectors are in
whole twelfths.

A member may have 1,000 sets, and one more gets 409. A set may have 256 generators and 256 centering
vectors. A matrix gets 400 if it has an entry beyond ±100, or if no power of it is the identity.

The name of a new set or a copy has up to 200 characters, and is stored as typed. It gets 400 if it
has a control character (U+0000 to U+001F, or U+007F to U+009F), or if it's only white space. That's
Unicode's white space, and the zero-width characters U+200B to U+200D, U+2060 and U+FEFF. Pages show
a stored name that has nothing but those two kinds as `(no name)`. Other characters may draw as
nothing too, and those aren't refused.

| Route | What it does |
|-|-|
| `POST /join` | Takes `name`, `password`, and optionally `lab_code` and `invite`. Without a code, it starts a lab, or gets 403 `invite_needed` if INVITE is set and `invite` isn't it. A code that no lab has gets 400 `unknown_lab` |
| `POST /login`, `POST /logout`, `DELETE /me` | Sign in, sign out, and delete your account and sets |
| `GET /lab` | The code that others join your lab with |
| `POST /sets` | Stores a set, and answers 202 with its `id`. It honors `idempotency-key` |
| `GET /sets?limit=&from=` | Your sets, newest first. Pass a page's `next` as `from` |
| `GET /sets/:id` | Its `status`: `queued`, `closed` with a `group`, `rejected` with a `rejection`, or `failed` |
| `GET /sets/:id/orbits.csv` | The orbit table |
| `POST /sets/:id/check` | Takes `atoms`, and gives each atom's orbit and the cell's contents. It stores nothing |
| `POST /sets/:id/cell.csv` | Takes the same, and gives every position in the cell, as `label,element,x,y,z,occupancy` |
| `POST /sets/:id/copy` | Takes `name` and `origin`, stores a closed set's copy at that origin, and answers 202 with its `id`. It honors `idempotency-key` |
| `DELETE /sets/:id` | Deletes it |
| `GET /compare?left=ID&right=ID` | Whether left is the `same` group as right, a `subgroup`, a `supergroup` or `neither`, and what each has that the other lacks |
| `GET /events` | A server-sent event, `changed`, whenever one of your sets changes |

## Checking a structure

Paste the atoms into the box on a closed set's page, or post them. With the C2/c above:

    curl -b jar 127.0.0.1:8080/sets/ID/check --json '{"atoms": "Ca1 0 0.3015(2) 0.2501 0.9"}'

    {"atoms": [{"label": "Ca1", "element": "Ca", "placed": "0.000000,0.301500,0.250000",
                "orbit": 2, "representative": "0,y,1/4", "multiplicity": 4, "site_symmetry": "2"}],
     "contents": [{"element": "Ca", "count": "3.6"}]}

Each line has a label, x, y, z and perhaps an occupancy. Or the text is one CIF atom loop, with
`_atom_site_label` and `_atom_site_fract_x`, `_y` and `_z`, and perhaps `_atom_site_type_symbol` and
`_atom_site_occupancy`. CR, LF and CR LF each end one line, in any mix. Blank lines and lines that
begin with `#` are skipped. The element is the leading letters of the type symbol, or else of the
label. **One that's taken from a label may be wrong,** as `OW1` gives `OW`.

**A plain line's numbers are always x, y, z and occupancy,** so take out a SHELX type number or a
displacement parameter first. Otherwise `Fe1 1 0.1 0.2 0.3` is put at 1,0.1,0.2, and
`O1 0.1 0.2 0.3 0.012` counts as 0.012 of an atom, with no warning.

A loop's row is a dummy if its `_atom_site_calc_flag` is `dum`, in any letter case. Only its label is
read. It isn't in `atoms`, `contents` or the cell's CSV, and takes no atom's number. The answer's
`dummies` lists their labels in order, if there are any, and the page names them as left out.

Files round their coordinates. So an atom is `placed` at the average of its images under the
operations that move it by at most 0.001 in each coordinate, and their products. `orbit` is a row of
the orbit table, from 1. If an earlier atom has a position within 0.001 of the placed point,
`same_site_as` is the first such atom's number, and both still count.

An atom that just misses a special site isn't placed on it. In quartz, `Si1 0.470 0 0.667` gives
Si 3, but `0.666` gives Si 6. So an atom has `"near_own_image": true`, and the page points it out, if
another of its own positions is within 0.02 of its placed point in each coordinate, give or take
whole cells. It still counts in full. **The cell's lengths aren't known, so a true split site is
pointed out too, and a wider miss isn't.**

| Limit | Past it |
|-|-|
| A label begins with an ASCII letter. It and a type symbol have at most 20 characters | 400 `bad_atoms` |
| Coordinates are decimals from -100 to 100, and an occupancy is from 0 to 1. An uncertainty, and places after the ninth, are dropped | 400 `bad_atoms` |
| There's an atom that isn't a dummy | 400 `bad_atoms` |
| At most 1,000 atoms, and atoms times the group's order at most 200,000. Dummies count too | 400 `too_many_atoms` |
| The operations that place an atom fix a common point, and move it at most 0.005 in each coordinate | 409 `unclear_site` |
| The request's body has at most 1 MiB | 413 |
| Labs take turns at checks and downloads, and a request waits up to two minutes for each turn | 503 `busy` |

All labs share 16 downloads of cells at once, and each may have two of them. So eight labs that are
slow to read theirs can hold up everyone else's.

## Copying a group to another origin

The International Tables give many groups in two origins, and atoms have to be checked against the
one that they're given in. Take Fd-3m in origin 2, with the generators `-y,x+1/4,z+1/4`,
`x,-y+1/4,-z+1/4`, `z,x,y` and `-x,-y,-z`, and the centering `0,1/2,1/2` and `1/2,0,1/2`. Against
that, spinel's atoms in origin 1 (`Mg1 0 0 0`, `Al1 0.625 0.625 0.625`, `O1 0.3874 0.3874 0.3874`)
count as Mg 16 and Al 8, which is backwards. Copy it, by the form on its page or by the route:

    curl -b jar 127.0.0.1:8080/sets/ID/copy --json '{"name": "Fd-3m, origin 1", "origin": "-1/8,-1/8,-1/8"}'

Against the copy, they count as Mg 8, Al 16 and O 32.

The origin, p, is where the copy's origin lies in the original's coordinates. So **a point at x in
the original is at x - p in the copy:** here, 0,0,0 becomes 1/8,1/8,1/8. Each generator keeps its
place and its rotation R, and its translation t becomes t + Rp - p, reduced into the cell. The
centering vectors stay as posted. The copy is an ordinary set, just as if you had posted it.

An origin is three coordinates with commas between them, and any spaces around each. Each is a whole
number or a fraction, perhaps with a sign. No number is over 1,000, and no denominator is 0. The
origin needn't be in twelfths, but the copy's translations have to be. Any other gets 400
`bad_origin`, which says why.

## How sure it is

Here, a group's *lattice* is the whole cells, its centering vectors and their sums. A *stray
translation* is a pure translation that isn't in the lattice.

**Proved**, whenever the work finishes. A job that's stopped, as by an overflow, ends as `failed`.

Groups
- Reducing a translation gives components from 0 to 11, moves it only by a lattice vector, and
  leaves a reduced one unchanged. That holds with or without centering.
- In a set's form, the digits after a decimal's point, however many, are read as the twelfth that's
  within 0.001 of them, and are refused if there's none. Reading the rest of the line, including
  that decimal's sign and whole part, is only tested.
- A group's lattice has the whole cells and the posted centering vectors, and nothing but their sums.
- Every group, whether just closed or read back from the disk, is closed: the reduced product of any
  two of its operations is one of them. That stays true when the centering vectors are added to them.
- When a set closes, its group has every product of its generators, their inverses and its lattice,
  and nothing else. So a set that yields a stray translation never closes. That a valid set does
  close is only tested.
- When a set is rejected for a stray translation, the product that's named really is a stray
  translation. It's the one that's reported, give or take a lattice vector. The three other reasons
  for a rejection are only tested.
- Each orbit lists each image of its representative once, leaving out those that centering adds. Its
  site symmetry has just the operations that fix the representative. Its multiplicity times the
  order of its site symmetry is the order of the group.

Checking a structure
- Placing never moves an atom by more than 0.005 in a coordinate, apart from whole cells. That it
  gives the right average, which atoms it refuses, and finding an atom's orbit are only tested.
- An atom's positions are its placed point's images under each operation and centering vector, each
  once.
- An atom has `same_site_as` just when an earlier atom has a position within 0.001 of its placed
  point, and it names the first such atom.
- An atom is found to be near its own image just when another of its positions is within 0.02 of its
  placed point. Putting that in the answer and on the page is only tested.
- A coordinate in the cell is rounded half up to six places, and to 0 if that gives 1.

Copies
- Each of a copy's generators is the original's as it's seen from the new origin, apart from whole
  cells, and the centering vectors are the same. A well-formed origin is refused just when a
  generator's translation wouldn't be in twelfths.
- A closed set's copy is never rejected for a stray translation. When it closes, it has the
  original's order, and just the original's operations, seen from the new origin. That it does
  close, with the same multiplicities and site symmetries, is only tested.

Members' sets (these trust Stet's store, and each route to say who is really calling)
- A change that's made for one member touches nobody else's sets.
- Nothing edits a stored set's generators, or its answer once that's given.
- No background job deletes a member's sets, unless they've deleted their account. That rests on a
  check at each delete.
- Looking up a set by its id gives the same set or refusal, whatever sets other members have. That
  doesn't cover how long it takes, and lists and events are only tested.

The proofs cover the calculations and the stored values. These steps around them are only tested:
- Reading a request, its atoms or its origin.
- Listing and counting the centering vectors in a cell. Every order, multiplicity and list of an
  atom's positions depends on that.
- Naming point groups and site symmetries, comparing two groups, and adding up a cell's contents.
- Writing the answer: JSON, CSV, triplets, and a rejection's words and list of generators.
- Reading a saved group's operations back in the same order, which its site symmetries depend on.

**Checked at run time**
- Every stored translation is from 0 to 11.
- As each table is built: it begins with the general position, and no orbit comes twice. The table
  also has the orbit of each point, line or plane that one more operation fixes in a representative,
  by a proof that rests on a check at each new orbit. Finding those points, lines and planes, and
  telling whether two are the same, are only tested.
- As a table is read from the disk: each orbit keeps the rule about the order.
- As a cell is downloaded: each atom has as many positions as its orbit's multiplicity.
- At each save: a group or a rejection is the one that closing its set gives, so a rejected set is
  never stored as a group. A member has at most 1,000 sets.

**Tested**
- All 230 space groups have the point group and the number of Wyckoff positions that the
  International Tables give, 1,731 in all. In each, every special point on a grid of 24ths is in
  exactly one orbit, and multiplicities and site symmetries agree with a brute-force count. Samples
  of them are also tried in other origins, and in skewed and larger cells.
- All 3,612 centerings list and count the right lattice points.
- In all 230 groups, in plain and skewed cells, placing agrees with a plain model, and a point of
  each orbit is found in that orbit. A placed point's site symmetry, its positions and
  `near_own_image` agree with a brute-force count.
- Every atom of a text is read, and a faulty line gets its right number, with any mix of line ends.
- A loop gets the answer that it would without its dummies, except that they're named.
- Copies of all 230 groups close with the original's multiplicities and site symmetries, and so do
  samples in skewed cells. Deleting a copy or its original leaves the other as it was.
- A check stores nothing and sends no event. The compiler also checks that its routes can't save.
- While one lab sends the largest checks without pause, or leaves its downloads unread, another's
  sets close and its pages open. test/busy_lab.py times that on the built server.
- Closure agrees with a plain model on which sets are rejected.
- While INVITE is set, no route gives an account to someone who has neither it nor a lab's code, and
  no reply or log has the secret. They get the same refusal for a member's name as for any other.
- Which names are refused, and that a set that was stored with a blank one opens as `(no name)`.
- Turns between labs, even with more sets than the queue holds, and a job that ends as `failed`.
- While nothing can be saved, the workers are nearly idle. slow/full_store.py measures that on the
  built server, and the gate doesn't run it.
- Comparison, recovery from crashes and full disks, live events, the pages, and keeping members
  apart.
- The script that redraws a page runs against the built server, with a stand-in for the browser,
  through outages, background tabs, a check's answer, a refused copy and the end of a session. No
  real browser has run it. That test needs `nodejs`, and is skipped without it.
