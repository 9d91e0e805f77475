# Wyckoff Position Service

This is an HTTP service for crystallographers and students who check structure files. You give it a
few generators, and it closes them into a full space group and works out the group's Wyckoff orbits.
You can then download the orbit table, check a structure's atoms against the group, compare two
groups, or copy one to another origin.

A set of generators is rejected if its products include a translation that's neither a lattice
vector nor a centering vector, and the rejection names the generators that show it. Sets are closed
in background jobs, at which labs take turns.

## From generators to an orbit table

Build the server and start it. It serves http://127.0.0.1:8080, and keeps its data in data/.

    stet build
    tmp/main

In another terminal, join, post the generators of C2/c, and ask for its table until it's ready. The
file `jar` keeps your session, and `cut` picks the set's id out of the reply.

    url=http://127.0.0.1:8080
    curl -s -c jar $url/join -o /dev/null --json '{"name": "ann", "password": "a long password"}'
    id=$(curl -s -b jar $url/sets --json '{"name": "C2/c", "centering": [[6,6,0]], "generators": [
      {"rotation": [[-1,0,0],[0,1,0],[0,0,-1]], "translation": [0,0,6]},
      {"rotation": [[-1,0,0],[0,-1,0],[0,0,-1]]}]}' | cut -d'"' -f4)
    until curl -sf -b jar $url/sets/$id/orbits.csv; do sleep 1; done

That prints:

    multiplicity,site_symmetry,site_order,representative,coordinates,centering
    8,1,1,"x,y,z","x,y,z -x,y,-z+1/2 -x,-y,-z x,-y,z+1/2","0,0,0 1/2,1/2,0"
    4,2,2,"0,y,1/4","0,y,1/4 0,-y,3/4","0,0,0 1/2,1/2,0"
    4,-1,2,"0,0,0","0,0,0 0,0,1/2","0,0,0 1/2,1/2,0"
    4,-1,2,"0,1/2,0","0,1/2,0 0,1/2,1/2","0,0,0 1/2,1/2,0"
    4,-1,2,"1/4,1/4,0","1/4,1/4,0 1/4,3/4,1/2","0,0,0 1/2,1/2,0"
    4,-1,2,"1/4,1/4,1/2","1/4,1/4,1/2 1/4,3/4,0","0,0,0 1/2,1/2,0"

A rotation is three rows that act on a column (x, y, z). Translations and centering vectors are in
whole twelfths, so `[0,0,6]` is half a cell along z.

You can do the same in a browser. Open the server's address, join, and paste in generators such as
`-x,y,-z+1/2`, or a structure file's lines such as `2 '-X, 0.5+Y, -Z'`. A decimal is read as the
nearest twelfth if it's at most 0.001 from that, so 0.333 is 1/3, and a line with 0.33 is refused.
The page updates as each set finishes.

## Checking a structure

Paste the atoms into the box on a closed set's page, or post them. This checks one against the C2/c
above:

    curl -s -b jar $url/sets/$id/check --json '{"atoms": "Ca1 0 0.3015(2) 0.2501 0.9"}'

The answer, with spaces added, is:

    {"atoms": [{"label": "Ca1", "element": "Ca", "placed": "0.000000,0.301500,0.250000",
                "orbit": 2, "representative": "0,y,1/4", "multiplicity": 4, "site_symmetry": "2"}],
     "contents": [{"element": "Ca", "count": "3.6"}]}

Each line has a label, x, y, z and perhaps an occupancy. Or the text is one CIF atom loop, with
`_atom_site_label` and `_atom_site_fract_x`, `_y` and `_z`, and perhaps `_atom_site_type_symbol` and
`_atom_site_occupancy`. CR, LF and CR LF each end one line, in any mix. Blank lines and lines that
begin with `#` are skipped. The element is the leading letters of the type symbol, or else of the
label. **One that's taken from a label may be wrong,** as `OW1` gives `OW`.

**A plain line's numbers are always x, y, z and occupancy,** so take out a SHELX type number or a
displacement parameter first. Otherwise `Fe1 1 0.1 0.2 0.3` is put at 1,0.1,0.2, and
`O1 0.1 0.2 0.3 0.012` counts as 0.012 of an atom, with no warning.

A loop's row is a dummy if its `_atom_site_calc_flag` is `dum`, in any letter case. Only its label is
read. It isn't in `atoms`, `contents` or the cell's CSV, and takes no atom's number. The answer's
`dummies` lists their labels in order, if there are any, and the page names them as left out.

Files round their coordinates. So an atom is `placed` at the average of its images under the
operations that move it by at most 0.001 in each coordinate, and their products. `orbit` is a row of
the orbit table, from 1. If an earlier atom has a position within 0.001 of the placed point,
`same_site_as` is the first such atom's number, and both still count.

An atom that just misses a special site isn't placed on it. In quartz, `Si1 0.470 0 0.667` gives
Si 3, but `0.666` gives Si 6. So an atom has `"near_own_image": true`, and the page points it out, if
another of its own positions is within 0.02 of its placed point in each coordinate, give or take
whole cells. It still counts in full. **The cell's lengths aren't known, so a true split site is
pointed out too, and a wider miss isn't.**

| Limit | Past it |
|-|-|
| A label begins with an ASCII letter. It and a type symbol have at most 20 characters | 400 `bad_atoms` |
| Coordinates are decimals from -100 to 100, and an occupancy is from 0 to 1. An uncertainty, and places after the ninth, are dropped | 400 `bad_atoms` |
| There's an atom that isn't a dummy | 400 `bad_atoms` |
| At most 1,000 atoms, and atoms times the group's order at most 200,000. Dummies count too | 400 `too_many_atoms` |
| The operations that place an atom fix a common point, and move it at most 0.005 in each coordinate | 409 `unclear_site` |
| The request's body has at most 1 MiB | 413 |
| Labs take turns at checks and downloads, and a request waits up to two minutes for each turn | 503 `busy` |

All labs share 16 downloads of cells at once, and each may have two of them. So eight labs that are
slow to read theirs can hold up everyone else's.

## Copying a group to another origin

The International Tables give many groups in two origins, and atoms have to be checked against the
one that they're given in. A closed set's page has a form that copies it, or you can use the route.
This posts Fd-3m in origin 2, copies it to origin 1, and checks spinel's atoms in origin 1 against
each:

    second=$(curl -s -b jar $url/sets --json '{"name": "Fd-3m", "centering": [[0,6,6],[6,0,6]],
      "generators": [{"rotation": [[0,-1,0],[1,0,0],[0,0,1]], "translation": [0,3,3]},
                     {"rotation": [[1,0,0],[0,-1,0],[0,0,-1]], "translation": [0,3,3]},
                     {"rotation": [[0,0,1],[1,0,0],[0,1,0]]},
                     {"rotation": [[-1,0,0],[0,-1,0],[0,0,-1]]}]}' | cut -d'"' -f4)
    sleep 1
    first=$(curl -s -b jar $url/sets/$second/copy \
      --json '{"name": "Fd-3m, origin 1", "origin": "-1/8,-1/8,-1/8"}' | cut -d'"' -f4)
    sleep 1
    spinel='{"atoms": "Mg1 0 0 0\nAl1 0.625 0.625 0.625\nO1 0.3874 0.3874 0.3874"}'
    for group in $second $first; do
      curl -s -b jar $url/sets/$group/check --json "$spinel" | grep -o '"contents".*]'
    done

Against the original, the counts of Mg and Al are backwards. Against the copy, they're right:

    "contents":[{"element":"Mg","count":"16"},{"element":"Al","count":"8"},{"element":"O","count":"32"}]
    "contents":[{"element":"Mg","count":"8"},{"element":"Al","count":"16"},{"element":"O","count":"32"}]

The origin, p, is where the copy's origin lies in the original's coordinates. So **a point at x in
the original is at x - p in the copy:** here, 0,0,0 becomes 1/8,1/8,1/8. Each generator keeps its
place and its rotation R, and its translation t becomes t + Rp - p, reduced into the cell. The
centering vectors stay as posted. The copy is an ordinary set, just as if you had posted it.

An origin is three coordinates with commas between them, and any spaces around each. Each is a whole
number or a fraction, perhaps with a sign. No number is over 1,000, and no denominator is 0. The
origin needn't be in twelfths, but the copy's translations have to be. Any other gets 400
`bad_origin`, which says why.

## Routes and limits

| Route | What it does |
|-|-|
| `POST /join` | Takes `name`, `password`, and optionally `lab_code` and `invite`. Without a code, it starts a lab, or gets 403 `invite_needed` if INVITE is set and `invite` isn't it. A code that no lab has gets 400 `unknown_lab` |
| `POST /login`, `POST /logout`, `DELETE /me` | Sign in, sign out, and delete your account and sets |
| `GET /lab` | The code that others join your lab with |
| `POST /sets` | Stores a set, and answers 202 with its `id`. It honors `idempotency-key` |
| `GET /sets?limit=&from=` | Your sets, newest first. Pass a page's `next` as `from` |
| `GET /sets/:id` | Its `status`: `queued`, `closed` with a `group`, `rejected` with a `rejection`, or `failed` |
| `GET /sets/:id/orbits.csv` | The orbit table |
| `POST /sets/:id/check` | Takes `atoms`, and gives each atom's orbit and the cell's contents. It stores nothing |
| `POST /sets/:id/cell.csv` | Takes the same, and gives every position in the cell, as `label,element,x,y,z,occupancy` |
| `POST /sets/:id/copy` | Takes `name` and `origin`, stores a closed set's copy at that origin, and answers 202 with its `id`. It honors `idempotency-key` |
| `DELETE /sets/:id` | Deletes it |
| `GET /compare?left=ID&right=ID` | Whether left is the `same` group as right, a `subgroup`, a `supergroup` or `neither`, and what each has that the other lacks |
| `GET /events` | A server-sent event, `changed`, whenever one of your sets changes |

A member may have 1,000 sets, and one more gets 409. A set may have 256 generators and 256 centering
vectors. A matrix gets 400 if it has an entry beyond ±100, or if no power of it is the identity.

The name of a new set or a copy has up to 200 characters, and is stored as typed. It gets 400 if it
has a control character (U+0000 to U+001F, or U+007F to U+009F), or if it's only white space. That's
Unicode's white space, and the zero-width characters U+200B to U+200D, U+2060 and U+FEFF. Pages show
a stored name that has nothing but those two kinds as `(no name)`. Other characters may draw as
nothing too, and those aren't refused.

## Deploying it

HOST and PORT set the server's address, DATA sets the folder for its data, and HOSTS lists the names
that it answers to. Sessions use a cookie, so put it behind TLS.

**Back up the data,** since the server keeps only one copy. After a crash, it starts on whatever is
left of a file that was cut short. Stop the server while you copy its folder.

**Set INVITE on any server that strangers can reach,** or they can make accounts and fill it with
sets. It holds a secret that's then needed to start a lab. Make it long and random, since wrong
guesses at it, or at a lab's code, aren't limited. A lab's code lets people in without it, so someone
who has a code can still make many accounts. Setting or changing INVITE does nothing to those who are
members already. If it's unset or empty, anyone may join. A join doesn't tell a stranger who is a
member, but someone who may join can still learn that a name is taken.

## How sure it is

| SPEC.md's rule | How sure it is |
|-|-|
| A translation is stored reduced, and reducing it again changes nothing | **Proved** of reducing. That a stored one is from 0 to 11 is checked at run time |
| Every stored group is closed | **Proved**, whether it was just closed or read back from the disk |
| An orbit's multiplicity times its site symmetry's order is the group's order | **Proved** as a table is built, and checked as it's read back. Counting the centering vectors in a cell is only tested |
| A rejected set is never stored as a group | **Checked at each save.** It's proved that a set with a stray translation never closes |

A group's *lattice* is the whole cells, its centering vectors and their sums. A *stray translation*
is a pure translation that isn't in the lattice.

### Proved

These hold whenever the work finishes. A job that's stopped, as by an overflow, ends as `failed`.

- **Translations.** Reducing moves one only by a lattice vector. In a set's form, the digits after a
  decimal's point are read as the twelfth that's within 0.001 of them, or refused if there's none.
- **Groups.** A group has just the lattice that was posted, and just the products of that, its
  generators and their inverses. When a set is rejected for a stray translation, the product that's
  named really is that one, give or take a lattice vector.
- **Orbits.** Each lists each image of its representative once, leaving out those that centering
  adds. Its site symmetry has just the operations that fix the representative.
- **Atoms.** Placing moves one by at most 0.005 in a coordinate, apart from whole cells. Its positions
  are its placed point's images, each once. It's found to share a site just when an earlier atom has
  a position within 0.001 of that point, and the first such atom is the one found. It's found to be
  near its own image just when another of its own positions is within 0.02. A coordinate is rounded
  half up to six places, and to 0 if that gives 1.
- **Copies.** A copy has the original's centering, and its generators as they're seen from the new
  origin, apart from whole cells. A well-formed origin is refused just when those wouldn't be in
  twelfths. A closed set's copy is never rejected for a stray translation. When it closes, it has the
  original's order, and just its operations, seen from the new origin.
- **Members' sets.** A change for one member touches nobody else's sets, and looking one up by its id
  gives the same answer whatever sets others have, though perhaps not in the same time. Nothing edits
  a set's generators, or its answer once that's given. These trust Stet's store, and each route to
  say who is really calling.

### Checked at run time

- A new table begins with the general position, and has no orbit twice. It has the orbit of each
  point, line or plane that one more operation fixes in a representative, by a proof that rests on a
  check at each new orbit.
- In a cell's download, each atom has as many positions as its orbit's multiplicity.
- At each save, a group or a rejection is the one that closing its set gives, and a member has at
  most 1,000 sets. No job deletes a set unless its member has left, by a proof that rests on a check
  at each delete.

### Only tested

- **That a valid set closes,** and the three reasons for a rejection other than a stray translation.
  Closing is compared with a plain model.
- **Listing and counting the centering vectors in a cell,** which every order, multiplicity and list
  of positions depends on. All 3,612 centerings are tried.
- **Finding and telling apart the points, lines and planes of a table, and naming symmetries.** All
  230 space groups have the International Tables' point group and number of positions, 1,731 in all,
  and agree with a brute-force count. Samples are tried in other origins, and skewed and larger cells.
- **An atom's average, whether it's refused, its orbit and the cell's contents,** and putting what a
  check finds into its answer. Placing and orbits are tried in all 230 groups, in plain and skewed
  cells, against a plain model and brute force.
- **That a copy closes,** with the same multiplicities and site symmetries, in all 230 groups.
  Deleting a copy or its original leaves the other as it was.
- **Reading and writing.** That covers requests, atoms with their line ends and dummies, origins,
  names and the rest of a triplet, including a decimal's sign and whole part. It covers JSON, CSV,
  pages, a rejection's words and list of generators, and reading a saved group's operations back in
  the order that its site symmetries depend on.
- **The rest of the service.** That's comparing groups, keeping members' lists and events apart,
  keeping strangers out, turns between labs, and recovery from crashes, full disks and failed jobs.
  A check stores nothing and sends no event, and the compiler also checks that its routes can't save.
- **The built server under load.** test/busy_lab.py times one lab while another sends the largest
  checks. slow/full_store.py shows that the workers are nearly idle while nothing can be saved, and
  the gate doesn't run it.
- **The script that redraws a page,** in a stand-in for the browser. No real browser has run it. That
  test needs `nodejs`, and is skipped without it.
