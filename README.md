# Wyckoff Position Service

An HTTP service that closes a few generators into a full space group, and works out the group's
Wyckoff orbits. A set whose products include a translation that's neither a lattice vector nor a
centering vector is rejected, with the generators that show it. The work is done in background
jobs, at which labs take turns.

## Running it

    stet build
    tmp/main

It serves http://127.0.0.1:8080 and keeps its data in data/. HOST, PORT and DATA change those, and
HOSTS lists the names that it answers to. Sessions use a cookie, so put it behind TLS to deploy it.

In a browser, join and paste in generators such as `-x,y,-z+1/2`. The page updates as each set
finishes, and lets you compare two groups or download an orbit table. Or use the JSON routes:

    curl -c jar 127.0.0.1:8080/join --json '{"name": "ann", "password": "a long password"}'
    curl -b jar 127.0.0.1:8080/sets --json '{"name": "C2/c", "centering": [[6,6,0]], "generators": [
      {"rotation": [[-1,0,0],[0,1,0],[0,0,-1]], "translation": [0,0,6]},
      {"rotation": [[-1,0,0],[0,-1,0],[0,0,-1]]}]}'
    curl -b jar 127.0.0.1:8080/sets

A rotation is three rows that act on a column (x, y, z). Translations and centering vectors are in
twelfths.

| Route | What it does |
|-|-|
| `POST /join` | Takes `name`, `password` and an optional `lab_code`. Without a code, it starts a lab |
| `POST /login`, `POST /logout`, `DELETE /me` | Sign in, sign out, and delete your account and sets |
| `GET /lab` | The code that others join your lab with |
| `POST /sets` | Stores a set, and answers 202 with its `id`. It honors `idempotency-key` |
| `GET /sets?limit=&from=` | Your sets, newest first. Pass a page's `next` as `from` |
| `GET /sets/:id` | Its `status`: `queued`, `closed` with a `group`, or `rejected` with a `rejection` |
| `GET /sets/:id/orbits.csv` | The orbit table |
| `DELETE /sets/:id` | Deletes it |
| `GET /compare?left=ID&right=ID` | Whether left is the `same` group as right, a `subgroup`, a `supergroup` or `neither`, and what each has that the other lacks |
| `GET /events` | A server-sent event, `changed`, whenever one of your sets changes |

## How sure it is

**Proved**
- Reducing a translation gives components from 0 to 11, moves it only by a lattice vector, and
  leaves a reduced one unchanged. That holds modulo whole cells, and modulo centering too.
- Every group, whether just closed or read back from the disk, is closed: the reduced product of any
  two of its operations is one of them. It has the identity, and no other pure translation among
  its operations.
- When a set closes, its group has every one of its generators.

Those take the centering lattice as given. Building it from the posted vectors, and checking that
each rotation keeps it, are only tested.

**Checked at run time**
- Every stored translation is from 0 to 11.
- In each orbit, the multiplicity times the order of the site symmetry is the order of the group.
  The two are counted separately, and a table that breaks the rule can't be built or read back.
- At each save: a stored group has its own set's generators and centering, so a rejected set is
  never stored as a group. An answer never changes, and members change only their own sets.

**Tested**
- All 230 space groups have the point group and the number of Wyckoff positions that the
  International Tables give, 1,731 in all. Samples of them are also tried in other origins and in
  skewed cells. Multiplicities and site symmetries agree with a brute-force count.
- Closure agrees with a plain model on which sets are rejected, and a rejection's product really is
  the translation that it reports.
- Comparison, turns between labs, recovery from crashes and full disks, live events, the pages, and
  keeping members apart. The script that redraws a page in the browser has no test.
