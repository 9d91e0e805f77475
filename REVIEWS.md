# Reviews

## 2027-01-07, second review, at 08271a5

**One bug found.**

### Bug: if a CIF loop's lines end in CR alone, the atoms after a comment are dropped with no warning
**Input.** The group is Fm-3m: `-y,x,z`, `x,-y,-z`, `z,x,y` and `-x,-y,-z`, with the centering
`0,1/2,1/2` and `1/2,0,1/2`. Post this rock salt to `/sets/ID/check`:

    {"atoms": "loop_\r_atom_site_label\r_atom_site_fract_x\r_atom_site_fract_y\r_atom_site_fract_z\rNa1 0 0 0\r# anions\rCl1 0.5 0.5 0.5\r"}

**The right answer** is two atoms, with Na `4` and Cl `4`, as the same text gives with LF or CR LF.
CIF allows CR as a line's end, as files from old Macs have it, and README.md says that a comment
skips just its own line. A 400 `bad_atoms` would be safe too, but part of the structure isn't.

**The program** answers 200 with Na1 alone, and the contents Na `4`. `/sets/ID/cell.csv` gives four
rows of Na and no Cl. Without the comment, it reads both atoms, so such files seem to work.
- A comment after a value, as in `Na1 0 0 0 # cation\r`, does the same.
- A plain list with mixed line ends loses an atom too: `Na1 0 0 0\n# anions\rCl1 .5 .5 .5\n`.
- A browser sends a box's line ends as CR LF, so this would hit those who post a file from a script.

### What else I tried
All of it was on the built server, and all of it behaved as documented. There was no real browser.
- 4,000 CIF loops built from known atoms, with shuffled columns, wrapped rows, and quoted values and
  comments that look like keywords. 16,000 damaged copies of them gave no panic.
- One store taken through 5801b4d, da4465d, ed68f88 and today's release, with a kill during a backlog
  at each step. Its answers, sessions, lab code and idempotency keys held.
- 6,000 generator lines in 5801b4d's form and today's. The 1,737 that it accepted mean the same.
- 8,000 large sets, with restarts after the log had been rewritten. A restart took under 4 seconds.
- Sixteen callers racing for a member's last free set, or with one `idempotency-key`. That key on
  another set, route or member. Deleting an account while it posts and someone joins its lab.
- Paging across a delete and a restart, and with another member's `next`. 200 checks and downloads
  that were abandoned, a set deleted during its download, and an event stream after signing out.
- 3,600 groups in cells that were skewed by multiples of 2 and 3, with centering as fine as twelfths.
  They have the plain cell's multiplicities and site symmetries.
- The data reached through a link, and replaced while in use. Odd values of INVITE, a proxy's
  headers, and odd names and passwords by both the forms and JSON.

### For the owner to decide
These follow the rules as they're written, and are in addition to the first review's eight. The first
two are in P21/c, which is `-x,y+1/2,-z+1/2` and `-x,-y,-z`.

1. **A CIF's dummy atom is counted.** `_atom_site_calc_flag` is ignored like any other column, so
   `H1 -1 -1 -1 dum`, whose coordinates mean nothing, is placed at the origin and adds H 2. Should
   such a row be refused or pointed out?
2. **A displacement parameter after z is read as the occupancy.** Papers often list x, y, z and U.
   `O1 0.1 0.2 0.3 0.012` gives O 0.048 and not 4, and the table of atoms doesn't show the occupancy
   that was read. Should it?
3. **`/healthz` says `ok` while nothing can be saved.** After the store's files were replaced under
   the running server, each `POST /sets` got 503, and `/healthz` still got 200.
4. **A `from` that's damaged gives the first page again.** `GET /sets?from=zz` and `from=null` get
   200 and no refusal, so a script that passes on the last page's `null` would go round forever.

## 2027-01-07, at 4a53164

**No bug found.**

### What I tried
All of it was on the built server. The mathematics was compared with a separate brute-force model.
- 12,000 space groups, in plain, skewed and larger cells, and 5,000 copies of them. In those, 55,000
  atoms on or near a special site, each with its cell's CSV. Everything agreed.
- 27,000 random sets. The right ones were rejected, and each product that was named is what the
  rejection says. 10,000 comparisons agreed too.
- 1,100 groups that were skewed as far as the limit of ±100 allows, with centering as fine as
  twelfths. None failed, and the slowest took 0.2 seconds.
- Odd JSON, triplets, atoms and CIF loops: misspelled fields, the largest integers, Unicode spaces,
  quotes, markup, and a loop that's cut short or comes twice.
- A stranger and another member on each route for a set, another site's form, a repeated
  `idempotency-key`, and a name that's used again after its account is deleted.
- A lab of 50 with 150 open pages and 50 of the largest checks at once. Then 1,010 of the largest
  sets from one member, of which 1,000 were taken, with deletes and a kill during the backlog.
  Another lab's set closed within 0.2 seconds throughout, and every set that was kept closed.
- Stopping during a download, which the client sees as an error. A second server on the same data,
  which is refused. All 230 groups as 6929f8a stored them, which open with the same answers.

There was no real browser, so the pages' script ran only in test/support/live.mjs.

### For the owner to decide
Each of these follows the rules as they're written, but could hurt a user. The worst are first.

1. **An atom that just misses a special site counts double, with no warning.** In quartz's group,
   `-y,x-y,z+2/3` and `y,x,-z`, the atom `Si1 0.470 0 0.667` gives Si 3. With `0.666` it gives Si 6,
   in pairs that are 0.0013 apart. That's within 0.001 of the site, but the twofold axis moves it
   twice as far. Should a check point out an atom that's so near its own image?
2. **A line with a whole number before x is misread.** SHELX files have the atom's type there.
   `Fe1 1 0.1 0.2 0.3` is placed at `0.000000,0.100000,0.200000` with the occupancy 0.3, so in P21/c
   it gives Fe 1.2 and not 4. Should README.md warn of that?
3. **A mistyped centering vector can give a group, and no rejection.** `-x,y,-z` with the centering
   [6,6,1], for [6,6,0], closes with order 24 and not 4. An earlier ticket settled that a sum of
   centering vectors is one. Should the page point out a lattice that isn't P, A, B, C, I, F or R?
4. **A stranger can find out who is a member, even while INVITE is set.** `POST /join` with the
   made-up `lab_code` `zz` gets 409 `taken` for a member's name, and 400 `unknown_lab` for any
   other. Without a code, both get 403.
5. **Eight labs' unread downloads hold up everyone else's.** With each of them leaving its cell's
   CSV unread, a ninth lab's CSV of one atom took 56 seconds. Its pages and checks weren't slowed.
   Without INVITE, one person can make the eight labs.
6. **Pasted atoms can be lost.** If they're sent after the session has ended, the sign-in page comes
   back without them. Sending the form for a copy doesn't keep them either.
7. **A set's link can still be invisible.** A name that's just a zero-width space (U+200B) is
   accepted, and is all the text of its link on the home page.
8. **A data file that's cut short after a crash still opens.** After a kill, I cut the store's log
   in half. The server started on what was left, and logged only that it had removed 649 bytes.
   That's how Stet's store recovers, but README.md says nothing about backups.
