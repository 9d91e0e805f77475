# Reviews

## 2027-01-07, at 4a53164

**No bug found.**

### What I tried
All of it was on the built server. The mathematics was compared with a separate brute-force model.
- 12,000 space groups, in plain, skewed and larger cells, and 5,000 copies of them. In those, 55,000
  atoms on or near a special site, each with its cell's CSV. Everything agreed.
- 27,000 random sets. The right ones were rejected, and each product that was named is what the
  rejection says. 10,000 comparisons agreed too.
- 1,100 groups that were skewed as far as the limit of ±100 allows, with centering as fine as
  twelfths. None failed, and the slowest took 0.2 seconds.
- Odd JSON, triplets, atoms and CIF loops: misspelled fields, the largest integers, Unicode spaces,
  quotes, markup, and a loop that's cut short or comes twice.
- A stranger and another member on each route for a set, another site's form, a repeated
  `idempotency-key`, and a name that's used again after its account is deleted.
- A lab of 50 with 150 open pages and 50 of the largest checks at once. Then 1,010 of the largest
  sets from one member, of which 1,000 were taken, with deletes and a kill during the backlog.
  Another lab's set closed within 0.2 seconds throughout, and every set that was kept closed.
- Stopping during a download, which the client sees as an error. A second server on the same data,
  which is refused. All 230 groups as 6929f8a stored them, which open with the same answers.

There was no real browser, so the pages' script ran only in test/support/live.mjs.

### For the owner to decide
Each of these follows the rules as they're written, but could hurt a user. The worst are first.

1. **An atom that just misses a special site counts double, with no warning.** In quartz's group,
   `-y,x-y,z+2/3` and `y,x,-z`, the atom `Si1 0.470 0 0.667` gives Si 3. With `0.666` it gives Si 6,
   in pairs that are 0.0013 apart. That's within 0.001 of the site, but the twofold axis moves it
   twice as far. Should a check point out an atom that's so near its own image?
2. **A line with a whole number before x is misread.** SHELX files have the atom's type there.
   `Fe1 1 0.1 0.2 0.3` is placed at `0.000000,0.100000,0.200000` with the occupancy 0.3, so in P21/c
   it gives Fe 1.2 and not 4. Should README.md warn of that?
3. **A mistyped centering vector can give a group, and no rejection.** `-x,y,-z` with the centering
   [6,6,1], for [6,6,0], closes with order 24 and not 4. An earlier ticket settled that a sum of
   centering vectors is one. Should the page point out a lattice that isn't P, A, B, C, I, F or R?
4. **A stranger can find out who is a member, even while INVITE is set.** `POST /join` with the
   made-up `lab_code` `zz` gets 409 `taken` for a member's name, and 400 `unknown_lab` for any
   other. Without a code, both get 403.
5. **Eight labs' unread downloads hold up everyone else's.** With each of them leaving its cell's
   CSV unread, a ninth lab's CSV of one atom took 56 seconds. Its pages and checks weren't slowed.
   Without INVITE, one person can make the eight labs.
6. **Pasted atoms can be lost.** If they're sent after the session has ended, the sign-in page comes
   back without them. Sending the form for a copy doesn't keep them either.
7. **A set's link can still be invisible.** A name that's just a zero-width space (U+200B) is
   accepted, and is all the text of its link on the home page.
8. **A data file that's cut short after a crash still opens.** After a kill, I cut the store's log
   in half. The server started on what was left, and logged only that it had removed 649 bytes.
   That's how Stet's store recovers, but README.md says nothing about backups.
