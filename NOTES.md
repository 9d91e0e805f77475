# Notes

## Open questions
None.

## Rules that must always hold
1. Every translation that I get back is reduced, between 0 and 11 twelfths, and reducing it again
   changes nothing.
2. My group is closed: the reduced product of any two of its operations is one of them. It has my
   generators and centering vectors, and nothing that they don't give.
3. My table has each orbit once. In each, the multiplicity times the order of the site symmetry is
   the order of the group.
4. A set that yields a stray translation is rejected, names the generators that show it, and is
   never stored as a group.
5. A set that was accepted gets its answer, even after a crash. Everything that's stored opens in
   each later release, and its answers never change.
6. Another lab's backlog, checks and downloads, however large, don't stall my set or my pages.
7. Nobody else can see, change or delete my sets. A check tells nobody else about them, and changes
   nothing that's stored.
8. While INVITE is set, someone with neither it nor a lab's code gets no account by any route, and
   gets the same refusal whether or not the name is a member's. No reply, page or log shows the
   secret.
9. A line that the form for a set once accepted keeps its meaning, and a decimal in it is never moved
   by more than 0.001, apart from whole cells.
10. Each atom that I send is counted or named as a dummy, or my text is refused, and the answer is
    the same whichever line ends it has.
11. An atom's placed point is in the orbit that's named, with just that site symmetry. Its positions
    are that point's images, each once, and number the orbit's multiplicity.
12. A copy is the same group seen from the new origin. It closes, with the original's order,
    multiplicities and site symmetries. Copying never changes the original, and deleting either
    leaves the other as it was.

## Other rules

### Posting a set
- A posted translation may be any integer, and is reduced as it's stored. One that's left out is zero.
- A set may have no generators, and then gives just the lattice.
- In the form, a line ends at LF or CR LF, and a CR alone counts as a space. Blank lines aren't counted, and there are no comments.
- A generator's line may begin with a row number: digits, then spaces or tabs. It's ignored, so generators are still counted from 1. A centering vector has none, and a line that begins with a word such as `SYMM` is refused.
- In both boxes, single quotes or a pair of double quotes may enclose the triplet or vector.
- In both boxes, a constant may be a decimal, with digits on either side of its point or both, as in `.25` and `1.`. Each one in a sum has to be near a twelfth by itself. A factor of x, y or z, or a part of a fraction, can't be a decimal.

### Groups and rejections
- A group's order counts centering, and multiplicities count the whole cell, as in the International Tables. So Fm-3m is stored as 48 operations and 4 centering vectors, and its order is 192.
- A sum of centering vectors is one, so two of F's three vectors give the same group as all three. A mistyped vector, such as (6,6,1), can thus give a finer lattice and no rejection.
- Of an operation's translations that differ by centering, a group lists the least, by x, then y, then z.
- A rejection's product numbers generators (g1) and centering vectors (c1) from 1, as posted. Its rightmost factor acts first, and a power may be negative.
- A rotation that takes a centering vector to a vector that isn't one is rejected as the stray translation `g1 c1 g1^-1`.
- A set is also rejected if its rotations never close (`infinite_order`, `too_many_rotations`), or a product has an entry beyond ±1,000,000 (`entry_too_large`).
- If a bug stops a job, or it takes 30 seconds of processor time, its set's status is `failed`, and it isn't tried again.
- While the store can't save, sets stay `queued`, each worker tries one every 5 seconds at most, and `/healthz` still says `ok`.

### Lists, tables and comparisons
- In a list of sets, a `from` that can't be read gives the first page.
- Orbits are listed by falling multiplicity. They have no Wyckoff letters, which are a convention of the Tables, and a representative may be another point of the orbit than the one that the Tables print.
- A site symmetry's symbol isn't oriented, so it's `mm2` where the Tables have `m.2m`. Its `site_operations` number the group's operations from 1, and fix the representative up to a lattice vector.
- The CSV has symbols such as `-3m` as they are, so a spreadsheet should import its columns as text.
- Groups are compared in the cell and origin as posted, so the two origin choices of Fd-3m are different groups.
- Comparing, downloading, copying or checking against a set that isn't closed gets 409.

### Checks
- A check's refusals come in this order: 404, `not_closed`, `bad_atoms`, `too_many_atoms`, `unclear_site`.
- In a text of atoms, a comment line may be indented. A line's number counts blank lines and comments.
- An atom's number may have a sign, and digits on either side of its point or both, but no exponent. Its range is tested once the places after the ninth are dropped.
- Elements that differ in letter case are counted apart, and labels may repeat.
- In a CIF loop, a quote closes only before white space, so `'O1''` is `O1'`, and it has to close on its own line. A word that begins with `#` starts a comment. A text field between semicolons is refused, and so is a second column with a name that's read.
- A dummy's row needs a value for each column. Its flag may be in quotes.
- An atom is placed once. If its placed point has more symmetry than the operations that placed it, it gets that point's orbit.
- Two positions that differ only after the sixth place each have their row in the cell's CSV.
- A lab has one check computed at a time. The rest of its requests wait for their turns, even behind a lab mate's slow download. A download is cut off after 15 minutes.

### Copies
- A copy's refusals come in this order: its name's 400, 404, `not_closed`, `bad_origin`, the limit of 1,000 sets.
- If an origin would take a translation off the twelfths, its refusal names the first such generator. Nothing is rounded.
- An origin's numbers may have leading zeros, and their limits apply as they're written, so `2000/4000` is refused. Tabs and line ends count as spaces, and a coordinate has none inside it. In JSON, an origin that isn't a string gets `bad_origin` too.
- A copy's table is worked out afresh, so an orbit may have another number than it has in the original.

### Pages
- A page catches up by itself after an outage, or when its tab is shown again, and keeps the keyboard's focus.
- The box for atoms and the form for a copy appear as soon as an open page's set closes. If the set is deleted, the page says so and keeps what's typed.
- A form for a set, a copy or atoms that's refused comes back as it was typed, unless its body is too large (413) or the session has ended. An open page says when it has. The page's other form comes back blank.

### Joining and labs
- A join that lacks the invite gets its 403, and one with a wrong lab code its 400, even if its name is taken or its password is too weak.
- The Join form has a field for the invite only while INVITE is set. It ignores white space around the lab code, the invite and the setting, but the JSON route compares them exactly.
- A lab shares only its turn on the workers. So a class whose students don't use its code gets a turn for each of them, and a teacher can't see a student's sets.
- A member's lab is fixed when they join. Its code works for as long as the lab has a member.
