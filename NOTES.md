# Notes

## Open questions
- **What is the order of a centered group?** Operations are reduced modulo centering, so Fm-3m is
  stored as 48 operations and 4 centering vectors. Its order is taken to be their product, 192, and
  multiplicities count the whole cell, so that both agree with the International Tables.
- **Is a sum of centering vectors a centering vector?** It's taken to be one, so two of F's three
  vectors give the same group as all three.

## Rules that must always hold
1. Every translation that I get back is reduced, between 0 and 11 twelfths, and reducing it again
   changes nothing.
2. My group is closed, and has my generators in it: the reduced product of any two of its
   operations is one of them.
3. In each orbit, the multiplicity times the order of the site symmetry is the order of the group.
4. A set that yields a stray translation is rejected, names the generators that show it, and is
   never stored as a group.
5. A set that was accepted gets its answer, even after a crash, and the answer never changes.
6. Another lab's backlog doesn't stall my set.
7. Nobody else can see, change or delete my sets.
