// Lemmas about how motions act on loci.
part of locus

pub proof fn fine_form_is_kept(fine: FineLattice, centering: Centering, m: exact.Matrix) {
  require is_fine_form(fine, centering), centering.is_kept_by(m)
  claim fine.is_kept_by(m)

  prove every at in 0..3 { fine.has(m.apply(exact.vector(fine.basis[at]))) } by {
    v = exact.vector(centering.basis[at])
    lattice.scaled_has_member(fine, centering, grid / 12, m.apply(v))
    exact.apply_to_multiple(m, v, grid / 12)
  }
}

pub proof fn no_motion_fixes(place: Locus, fine: FineLattice) {
  claim takes(exact.no_motion(), place, place, fine)
}

pub proof fn image_is_unique(motion: Motion, from: Locus, a: Locus, b: Locus, fine: FineLattice) {
  require takes(motion, from, a, fine), fine.is_reduced(a.origin), fine.is_reduced(b.origin)
  claim takes(motion, from, b, fine) == (a == b)

  if takes(motion, from, b, fine) {
    lattice.has_difference(fine, miss(motion, from, b), miss(motion, from, a))
    lattice.reduced_is_unique(fine, a.origin, b.origin)
  }
}

proof fn misses_add(a: Motion, b: Motion, p: Locus, q: Locus, r: Locus) {
  claim miss(a.times(b), p, r) == a.rotation.apply(miss(b, p, q)).plus(miss(a, q, r))

  turned = b.rotation.apply(exact.vector(p.origin))
  exact.apply_in_turn(a.rotation, b.rotation, exact.vector(p.origin))
  exact.apply_is_linear(a.rotation, turned, b.shift, grid / 12)
  exact.apply_to_difference(
    a.rotation,
    turned.plus(b.shift.times(grid / 12)),
    exact.vector(q.origin),
  )
}

// If `b` takes p to q, then `a` takes q to wherever their product takes p.
pub proof fn takes_in_turn(a: Motion, b: Motion, p: Locus, q: Locus, r: Locus, fine: FineLattice) {
  require takes(b, p, q, fine), fine.is_kept_by(a.rotation)
  claim takes(a.times(b), p, r, fine) == takes(a, q, r, fine)

  misses_add(a, b, p, q, r)
  lattice.keeps_member(fine, a.rotation, miss(b, p, q))
  lattice.has_difference(fine, miss(a.times(b), p, r), a.rotation.apply(miss(b, p, q)))
  prove every at in 0..3 {
    a.times(b).rotation.apply(exact.vector(p.directions[at]))
      == a.rotation.apply(exact.vector(q.directions[at]))
  } by {
    exact.apply_in_turn(a.rotation, b.rotation, exact.vector(p.directions[at]))
  }
}

pub proof fn reduced_takes_alike(
  op: Operation,
  motion: Motion,
  from: Locus,
  to: Locus,
  fine: FineLattice,
  centering: Centering,
) {
  require is_fine_form(fine, centering), group.stands_for(op, motion, centering)
  claim takes(exact.motion(op), from, to, fine) == takes(motion, from, to, fine)

  slack = motion.shift.minus(exact.vector(op.translation))
  lattice.scaled_has_member(fine, centering, grid / 12, slack)
  lattice.has_difference(fine, miss(motion, from, to), slack.times(grid / 12))
}
