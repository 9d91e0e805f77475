// Lemmas about operations modulo a lattice.
part of group

// It makes no difference whether operations are reduced before they're multiplied.
proof fn product_stands_for(
  ab: Operation,
  left: Operation,
  right: Operation,
  a: Motion,
  b: Motion,
  centering: Centering,
) {
  require is_product(ab, left, right, centering), centering.is_kept_by(a.rotation)
  require stands_for(left, a, centering), stands_for(right, b, centering)
  claim stands_for(ab, a.times(b), centering)

  (s, t) = (exact.vector(left.translation), exact.vector(right.translation))
  turned = a.rotation.apply(b.shift.minus(t))
  lattice.keeps_member(centering, a.rotation, b.shift.minus(t))
  exact.apply_to_difference(a.rotation, b.shift, t)
  lattice.has_sum(centering, turned, a.shift.minus(s), 1)
  rest = a.rotation.apply(t).plus(s).minus(exact.vector(ab.translation))
  lattice.has_sum(centering, turned.plus(a.shift.minus(s).times(1)), rest, 1)
}
