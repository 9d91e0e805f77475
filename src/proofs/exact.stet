// The algebra of matrices and motions.
part of exact

pub proof fn apply_is_linear(m: Matrix, a: Vector, b: Vector, factor: Int) {
  claim m.apply(a.plus(b.times(factor))) == m.apply(a).plus(m.apply(b).times(factor))
}

pub proof fn apply_to_difference(m: Matrix, a: Vector, b: Vector) {
  claim m.apply(a.minus(b)) == m.apply(a).minus(m.apply(b))
}

pub proof fn combine_is_linear(m: Matrix, a: Vector, b: Vector, factor: Int) {
  claim m.combine(a.plus(b.times(factor))) == m.combine(a).plus(m.combine(b).times(factor))
}

pub proof fn apply_in_turn(a: Matrix, b: Matrix, v: Vector) {
  claim a.times(b).apply(v) == a.apply(b.apply(v))
}

pub proof fn identity_is_neutral(m: Matrix, v: Vector) {
  claim identity().times(m) == m, m.times(identity()) == m
  claim identity().apply(v) == v, m.apply(zero()) == zero()
}

proof fn combine_in_turn(row: Vector, b: Matrix, c: Matrix) {
  claim c.combine(b.combine(row)) == b.times(c).combine(row)
}

pub proof fn matrices_associate(a: Matrix, b: Matrix, c: Matrix) {
  claim a.times(b).times(c) == a.times(b.times(c))

  // It holds row by row.
  combine_in_turn(a.x, b, c)
  combine_in_turn(a.y, b, c)
  combine_in_turn(a.z, b, c)
}

proof fn adjugate_gives_determinant(m: Matrix) {
  claim m.times(m.adjugate()) == identity().scaled(m.determinant())
  claim m.adjugate().times(m) == identity().scaled(m.determinant())
}

proof fn scaling_commutes(a: Matrix, b: Matrix, factor: Int) {
  claim a.times(b.scaled(factor)) == a.times(b).scaled(factor)
  claim b.scaled(factor).times(a) == b.times(a).scaled(factor)

  row_scales(a.x, b, factor)
  row_scales(a.y, b, factor)
  row_scales(a.z, b, factor)
  row_scales(b.x, a, factor)
  row_scales(b.y, a, factor)
  row_scales(b.z, a, factor)
}

pub proof fn row_scales(row: Vector, m: Matrix, factor: Int) {
  claim m.scaled(factor).combine(row) == m.combine(row).times(factor)
  claim m.combine(row.times(factor)) == m.combine(row).times(factor)
}

pub proof fn matrix_inverse_undoes(m: Matrix) {
  require m.is_invertible()
  claim m.times(m.inverse()) == identity(), m.inverse().times(m) == identity()

  adjugate_gives_determinant(m)
  scaling_commutes(m, m.adjugate(), m.determinant())
}

pub proof fn no_motion_is_neutral(a: Motion) {
  claim no_motion().times(a) == a, a.times(no_motion()) == a
}

pub proof fn motions_associate(a: Motion, b: Motion, c: Motion) {
  claim a.times(b).times(c) == a.times(b.times(c))

  matrices_associate(a.rotation, b.rotation, c.rotation)
  apply_in_turn(a.rotation, b.rotation, c.shift)
  apply_is_linear(a.rotation, b.rotation.apply(c.shift), b.shift, 1)
}

pub proof fn inverse_undoes(a: Motion) {
  require a.rotation.is_invertible()
  claim a.times(a.inverse()) == no_motion(), a.inverse().times(a) == no_motion()

  matrix_inverse_undoes(a.rotation)
  identity_is_neutral(a.rotation, a.shift)
  apply_in_turn(a.rotation, a.rotation.inverse(), a.shift)
  apply_to_difference(a.rotation, zero(), a.rotation.inverse().apply(a.shift))
}

// If b undoes a, then c a b is c.
pub proof fn cancel(c: Motion, a: Motion, b: Motion) {
  require a.times(b) == no_motion()
  claim c.times(a).times(b) == c

  motions_associate(c, a, b)
  no_motion_is_neutral(c)
}

proof fn next_power(a: Motion, n: Int) {
  require a.rotation.is_invertible()
  claim a.power(n + 1) == a.power(n).times(a), a.power(n - 1) == a.power(n).times(a.inverse())

  inverse_undoes(a)
  cancel(a.power(n + 1), a.inverse(), a)
  cancel(a.power(n - 1), a, a.inverse())
}

pub proof fn small_powers(a: Motion) {
  claim a.power(0) == no_motion(), a.power(1) == a, a.power(-1) == a.inverse()
}

pub proof fn powers_add(a: Motion, m: Int, n: Int) {
  require a.rotation.is_invertible()
  decreases n.abs()
  claim a.power(m).times(a.power(n)) == a.power(m + n)

  if n != 0 {
    (nearer, step) = if n > 0 { (n - 1, a) } else { (n + 1, a.inverse()) }
    powers_add(a, m, nearer)
    next_power(a, m + nearer)
    motions_associate(a.power(m), a.power(nearer), step)
  }
}

pub proof fn conjugate_is_rotated(a: Motion, by: Vector) {
  require a.rotation.is_invertible()
  claim a.times(translation(by)).times(a.inverse()) == translation(a.rotation.apply(by))

  identity_is_neutral(a.rotation, by)
  inverse_undoes(a)
}

pub proof fn left_factor_cancels(m: Matrix, a: Matrix, b: Matrix) {
  require m.is_invertible()
  claim if m.times(a) == m.times(b) { a == b }

  matrix_inverse_undoes(m)
  matrices_associate(m.inverse(), m, a)
  matrices_associate(m.inverse(), m, b)
  identity_is_neutral(a, zero())
  identity_is_neutral(b, zero())
}

pub proof fn inverse_is_unique(a: Motion, b: Motion) {
  require a.rotation.is_invertible(), a.times(b) == no_motion()
  claim b == a.inverse()

  inverse_undoes(a)
  cancel(a.inverse(), a, b)
  no_motion_is_neutral(b)
}

pub proof fn apply_to_multiple(m: Matrix, v: Vector, factor: Int) {
  claim m.apply(v.times(factor)) == m.apply(v).times(factor)
}
