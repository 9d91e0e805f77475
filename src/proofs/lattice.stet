// Lemmas about sums of vectors, and about a lattice's members.
part of lattice

proof fn totals_combine<n>(
  vectors: [[Int; n]],
  a: [Int],
  b: [Int],
  ab: [Int],
  factor: Int,
  axis: Int,
) {
  require 0 <= axis < n
  require every i in 0..vectors.size { count(ab, i) == count(a, i) + factor * count(b, i) }
  claim total(vectors, ab, axis) == total(vectors, a, axis) + factor * total(vectors, b, axis)

  if vectors.size > 0 {
    totals_combine(vectors[..vectors.size - 1], a, b, ab, factor, axis)
  }
}

// If `a` and `b` are sums, then so is a + factor b.
proof fn sums_combine<n>(vectors: [[Int; n]], a: [Int; n], b: [Int; n], ab: [Int; n], factor: Int) {
  require every axis in 0..n { ab[axis] == a[axis] + factor * b[axis] }
  claim if is_sum(a, vectors) and is_sum(b, vectors) { is_sum(ab, vectors) }

  prove every p: Counts {
    every q: Counts {
      if adds_up(a, vectors, p) and adds_up(b, vectors, q) { is_sum(ab, vectors) }
    }
  } by {
    each = range_list(0, vectors.size).map(i => count(p.each, i) + factor * count(q.each, i))
    prove every axis in 0..n { ab[axis] == total(vectors, each, axis) } by {
      totals_combine(vectors, p.each, q.each, each, factor, axis)
    }
  }
}

proof fn total_of_one<n>(vectors: [[Int; n]], counts: [Int], at: Int, axis: Int) {
  require 0 <= axis < n, 0 <= at
  require every i in 0..vectors.size { count(counts, i) == Int(i == at) }
  claim total(vectors, counts, axis) == if at < vectors.size { vectors[at][axis] } else { 0 }

  if vectors.size > 0 { total_of_one(vectors[..vectors.size - 1], counts, at, axis) }
}

// Each of the vectors is a sum of them, and so is zero.
proof fn is_simple_sum<n>(v: [Int; n], vectors: [[Int; n]], at: Int) {
  require 0 <= at
  require every axis in 0..n {
    v[axis] == if at < vectors.size { vectors[at][axis] } else { 0 }
  }

  claim is_sum(v, vectors)

  each = range_list(0, vectors.size).map(i => Int(i == at))
  prove every axis in 0..n { v[axis] == total(vectors, each, axis) } by {
    total_of_one(vectors, each, at, axis)
  }
}

proof fn are_own_sums<n>(vectors: [[Int; n]]) {
  claim are_sums(vectors, vectors)

  prove every at in 0..vectors.size { is_sum(vectors[at], vectors) } by {
    is_simple_sum(vectors[at], vectors, at)
  }
}

proof fn has_combination(lattice: Lattice, counts: exact.Vector) {
  claim lattice.has(exact.matrix(lattice.basis).combine(counts))
}

pub proof fn has_zero(lattice: Lattice) { claim lattice.has(exact.zero()) }

pub proof fn has_basis(lattice: Lattice) {
  claim every v in lattice.basis { lattice.has(exact.vector(v)) }

  // Each is one of itself, and none of the others.
  has_combination(lattice, exact.identity().x)
  has_combination(lattice, exact.identity().y)
  has_combination(lattice, exact.identity().z)
}

pub proof fn has_sum(lattice: Lattice, a: exact.Vector, b: exact.Vector, factor: Int) {
  require lattice.has(a), lattice.has(b)
  claim lattice.has(a.plus(b.times(factor)))

  (p, q) = (lattice.counts_for(a), lattice.counts_for(b))
  exact.combine_is_linear(exact.matrix(lattice.basis), p, q, factor)
  has_combination(lattice, p.plus(q.times(factor)))
}

// No two reduced vectors differ by a lattice vector.
pub proof fn reduced_is_unique(lattice: Lattice, a: Vector, b: Vector) {
  require lattice.is_reduced(a), lattice.is_reduced(b)
  require lattice.has(exact.vector(a).minus(exact.vector(b)))
  claim a == b
}

spec fn exact_total(vectors: [Vector], counts: [Int]) -> exact.Vector {
  exact.Vector {
    x: total(vectors, counts, 0),
    y: total(vectors, counts, 1),
    z: total(vectors, counts, 2),
  }
}

proof fn has_image_of_total(lattice: Lattice, m: exact.Matrix, vectors: [Vector], counts: [Int]) {
  require every v in vectors { lattice.has(m.apply(exact.vector(v))) }
  claim lattice.has(m.apply(exact_total(vectors, counts)))

  if vectors.last() is some(last) {
    (rest, times) = (vectors[..vectors.size - 1], count(counts, vectors.size - 1))
    has_image_of_total(lattice, m, rest, counts)
    has_image_of_sum(lattice, m, exact_total(rest, counts), exact.vector(last), times)
  }
}

proof fn has_image_of_sum(
  lattice: Lattice,
  m: exact.Matrix,
  a: exact.Vector,
  b: exact.Vector,
  factor: Int,
) {
  require lattice.has(m.apply(a)), lattice.has(m.apply(b))
  claim lattice.has(m.apply(a.plus(b.times(factor))))

  has_sum(lattice, m.apply(a), m.apply(b), factor)
}

proof fn has_images_of_sums(lattice: Lattice, m: exact.Matrix, sums: [Vector], vectors: [Vector]) {
  require are_sums(sums, vectors), every v in vectors { lattice.has(m.apply(exact.vector(v))) }
  claim every v in sums { lattice.has(m.apply(exact.vector(v))) } by {
    prove every counts: Counts {
      if adds_up(v, vectors, counts) { lattice.has(m.apply(exact.vector(v))) }
    } by {
      has_image_of_total(lattice, m, vectors, counts.each)
    }
  }
}

// Moving a vector into the cell doesn't change what it's a sum of, if the cell's edges are too.
proof fn in_cell_is_sum(v: Vector, inside: Vector, cell: Int, known: [Vector]) {
  require 1 <= cell, are_sums(cell_edges(cell), known)
  require every axis in 0..3 { inside[axis] == v[axis].floor_mod(cell) }
  claim is_sum(inside, known) == is_sum(v, known)

  edges = cell_edges(cell)
  first: Vector = [inside[0], v[1], v[2]]
  second: Vector = [inside[0], inside[1], v[2]]
  step_is_sum(known, v, edges[0], first, -v[0].floor_div(cell))
  step_is_sum(known, first, edges[1], second, -v[1].floor_div(cell))
  step_is_sum(known, second, edges[2], inside, -v[2].floor_div(cell))
}

proof fn step_is_sum<n>(
  known: [[Int; n]],
  v: [Int; n],
  step: [Int; n],
  moved: [Int; n],
  factor: Int,
) {
  require every axis in 0..n { moved[axis] == v[axis] + factor * step[axis] }
  claim if is_sum(step, known) { is_sum(moved, known) == is_sum(v, known) }

  sums_combine(known, v, step, moved, factor)
  sums_combine(known, moved, step, v, -factor)
}

proof fn all_in_cell_are_sums(vectors: [Vector], inside: [Vector], cell: Int, known: [Vector]) {
  require 1 <= cell, are_in_cell(inside, vectors, cell)
  claim are_sums(cell_edges(cell) + inside, known) == are_sums(cell_edges(cell) + vectors, known)

  if are_sums(cell_edges(cell), known) {
    prove every at in 0..vectors.size {
      is_sum(inside[at], known) == is_sum(vectors[at], known)
    } by {
      in_cell_is_sum(vectors[at], inside[at], cell, known)
    }
  }
}

spec fn are_in_cell(inside: [Vector], vectors: [Vector], cell: Int) -> Bool {
  require 1 <= cell

  inside.size == vectors.size and every at, v in vectors {
    every axis in 0..3 { inside[at][axis] == v[axis].floor_mod(cell) }
  }
}

proof fn basis_gives_lattice(lattice: Lattice, vectors: [Vector], inside: [Vector]) {
  spec edges = cell_edges(lattice.cell)

  require are_in_cell(inside, vectors, lattice.cell), (edges + vectors).size <= 1 << 48
  require every known: List<Vector> {
    are_sums(lattice.basis, known) == are_sums(edges + inside, known)
  }

  claim lattice.is_made_of(vectors)

  are_own_sums(edges + vectors)
  all_in_cell_are_sums(vectors, inside, lattice.cell, edges + vectors)
  has_basis(lattice)
  prove every v: exact.Vector { exact.identity().apply(v) == v }
  has_images_of_sums(lattice, exact.identity(), edges + vectors, lattice.basis)
}

pub proof fn keeps_member(lattice: Lattice, m: exact.Matrix, v: exact.Vector) {
  require lattice.is_kept_by(m), lattice.has(v)
  claim lattice.has(m.apply(v))

  has_image_of_combination(lattice, m, exact.matrix(lattice.basis), lattice.counts_for(v))
}

proof fn has_image_of_combination(
  lattice: Lattice,
  m: exact.Matrix,
  rows: exact.Matrix,
  counts: exact.Vector,
) {
  require lattice.has(m.apply(rows.x)), lattice.has(m.apply(rows.y)), lattice.has(m.apply(rows.z))
  claim lattice.has(m.apply(rows.combine(counts)))

  has_image_of_sum(lattice, m, exact.zero(), rows.x, counts.x)
}

pub proof fn identity_keeps(lattice: Lattice) {
  claim lattice.is_kept_by(exact.identity())

  has_basis(lattice)
}

pub proof fn product_keeps(lattice: Lattice, a: exact.Matrix, b: exact.Matrix) {
  require lattice.is_kept_by(a), lattice.is_kept_by(b)
  claim lattice.is_kept_by(a.times(b))

  prove every v in lattice.basis { lattice.has(a.times(b).apply(exact.vector(v))) } by {
    keeps_member(lattice, a, b.apply(exact.vector(v)))
    exact.apply_in_turn(a, b, exact.vector(v))
  }
}

pub proof fn has_whole_cells(lattice: Lattice, vectors: [Vector], cells: exact.Vector) {
  require lattice.is_made_of(vectors)
  claim lattice.has(cells.times(lattice.cell))

  edges = cell_edges(lattice.cell)
  prove every at in 0..3 {
    (edges + vectors)[at] == edges[at] and lattice.has(exact.vector(edges[at]))
  }

  rows = exact.Matrix {
    x: exact.vector(edges[0]),
    y: exact.vector(edges[1]),
    z: exact.vector(edges[2]),
  }

  prove every v: exact.Vector { exact.identity().apply(v) == v }
  has_image_of_combination(lattice, exact.identity(), rows, cells)
}

// An integer matrix takes whole cells to whole cells, so only the other vectors need a test.
pub proof fn keeps_what_it_is_made_of(lattice: Lattice, vectors: [Vector], m: exact.Matrix) {
  require lattice.is_made_of(vectors), every v in vectors { lattice.has(m.apply(exact.vector(v))) }
  claim lattice.is_kept_by(m)

  edges = cell_edges(lattice.cell)
  prove every axis in [exact.identity().x, exact.identity().y, exact.identity().z] {
    lattice.has(m.apply(axis.times(lattice.cell)))
  } by {
    has_whole_cells(lattice, vectors, m.apply(axis))
  }

  has_images_of_sums(lattice, m, lattice.basis, edges + vectors)
}

pub proof fn has_difference(lattice: Lattice, a: exact.Vector, b: exact.Vector) {
  require lattice.has(b)
  claim lattice.has(a.minus(b)) == lattice.has(a)

  if lattice.has(a) { has_sum(lattice, a, b, -1) }
  if lattice.has(a.minus(b)) { has_sum(lattice, a.minus(b), b, 1) }
}

pub proof fn member_reduces_to_zero(lattice: Lattice, v: Vector) {
  claim every rest: Vector {
    if lattice.has(exact.vector(v))
        and lattice.is_reduced(rest)
        and lattice.has(exact.vector(v).minus(exact.vector(rest))) {
      rest == matrix.zero
    }
  } by {
    has_sum(lattice, exact.vector(v), exact.vector(v).minus(exact.vector(rest)), -1)
    reduced_is_unique(lattice, rest, matrix.zero)
  }
}

pub proof fn larger_has_shorter_basis(larger: Lattice, lattice: Lattice) {
  require every v in lattice.basis { larger.has(exact.vector(v)) }
  claim every axis in 0..3 { larger.basis[axis][axis] <= lattice.basis[axis][axis] }

  unfold larger.has(exact.vector(lattice.basis[0]))
  unfold larger.has(exact.vector(lattice.basis[1]))
  unfold larger.has(exact.vector(lattice.basis[2]))
}

pub proof fn scaled_has_member(scaled: Lattice, lattice: Lattice, factor: Int, v: exact.Vector) {
  require every at in 0..3 {
    exact.vector(scaled.basis[at]) == exact.vector(lattice.basis[at]).times(factor)
  }

  require lattice.has(v)
  claim scaled.has(v.times(factor))

  counts = lattice.counts_for(v)
  prove exact.matrix(scaled.basis) == exact.matrix(lattice.basis).scaled(factor)
  exact.row_scales(counts, exact.matrix(lattice.basis), factor)
  has_combination(scaled, counts)
}
