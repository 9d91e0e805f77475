// Lattices of integer vectors, and reduction modulo one.
import ./exact
import ./matrix { Matrix, Vector }

part proofs/lattice

// Returns the Hermite normal form of `vectors`, which is a basis for their integer combinations.
// Each vector's first nonzero entry is positive, and further right than that of the one before.
// Two lists have the same combinations exactly when they have the same form.
pub fn normal_form<n>(vectors: [[Int; n]]) -> List<[Int; n]> {
  claim every known: List<[Int; n]> { are_sums(result, known) == are_sums(vectors, known) }

  var rest = copy vectors, basis = List<[Int; n]>()
  for axis in 0..n {
    invariant every known: List<[Int; n]> {
      (are_sums(basis, known) and are_sums(rest, known)) == are_sums(vectors, known)
    }

    pivot = take_pivot(edit rest, axis) else continue
    reduce_all(edit basis, pivot, axis)
    basis.push(pivot)
  }

  prove every known: List<[Int; n]> { are_sums(rest, known) } by {
    prove every v in rest { is_sum(v, known) } by { is_simple_sum(v, known, known.size) }
  }

  basis
}

// Runs Euclid's algorithm on one axis, until just one vector is nonzero there, and removes that.
fn take_pivot<n>(edit vectors: List<[Int; n]>, axis: Int) -> [Int; n]? {
  proved require 0 <= axis < n, every v in vectors { starts_with_zeros(v, axis) }
  claim every v in vectors { starts_with_zeros(v, axis + 1) }
  claim if result is none { vectors == old vectors }
  claim if result is some(pivot) {
    starts_with_zeros(pivot, axis) and every known: List<[Int; n]> {
      (is_sum(pivot, known) and are_sums(vectors, known)) == are_sums(old vectors, known)
    }
  }

  var pivot = vectors.swap_remove(try vectors.find_where(v => v[axis] != 0))
  if pivot[axis] < 0 { pivot = negated(pivot) }

  loop {
    invariant starts_with_zeros(pivot, axis), every v in vectors { starts_with_zeros(v, axis) }
    invariant every known: List<[Int; n]> {
      (is_sum(pivot, known) and are_sums(vectors, known)) == are_sums(old vectors, known)
    }

    reduce_all(edit vectors, pivot, axis)
    next = vectors.find_where(v => v[axis] != 0) else return pivot
    pivot = replace(edit vectors[next], pivot)
  }
}

fn negated<n>(v: [Int; n]) -> [Int; n] {
  claim every i in 0..n { result[i] == -v[i] }
  claim every known: List<[Int; n]> { is_sum(result, known) == is_sum(v, known) } by {
    sums_combine(known, v, v, result, -2)
    sums_combine(known, result, result, v, -2)
  }

  var opposite = v
  for i in 0..n { opposite[i] = -v[i] }
  opposite
}

fn reduce_all<n>(edit vectors: List<[Int; n]>, pivot: [Int; n], axis: Int) {
  claim vectors.size == old vectors.size
  claim every at, v in vectors { is_remainder(v, (old vectors)[at], pivot) }
  claim every known: List<[Int; n]> {
    if is_sum(pivot, known) { are_sums(vectors, known) == are_sums(old vectors, known) }
  }

  for at in 0..vectors.size { vectors[at] = remainder(vectors[at], pivot, axis) }
}

fn remainder<n>(v: [Int; n], pivot: [Int; n], axis: Int) -> [Int; n] {
  claim is_remainder(result, v, pivot)

  quotient = v[axis].floor_div(pivot[axis])
  var rest = v
  for i in 0..n { rest[i] = v[i] - quotient * pivot[i] }
  prove every known: List<[Int; n]> {
    if is_sum(pivot, known) { is_sum(rest, known) == is_sum(v, known) }
  } by {
    step_is_sum(known, v, pivot, rest, -quotient)
  }

  rest
}

// The translations that count as no move at all, in units of which a cell's edge has `cell`. It
// always has the whole cells. The rows of `basis` are in normal form.
pub data Lattice { cell: Int, basis: Matrix }
  where 1 <= basis[0][0] <= cell and 1 <= basis[1][1] <= cell and 1 <= basis[2][2] <= cell,
    basis[1][0] == 0 and basis[2][0] == 0 and basis[2][1] == 0

// Returns the lattice of the sums of whole cells and `vectors`.
pub fn Lattice.new(cell: Int, vectors: [Vector]) -> Lattice {
  claim result.cell == cell, result.is_made_of(vectors)

  edges = matrix.identity.map(edge => matrix.scale(edge, cell))
  inside = vectors.map(v => matrix.in_cell(v, cell))
  spec moved = inside
  form = normal_form(edges + inside)
  [a, b, c] = form else panic("a cell has three dimensions")
  made = Lattice { cell, basis: [a, b, c] }
  proof basis_gives_lattice(made, vectors, moved)
  made
}

// Whether it has the whole cells and `vectors`, and nothing but their sums.
pub spec fn Lattice.is_made_of(self, vectors: [Vector]) -> Bool {
  (every v in cell_edges(@cell) + vectors { @has(exact.vector(v)) })
    and are_sums(@basis, cell_edges(@cell) + vectors)
}

pub spec fn cell_edges(cell: Int) -> [Vector] { [[cell, 0, 0], [0, cell, 0], [0, 0, cell]] }

pub spec fn Lattice.is_reduced(self, v: Vector) -> Bool {
  0 <= v[0] < @basis[0][0] and 0 <= v[1] < @basis[1][1] and 0 <= v[2] < @basis[2][2]
}

// Whether `v` is a sum of whole multiples of the basis vectors.
pub spec fn Lattice.has(self, v: exact.Vector) -> Bool {
  opaque
  v == exact.matrix(@basis).combine(@counts_for(v))
}

// The only multiples that could add up to `v`, since the basis is triangular.
spec fn Lattice.counts_for(self, v: exact.Vector) -> exact.Vector {
  [a, b, c] = @basis
  i = v.x / a[0]
  j = (v.y - i * a[1]) / b[1]
  exact.Vector { x: i, y: j, z: (v.z - i * a[2] - j * b[2]) / c[2] }
}

// Whether `rotation` takes each of its basis vectors, and so all of its vectors, to one of them.
pub spec fn Lattice.is_kept_by(self, rotation: exact.Matrix) -> Bool {
  opaque
  every v in @basis { @has(rotation.apply(exact.vector(v))) }
}

// Of the vectors that differ from `v` by one of the lattice's, returns the first in the cell, in
// order of x, then y, then z.
pub fn Lattice.reduce(self, v: Vector) -> Vector {
  claim @is_reduced(result), @has(exact.vector(v).minus(exact.vector(result)))
  claim if @is_reduced(v) { result == v }

  [a, b, c] = @basis
  i = v[0].floor_div(a[0])
  y = v[1] - i * a[1]
  j = y.floor_div(b[1])
  z = v[2] - i * a[2] - j * b[2]
  proof has_combination(self, exact.Vector { x: i, y: j, z: z.floor_div(c[2]) })
  [v[0].floor_mod(a[0]), y.floor_mod(b[1]), z.floor_mod(c[2])]
}

// Returns how many of each basis vector make up `cells`, which is a vector in whole cells.
pub fn Lattice.coordinates(self, cells: Vector) -> Vector {
  [a, b, c] = @basis
  [x, y, z] = matrix.scale(cells, @cell)
  i = x / a[0]
  j = (y - i * a[1]) / b[1]
  [i, j, (z - i * a[2] - j * b[2]) / c[2]]
}

// The number of lattice points in one cell.
pub fn Lattice.points_per_cell(self) -> Int {
  (@cell / @basis[0][0]) * (@cell / @basis[1][1]) * (@cell / @basis[2][2])
}

// The lattice points in one cell, in order, beginning with its origin.
pub fn Lattice.points(self) -> List<Vector> {
  [a, b, c] = @basis
  var points = List<Vector>()
  for i in 0..@cell / a[0] {
    for j in 0..@cell / b[1] {
      for k in 0..@cell / c[2] {
        point = matrix.apply(matrix.transposed(@basis), [i, j, k])
        points.push(matrix.in_cell(point, @cell))
      }
    }
  }

  points.sorted_by(point => (point[0], point[1], point[2]))
}

// The rest is what the claims above say.

// Whether `v` is a sum of whole multiples of `vectors`.
pub spec fn is_sum<n>(v: [Int; n], vectors: [[Int; n]]) -> Bool {
  opaque
  any counts: Counts { adds_up(v, vectors, counts) }
}

pub spec fn are_sums<n>(sums: [[Int; n]], vectors: [[Int; n]]) -> Bool {
  every v in sums { is_sum(v, vectors) }
}

// How many times to take each vector of a list.
spec data Counts { each: List<Int> }

spec fn count(counts: [Int], at: Int) -> Int { counts.get(at) else 0 }

spec fn adds_up<n>(v: [Int; n], vectors: [[Int; n]], counts: Counts) -> Bool {
  every axis in 0..n { v[axis] == total(vectors, counts.each, axis) }
}

spec fn total<n>(vectors: [[Int; n]], counts: [Int], axis: Int) -> Int {
  require 0 <= axis < n

  last = vectors.last() else return 0
  total(vectors[..vectors.size - 1], counts, axis) + count(counts, vectors.size - 1) * last[axis]
}

spec fn starts_with_zeros<n>(v: [Int; n], size: Int) -> Bool {
  every axis in 0..n {
    if axis < size { v[axis] == 0 }
  }
}

// What taking a multiple of `pivot` from `v` leaves the same.
spec fn is_remainder<n>(rest: [Int; n], v: [Int; n], pivot: [Int; n]) -> Bool {
  (every axis in 0..n {
    if pivot[axis] == 0 { rest[axis] == v[axis] }
  })
    and every known: List<[Int; n]> {
      if is_sum(pivot, known) { is_sum(rest, known) == is_sum(v, known) }
    }
}
