// Lattices of integer vectors, and reduction modulo one.
import arrays
import ./matrix { Matrix, Vector }

// Returns the Hermite normal form of `vectors`, which is a basis for their integer combinations.
// Each vector's first nonzero entry is positive, and further right than that of the one before.
// Two lists have the same combinations exactly when they have the same form.
pub fn normal_form(vectors: [Vector]) -> List<Vector> {
  var rest = copy vectors, basis = List<Vector>()
  for axis in 0..3 {
    pivot = take_pivot(edit rest, axis) else continue
    for edit earlier in basis { earlier = remainder(earlier, pivot, axis) }
    basis.push(pivot)
  }

  basis
}

// Runs Euclid's algorithm on one axis, until just one vector is nonzero there, and removes that.
fn take_pivot(edit vectors: List<Vector>, axis: Int) -> Vector? {
  var pivot = vectors.swap_remove(try vectors.find_where(v => v[axis] != 0))
  if pivot[axis] < 0 { pivot = matrix.scale(pivot, -1) }
  loop {
    for edit v in vectors { v = remainder(v, pivot, axis) }
    next = vectors.find_where(v => v[axis] != 0) else return pivot
    pivot = replace(edit vectors[next], pivot)
  }
}

fn remainder(v: Vector, pivot: Vector, axis: Int) -> Vector {
  matrix.subtract(v, matrix.scale(pivot, v[axis].floor_div(pivot[axis])))
}

// The translations that count as no move at all, in units of which a cell's edge has `cell`. It
// always has the whole cells. The rows of `basis` are in normal form.
pub data Lattice { cell: Int, basis: Matrix }
  where 1 <= basis[0][0] <= cell and 1 <= basis[1][1] <= cell and 1 <= basis[2][2] <= cell

// Returns the lattice of the sums of whole cells and `vectors`.
pub fn Lattice.new(cell: Int, vectors: [Vector]) -> Lattice {
  claim result.cell == cell

  edges = matrix.identity.map(edge => matrix.scale(edge, cell))
  inside = vectors.map(v => arrays.map(v, entry => entry.floor_mod(cell)))
  [a, b, c] = normal_form(edges + inside) else panic("a cell has three dimensions")
  Lattice { cell, basis: [a, b, c] }
}

pub spec fn Lattice.is_reduced(self, v: Vector) -> Bool {
  0 <= v[0] < @basis[0][0] and 0 <= v[1] < @basis[1][1] and 0 <= v[2] < @basis[2][2]
}

// Of the vectors that differ from `v` by one of the lattice's, returns the first in the cell, in
// order of x, then y, then z.
pub fn Lattice.reduce(self, v: Vector) -> Vector {
  claim @is_reduced(result)
  claim if @is_reduced(v) { result == v }

  [a, b, c] = @basis
  steps_a = v[0].floor_div(a[0])
  y = v[1] - steps_a * a[1]
  z = v[2] - steps_a * a[2] - y.floor_div(b[1]) * b[2]
  [v[0].floor_mod(a[0]), y.floor_mod(b[1]), z.floor_mod(c[2])]
}

// The number of lattice points in one cell.
pub fn Lattice.points_per_cell(self) -> Int {
  (@cell / @basis[0][0]) * (@cell / @basis[1][1]) * (@cell / @basis[2][2])
}

// The lattice points in one cell, in order, beginning with its origin.
pub fn Lattice.points(self) -> List<Vector> {
  [a, b, c] = @basis
  var points = List<Vector>()
  for i in 0..@cell / a[0] {
    for j in 0..@cell / b[1] {
      for k in 0..@cell / c[2] {
        point = matrix.apply(matrix.transposed(@basis), [i, j, k])
        points.push(arrays.map(point, entry => entry.floor_mod(@cell)))
      }
    }
  }

  points.sorted_by(point => (point[0], point[1], point[2]))
}
