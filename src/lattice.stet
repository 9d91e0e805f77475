// Lattices of integer vectors, and reduction modulo one.
import ./matrix { Matrix, Vector }

// Returns the Hermite normal form of `vectors`, which is a basis for their integer combinations.
// Each vector's first nonzero entry is positive, and further right than that of the one before.
// Two lists have the same combinations exactly when they have the same form.
pub fn normal_form<n>(vectors: [[Int; n]]) -> List<[Int; n]> {
  var rest = copy vectors, basis = List<[Int; n]>()
  for axis in 0..n {
    pivot = take_pivot(edit rest, axis) else continue
    for edit earlier in basis { earlier = remainder(earlier, pivot, axis) }
    basis.push(pivot)
  }

  basis
}

// Runs Euclid's algorithm on one axis, until just one vector is nonzero there, and removes that.
fn take_pivot<n>(edit vectors: List<[Int; n]>, axis: Int) -> [Int; n]? {
  var pivot = vectors.swap_remove(try vectors.find_where(v => v[axis] != 0))
  if pivot[axis] < 0 {
    for edit entry in pivot { entry = -entry }
  }

  loop {
    for edit v in vectors { v = remainder(v, pivot, axis) }
    next = vectors.find_where(v => v[axis] != 0) else return pivot
    pivot = replace(edit vectors[next], pivot)
  }
}

fn remainder<n>(take v: [Int; n], pivot: [Int; n], axis: Int) -> [Int; n] {
  quotient = v[axis].floor_div(pivot[axis])
  for i in 0..n { v[i] -= quotient * pivot[i] }
  v
}

// The translations that count as no move at all, in units of which a cell's edge has `cell`. It
// always has the whole cells. The rows of `basis` are in normal form.
pub data Lattice { cell: Int, basis: Matrix }
  where 1 <= basis[0][0] <= cell and 1 <= basis[1][1] <= cell and 1 <= basis[2][2] <= cell

// Returns the lattice of the sums of whole cells and `vectors`.
pub fn Lattice.new(cell: Int, vectors: [Vector]) -> Lattice {
  claim result.cell == cell

  edges = matrix.identity.map(edge => matrix.scale(edge, cell))
  inside = vectors.map(v => matrix.in_cell(v, cell))
  [a, b, c] = normal_form(edges + inside) else panic("a cell has three dimensions")
  Lattice { cell, basis: [a, b, c] }
}

pub spec fn Lattice.is_reduced(self, v: Vector) -> Bool {
  0 <= v[0] < @basis[0][0] and 0 <= v[1] < @basis[1][1] and 0 <= v[2] < @basis[2][2]
}

// Whether (x, y, z) is a sum of whole multiples of the basis vectors.
pub spec fn Lattice.has(self, x: Int, y: Int, z: Int) -> Bool {
  [a, b, c] = @basis
  i = x / a[0]
  j = (y - i * a[1]) / b[1]
  k = (z - i * a[2] - j * b[2]) / c[2]
  x == i * a[0] and y == i * a[1] + j * b[1] and z == i * a[2] + j * b[2] + k * c[2]
}

// Of the vectors that differ from `v` by one of the lattice's, returns the first in the cell, in
// order of x, then y, then z.
pub fn Lattice.reduce(self, v: Vector) -> Vector {
  claim @is_reduced(result), @has(v[0] - result[0], v[1] - result[1], v[2] - result[2])
  claim if @is_reduced(v) { result == v }

  [a, b, c] = @basis
  i = v[0].floor_div(a[0])
  y = v[1] - i * a[1]
  j = y.floor_div(b[1])
  z = v[2] - i * a[2] - j * b[2]
  proof has_combination(self, i, j, z.floor_div(c[2]))
  [v[0].floor_mod(a[0]), y.floor_mod(b[1]), z.floor_mod(c[2])]
}

proof fn has_combination(lattice: Lattice, i: Int, j: Int, k: Int) {
  spec basis = lattice.basis
  claim lattice.has(
    i * basis[0][0],
    i * basis[0][1] + j * basis[1][1],
    i * basis[0][2] + j * basis[1][2] + k * basis[2][2],
  )
}

// Returns how many of each basis vector make up `cells`, which is a vector in whole cells.
pub fn Lattice.coordinates(self, cells: Vector) -> Vector {
  [a, b, c] = @basis
  [x, y, z] = matrix.scale(cells, @cell)
  i = x / a[0]
  j = (y - i * a[1]) / b[1]
  [i, j, (z - i * a[2] - j * b[2]) / c[2]]
}

// The number of lattice points in one cell.
pub fn Lattice.points_per_cell(self) -> Int {
  (@cell / @basis[0][0]) * (@cell / @basis[1][1]) * (@cell / @basis[2][2])
}

// The lattice points in one cell, in order, beginning with its origin.
pub fn Lattice.points(self) -> List<Vector> {
  [a, b, c] = @basis
  var points = List<Vector>()
  for i in 0..@cell / a[0] {
    for j in 0..@cell / b[1] {
      for k in 0..@cell / c[2] {
        point = matrix.apply(matrix.transposed(@basis), [i, j, k])
        points.push(matrix.in_cell(point, @cell))
      }
    }
  }

  points.sorted_by(point => (point[0], point[1], point[2]))
}
