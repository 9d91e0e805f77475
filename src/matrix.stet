// Exact integer vectors and matrices in three dimensions.
import ./exact

pub type Vector = [Int; 3]

// A matrix is its rows, and acts on column vectors.
pub type Matrix = [Vector; 3]

pub const identity: Matrix = [[1, 0, 0], [0, 1, 0], [0, 0, 1]]

pub const zero: Vector = [0, 0, 0]

pub fn add(a: Vector, b: Vector) -> Vector { [a[0] + b[0], a[1] + b[1], a[2] + b[2]] }

pub fn subtract(a: Vector, b: Vector) -> Vector { [a[0] - b[0], a[1] - b[1], a[2] - b[2]] }

pub fn scale(v: Vector, factor: Int) -> Vector { [v[0] * factor, v[1] * factor, v[2] * factor] }

// Rounds each entry toward 0.
pub fn divide(v: Vector, by: Int) -> Vector { [v[0] / by, v[1] / by, v[2] / by] }

// Brings each entry into the range from 0 to `cell` - 1, by adding whole cells.
pub fn in_cell(v: Vector, cell: Int) -> Vector {
  [v[0].floor_mod(cell), v[1].floor_mod(cell), v[2].floor_mod(cell)]
}

pub fn dot(a: Vector, b: Vector) -> Int { a[0] * b[0] + a[1] * b[1] + a[2] * b[2] }

pub fn apply(m: Matrix, v: Vector) -> Vector {
  claim exact.vector(result) == exact.matrix(m).apply(exact.vector(v))

  [dot(m[0], v), dot(m[1], v), dot(m[2], v)]
}

pub fn transposed(m: Matrix) -> Matrix {
  [[m[0][0], m[1][0], m[2][0]], [m[0][1], m[1][1], m[2][1]], [m[0][2], m[1][2], m[2][2]]]
}

pub fn product(a: Matrix, b: Matrix) -> Matrix {
  claim exact.matrix(result) == exact.matrix(a).times(exact.matrix(b))

  columns = transposed(b)
  [apply(columns, a[0]), apply(columns, a[1]), apply(columns, a[2])]
}

pub fn trace(m: Matrix) -> Int { m[0][0] + m[1][1] + m[2][2] }

pub fn determinant(m: Matrix) -> Int {
  claim result == exact.matrix(m).determinant()

  [a, b, c] = m
  dot(a, [b[1] * c[2] - b[2] * c[1], b[2] * c[0] - b[0] * c[2], b[0] * c[1] - b[1] * c[0]])
}

expect product([[1, 2, 0], [0, 1, 0], [0, 0, 1]], [[0, 1, 0], [1, 0, 0], [0, 3, 1]])
  == [[2, 1, 0], [1, 0, 0], [0, 3, 1]]
