// The vectors, matrices and operations that claims are written in. Their integers have no limit,
// and they share no arithmetic with the code.
import ./matrix as code
import ./operation { Operation }

part proofs/exact

pub spec data Vector { x: Int, y: Int, z: Int }

// A matrix is its rows, and acts on column vectors.
pub spec data Matrix { x: Vector, y: Vector, z: Vector }

pub spec fn vector(v: code.Vector) -> Vector { Vector { x: v[0], y: v[1], z: v[2] } }

pub spec fn matrix(m: code.Matrix) -> Matrix {
  Matrix { x: vector(m[0]), y: vector(m[1]), z: vector(m[2]) }
}

pub spec fn zero() -> Vector { Vector { x: 0, y: 0, z: 0 } }

pub spec fn identity() -> Matrix {
  Matrix {
    x: Vector { x: 1, y: 0, z: 0 },
    y: Vector { x: 0, y: 1, z: 0 },
    z: Vector { x: 0, y: 0, z: 1 },
  }
}

pub spec fn Vector.plus(self, v: Vector) -> Vector {
  Vector { x: @x + v.x, y: @y + v.y, z: @z + v.z }
}

pub spec fn Vector.minus(self, v: Vector) -> Vector {
  Vector { x: @x - v.x, y: @y - v.y, z: @z - v.z }
}

pub spec fn Vector.times(self, factor: Int) -> Vector {
  Vector { x: @x * factor, y: @y * factor, z: @z * factor }
}

spec fn Vector.dot(self, v: Vector) -> Int { @x * v.x + @y * v.y + @z * v.z }

pub spec fn Matrix.apply(self, v: Vector) -> Vector {
  opaque
  Vector { x: @x.dot(v), y: @y.dot(v), z: @z.dot(v) }
}

// The sum of the rows, each taken as many times as `counts` says.
pub spec fn Matrix.combine(self, counts: Vector) -> Vector {
  @x.times(counts.x).plus(@y.times(counts.y)).plus(@z.times(counts.z))
}

pub spec fn Matrix.times(self, m: Matrix) -> Matrix {
  opaque
  Matrix { x: m.combine(@x), y: m.combine(@y), z: m.combine(@z) }
}

spec fn Vector.cross(self, v: Vector) -> Vector {
  Vector { x: @y * v.z - @z * v.y, y: @z * v.x - @x * v.z, z: @x * v.y - @y * v.x }
}

pub spec fn Matrix.determinant(self) -> Int {
  opaque
  @x.dot(@y.cross(@z))
}

// Whether its inverse has integer entries.
pub spec fn Matrix.is_invertible(self) -> Bool { @determinant() == 1 or @determinant() == -1 }

pub spec fn Matrix.transposed(self) -> Matrix {
  Matrix {
    x: Vector { x: @x.x, y: @y.x, z: @z.x },
    y: Vector { x: @x.y, y: @y.y, z: @z.y },
    z: Vector { x: @x.z, y: @y.z, z: @z.z },
  }
}

pub spec fn Matrix.scaled(self, factor: Int) -> Matrix {
  Matrix { x: @x.times(factor), y: @y.times(factor), z: @z.times(factor) }
}

spec fn Matrix.adjugate(self) -> Matrix {
  opaque
  Matrix { x: @y.cross(@z), y: @z.cross(@x), z: @x.cross(@y) }.transposed()
}

pub spec fn Matrix.inverse(self) -> Matrix {
  opaque
  @adjugate().scaled(@determinant())
}

// An operation that isn't reduced.
pub spec data Motion { rotation: Matrix, shift: Vector }

pub spec fn motion(op: Operation) -> Motion {
  Motion { rotation: matrix(op.rotation), shift: vector(op.translation) }
}

pub spec fn translation(by: Vector) -> Motion { Motion { rotation: identity(), shift: by } }

pub spec fn no_motion() -> Motion { translation(zero()) }

// Does `first`, and then this: (A, s)(B, t) = (AB, At + s).
pub spec fn Motion.times(self, first: Motion) -> Motion {
  opaque
  Motion {
    rotation: @rotation.times(first.rotation),
    shift: @rotation.apply(first.shift).plus(@shift),
  }
}

pub spec fn Motion.inverse(self) -> Motion {
  opaque
  Motion { rotation: @rotation.inverse(), shift: zero().minus(@rotation.inverse().apply(@shift)) }
}

pub spec fn Motion.power(self, n: Int) -> Motion {
  opaque

  decreases n.abs()

  if n == 0 { return no_motion() }
  if n > 0 { @power(n - 1).times(self) } else { @power(n + 1).times(@inverse()) }
}
