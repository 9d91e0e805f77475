// The vectors, matrices and operations that claims are written in. Their integers have no limit,
// and they share no arithmetic with the code.
import ./matrix as code
import ./operation { Operation }

pub spec data Vector { x: Int, y: Int, z: Int }

// A matrix is its rows, and acts on column vectors.
pub spec data Matrix { x: Vector, y: Vector, z: Vector }

pub spec fn vector(v: code.Vector) -> Vector { Vector { x: v[0], y: v[1], z: v[2] } }

pub spec fn matrix(m: code.Matrix) -> Matrix {
  Matrix { x: vector(m[0]), y: vector(m[1]), z: vector(m[2]) }
}

pub spec fn zero() -> Vector { Vector { x: 0, y: 0, z: 0 } }

pub spec fn identity() -> Matrix {
  Matrix {
    x: Vector { x: 1, y: 0, z: 0 },
    y: Vector { x: 0, y: 1, z: 0 },
    z: Vector { x: 0, y: 0, z: 1 },
  }
}

pub spec fn Vector.plus(self, v: Vector) -> Vector {
  Vector { x: @x + v.x, y: @y + v.y, z: @z + v.z }
}

pub spec fn Vector.minus(self, v: Vector) -> Vector {
  Vector { x: @x - v.x, y: @y - v.y, z: @z - v.z }
}

pub spec fn Vector.times(self, factor: Int) -> Vector {
  Vector { x: @x * factor, y: @y * factor, z: @z * factor }
}

spec fn Vector.dot(self, v: Vector) -> Int { @x * v.x + @y * v.y + @z * v.z }

pub spec fn Matrix.apply(self, v: Vector) -> Vector {
  opaque
  Vector { x: @x.dot(v), y: @y.dot(v), z: @z.dot(v) }
}

// The sum of the rows, each taken as many times as `counts` says.
pub spec fn Matrix.combine(self, counts: Vector) -> Vector {
  @x.times(counts.x).plus(@y.times(counts.y)).plus(@z.times(counts.z))
}

pub spec fn Matrix.times(self, m: Matrix) -> Matrix {
  opaque
  Matrix { x: m.combine(@x), y: m.combine(@y), z: m.combine(@z) }
}

// An operation that isn't reduced.
pub spec data Motion { rotation: Matrix, shift: Vector }

pub spec fn motion(op: Operation) -> Motion {
  Motion { rotation: matrix(op.rotation), shift: vector(op.translation) }
}

// Does `first`, and then this: (A, s)(B, t) = (AB, At + s).
pub spec fn Motion.times(self, first: Motion) -> Motion {
  Motion {
    rotation: @rotation.times(first.rotation),
    shift: @rotation.apply(first.shift).plus(@shift),
  }
}

pub proof fn apply_is_linear(m: Matrix, a: Vector, b: Vector, factor: Int) {
  claim m.apply(a.plus(b.times(factor))) == m.apply(a).plus(m.apply(b).times(factor))
}

pub proof fn apply_to_difference(m: Matrix, a: Vector, b: Vector) {
  claim m.apply(a.minus(b)) == m.apply(a).minus(m.apply(b))
}

pub proof fn combine_is_linear(m: Matrix, a: Vector, b: Vector, factor: Int) {
  claim m.combine(a.plus(b.times(factor))) == m.combine(a).plus(m.combine(b).times(factor))
}

pub proof fn apply_in_turn(a: Matrix, b: Matrix, v: Vector) {
  claim a.times(b).apply(v) == a.apply(b.apply(v))
}
