// Symmetry operations: an integer rotation, followed by a translation in twelfths of a cell.
import json { Json }
import ./exact
import ./matrix { Matrix, Vector }

pub type Translation = Vector where 0 <= it[0] <= 11 and 0 <= it[1] <= 11 and 0 <= it[2] <= 11

// Reduces a translation of any size modulo whole cells.
pub fn reduce(twelfths: Vector) -> Translation {
  claim every axis in 0..3 { (twelfths[axis] - result[axis]) % 12 == 0 }
  claim every axis in 0..3 {
    if 0 <= twelfths[axis] <= 11 { result[axis] == twelfths[axis] }
  }

  [twelfths[0].floor_mod(12), twelfths[1].floor_mod(12), twelfths[2].floor_mod(12)]
}

// Conventional cells only need entries from -1 to 1. These limits keep the arithmetic within an
// Int. In a skewed cell, a group's products can have much larger entries than its generators.
pub const max_posted_entry = 100
pub const max_entry = 1_000_000

pub type Rotation = Matrix
  where every row in it {
    every entry in row { -max_entry <= entry <= max_entry }
  }

pub type PostedRotation = Rotation
  where it.all(row => row.all(entry => entry.abs() <= max_posted_entry)),
    "must have entries from -100 to 100",
    has_finite_order(it), "isn't a rotation: no power of it is the identity"

// Returns whether some power of `rotation` is the identity. This goes by the eigenvalues, as the
// powers themselves could overflow.
pub fn has_finite_order(rotation: Rotation) -> Bool {
  claim if result { exact.matrix(rotation).is_invertible() }

  sign = matrix.determinant(rotation)
  square = matrix.product(rotation, rotation)
  trace = matrix.trace(rotation)
  if sign.abs() != 1 { return false }

  // This is the trace once any inversion is taken out, which is 1 + 2 cos(angle).
  match sign * trace {
    -1 | 3 => square == matrix.identity

    // With this trace for the square, the eigenvalues are three different roots of unity.
    0..=2 => matrix.trace(square) == trace * trace - 2 * sign * trace
    else => false
  }
}

pub data Operation { rotation: Rotation, translation: Translation }
pub Operation is Json

pub data GeneratorSet { generators: List<Operation>, centering: List<Translation> }
