// Symmetry operations: an integer rotation, followed by a translation in twelfths of a cell.
import json { Json }
import ./matrix { Matrix, Vector }

pub type Translation = Vector where 0 <= it[0] <= 11 and 0 <= it[1] <= 11 and 0 <= it[2] <= 11

// Reduces a translation of any size modulo whole cells.
pub fn reduce(twelfths: Vector) -> Translation {
  claim every axis in 0..3 { (twelfths[axis] - result[axis]) % 12 == 0 }
  claim every axis in 0..3 {
    if 0 <= twelfths[axis] <= 11 { result[axis] == twelfths[axis] }
  }

  [twelfths[0].floor_mod(12), twelfths[1].floor_mod(12), twelfths[2].floor_mod(12)]
}

// Conventional cells only need -1 to 1. The limit keeps the arithmetic within an Int.
pub const max_entry = 100

pub type Rotation = Matrix
  where every row in it {
    every entry in row { -max_entry <= entry <= max_entry }
  }

// Returns whether some power of `rotation` is the identity. In three dimensions an integer matrix
// can only have the order 1, 2, 3, 4 or 6, and each of those divides 4 or 6.
pub fn has_finite_order(rotation: Rotation) -> Bool {
  square = matrix.product(rotation, rotation)
  fourth = matrix.product(square, square)
  fourth == matrix.identity or matrix.product(fourth, square) == matrix.identity
}

pub data Operation { rotation: Rotation, translation: Translation }
pub Operation is Json

pub data GeneratorSet { generators: List<Operation>, centering: List<Translation> }
