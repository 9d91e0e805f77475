// Rounds a point to the six places that members are shown, and writes it.
import ./matrix { Vector }
import ./site { Point, cell }

// Rounds half up to six places. What rounds to a whole cell is 0.
pub fn millionths(point: Point) -> Vector {
  claim every axis in 0..3 {
    0 <= result[axis] < 1_000_000
      and (rounds_to(point[axis], result[axis]) or rounds_to(point[axis], result[axis] + 1_000_000))
  }

  millionth = cell / 1_000_000
  matrix.in_cell(matrix.divide(matrix.add(point, [millionth / 2; 3]), millionth), 1_000_000)
}

// Whether a coordinate is this many millionths, when it's rounded half up.
spec fn rounds_to(coordinate: Int, count: Int) -> Bool {
  (2 * count - 1) * cell <= 2_000_000 * coordinate < (2 * count + 1) * cell
}

pub fn written(rounded: Vector) -> List<Text> { rounded.map(places => "0.{places.zero_pad(6)}") }
