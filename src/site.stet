// Places an atom on its site in a group.
import arrays
import ./atoms { Coordinate }
import ./group { Centering, Group }
import ./matrix { Matrix, Vector }
import ./operation { Operation }

// Points are counted in 144ths of a billionth of a cell, which is exact. An atom's images are in
// billionths and twelfths, and the number of them that are averaged divides 48.
const billionth = 144
pub const cell = 1_000_000_000 * billionth
const twelfth = cell / 12

// Files round their coordinates, so points that are this near count as the same.
const tolerance = cell / 1_000

// The furthest that placing may move an atom.
const max_shift = cell / 200

pub type Point = Vector where 0 <= it[0] < cell and 0 <= it[1] < cell and 0 <= it[2] < cell

pub fn point_at(coordinates: [Coordinate; 3]) -> Point {
  [x, y, z] = coordinates
  matrix.in_cell(matrix.scale([x.units, y.units, z.units], billionth), cell)
}

// An operation with a lattice vector added, known by how far it moves one atom.
data Move { rotation: Matrix, step: Vector }

// Averages an atom's images under the operations that barely move it, and all their products.
// Returns none if those fix no common point, or the average is too far from the atom.
pub fn place(atom: Point, closed: Group) -> Point? {
  near = closed.operations.filter_map(op => {
    step = try gap_from_lattice(matrix.subtract(moved(atom, op), atom), closed.centering)
    Move { rotation: op.rotation, step }
  })

  moves = try all_products(near)
  var total = matrix.zero
  for move in moves { total = matrix.add(total, move.step) }
  shift: Vector = [total[0] / moves.size, total[1] / moves.size, total[2] / moves.size]
  if shift.any(distance => distance.abs() > max_shift) { return none }
  matrix.in_cell(matrix.add(atom, shift), cell)
}

// Returns none if two of them have the same rotation, since they then differ by a translation,
// which fixes no point. Otherwise there are at most 48, and they all fix the average of their
// images.
fn all_products(factors: [Move]) -> List<Move>? {
  var products: List<Move> = [Move { rotation: matrix.identity, step: matrix.zero }]
  var steps = Map.of(products, move => (move.rotation, move.step)), done = 0
  while done < products.size {
    left = products[done]
    for right in factors {
      rotation = matrix.product(left.rotation, right.rotation)
      step = matrix.add(left.step, matrix.apply(left.rotation, right.step))
      if not steps.has(rotation) { products.push(Move { rotation, step }) }
      if steps.get_or_insert(rotation, step) != step { return none }
    }

    done += 1
  }

  products
}

fn moved(point: Point, op: Operation) -> Vector {
  matrix.add(matrix.apply(op.rotation, point), matrix.scale(op.translation, twelfth))
}

// Returns what's left of `v` without a lattice vector, if that's within the tolerance. Lattice
// vectors are in twelfths, so only the nearest twelfths can be one.
fn gap_from_lattice(v: Vector, centering: Centering) -> Vector? {
  twelfths: Vector = [try near_twelfths(v[0]), try near_twelfths(v[1]), try near_twelfths(v[2])]
  if centering.reduce(twelfths) != matrix.zero { return none }
  matrix.subtract(v, matrix.scale(twelfths, twelfth))
}

fn near_twelfths(distance: Int) -> Int? {
  count = (distance + tolerance).floor_div(twelfth)
  if distance - count * twelfth <= tolerance { count } else { none }
}

// Rounds half up to six places. What rounds to a whole cell is 0.
pub fn millionths(point: Point) -> Vector {
  millionth = cell / 1_000_000
  arrays.map(point, coordinate => (coordinate + millionth / 2) / millionth % 1_000_000)
}

pub fn written(rounded: Vector) -> List<Text> { rounded.map(places => "0.{places.zero_pad(6)}") }
