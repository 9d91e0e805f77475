// Places an atom on its site in a group, and finds that site's orbit and positions.
import arrays
import ./atoms { Coordinate }
import ./group { Centering, Group }
import ./locus { Locus }
import ./matrix { Matrix, Vector }
import ./operation { Operation }
import ./wyckoff { SpaceGroup }

// Points are counted in 144ths of a billionth of a cell, which is exact. An atom's images are in
// billionths and twelfths, and the number of them that are averaged divides 48.
const billionth = 144
pub const cell = 1_000_000_000 * billionth
const twelfth = cell / 12

// Files round their coordinates, so points that are this near count as the same.
const tolerance = cell / 1_000

// The furthest that placing may move an atom.
const max_shift = cell / 200

pub type Point = Vector where 0 <= it[0] < cell and 0 <= it[1] < cell and 0 <= it[2] < cell

pub fn point_at(coordinates: [Coordinate; 3]) -> Point {
  [x, y, z] = coordinates
  matrix.in_cell(matrix.scale([x.units, y.units, z.units], billionth), cell)
}

// An operation with a lattice vector added, known by how far it moves one atom.
data Move { rotation: Matrix, step: Vector }

// Averages an atom's images under the operations that barely move it, and all their products.
// Returns none if those fix no common point, or the average is too far from the atom.
pub fn place(atom: Point, closed: Group) -> Point? {
  near = closed.operations.filter_map(op => {
    step = try gap_from_lattice(matrix.subtract(moved(atom, op), atom), closed.centering)
    Move { rotation: op.rotation, step }
  })

  moves = try all_products(near)
  var total = matrix.zero
  for move in moves { total = matrix.add(total, move.step) }
  shift = divided(total, moves.size)
  if shift.any(distance => distance.abs() > max_shift) { return none }
  matrix.in_cell(matrix.add(atom, shift), cell)
}

// Returns none if two of them have the same rotation, since they then differ by a translation,
// which fixes no point. Otherwise there are at most 48, and they all fix the average of their
// images.
fn all_products(factors: [Move]) -> List<Move>? {
  var products: List<Move> = [Move { rotation: matrix.identity, step: matrix.zero }]
  var steps = Map.of(products, move => (move.rotation, move.step)), done = 0
  while done < products.size {
    left = products[done]
    for right in factors {
      rotation = matrix.product(left.rotation, right.rotation)
      step = matrix.add(left.step, matrix.apply(left.rotation, right.step))
      if not steps.has(rotation) { products.push(Move { rotation, step }) }
      if steps.get_or_insert(rotation, step) != step { return none }
    }

    done += 1
  }

  products
}

// Returns the position in the table of the orbit that has `point`, with just its site symmetry.
pub fn orbit_of(point: Point, found: SpaceGroup) -> Int {
  var rotations = List<Matrix>(), total = matrix.zero
  for op in found.group.operations {
    gap = gap_from_lattice(matrix.subtract(moved(point, op), point), found.group.centering)
    if gap != matrix.zero { continue }
    rotations.push(op.rotation)
    total = matrix.add(total, matrix.subtract(point, matrix.apply(op.rotation, point)))
  }

  // The operations that fix the point also fix the mean of their translations. So that's on the
  // same locus, and unlike the point, it's on the table's grid.
  mean = divided(total, rotations.size * (cell / locus.grid))
  origin = matrix.in_cell(mean, locus.grid)

  // They fix all of a locus that goes through it in directions that they keep. If no other
  // operation does, it's the point's own.
  fine = locus.fine_lattice(found.group.centering)
  found.orbits.find_where(orbit => {
    orbit.site.operations.size == rotations.size and orbit.coordinates.any(listed => {
      listed.directions.all(along => rotations.all(turn => matrix.apply(turn, along) == along))
        and Locus { ..listed, origin }.normalized(fine) == listed.normalized(fine)
    })
  }) else panic("every point is in an orbit")
}

// A point's image under each operation, without the copies that centering adds.
pub fn images(point: Point, closed: Group) -> List<Vector> {
  closed.operations.map(op => moved(point, op))
}

// A point's images in the whole cell, each once.
pub fn positions(point: Point, closed: Group) -> List<Point> {
  vectors = closed.centering.points()
  var found = Set<Point>()
  for image in images(point, closed) {
    for vector in vectors {
      found.add(matrix.in_cell(matrix.add(image, matrix.scale(vector, twelfth)), cell))
    }
  }

  found.keys()
}

// Whether a lattice vector takes `image` to within the tolerance of `point`.
pub fn is_near(image: Vector, point: Point, centering: Centering) -> Bool {
  gap_from_lattice(matrix.subtract(image, point), centering) is not none
}

fn divided(v: Vector, by: Int) -> Vector { [v[0] / by, v[1] / by, v[2] / by] }

fn moved(point: Point, op: Operation) -> Vector {
  matrix.add(matrix.apply(op.rotation, point), matrix.scale(op.translation, twelfth))
}

// Returns what's left of `v` without a lattice vector, if that's within the tolerance. Lattice
// vectors are in twelfths, so only the nearest twelfths can be one.
fn gap_from_lattice(v: Vector, centering: Centering) -> Vector? {
  twelfths: Vector = [try near_twelfths(v[0]), try near_twelfths(v[1]), try near_twelfths(v[2])]
  if centering.reduce(twelfths) != matrix.zero { return none }
  matrix.subtract(v, matrix.scale(twelfths, twelfth))
}

fn near_twelfths(distance: Int) -> Int? {
  count = (distance + tolerance).floor_div(twelfth)
  if distance - count * twelfth <= tolerance { count } else { none }
}

// Rounds half up to six places. What rounds to a whole cell is 0.
pub fn millionths(point: Point) -> Vector {
  millionth = cell / 1_000_000
  arrays.map(point, coordinate => (coordinate + millionth / 2) / millionth % 1_000_000)
}

pub fn written(rounded: Vector) -> List<Text> { rounded.map(places => "0.{places.zero_pad(6)}") }
