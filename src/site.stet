// Places an atom on its site in a group, and finds that site's orbit, its positions and what's near
// them.
import ./atoms { Coordinate }
import ./exact
import ./group { Centering, Group }
import ./lattice
import ./locus { Locus }
import ./matrix { Matrix, Vector }
import ./operation { Operation }
import ./wyckoff { SpaceGroup }

// Points are counted in 144ths of a billionth of a cell, which is exact. An atom's images are in
// billionths and twelfths, and the number of them that are averaged divides 48.
const billionth = 144
pub const cell = 1_000_000_000 * billionth
const twelfth = cell / 12

// Files round their coordinates, so points that are this near count as the same.
const tolerance = cell / 1_000

// The furthest that placing may move an atom.
const max_shift = cell / 200

// An atom that's this near its own image may have been meant for a special site.
const near_miss_distance = cell / 50

pub type Point = Vector where 0 <= it[0] < cell and 0 <= it[1] < cell and 0 <= it[2] < cell

pub fn point_at(coordinates: [Coordinate; 3]) -> Point {
  [x, y, z] = coordinates
  matrix.in_cell(matrix.scale([x.units, y.units, z.units], billionth), cell)
}

// An operation with a lattice vector added, known by how far it moves one atom.
data Move { rotation: Matrix, step: Vector }

// Averages an atom's images under the operations that barely move it, and all their products.
// Returns none if those fix no common point, or the average is too far from the atom.
pub fn place(atom: Point, closed: Group) -> Point? {
  claim if result is some(point) {
    every axis in 0..3 {
      200 * min(
        (point[axis] - atom[axis]).floor_mod(cell),
        (atom[axis] - point[axis]).floor_mod(cell),
      ) <= cell
    }
  }

  near = closed.operations.filter_map(op => {
    Move { rotation: op.rotation, step: try step_under(op, atom, closed, tolerance) }
  })

  moves = try all_products(near)
  var total = matrix.zero
  for move in moves { total = matrix.add(total, move.step) }
  shift = matrix.divide(total, moves.size)
  if shift.any(distance => distance.abs() > max_shift) { return none }
  matrix.in_cell(matrix.add(atom, shift), cell)
}

// Returns none if two of them have the same rotation, since they then differ by a translation,
// which fixes no point. Otherwise there are at most 48, and they all fix the average of their
// images.
fn all_products(factors: [Move]) -> List<Move>? {
  var products: List<Move> = [Move { rotation: matrix.identity, step: matrix.zero }]
  var steps = Map.of(products, move => (move.rotation, move.step)), done = 0
  while done < products.size {
    left = products[done]
    for right in factors {
      rotation = matrix.product(left.rotation, right.rotation)
      step = matrix.add(left.step, matrix.apply(left.rotation, right.step))
      if not steps.has(rotation) { products.push(Move { rotation, step }) }
      if steps.get_or_insert(rotation, step) != step { return none }
    }

    done += 1
  }

  products
}

// Returns the index in the table of the orbit that has `point`, with just its site symmetry.
pub fn find_row(point: Point, found: SpaceGroup) -> Int {
  var rotations = List<Matrix>(), total = matrix.zero
  for op in found.group.operations {
    if step_under(op, point, found.group, tolerance) != matrix.zero { continue }
    rotations.push(op.rotation)
    translation = matrix.subtract(point, matrix.apply(op.rotation, point))
    total = matrix.add(total, matrix.divide(translation, twelfth))
  }

  // The operations that fix the point also fix the mean of their translations. So that's on the
  // same locus, and unlike the point, it's on the table's grid.
  mean = matrix.divide(matrix.scale(total, locus.grid / 12), rotations.size)
  origin = matrix.in_cell(mean, locus.grid)

  // They fix all of a locus that goes through it in directions that they keep. If no other
  // operation does, it's the point's own.
  fine = locus.fine_lattice(found.group.centering)
  found.orbits.find_where(orbit => {
    orbit.site.operations.size == rotations.size and orbit.coordinates.any(listed => {
      listed.directions.all(along => rotations.all(turn => matrix.apply(turn, along) == along))
        and Locus { ..listed, origin }.normalized(fine) == listed.normalized(fine)
    })
  }) else panic("every point is in an orbit")
}

// A point's image under each operation, without the copies that centering adds.
pub fn images(point: Point, closed: Group) -> List<Vector> {
  claim are_images(result, point, closed)

  closed.operations.map(op => moved(point, op))
}

// A point's images in the whole cell, each once.
pub fn positions(point: Point, closed: Group) -> List<Point> {
  claim result.all_distinct(position => position)
  claim every position: Point {
    result.has(position) == any op in closed.operations {
      is_shifted(position, image_of(point, op), closed.centering.points())
    }
  }

  vectors = closed.centering.points()
  var found = Set<Point>()
  for at, op in closed.operations {
    invariant every position: Point {
      found.has(position) == any done in closed.operations[..at] {
        is_shifted(position, image_of(point, done), vectors)
      }
    }

    add_shifted(edit found, moved(point, op), vectors)
  }

  found.keys()
}

fn add_shifted(edit found: Set<Point>, image: Vector, vectors: [Vector]) {
  claim every position: Point {
    found.has(position)
      == ((old found).has(position) or is_shifted(position, exact.vector(image), vectors))
  }

  for vector in vectors { found.add(shifted(image, vector)) }
}

fn shifted(image: Vector, twelfths: Vector) -> Point {
  claim result == position_of(exact.vector(image), twelfths)

  matrix.in_cell(matrix.add(image, matrix.scale(twelfths, twelfth)), cell)
}

// Whether a lattice vector takes one of a point's images to within the tolerance of `other`.
pub fn comes_near(point_images: [Vector], other: Point, closed: Group) -> Bool {
  claim every point: Point {
    if are_images(point_images, point, closed) { result == has_position_near(point, other, closed) }
  }

  point_images.any(image => {
    gap_from_lattice(matrix.subtract(image, other), closed.centering, tolerance) is not none
  })
}

// Whether another of a point's own positions is within 0.02 of it.
pub fn is_near_own_image(point: Point, closed: Group) -> Bool {
  claim result == any op in closed.operations {
    just_misses_lattice(image_of(point, op).minus(exact.vector(point)), closed.centering)
  }

  closed.operations.any(op => {
    step_under(op, point, closed, near_miss_distance) is some(step) and step != matrix.zero
  })
}

fn moved(point: Point, op: Operation) -> Vector {
  claim exact.vector(result) == image_of(point, op)

  matrix.add(matrix.apply(op.rotation, point), matrix.scale(op.translation, twelfth))
}

// Lattice vectors are in twelfths, so at most one is within this distance of any vector.
type Reach = Int where 0 <= it < twelfth / 2

// Returns how far `op` moves a point, give or take a lattice vector, if that's within `reach`.
inline fn step_under(op: Operation, point: Point, closed: Group, reach: Reach) -> Vector? {
  gap_from_lattice(matrix.subtract(moved(point, op), point), closed.centering, reach)
}

// Returns what's left of `v` without a lattice vector, if that's within `reach`. It's inline so
// that `reach` is a constant in the search for shared sites, which takes most of a large check's
// time.
inline fn gap_from_lattice(v: Vector, centering: Centering, reach: Reach) -> Vector? {
  claim (result is not none) == is_near_lattice(exact.vector(v), centering, reach)
  claim if result is some(gap) {
    (gap == matrix.zero) == is_near_lattice(exact.vector(v), centering, 0)
  }

  twelfths: Vector = [
    try near_twelfths(v[0], reach),
    try near_twelfths(v[1], reach),
    try near_twelfths(v[2], reach),
  ]

  proof lattice.member_reduces_to_zero(centering, twelfths)
  if centering.reduce(twelfths) != matrix.zero { return none }
  matrix.subtract(v, matrix.scale(twelfths, twelfth))
}

fn near_twelfths(distance: Int, reach: Reach) -> Int? {
  count = (distance + reach).floor_div(twelfth)
  if distance - count * twelfth <= reach { count } else { none }
}

// The rest is what the claims above say.

spec fn image_of(point: Point, op: Operation) -> exact.Vector {
  motion = exact.motion(op)
  motion.rotation.apply(exact.vector(point)).plus(motion.shift.times(cell / 12))
}

pub spec fn are_images(listed: [Vector], point: Point, closed: Group) -> Bool {
  opaque
  listed.size == closed.operations.size
    and every at, op in closed.operations { exact.vector(listed[at]) == image_of(point, op) }
}

// Whether one of `point`'s images, with any lattice vector added, is within 0.001 of `other`.
pub spec fn has_position_near(point: Point, other: Point, closed: Group) -> Bool {
  opaque
  any op in closed.operations {
    is_near_lattice(image_of(point, op).minus(exact.vector(other)), closed.centering, cell / 1_000)
  }
}

// Whether `position` is `image` plus one of these centering vectors, give or take whole cells.
spec fn is_shifted(position: Point, image: exact.Vector, vectors: [Vector]) -> Bool {
  opaque
  any vector in vectors { position == position_of(image, vector) }
}

// Adds a vector in twelfths to an image, and reduces that into the cell.
spec fn position_of(image: exact.Vector, twelfths: Vector) -> Point {
  opaque
  sum = image.plus(exact.vector(twelfths).times(cell / 12))
  [sum.x.floor_mod(cell), sum.y.floor_mod(cell), sum.z.floor_mod(cell)]
}

// Whether `v` is within 0.02 of a lattice vector, but isn't one.
spec fn just_misses_lattice(v: exact.Vector, centering: Centering) -> Bool {
  is_near_lattice(v, centering, cell / 50) and not is_near_lattice(v, centering, 0)
}

// Whether `v` is within `reach` of some lattice vector, in each coordinate.
spec fn is_near_lattice(v: exact.Vector, centering: Centering, reach: Int) -> Bool {
  opaque
  any twelfths: exact.Vector {
    centering.has(twelfths) and largest_coordinate(v.minus(twelfths.times(cell / 12))) <= reach
  }
}

spec fn largest_coordinate(v: exact.Vector) -> Int { max(v.x.abs(), max(v.y.abs(), v.z.abs())) }
