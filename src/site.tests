import error
import random { Rng }
import ./atoms
import ./point_group
import ./rounding
import ./samples {
  Change, GroupNumber, in_larger_cell, in_setting, known_group, set_of, skewed,
  with_finest_centering,
}
import ./structure

fn placed(generators: Str, coordinates: Str, centering: Str = "") -> Text? {
  atom = point_at(atoms.parse("A {coordinates}").atoms[0].coordinates)
  place(atom, group.close(set_of(generators, centering)))
    .map(point => rounding.written(rounding.millionths(point)).join(","))
}

const hexagonal = "x-y,x,z+1/2 -y,-x,-z+1/2 -x,-y,-z"

test "an atom that's near a special site is placed on it, and any other stays" {
  (generators, coordinates, expected) = each([
    (hexagonal, "0.333 0.667 0.25", "0.333333,0.666667,0.250000"),
    (hexagonal, "0.33 0.67 0.25", "0.330000,0.670000,0.250000"),
    (hexagonal, "-0.3333333333333333 1.3333333333333333 .75", "0.666667,0.333333,0.750000"),
    ("-x,-y,-z", "0.0005 0 -0.0005", "0.000000,0.000000,0.000000"),
    ("-x,-y,-z", "0.000500001 0 0", "0.000500,0.000000,0.000000"),
    ("-x,-y,-z", "0 0 -0.000500001", "0.000000,0.000000,0.999500"),
    ("-y,x,z", "0.001 0 0.3", "0.000000,0.000000,0.300000"),
    ("-y,x,z", "0.0011 0 0.6", "0.001100,0.000000,0.600000"),
  ])

  expect placed(generators, coordinates) == Text(expected)
}

test "a coordinate is reduced into the cell and then rounded half up" {
  expect placed("", "0.9999995 0.1234565 -0.1234565") == "0.000000,0.123457,0.876544"
  expect placed("", "-100 100 0.999999499") == "0.000000,0.000000,0.999999"
}

test "an atom that would move more than 0.005 has no site" {
  expect placed("9x-82y,x-9y,z", "0.041 0.004 0.3") is none
  expect placed("9x-82y,x-9y,z", "0.005 0.0005 0.3") == "0.000000,0.000000,0.300000"
  expect placed("9x-82y,x-9y,z", "-0.005 -0.0005 0.3") == "0.000000,0.000000,0.300000"
  expect placed("9x-82y,x-9y,z", "0.005000001 0.0005 0.3") is none
}

// The cell is so skewed that a mirror nearly touches an inversion center that isn't on it.
test "an atom has no site if the operations that barely move it fix no common point" {
  (generators, centering) = ("-x+100y+100z,y,z -x,-y,-z", "1/12,0,0")
  expect placed(generators, "0 0.000417 0.000417", centering) is none
  expect placed(generators, "0 0.000317 0.000317", centering) == "0.000000,0.000000,0.000000"
}

// The rule for placing, done slowly. It multiplies whole operations and averages whole
// images, and uses none of the code that reduces modulo centering.
data Motion { rotation: Matrix, shift: [i128; 3] }

fn Motion.image(self, point: [i128; 3]) -> [i128; 3] {
  map_axes([0, 1, 2], at => {
    [a, b, c] = @rotation[at]
    a * point[0] + b * point[1] + c * point[2] + @shift[at]
  })
}

fn map_axes<T, R>(v: [T; 3], f: fn(T) -> R) -> [R; 3] { [f(v[0]), f(v[1]), f(v[2])] }

fn wide(v: Vector) -> [i128; 3] { map_axes(v, entry => i128(entry)) }

fn barely_moving(atom: [i128; 3], closed: Group) -> List<Motion> {
  var near = List<Motion>()
  for op in closed.operations {
    for vector in closed.centering.points() {
      shift = wide(matrix.scale(matrix.add(op.translation, vector), cell / 12))
      var motion = Motion { rotation: op.rotation, shift }
      image = motion.image(atom)
      for at in 0..3 {
        motion.shift[at] -= (image[at] - atom[at] + cell / 2).floor_div(cell) * cell
      }

      if [0, 1, 2].all(at => 1_000 * (motion.image(atom)[at] - atom[at]).abs() <= cell) {
        near.push(motion)
      }
    }
  }

  near
}

fn place_slowly(atom: [i128; 3], closed: Group) -> Vector? {
  var motions = barely_moving(atom, closed), known = 0
  while known < motions.size {
    known = motions.size
    for a in copy motions {
      for b in copy motions[..known] {
        rotation = matrix.product(a.rotation, b.rotation)
        motions.push_unique(Motion { rotation, shift: a.image(b.shift) })

        // Only a finite group fixes a point.
        if motions.size > 48 { return none }
      }
    }
  }

  var average = matrix.zero
  for at in 0..3 {
    total = motions.sum(motion => motion.image(atom)[at])
    expect total % motions.size == 0
    if 200 * (total / motions.size - atom[at]).abs() > cell { return none }
    average[at] = Int((total / motions.size).floor_mod(cell))
  }

  expect motions.all(motion => {
    [0, 1, 2].all(at => (motion.image(wide(average))[at] - average[at]) % cell == 0)
  })

  average
}

// A coordinate that's up to `steps` of `step` billionths from a 24th, in any cell. It's often a
// whole number of steps away, and so a tie with a limit.
fn near_special(step: Int, steps: Int, edit rng: Rng) -> Coordinate {
  special = [rng.below(24), 12 * rng.below(2), 0][rng.below(3)] * 1_000_000_000 / 24
  (tie, any_gap) = (step * rng.below(2 * steps + 1), rng.below(2 * steps * step))
  offset = [tie - steps * step, any_gap - steps * step, 0][rng.below(3)]
  atoms.Number.units(special + offset + 1_000_000_000 * (rng.below(198) - 99))
}

// Each coordinate is up to 0.0012 from a 24th, which is just past the tolerance.
fn atom_to_place(edit rng: Rng) -> [Coordinate; 3] {
  map_axes([0, 1, 2], _ => near_special(100_000, 12, edit rng))
}

test "in each of the 230 space groups, in plain and skewed cells, placing agrees with the model" {
  set_time_limit(120s)
  number = each(1..231)
  var rng = random.new(u64(number))
  for shears in [0, 2, 6, 300] {
    closed = group.close(skewed(known_group(number).set, shears, edit rng))
    for _ in 0..10 {
      atom = atom_to_place(edit rng)
      as_typed = map_axes(atom, coordinate => i128(coordinate.units) * cell / 1_000_000_000)
      expect place(point_at(atom), closed) == place_slowly(as_typed, closed)
    }
  }
}

// Takes a point with no special coordinates from each locus of each orbit, with a centering vector.
fn check_each_orbit(found: SpaceGroup, edit rng: Rng) {
  vectors = found.group.centering.points()
  for at, orbit in found.orbits {
    for listed in orbit.coordinates {
      free: Vector = [rng.below(cell), rng.below(cell), rng.below(cell)]
      along = matrix.apply(matrix.transposed(listed.directions), free)
      shift = matrix.scale(vectors[rng.below(vectors.size)], cell / 12)
      origin = matrix.add(matrix.scale(listed.origin, cell / locus.grid), shift)
      expect find_row(matrix.in_cell(matrix.add(origin, along), cell), found) == at
    }
  }
}

test "in each of the 230 space groups, in any cell, a point of an orbit is found in that orbit" {
  set_time_limit(120s)
  number = each(1..231)
  var rng = random.new(u64(number))
  set = known_group(number).set
  for shears in [0, 300] {
    check_each_orbit(wyckoff.solve(skewed(set, shears, edit rng)), edit rng)
  }

  origin: Change = :origin([rng.below(12), rng.below(12), rng.below(12)])
  for other in [
    in_setting(set, [origin]),
    in_larger_cell(set, [2, 2, 2]),
    in_larger_cell(set, [3, 3, 1]),
  ] {
    check_each_orbit(wyckoff.solve(other else continue), edit rng)
  }
}

test "the finest centering, in the most skewed cells, gives each orbit too" (
  number: GroupNumber,
  seed: u32,
) {
  var rng = random.new(seed)
  set = with_finest_centering(skewed(known_group(number).set, 300, edit rng))
  check_each_orbit(wyckoff.solve(set), edit rng)
}

// Counts by brute force what fixes the placed point, and where it's taken.
test "a placed point has just its orbit's site symmetry, and as many positions as its multiplicity" {
  set_time_limit(120s)
  number = each(1..231)
  var rng = random.new(u64(number))
  found = wyckoff.solve(skewed(known_group(number).set, 2 * (number % 2), edit rng))
  for _ in 0..20 {
    atom = atom_to_place(edit rng)
    point = place(point_at(atom), found.group) else continue
    var fixing = List<Operation>(), expected = List<Vector>()
    for op in found.group.operations {
      for vector in found.group.centering.points() {
        shift = wide(matrix.scale(matrix.add(op.translation, vector), cell / 12))
        exact = Motion { rotation: op.rotation, shift }.image(wide(point))
        image = map_axes(exact, entry => Int(entry.floor_mod(cell)))
        expected.push_unique(image)
        if image == point { fixing.push(op) }
      }
    }

    orbit = found.orbits[find_row(point, found)]
    expect point_group.symbol(fixing) == orbit.site.symbol and expected.size == orbit.multiplicity
    listed = positions(point, found.group)
    expect listed.size == expected.size
      and expected.all(image => listed.any(other => other == image))
  }
}

fn are_crowded(a: Point, b: Point) -> Bool {
  gaps = map_axes([0, 1, 2], at => (a[at] - b[at]).abs())
  a != b and gaps.all(gap => 50 * min(gap, cell - gap) <= cell)
}

// Compares what a check finds with each position that it counts.
test "in each of the 230 space groups, an atom is pointed out just when it's counted within 0.02 of itself" {
  set_time_limit(120s)
  number = each(1..231)
  var rng = random.new(u64(number))
  var set = skewed(known_group(number).set, [0, 2, 300][number % 3], edit rng)
  if number % 10 == 0 { set = with_finest_centering(set) }
  found = wyckoff.solve(set)
  for _ in 0..if number % 10 == 0 { 2 } else { 20 } {
    // Each is up to 0.025 from a 24th, and is often 0.02 from its own image.
    [x, y, z] = map_axes([0, 1, 2], _ => near_special(5_000_000, 5, edit rng))
    text = "A {x} {y} {z}"
    report = structure.check(text, found) catch error.Error { status: 409, .. } { continue }
    checked = report.atoms[0]
    expect checked.is_near_own_image
      == positions(checked.point, found.group).any(other => are_crowded(checked.point, other))
  }
}
