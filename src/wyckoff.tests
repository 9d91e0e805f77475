import random
import sim
import tasks
import ./matrix { Vector, in_cell }
import ./samples {
  Change, GroupNumber, finest_centering, in_setting, known_group, pattern, set_of, skewed,
  with_finest_centering,
}

fn table_of(set: GeneratorSet) -> Text {
  solve(set).orbits
    .map(orbit => "{orbit.multiplicity} {orbit.site.symbol} {orbit.representative().text()}")
    .join("\n")
}

test "P21/c lists each orbit's coordinates" {
  orbits = solve(known_group(14).set).orbits
  expect orbits.map(orbit => orbit.coordinates.map(place => place.text()).join(" ")) == [
    "x,y,z -x,y+1/2,-z+1/2 -x,-y,-z x,-y+1/2,z+1/2",
    "0,0,0 0,1/2,1/2",
    "0,0,1/2 0,1/2,0",
    "1/2,0,0 1/2,1/2,1/2",
    "1/2,0,1/2 1/2,1/2,0",
  ]
}

test "P63/mmc has its table" {
  expect table_of(known_group(194).set) == """
    24 1 x,y,z
    12 m x,y,1/4
    12 m x,2x,z
    12 2 x,0,0
    6 mm2 x,2x,1/4
    6 2/m 0,1/2,0
    4 3m 0,0,z
    4 3m 1/3,2/3,z
    2 -3m 0,0,0
    2 -6m2 0,0,1/4
    2 -6m2 1/3,2/3,1/4
    2 -6m2 2/3,1/3,1/4
    """
}

test "Ia-3d has its table, with coordinates in eighths" {
  expect table_of(known_group(230).set) == """
    96 1 x,y,z
    48 2 x,0,1/4
    48 2 x,x+1/4,1/8
    32 3 x,x,x
    24 222 0,1/4,1/8
    24 -4 0,1/4,3/8
    16 -3 0,0,0
    16 32 1/8,1/8,1/8
    """
}

// Takes a point of the representative with no special coordinates, and applies every operation and
// centering vector to it. This uses none of the code for loci or for reducing modulo centering.
fn check_by_brute_force(found: SpaceGroup) {
  cell = locus.grid * 1_000_003
  for orbit in found.orbits {
    Locus { origin, directions } = orbit.representative()
    along = matrix.apply(matrix.transposed(directions), [12_345_701, 198_491_317, 86_028_121])
    point = in_cell(matrix.add(matrix.scale(origin, cell / locus.grid), along), cell)

    var images = Set<Vector>(), fixing = List<u8>()
    for at, op in found.group.operations {
      for vector in found.group.centering.points() {
        shift = matrix.scale(matrix.add(op.translation, vector), cell / 12)
        image = in_cell(matrix.add(matrix.apply(op.rotation, point), shift), cell)
        images.add(image)
        if image == point { fixing.push(u8(at)) }
      }
    }

    expect images.size == orbit.multiplicity and fixing == orbit.site.operations
  }
}

test "each of the 230 space groups has as many positions as in the International Tables" {
  known = known_group(each(1..231))
  found = solve(known.set)
  expect found.orbits.size == known.position_count
  expect found.orbits[0].representative().text() == "x,y,z"
  check_by_brute_force(found)
}

// In the Tables' settings, every special point has its coordinates in 24ths.
const steps = 24

fn image_of(point: Vector, op: Operation) -> Vector {
  [a, b, c] = op.rotation
  [x, y, z] = point
  [
    (a[0] * x + a[1] * y + a[2] * z + 2 * op.translation[0]).floor_mod(steps),
    (b[0] * x + b[1] * y + b[2] * z + 2 * op.translation[1]).floor_mod(steps),
    (c[0] * x + c[1] * y + c[2] * z + 2 * op.translation[2]).floor_mod(steps),
  ]
}

fn number_of(point: Vector) -> Int { (point[0] * steps + point[1]) * steps + point[2] }

fn point_at(number: Int) -> Vector {
  [number / steps / steps, number / steps % steps, number % steps]
}

// Returns whether each special point of the grid is in exactly one of the orbits, and each special
// orbit has such a point. This uses none of the code that searches for orbits.
fn covers_special_points(closed: Group, orbits: [Orbit]) -> Bool {
  // This numbers each point's images, and counts the operations that fix it.
  var classes = List.filled(steps.pow(3), -1), site_orders = Map<Int, Int>()
  vectors = closed.centering.points().map(v => matrix.scale(v, 2))
  for number in 0..classes.size {
    if classes[number] >= 0 { continue }
    for op in closed.operations {
      image = image_of(point_at(number), op)
      for vector in vectors {
        other = number_of(in_cell(matrix.add(image, vector), steps))
        classes[other] = number
        if other == number { site_orders.increment(number) }
      }
    }
  }

  var owners = Map<Int, Int>()
  for at, orbit in orbits {
    Locus { origin, directions } = orbit.representative()
    used = directions.filter(direction => direction != matrix.zero)
    if used.size == 3 { continue }
    if origin.any(entry => entry * steps % locus.grid != 0) { return false }

    for code in 0..steps.pow(used.size) {
      var point: Vector = [
        origin[0] * steps / locus.grid,
        origin[1] * steps / locus.grid,
        origin[2] * steps / locus.grid,
      ]
      for i, direction in used {
        point = matrix.add(point, matrix.scale(direction, code / steps.pow(i)))
      }

      // A point that has more symmetry belongs to another orbit.
      class = classes[number_of(in_cell(point, steps))]
      if site_orders.get(class) == orbit.site.operations.size
          and owners.get_or_insert(class, at) != at {
        return false
      }
    }

    if not owners.any((_, owner) => owner == at) { return false }
  }

  site_orders.all((class, order) => owners.has(class) == (order > 1))
}

test "in each of the 230 space groups, each special point is in exactly one orbit" {
  set_time_limit(120s)
  found = solve(known_group(each(1..231)).set)
  expect covers_special_points(found.group, found.orbits)
}

test "that count notices a missing orbit, and one that's repeated from another of its points" {
  found = solve(known_group(194).set)
  at = each(1..12)
  var fewer = copy found.orbits, more = copy found.orbits, twin = copy found.orbits[at]
  fewer.remove(at)
  twin.coordinates.reverse()
  more.push(twin)
  expect not covers_special_points(found.group, fewer)
    and not covers_special_points(found.group, more)
}

test "another origin or other axes give the same positions" (
  number: GroupNumber,
  changes: List<Change>,
) {
  set = known_group(number).set

  // This keeps as many of the changes as leave the set fit to post.
  var changed = copy set
  for change in changes { changed = in_setting(changed, [change]) else continue }

  found = solve(changed)
  expect pattern(found) == pattern(solve(set))
  check_by_brute_force(found)
}

test "a larger cell has the same positions, with more points in each" {
  set_time_limit(120s)
  sizes: Vector = each([2, 2, 2], [3, 3, 3], [2, 2, 1], [3, 3, 1], [1, 1, 2], [2, 3, 1])
  var tried = 0
  for number in 1..231 {
    set = known_group(number).set
    found = solve(samples.in_larger_cell(set, sizes) else continue)
    expect pattern(found) == pattern(solve(set), cells: sizes[0] * sizes[1] * sizes[2])
    check_by_brute_force(found)
    tried += 1
  }

  expect tried >= 60
}

test "the finest centering there can be" {
  found = solve(set_of("-y,x,z z,x,y -x,-y,-z", finest_centering))
  expect found.group.order() == 48 * 12 * 12 * 12 and found.orbits.size == 14
}

test "an orbit that breaks the rule about the order is refused" {
  sim.allow_panics(1)
  var found = solve(known_group(2).set).orbits
  found[0].multiplicity = 1
  expect tasks.isolated(() => SpaceGroup {
    group: group.close(known_group(2).set),
    orbits: found,
  }) fails tasks.StopReport { reason: :panic, .. }
}

test "a table that's empty, lacks the general position or repeats an orbit is refused" {
  orbits = solve(known_group(2).set).orbits
  damaged: List<Orbit> = each([], copy orbits[1..], orbits + [orbits[1]])
  expect Table.of(orbits) is not none and Table.of(damaged) is none
}

test "the search refuses an orbit that it has, from any of its loci" {
  sim.allow_panics(1)
  found = solve(known_group(14).set)
  fine = locus.fine_lattice(found.group.centering)
  expect tasks.isolated(() => {
    var search = Search { found: [], seen: Set() }
    for place in found.orbits[1].coordinates { search.add(place, found.group, fine) }
  }) fails tasks.StopReport { reason: :panic, .. }
}

// Shears the cell for as long as the generators may still be posted, to look for an overflow.
test "the most skewed cells give the same positions" (
  number: GroupNumber,
  seed: u32,
  is_fine: Bool,
) {
  var set = known_group(number).set, rng = random.new(seed)
  if is_fine { set = with_finest_centering(set) }
  expect pattern(solve(skewed(set, 300, edit rng))) == pattern(solve(set))
}
