// Generator sets for tests, and the other settings that they can be put in.
import random { Rng }
import ./matrix { Matrix, Vector }
import ./operation { GeneratorSet, Operation, PostedRotation, Translation }
import ./triplet
import ./wyckoff { SpaceGroup }

// Reads triplets that have spaces between them.
pub fn set_of(generators: Str, centering: Str = "") -> GeneratorSet {
  GeneratorSet {
    generators: generators.words().map(text => triplet.parse_operation(text) else panic("{text}")),
    centering: centering.words().map(text => triplet.parse_translation(text) else panic("{text}")),
  }
}

pub const face_centered = "0,1/2,1/2 1/2,0,1/2 1/2,1/2,0"

// Two of those three give the same lattice.
pub const two_faces = "0,1/2,1/2 1/2,0,1/2"

// This makes every twelfth a lattice vector.
pub const finest_centering = "1/12,0,0 0,1/12,0 0,0,1/12"

pub fn with_finest_centering(set: GeneratorSet) -> GeneratorSet {
  GeneratorSet { ..set, centering: set_of("", finest_centering).centering }
}

// The generators of Fm-3m and Fd-3m, which need `face_centered`.
pub const rock_salt_group = "-y,x,z x,-y,-z z,x,y -x,-y,-z"
pub const spinel_group = "-y,x+1/4,z+1/4 x,-y+1/4,-z+1/4 z,x,y -x,-y,-z"

pub const quartz_group = "-y,x-y,z+2/3 y,x,-z"

table centering_of(letter: Str) -> Str {
  "P"  => ""
  "A"  => "0,1/2,1/2"
  "C"  => "1/2,1/2,0"
  "I"  => "1/2,1/2,1/2"
  "R"  => "2/3,1/3,1/3"
  "F"  => face_centered
  else => panic("no such centering")
}

pub data KnownGroup { point_group: Text, position_count: Int, set: GeneratorSet }

pub type GroupNumber = Int where 1 <= it <= 230

const space_groups: Str = embed "space_groups.txt"

// The group that has this number in the International Tables.
pub fn known_group(number: GroupNumber) -> KnownGroup {
  words = space_groups.lines()[number].words().list()
  KnownGroup {
    point_group: words[1],
    position_count: words[2].to_int() else panic("the count isn't a number"),
    set: set_of(words[4..].join(" "), centering_of(words[3])),
  }
}

pub type Axis = Int where 0 <= it <= 2
pub type ShearSize = Int where -3 <= it <= 3

// A change of origin, or of the cell's axes, which leaves a group the same in all but its numbers.
pub type Change = origin(Translation) | shear(from: Axis, to: Axis, size: ShearSize)

// Returns the set in another setting, or none if that takes an entry past what may be posted.
pub fn in_setting(set: GeneratorSet, changes: [Change]) -> GeneratorSet? {
  var changed = copy set
  for change in changes {
    (forward, back, shift) = match change {
      :origin(by) => (matrix.identity, matrix.identity, by)
      :shear(from, to, size) =>
        (shear(from, to, size), shear(from, to, -size), operation.reduce(matrix.zero))
    }

    for edit vector in changed.centering {
      vector = operation.reduce(matrix.apply(forward, vector))
    }

    for edit op in changed.generators {
      rotation = try PostedRotation.of(matrix.product(forward, matrix.product(op.rotation, back)))
      moved = matrix.subtract(shift, matrix.apply(rotation, shift))
      translation = operation.reduce(matrix.add(matrix.apply(forward, op.translation), moved))
      op = Operation { rotation, translation }
    }
  }

  changed
}

// Shears the cell `count` times, as far as the generators may still be posted.
pub fn skewed(set: GeneratorSet, count: Int, edit rng: Rng) -> GeneratorSet {
  var changed = copy set
  for _ in 0..count {
    step: Change = :shear(rng.below(3), rng.below(3), rng.below(7) - 3)
    changed = in_setting(changed, [step]) else continue
  }

  changed
}

// Returns the set in a cell whose edges are `sizes` times as long, so that the old edges are
// centering vectors. Returns none unless its rotations are still integers, and the rest twelfths.
pub fn in_larger_cell(set: GeneratorSet, sizes: Vector) -> GeneratorSet? {
  var larger = GeneratorSet { generators: [], centering: [] }
  for edge in matrix.identity {
    larger.centering.push(operation.reduce(try divided(matrix.scale(edge, 12), sizes)))
  }

  for vector in set.centering { larger.centering.push(try divided(vector, sizes)) }
  for op in set.generators {
    var rotation = matrix.identity
    for at, [a, b, c] in op.rotation {
      rotation[at] = try divided([a * sizes[0], b * sizes[1], c * sizes[2]], [sizes[at]; 3])
    }

    larger.generators.push(Operation { rotation, translation: try divided(op.translation, sizes) })
  }

  larger
}

fn divided(v: Vector, by: Vector) -> Vector? {
  if [0, 1, 2].any(at => v[at] % by[at] != 0) { return none }
  [v[0] / by[0], v[1] / by[1], v[2] / by[2]]
}

fn shear(from: Axis, to: Axis, size: Int) -> Matrix {
  var sheared = matrix.identity
  if from != to { sheared[to][from] = size }
  sheared
}

// What a table has in any setting: each orbit's multiplicity, site symmetry and dimension. The
// multiplicities are those of a cell that's `cells` times as large.
pub fn pattern(found: SpaceGroup, cells: Int = 1) -> List<Text> {
  found.orbits
    .map(orbit => {
      "{cells * orbit.multiplicity} {orbit.site.symbol} {orbit.representative().dimension()}"
    })
    .sorted()
}
