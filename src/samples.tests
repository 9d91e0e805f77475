// Generator sets for tests.
import random { Rng }
import ./matrix { Matrix, Vector }
import ./operation { GeneratorSet, Operation, PostedRotation, Translation }
import ./triplet
import ./wyckoff { SpaceGroup }

// Reads triplets that have spaces between them.
pub fn set_of(generators: Str, centering: Str = "") -> GeneratorSet {
  GeneratorSet {
    generators: generators.words().map(text => triplet.parse_operation(text) else panic("{text}")),
    centering: centering.words().map(text => triplet.parse_translation(text) else panic("{text}")),
  }
}

pub const face_centered = "0,1/2,1/2 1/2,0,1/2 1/2,1/2,0"

// Two of those three give the same lattice.
pub const two_faces = "0,1/2,1/2 1/2,0,1/2"

// This makes every twelfth a lattice vector.
pub const finest_centering = "1/12,0,0 0,1/12,0 0,0,1/12"

pub fn with_finest_centering(set: GeneratorSet) -> GeneratorSet {
  GeneratorSet { ..set, centering: set_of("", finest_centering).centering }
}

table centering_of(letter: Str) -> Str {
  "P"  => ""
  "A"  => "0,1/2,1/2"
  "C"  => "1/2,1/2,0"
  "I"  => "1/2,1/2,1/2"
  "R"  => "2/3,1/3,1/3"
  "F"  => face_centered
  else => panic("no such centering")
}

pub data KnownGroup { point_group: Text, position_count: Int, set: GeneratorSet }

pub type GroupNumber = Int where 1 <= it <= 230

const space_groups: Str = embed "space_groups.txt"

// The group that has this number in the International Tables.
pub fn known_group(number: GroupNumber) -> KnownGroup {
  words = space_groups.lines()[number].words().list()
  KnownGroup {
    point_group: words[1],
    position_count: words[2].to_int() else panic("the count isn't a number"),
    set: set_of(words[4..].join(" "), centering_of(words[3])),
  }
}

pub type Axis = Int where 0 <= it <= 2
pub type ShearSize = Int where -3 <= it <= 3

// A change of origin, or of the cell's axes, which leaves a group the same in all but its numbers.
pub type Change = origin(Translation) | shear(from: Axis, to: Axis, size: ShearSize)

// Returns the set in another setting, or none if that takes an entry past what may be posted.
pub fn in_setting(set: GeneratorSet, changes: [Change]) -> GeneratorSet? {
  var changed = copy set
  for change in changes {
    (forward, back, shift) = match change {
      :origin(by) => (matrix.identity, matrix.identity, by)
      :shear(from, to, size) =>
        (shear(from, to, size), shear(from, to, -size), operation.reduce(matrix.zero))
    }

    for edit vector in changed.centering {
      vector = operation.reduce(matrix.apply(forward, vector))
    }

    for edit op in changed.generators {
      rotation = try PostedRotation.of(matrix.product(forward, matrix.product(op.rotation, back)))
      moved = matrix.subtract(shift, matrix.apply(rotation, shift))
      translation = operation.reduce(matrix.add(matrix.apply(forward, op.translation), moved))
      op = Operation { rotation, translation }
    }
  }

  changed
}

// Shears the cell `count` times, as far as the generators may still be posted.
pub fn skewed(set: GeneratorSet, count: Int, edit rng: Rng) -> GeneratorSet {
  var changed = copy set
  for _ in 0..count {
    step: Change = :shear(rng.below(3), rng.below(3), rng.below(7) - 3)
    changed = in_setting(changed, [step]) else continue
  }

  changed
}

// Returns the set in a cell whose edges are `sizes` times as long, so that the old edges are
// centering vectors. Returns none unless its rotations are still integers, and the rest twelfths.
pub fn in_larger_cell(set: GeneratorSet, sizes: Vector) -> GeneratorSet? {
  var larger = GeneratorSet { generators: [], centering: [] }
  for edge in matrix.identity {
    larger.centering.push(operation.reduce(try divided(matrix.scale(edge, 12), sizes)))
  }

  for vector in set.centering { larger.centering.push(try divided(vector, sizes)) }
  for op in set.generators {
    var rotation = matrix.identity
    for at, [a, b, c] in op.rotation {
      rotation[at] = try divided([a * sizes[0], b * sizes[1], c * sizes[2]], [sizes[at]; 3])
    }

    larger.generators.push(Operation { rotation, translation: try divided(op.translation, sizes) })
  }

  larger
}

fn divided(v: Vector, by: Vector) -> Vector? {
  if [0, 1, 2].any(at => v[at] % by[at] != 0) { return none }
  [v[0] / by[0], v[1] / by[1], v[2] / by[2]]
}

fn shear(from: Axis, to: Axis, size: Int) -> Matrix {
  var sheared = matrix.identity
  if from != to { sheared[to][from] = size }
  sheared
}

// What a table has in any setting: each orbit's multiplicity, site symmetry and dimension. The
// multiplicities are those of a cell that's `cells` times as large.
pub fn pattern(found: SpaceGroup, cells: Int = 1) -> List<Text> {
  found.orbits
    .map(orbit => {
      "{cells * orbit.multiplicity} {orbit.site.symbol} {orbit.representative().dimension()}"
    })
    .sorted()
}

// Sodium and potassium share a site of Fm-3m.
pub const mixed_site = """
  # A mixed site
  loop_
    _atom_site_type_symbol
    _atom_site_label
    _atom_site_Occupancy
    _atom_site_fract_z
    _atom_site_fract_y
    _atom_site_fract_x
    _atom_site_description
  Na1+ M1 0.650(4) 0 0 0 'mostly sodium'
  K+ 'M2' 0.35 0. 0.5 0.5
    "the rest"
  ? Cl1 . 0.5 0.5 0.5 ?
  """

pub const loop_head =
  "loop_\n_atom_site_label\n_atom_site_fract_x\n_atom_site_fract_y\n_atom_site_fract_z\n"

// Each row has a label, x, y, z and the flag that may make it a dummy.
pub fn flagged_loop(rows: [Str]) -> Text { "{loop_head}_atom_site_calc_flag\n{rows.join("\n")}" }

// The generators of Fm-3m and Fd-3m, which need `face_centered`.
pub const rock_salt_group = "-y,x,z x,-y,-z z,x,y -x,-y,-z"
pub const spinel_group = "-y,x+1/4,z+1/4 x,-y+1/4,-z+1/4 z,x,y -x,-y,-z"

pub const quartz_group = "-y,x-y,z+2/3 y,x,-z"

// Silicon's special site has a z of 2/3.
pub fn quartz(silicon_z: Str) -> Text { "Si1 0.470 0 {silicon_z}\nO1 0.4135 0.2669 0.7857" }

// Against P-1, the two oxygens share a site, and each is near its own image.
pub const split_oxygen = "O1 0.005 0 0 0.5\nNa1 0.5 0.5 0.5 0\nO2 0.995 0 0 0.25"

pub const spinel = "Mg1 0.125 0.125 0.125\nAl1 0.5 0.5 0.5\nO1 0.2624(1) 0.2624(1) 0.2624(1)"

// The same structure, as it's given in the origin at -1/8,-1/8,-1/8.
pub const spinel_in_origin_1 = "Mg1 0 0 0\nAl1 0.625 0.625 0.625\nO1 0.3874 0.3874 0.3874"

// The last can be read, but a group that has an inversion can't take it.
pub const bad_origins: List<Text> = [
  "1/4,0", "x,0,0", "0.25,0,0", "1/0,0,0", "0,1/1001,0", "1001,0,0", "", "1/5,0,0",
]

pub const bad_atom_texts: List<Text> = [
  "Na1 0 0",
  "Na1 0 0 x",
  "Na1 0 0 0 1.2",
  "Na1 0 0 100.1",
  "=Na 0 0 0",
  "# only a comment",
  "",
  mixed_site.trim_suffix(" ?"),
  mixed_site.replace("  _atom_site_fract_z\n", ""),
  mixed_site + "\nloop_",
]
