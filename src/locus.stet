// Points, lines and planes in a crystal, and the parts of one that an operation leaves in place.
import ./exact { Motion }
import ./group { Centering }
import ./lattice { Lattice }
import ./matrix { Matrix, Vector }
import ./operation { Operation }
import ./triplet

part proofs/locus

// Coordinates are counted in 576ths of a cell, which is exact. A site's operations fix the mean of
// their translations, which are in twelfths, and the number of them divides 48.
pub const grid = 12 * 48

// A group's centering on that grid.
pub type FineLattice = Lattice where it.cell == grid

pub fn fine_lattice(centering: Centering) -> FineLattice {
  claim is_fine_form(result, centering)

  [a, b, c] = centering.basis
  Lattice { cell: grid, basis: [on_grid(a), on_grid(b), on_grid(c)] }
}

fn on_grid(twelfths: Vector) -> Vector { matrix.scale(twelfths, grid / 12) }

pub spec fn is_fine_form(fine: FineLattice, centering: Centering) -> Bool {
  every at in 0..3 {
    exact.vector(fine.basis[at]) == exact.vector(centering.basis[at]).times(grid / 12)
  }
}

// The points `origin + x directions[0] + y directions[1] + z directions[2]`, for any x, y and z.
// A direction that isn't used is zero.
pub data Locus { origin: Vector, directions: Matrix }

pub const whole_space = Locus { origin: matrix.zero, directions: matrix.identity }

// Writes its coordinates, as in `x,2x,1/4`.
pub fn Locus.text(self) -> Text {
  triplet.format(matrix.transposed(@directions), @origin, grid)
}

pub fn Locus.dimension(self) -> Int { @directions.count(direction => direction != matrix.zero) }

// Whether `motion` takes each point of `from` to the same point of `to`, give or take a lattice
// vector.
pub spec fn takes(motion: Motion, from: Locus, to: Locus, fine: FineLattice) -> Bool {
  opaque
  fine.has(miss(motion, from, to)) and every at in 0..3 {
    motion.rotation.apply(exact.vector(from.directions[at])) == exact.vector(to.directions[at])
  }
}

spec fn miss(motion: Motion, from: Locus, to: Locus) -> exact.Vector {
  motion.rotation.apply(exact.vector(from.origin))
    .plus(motion.shift.times(grid / 12))
    .minus(exact.vector(to.origin))
}

// Returns where `op` takes each point. So it's the same Locus only if no point moves.
pub fn Locus.moved_by(self, op: Operation, fine: FineLattice) -> Locus {
  claim takes(exact.motion(op), self, result, fine), fine.is_reduced(result.origin)

  Locus {
    origin: fine.reduce(moved(@origin, op)),
    directions: matrix.product(@directions, matrix.transposed(op.rotation)),
  }
}

fn moved(point: Vector, op: Operation) -> Vector {
  matrix.add(matrix.apply(op.rotation, point), on_grid(op.translation))
}

// Returns the one way of writing these points, which is the same for their copies in other cells.
// Each direction is named after the first axis that it moves along.
pub fn Locus.normalized(self, fine: FineLattice) -> Locus {
  claim fine.is_reduced(result.origin)

  var directions = [matrix.zero; 3]
  for direction in lattice.normal_form(@directions) {
    directions[first_axis(direction)] = direction
  }

  steps = fine.basis[..] + directions[..]
  along = Lattice(grid, steps)

  proof lattice.larger_has_shorter_basis(along, fine)
  Locus { origin: along.reduce(@origin), directions }
}

fn first_axis(v: [Int]) -> Int {
  v.find_where(entry => entry != 0) else panic("it isn't zero")
}

// A step along a locus, in two halves. The last three entries are the step itself. The first three
// are how it changes the distance that an operation moves a point, in the lattice's coordinates.
type Step = [Int; 6]

fn step_of(along: Vector, image: Vector, fine: FineLattice) -> Step {
  [a, b, c] = fine.coordinates(matrix.subtract(image, along))
  [a, b, c, along[0], along[1], along[2]]
}

// Returns the parts of this locus whose points `op` moves by a lattice vector, if at all. A part
// may come more than once.
pub fn Locus.fixed_by(self, op: Operation, fine: FineLattice) -> List<Locus> {
  // In normal form the steps are a triangular system, which can be solved one axis at a time.
  steps = lattice.normal_form(@directions.map(d => step_of(d, matrix.apply(op.rotation, d), fine)))

  var points: List<Step> = [step_of(@origin, moved(@origin, op), fine)]
  for axis in 0..3 {
    if steps.first_where(step => first_axis(step) == axis) is some(step) {
      points = points.flat_map(point => solutions(point, step, axis))
    } else {
      points.retain(point => point[axis] % grid == 0)
    }
  }

  // The other steps don't change how far a point is moved, so they stay free.
  var directions = [matrix.zero; 3]
  for step in steps {
    if first_axis(step) >= 3 {
      directions[first_axis(step) - 3] = [step[3], step[4], step[5]]
    }
  }

  points.map(point => Locus { origin: [point[3], point[4], point[5]], directions })
}

// Returns each `start + count * step` on the grid whose entry at `axis` is a whole number of cells.
fn solutions(start: Step, step: Step, axis: Int) -> List<Step> {
  // Whole cells make no difference to either, so this is from 1 to `grid`.
  stride = (step[axis] - 1) % grid + 1
  var found = List<Step>()
  for cells in 0..stride {
    distance = cells * grid - start[axis].floor_mod(grid)
    if distance % stride != 0 { continue }
    var point = start
    for i in 0..6 {
      point[i] = (point[i] + distance / stride * step[i]).floor_mod(grid)
    }

    found.push(point)
  }

  found
}
