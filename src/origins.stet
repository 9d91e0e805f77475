// Reads an origin, and gives a set as it's seen from there.
import error
import ./exact { Motion }
import ./group { Group }
import ./lattice
import ./matrix { Vector }
import ./numerals
import ./operation { GeneratorSet, Operation }
import ./rejection { Factor, Word }

part proofs/origins

// The point `numerators / denominator`, in cells. It needn't be in twelfths.
pub data Origin { numerators: Vector, denominator: Int } where denominator > 0

data Fraction { above: Int, below: Int } where below > 0

const max_number = 1_000

// Reads a point such as `1/4, 0, -1/3`. Fails with 400 `bad_origin` for any other text.
pub fn parse(text: Str) -> Origin {
  [x, y, z] = text.split(',').list() else fail bad_origin(
    "An origin is three coordinates with commas between them, such as -1/8,-1/8,-1/8."
  )
  point_of(parse_coordinate(x, "x"), parse_coordinate(y, "y"), parse_coordinate(z, "z"))
}

fn point_of(x: Fraction, y: Fraction, z: Fraction) -> Origin {
  claim result.numerators[0] * x.below == x.above * result.denominator
  claim result.numerators[1] * y.below == y.above * result.denominator
  claim result.numerators[2] * z.below == z.above * result.denominator

  Origin {
    numerators: [
      x.above * y.below * z.below,
      y.above * x.below * z.below,
      z.above * x.below * y.below,
    ],
    denominator: x.below * y.below * z.below,
  }
}

fn parse_coordinate(text: Str, axis: Literal) -> Fraction {
  (sign, unsigned) = numerals.cut_sign(text.trim())
  (above, below) = numerals.cut_fraction(unsigned)
  (numerator, denominator) = (parse_up_to_limit(above, axis), parse_up_to_limit(below, axis))
  if denominator == 0 {
    fail bad_origin("The origin's {axis} has a denominator of 0.")
  }

  Fraction { above: sign * numerator, below: denominator }
}

fn parse_up_to_limit(digits: Str, axis: Literal) -> Int {
  if not numerals.is_whole_number(digits) {
    fail bad_origin("The origin's {axis} isn't a whole number or a fraction, such as 0 or -1/8.")
  }

  if digits.to_int() is some(number) and number <= max_number { return number }
  fail bad_origin("The origin's {axis} has a number that's larger than {max_number}.")
}

// Returns the set in coordinates where a point at x is at x - `origin`. Fails with 400 `bad_origin`
// unless its translations are still in twelfths.
pub fn seen_from(set: GeneratorSet, origin: Origin) -> GeneratorSet {
  claim if succeeds { is_copy(result, set, origin.point()) }
  claim succeeds == every op in set.generators { has_view(exact.motion(op), origin.point()) }

  var generators = List<Operation>()
  for at, generator in set.generators {
    generators.push(
      moved(generator, origin) else fail bad_origin(
        "From that origin, generator {at + 1} has a translation that isn't in twelfths."
      )
    )
  }

  GeneratorSet { generators, centering: set.centering }
}

// For the origin p, the translation t becomes t + Rp - p.
fn moved(op: Operation, origin: Origin) -> Operation? {
  claim if result is some(seen) { is_moved(seen, op, origin.point()) }
  claim (result is not none) == has_view(exact.motion(op), origin.point())

  Origin { numerators, denominator } = origin
  [x, y, z] = matrix.scale(matrix.subtract(matrix.apply(op.rotation, numerators), numerators), 12)
  spec (motion, p) = (exact.motion(op), origin.point())
  prove drift(motion.rotation, p) == exact.vector([x, y, z]) by {
    exact.apply_to_multiple(motion.rotation, exact.vector(numerators), 12)
  }

  spec view = Motion { ..motion, shift: motion.shift.plus(step(motion.rotation, p)) }
  proof view_adds_step(view, motion, p)
  prove every seen: Motion {
    if is_view(seen, motion, p) { is_view(view, motion, p) }
  } by {
    view_adds_step(seen, motion, p)
  }

  if x % denominator != 0 or y % denominator != 0 or z % denominator != 0 { return none }
  twelfths: Vector = [x / denominator, y / denominator, z / denominator]
  Operation { ..op, translation: operation.reduce(matrix.add(op.translation, twelfths)) }
}

fn bad_origin(take why: error.Sentence) -> error.Error {
  error.bad_request(why, code: "bad_origin")
}

// Proves that a closed set's copy is the same group. Nothing calls this.
pub fn copy_is_same_group(set: GeneratorSet, origin: Origin) -> ProofOnly<Bool> fails nothing {
  claim result

  original = group.close(set) catch _ { return proof_only(true) }
  copied = seen_from(set, origin) catch _ { return proof_only(true) }
  spec p = origin.point()
  proof has_generators(original, set, copied, p)
  found = group.close(copied) catch rejected {
    proof has_word(original, copied, rejected.product, p)
    proof translation_is_own_view(rejection.value(rejected.product, copied).shift, p)
    return proof_only(rejected.reason is not :stray_translation(_))
  }

  proof {
    has_operations(original, found, copied, p)

    // The original is the copy's copy from the opposite origin, so the same goes the other way.
    copy_goes_back(copied, set, p)
    has_generators(found, copied, set, p.opposite())
    has_operations(found, original, set, p.opposite())
  }

  proof_only(
    found.order() == original.order()
      and found.centering == original.centering
      and (every op in found.operations { shows(original, exact.motion(op), p) })
      and every op in original.operations { shows(found, exact.motion(op), p.opposite()) }
  )
}

// The rest is what the claims above say.

// The point `twelfths / parts`, in twelfths of a cell.
spec data Point { twelfths: exact.Vector, parts: Int }

spec fn Origin.point(self) -> Point {
  Point { twelfths: exact.vector(@numerators).times(12), parts: @denominator }
}

spec fn Point.opposite(self) -> Point { Point { ..self, twelfths: exact.zero().minus(@twelfths) } }

// Whether `seen` takes x - p to y - p, wherever `motion` takes x to y.
spec fn is_view(seen: Motion, motion: Motion, p: Point) -> Bool {
  opaque
  (there, back) = (exact.translation(p.twelfths), exact.translation(exact.zero().minus(p.twelfths)))
  in_parts(seen, p.parts) == back.times(in_parts(motion, p.parts)).times(there)
}

spec fn in_parts(motion: Motion, parts: Int) -> Motion {
  Motion { rotation: motion.rotation, shift: motion.shift.times(parts) }
}

// Whether it can be written in twelfths from there.
spec fn has_view(motion: Motion, p: Point) -> Bool {
  any seen: Motion { is_view(seen, motion, p) }
}

// Whether `seen` is `op` as it's seen from p, apart from whole cells.
spec fn is_moved(seen: Operation, op: Operation, p: Point) -> Bool {
  any view: Motion {
    is_view(view, exact.motion(op), p)
      and view.rotation == exact.matrix(seen.rotation)
      and is_whole_cells(view.shift.minus(exact.vector(seen.translation)))
  }
}

spec fn is_whole_cells(v: exact.Vector) -> Bool {
  v.x % 12 == 0 and v.y % 12 == 0 and v.z % 12 == 0
}

spec fn is_copy(copied: GeneratorSet, set: GeneratorSet, p: Point) -> Bool {
  copied.centering == set.centering
    and copied.generators.size == set.generators.size
    and every at, op in set.generators { is_moved(copied.generators[at], op, p) }
}

// Whether `seen` is one of the group's motions, as it's seen from p.
spec fn shows(closed: Group, seen: Motion, p: Point) -> Bool {
  closed.contains(source_of(seen, p)) and is_view(seen, source_of(seen, p), p)
}
