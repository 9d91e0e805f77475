// Reads an origin, and gives a set as it's seen from there.
import error
import ./matrix { Vector }
import ./operation { GeneratorSet, Operation }

// The point `numerators / denominator`, in cells. It needn't be in twelfths.
pub data Origin { numerators: Vector, denominator: Int } where denominator > 0

data Fraction { above: Int, below: Int } where below > 0

const max_number = 1_000

// Reads a point such as `1/4, 0, -1/3`. Fails with 400 `bad_origin` for any other text.
pub fn parse(text: Str) -> Origin {
  [x, y, z] = text.split(',').list() else fail refusal(
    "An origin is three coordinates with commas between them, such as -1/8,-1/8,-1/8."
  )
  point_of(parse_coordinate(x, "x"), parse_coordinate(y, "y"), parse_coordinate(z, "z"))
}

fn point_of(x: Fraction, y: Fraction, z: Fraction) -> Origin {
  Origin {
    numerators: [
      x.above * y.below * z.below,
      y.above * x.below * z.below,
      z.above * x.below * y.below,
    ],
    denominator: x.below * y.below * z.below,
  }
}

fn parse_coordinate(text: Str, axis: Literal) -> Fraction {
  signed = text.trim()
  sign = if signed.starts_with("-") { -1 } else { 1 }
  (above, below) = (signed.strip_prefix("-") else signed.trim_prefix("+")).cut('/')
  (numerator, denominator) = (parse_number(above, axis), parse_number(below else "1", axis))
  if denominator == 0 { fail refusal("The origin's {axis} has a denominator of 0.") }
  Fraction { above: sign * numerator, below: denominator }
}

fn parse_number(digits: Str, axis: Literal) -> Int {
  if digits.is_empty() or not digits.bytes.all(byte => byte.is_digit()) {
    fail refusal("The origin's {axis} isn't a whole number or a fraction, such as 0 or -1/8.")
  }

  if digits.to_int() is some(number) and number <= max_number { return number }
  fail refusal("The origin's {axis} has a number that's larger than {max_number}.")
}

// Returns the set in coordinates where a point at x is at x - `origin`. Fails with 400 `bad_origin`
// unless its translations are still in twelfths.
pub fn seen_from(set: GeneratorSet, origin: Origin) -> GeneratorSet {
  var generators = List<Operation>()
  for at, generator in set.generators {
    generators.push(
      moved(generator, origin) else fail refusal(
        "From that origin, generator {at + 1} has a translation that isn't in twelfths."
      )
    )
  }

  GeneratorSet { generators, centering: set.centering }
}

// For the origin p, the translation t becomes t + Rp - p.
fn moved(op: Operation, origin: Origin) -> Operation? {
  Origin { numerators, denominator } = origin
  [x, y, z] = matrix.scale(matrix.subtract(matrix.apply(op.rotation, numerators), numerators), 12)
  if x % denominator != 0 or y % denominator != 0 or z % denominator != 0 { return none }
  twelfths: Vector = [x / denominator, y / denominator, z / denominator]
  Operation { ..op, translation: operation.reduce(matrix.add(op.translation, twelfths)) }
}

fn refusal(take why: error.Sentence) -> error.Error { error.bad_request(why, code: "bad_origin") }
