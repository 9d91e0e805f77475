// The notation of structure files and the International Tables, as in `-x,y+1/2,-z`.
import ./matrix { Matrix, Vector }
import ./operation { Operation, PostedRotation, Translation }

const letters = ["x", "y", "z"]

// Writes `factors · (x, y, z) + offset / denominator`.
pub fn format(factors: Matrix, offset: Vector, denominator: Int) -> Text {
  [0, 1, 2].map(axis => format_coordinate(factors[axis], offset[axis], denominator)).join(",")
}

pub fn format_operation(op: Operation) -> Text { format(op.rotation, op.translation, 12) }

pub fn format_translation(v: Translation) -> Text { format([matrix.zero; 3], v, 12) }

fn format_coordinate(factors: Vector, offset: Int, denominator: Int) -> Text {
  var terms = List<Text>()
  for axis, factor in factors {
    match factor {
      0 => {}
      1 => terms.push(letters[axis])
      -1 => terms.push("-{letters[axis]}")
      else => terms.push("{factor}{letters[axis]}")
    }
  }

  if offset != 0 or terms.is_empty() { terms.push(format_fraction(offset, denominator)) }
  terms.join("+").replace("+-", "-")
}

fn format_fraction(numerator: Int, denominator: Int) -> Text {
  common = numerator.gcd(denominator)
  if common == denominator { return "{numerator / common}" }
  "{numerator / common}/{denominator / common}"
}

// Reads an operation, and reduces its translation. Returns none unless it has a rotation of finite
// order and a translation in twelfths.
pub fn parse_operation(text: Str) -> Operation? {
  (factors, twelfths) = try parse(text)
  rotation = try PostedRotation.of(factors)
  Operation { rotation, translation: operation.reduce(twelfths) }
}

// Reads a vector such as `1/2,1/2,0`, and reduces it.
pub fn parse_translation(text: Str) -> Translation? {
  (factors, twelfths) = try parse(text)
  if factors == [matrix.zero; 3] { operation.reduce(twelfths) } else { none }
}

// Structure files may put quotes around a triplet, and spaces in it.
fn parse(text: Str) -> (Matrix, Vector)? {
  bare = text.trim().trim_chars("'").lower_ascii()
  [x, y, z] = bare.split(',').list() else return none
  (first, second, third) =
    (try parse_coordinate(x), try parse_coordinate(y), try parse_coordinate(z))
  ([first.0, second.0, third.0], [first.1, second.1, third.1])
}

// Returns the factors of x, y and z, and the constant in twelfths.
fn parse_coordinate(text: Str) -> (Vector, Int)? {
  var factors = matrix.zero, twelfths = 0
  signed = text.trim().replace("-", "+-")
  for term in signed.trim_prefix("+").split('+') {
    sign = if term.starts_with("-") { -1 } else { 1 }
    size = term.trim_prefix("-").trim()
    if letters.find_where(letter => size.ends_with(letter)) is some(axis) {
      digits = size.trim_suffix(letters[axis])
      factors[axis] += sign * if digits.is_empty() { 1 } else { try parse_number(digits) }
    } else {
      twelfths += sign * try parse_twelfths(size)
    }
  }

  (factors, twelfths)
}

fn parse_twelfths(fraction: Str) -> Int? {
  (above, below) = fraction.cut('/')
  (numerator, denominator) = (try parse_number(above), try parse_number(below else "1"))
  if denominator == 0 or 12 * numerator % denominator != 0 { return none }
  12 * numerator / denominator
}

fn parse_number(digits: Str) -> Int? { Int(try u32.of(try digits.to_u64())) }
