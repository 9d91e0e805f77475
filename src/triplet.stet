// The notation of structure files and the International Tables, as in `-x,y+1/2,-z`.
import ./matrix { Matrix, Vector }
import ./numerals
import ./operation { Operation, PostedRotation, Translation }

const letters = ["x", "y", "z"]

// Writes `factors · (x, y, z) + offset / denominator`.
pub fn format(factors: Matrix, offset: Vector, denominator: Int) -> Text {
  [0, 1, 2].map(axis => format_coordinate(factors[axis], offset[axis], denominator)).join(",")
}

pub fn format_operation(op: Operation) -> Text { format(op.rotation, op.translation, 12) }

pub fn format_translation(v: Translation) -> Text { format([matrix.zero; 3], v, 12) }

fn format_coordinate(factors: Vector, offset: Int, denominator: Int) -> Text {
  var terms = List<Text>()
  for axis, factor in factors {
    match factor {
      0 => {}
      1 => terms.push(letters[axis])
      -1 => terms.push("-{letters[axis]}")
      else => terms.push("{factor}{letters[axis]}")
    }
  }

  if offset != 0 or terms.is_empty() { terms.push(format_fraction(offset, denominator)) }
  terms.join("+").replace("+-", "-")
}

fn format_fraction(numerator: Int, denominator: Int) -> Text {
  common = numerator.gcd(denominator)
  if common == denominator { return "{numerator / common}" }
  "{numerator / common}/{denominator / common}"
}

// Reads an operation, which may follow a row number, and reduces its translation. Returns none
// unless it has a rotation of finite order and a translation in twelfths.
pub fn parse_operation(text: Str) -> Operation? {
  (factors, twelfths) = try parse(without_row_number(text.trim()))
  rotation = try PostedRotation.of(factors)
  Operation { rotation, translation: operation.reduce(twelfths) }
}

// Reads a vector such as `1/2,1/2,0`, and reduces it.
pub fn parse_translation(text: Str) -> Translation? {
  (factors, twelfths) = try parse(text)
  if factors == [matrix.zero; 3] { operation.reduce(twelfths) } else { none }
}

// The 1 of `1 - x,y,z` is dropped too, but that only moves the operation by a whole cell.
fn without_row_number(line: Str) -> Str {
  rest = numerals.after_digits(line)
  if rest.starts_with(" ") or rest.starts_with("\t") { rest } else { line }
}

fn unquoted(text: Str) -> Str {
  text.strip_prefix(`"`)?.strip_suffix(`"`) else text.trim_chars("'")
}

// Structure files may put quotes around a triplet, and spaces in it.
fn parse(text: Str) -> (Matrix, Vector)? {
  bare = unquoted(text.trim()).lower_ascii()
  [x, y, z] = bare.split(',').list() else return none
  (first, second, third) =
    (try parse_coordinate(x), try parse_coordinate(y), try parse_coordinate(z))
  ([first.0, second.0, third.0], [first.1, second.1, third.1])
}

// Returns the factors of x, y and z, and the constant in twelfths.
fn parse_coordinate(text: Str) -> (Vector, Int)? {
  var factors = matrix.zero, twelfths = 0
  signed = text.trim().replace("-", "+-")
  for term in signed.trim_prefix("+").split('+') {
    (sign, unsigned) = numerals.cut_sign(term)
    size = unsigned.trim()
    if letters.find_where(letter => size.ends_with(letter)) is some(axis) {
      digits = size.trim_suffix(letters[axis])
      factors[axis] += sign * if digits.is_empty() { 1 } else { try parse_u32(digits) }
    } else {
      twelfths += sign * try parse_twelfths(size)
    }
  }

  (factors, twelfths)
}

fn parse_twelfths(constant: Str) -> Int? {
  if constant.has('.') { parse_decimal(constant) } else { parse_fraction(constant) }
}

fn parse_decimal(decimal: Str) -> Int? {
  (whole, some(places)) = decimal.cut('.') else return none
  if decimal == "." { return none }
  cells = if whole.is_empty() { 0 } else { try parse_u32(whole) }
  12 * cells + try nearest_twelfth(places.bytes)
}

// The digits after a decimal point stand for digits_value(places) / digits_scale(places).
spec fn digits_value(places: [u8]) -> Int {
  first = places.first() else return 0
  digit_of(first) * digits_scale(places[1..]) + digits_value(places[1..])
}

spec fn digits_scale(places: [u8]) -> Int {
  claim result > 0

  if places.is_empty() { 1 } else { 10 * digits_scale(places[1..]) }
}

// Whether the decimal is at most 0.001 from this many twelfths.
spec fn is_near(places: [u8], twelfths: Int) -> Bool {
  gap = 12 * digits_value(places) - twelfths * digits_scale(places)
  -12 * digits_scale(places) <= 1_000 * gap <= 12 * digits_scale(places)
}

// Reads the digits after a decimal point. Returns none unless they're within 0.001 of a twelfth.
fn nearest_twelfth(places: [u8]) -> Int? {
  claim if result is some(twelfths) { is_near(places, twelfths) }
  claim if places.all(place => place.is_digit()) {
    every twelfths in 0..=12 {
      if is_near(places, twelfths) { result == twelfths }
    }
  }

  // In 12,000ths, a twelfth is 1,000 and 0.001 is 12. These are the decimal in that unit, rounded
  // down and up, which long multiplication gives exactly however many digits there are.
  var low = 0, high = 0
  for at, place in reverse places {
    invariant low * digits_scale(places[at..])
      <= 12_000 * digits_value(places[at..])
      < (low + 1) * digits_scale(places[at..])
    invariant (high - 1) * digits_scale(places[at..])
      < 12_000 * digits_value(places[at..])
      <= high * digits_scale(places[at..])

    scaled = 12_000 * try place.to_digit(10)
    low = (scaled + low) / 10
    high = (scaled + high).ceil_div(10)
  }

  twelfths = (low + 500) / 1_000
  if 1_000 * twelfths - 12 <= low and high <= 1_000 * twelfths + 12 { twelfths } else { none }
}

fn parse_fraction(fraction: Str) -> Int? {
  (above, below) = numerals.cut_fraction(fraction)
  (numerator, denominator) = (try parse_u32(above), try parse_u32(below))
  if denominator == 0 or 12 * numerator % denominator != 0 { return none }
  12 * numerator / denominator
}

fn parse_u32(digits: Str) -> Int? { Int(try u32.of(try digits.to_u64())) }
