import ./samples { GroupNumber }

test "an operation is read as structure files write it" {
  expect parse_operation(each("-y,x-y,z+1/3", " '-Y, +x - y, 1/3 + z' ", "-y+1,-y+x,z-4/6"))
    == Operation { rotation: [[0, -1, 0], [1, -1, 0], [0, 0, 1]], translation: [0, 0, 4] }
}

test "what isn't an operation in twelfths isn't read" {
  expect parse_operation(
    each(
      "",
      "x,y",
      "x,y,z,x",
      "x,y,",
      "x,y,z+",
      "x,y,--z",
      "x,y,w",
      "x,y,z+1/8",
      "x,y,z+1/0",
      "x,y,z+0.55",
      "x,y,z+1 2",
      "x+y,y,z",
      "x,y,0",
      "x+101y,-y,z",
      "x,y,z+99999999999999999999",
    )
  ) is none
}

expect parse_translation("2/3, 1/3, -2/3") == [8, 4, 4]
expect parse_translation("1., -2.5, 0.333+0.333") == [0, 6, 8]
expect parse_translation("x,y,z") is none
expect format([[1, 0, 0], [-2, 0, 0], [0, 0, 0]], [0, 144, 72], 576) == "x,-2x+1/4,1/8"
expect format_translation([6, 0, 10]) == "1/2,0,5/6"

test "what's written reads back" (factors: [[i8; 3]; 3], translation: Translation) {
  var rows = matrix.identity
  for at in 0..9 { rows[at / 3][at % 3] = factors[at / 3][at % 3] }
  expect parse(format(rows, translation, 12)) == (rows, translation)
}

test "no text causes a panic" (text: Text) { _ = parse_operation("x,y,{text}") }

type Quotes = no_quotes | single | double
type Places = Int where 3 <= it <= 15
type Cells = Int where -2 <= it <= 2

// How a structure file writes a triplet. Its constants are fractions unless it has `places`.
data Style {
  quotes: Quotes,
  places: Places?,
  cells: Cells,
  has_constant_first: Bool,
  has_spaces: Bool,
  has_capitals: Bool,
}

fn Style.write(self, factors: Matrix, twelfths: Vector) -> Text {
  gap = if @has_spaces { " " } else { "" }
  var coordinates = List<Text>()
  for axis, terms in format(factors, matrix.zero, 12).split(',').list() {
    total = twelfths[axis] + 12 * @cells
    constant: Text = if @places is some(n) {
      (F64(total) / 12.0).to_fixed(n)
    } else {
      format_fraction(total, 12)
    }

    sum: Text = if @has_constant_first { "{constant}+{terms}" } else { "{terms}+{constant}" }
    coordinates.push(sum.replace("+-", "-").replace("+", "{gap}+{gap}").replace("-", "{gap}-{gap}"))
  }

  bare = coordinates.join(",{gap}")
  cased = if @has_capitals { bare.upper_ascii() } else { bare }
  match @quotes {
    :no_quotes => cased
    :single => "'{cased}'"
    :double => "\"{cased}\""
  }
}

test "a generator means the same in every style" (
  number: GroupNumber,
  translation: Translation,
  style: Style,
  row: u64,
) {
  start: Text = each("", " ", "{row} ", "  {row}\t", "0{row}{row} \t ")
  for op in samples.known_group(number).set.generators {
    expect parse_operation("{start}{style.write(op.rotation, translation)} ")
      == Operation { rotation: op.rotation, translation }
  }
}

test "a centering vector means the same in every style" (vector: Translation, style: Style) {
  expect parse_translation(style.write([matrix.zero; 3], vector)) == vector
}

test "a whole number before a sign reads the same as a constant or as a row number" (n: u32) {
  rest = each("-x,y,z", "- x,y,z", "+x,-y,z", "+ 1/2 - x,y,z", "-1/3+x,y,z'")
  gap = each(" ", "\t", " \u{c}")
  expect parse_operation("{n}{gap}{rest}") is some(op) and op == parse_operation("{n}{rest}")
}

test "each decimal of five places is the twelfth that's within 0.001 of it, or is refused" {
  for digits in 0..100_000 {
    var expected: Translation? = none
    for twelfths in 0..=12 {
      if (12 * digits - 100_000 * twelfths).abs() <= 12 * 100 { expected = [twelfths % 12, 0, 0] }
    }

    expect parse_translation("0.{digits.zero_pad(5)},0,0") == expected
  }
}

// 1/3 - 0.001 is 0.332333…, and 1/6 + 0.001 is 0.167666…
test "a decimal's last digit counts, however far along it is" {
  n = each(1, 20, 5_000)
  for (near, far, twelfths) in [
    (".501{"0".repeat(n)}", ".501{"0".repeat(n)}1", 6),
    (".499{"0".repeat(n)}1", ".498{"9".repeat(n)}", 6),
    (".332{"3".repeat(n)}4", ".332{"3".repeat(n)}", 4),
    (".167{"6".repeat(n)}", ".167{"6".repeat(n)}7", 2),
  ] {
    expect parse_translation("{near},0,0") == [twelfths, 0, 0]
    expect parse_translation("{far},0,0") is none
  }
}

test "a row number, a quote or a point is refused where it doesn't belong" {
  expect parse_operation(
    each(
      "1",
      "1 2 x,y,z",
      "1'x,y,z'",
      "'1 x,y,z'",
      "1. x,y,z",
      "-1 x,y,z",
      "x,1 y,z",
      `"`,
      `"x,y,z`,
      `x,y,z"`,
      `"x,y,z'`,
      `""x,y,z""`,
      `"x","y","z"`,
      "1.x,y,z",
      "x,y,z+.",
      "x,y,z+0.5.0",
      "x,y,z+0. 5",
      "x,y,z+0.5e0",
      "x,y,z+1/2.0",
      "x,y,z+0.1+0.4",
    )
  ) is none
}
