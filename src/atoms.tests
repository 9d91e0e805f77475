import error

// Writes each atom as its label, element, coordinates and occupancy.
fn summary(text: Str) -> List<Text> {
  parse(text).map(atom => {
    numbers = atom.coordinates.map(n => n.text()) + [atom.occupancy.text()]
    "{atom.label} {atom.element} {numbers.map(n => n.without_trailing_zeros()).join(" ")}"
  })
}

fn refusal_of(text: Str) -> Text {
  _ = parse(text) catch failure {
    expect failure.status == 400 and failure.client_code() == "bad_atoms"
    return failure.public_message()
  }

  panic("{text} was accepted")
}

test "each line has an atom, apart from blank lines and comments" {
  expect summary(
    "# spinel\r\n\r\n  Mg1\t0.125 .5 1.\r\n \t\n  # more\nOW1 0.2624(1) -100 +100 0.50(12)"
  ) == ["Mg1 Mg 0.125 0.5 1 1", "OW1 OW 0.2624 -100 100 0.5"]
}

test "an occupancy is 1 if it's absent or unknown" {
  expect summary("c 0 0 0 {each("", ".", "?", "1", "1.0000000009")}") == ["c c 0 0 0 1"]
  expect summary("c 0 0 0 {each("0", "-0", "0.0000000009")}") == ["c c 0 0 0 0"]
}

test "places after the ninth are dropped, and not rounded" {
  expect summary("A 0.1234567899 -0.1234567899(3) 100.0000000009")
    == ["A A 0.123456789 -0.123456789 100 1"]
  expect summary("A {"0".repeat(500)}1 0.{"9".repeat(500)} 0({"9".repeat(500)})")
    == ["A A 1 0.999999999 0 1"]
}

test "a number reads back, whatever follows its ninth place" (number: Coordinate, more: u32) {
  expect parse("A {number}{more}({more}) 0 0")[0].coordinates[0] == number
}

test "a label has up to 20 characters, however many bytes they take" {
  label = "C{"é".repeat(19)}"
  expect summary("{label} 0 0 0") == ["{label} C 0 0 0 1"]
}

test "what isn't a decimal in its range is refused" {
  number = each([
    "x", "-", "+", "-.", "1e-1", "0.5e0", "0.5000000000e1", "1/2", "0,5", "--1", "-+1", "+-1",
    "1.2.3", "(1)", "0.5()", "0.5(1", "0.5(a)", "0.5(1)2", "0.5(1)(2)", "0.5(-1)", "0_0", "٣",
    "nan", "inf", "100.000000001", "-100.1", "99999999999999999999999",
  ])

  expect refusal_of("A 0 {number} 0").contains("coordinate on line 1")
  expect refusal_of("A 0 0 0 {number}").contains("occupancy on line 1")
}

test "a refusal names the line, counting blank lines and comments" {
  line = each([
    "Cl1 0.5 0.5",
    "Cl1 0 0 0 1 1",
    "Cl1 0 0 0 # salt",
    "Cl1 0 0 ?",
    "Cl1 . 0 0",
    "Cl1 0 0 0 1.2",
    "Cl1 0 0 0 -0.1",
    "=Cl 0 0 0",
    "1Cl 0 0 0",
    "é 0 0 0",
    "'Cl' 0 0 0",
    "C12345678901234567890 0 0 0",
  ])

  expect refusal_of("# salt\n\nNa1 0 0 0\n{line}\nK1 0 0 0").contains("line 4 ")
}

test "a text without atoms is refused" {
  expect refusal_of(each("", " \n", "# nothing")) == "There are no atoms in that text."
}

test "any text is read or refused" (text: Text) {
  _ = parse(text) catch failure {
    expect failure.client_code() == "bad_atoms"
    return
  }
}
