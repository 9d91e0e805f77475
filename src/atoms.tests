import ./sample_texts { mixed_site }

// Writes each atom as its label, element, coordinates and occupancy.
fn summary(text: Str) -> List<Text> {
  parse(text).atoms.map(atom => {
    numbers = atom.coordinates.map(n => n.text()) + [atom.occupancy.text()]
    "{atom.label} {atom.element} {numbers.map(n => n.without_trailing_zeros()).join(" ")}"
  })
}

fn refusal_of(text: Str) -> Text {
  _ = parse(text) catch failure {
    expect failure.status == 400 and failure.client_code() == "bad_atoms"
    return failure.public_message()
  }

  panic("{text} was accepted")
}

test "each line has an atom, apart from blank lines and comments" {
  expect summary(
    "# spinel\r\n\r\n  Mg1\t0.125 .5 1.\r\n \t\n  # more\nOW1 0.2624(1) -100 +100 0.50(12)"
  ) == ["Mg1 Mg 0.125 0.5 1 1", "OW1 OW 0.2624 -100 100 0.5"]
}

test "an occupancy is 1 if it's absent or unknown" {
  expect summary("c 0 0 0 {each("", ".", "?", "1", "1.0000000009")}") == ["c c 0 0 0 1"]
  expect summary("c 0 0 0 {each("0", "-0", "0.0000000009")}") == ["c c 0 0 0 0"]
}

test "places after the ninth are dropped, and not rounded" {
  expect summary("A 0.1234567899 -0.1234567899(3) 100.0000000009")
    == ["A A 0.123456789 -0.123456789 100 1"]
  expect summary("A {"0".repeat(500)}1 0.{"9".repeat(500)} 0({"9".repeat(500)})")
    == ["A A 1 0.999999999 0 1"]
}

test "a number reads back, whatever follows its ninth place" (number: Coordinate, more: u32) {
  expect parse("A {number}{more}({more}) 0 0").atoms[0].coordinates[0] == number
}

test "a label has up to 20 characters, however many bytes they take" {
  label = "C{"é".repeat(19)}"
  expect summary("{label} 0 0 0") == ["{label} C 0 0 0 1"]
}

test "what isn't a decimal in its range is refused" {
  number = each([
    "x", "-", "+", "-.", "1e-1", "0.5e0", "0.5000000000e1", "1/2", "0,5", "--1", "-+1", "+-1",
    "1.2.3", "(1)", "0.5()", "0.5(1", "0.5(a)", "0.5(1)2", "0.5(1)(2)", "0.5(-1)", "0_0", "٣",
    "nan", "inf", "100.000000001", "-100.1", "99999999999999999999999",
  ])

  expect refusal_of("A 0 {number} 0").contains("coordinate on line 1")
  expect refusal_of("A 0 0 0 {number}").contains("occupancy on line 1")
}

test "a refusal names the line, counting blank lines and comments" {
  line = each([
    "Cl1 0.5 0.5",
    "Cl1 0 0 0 1 1",
    "Cl1 0 0 0 # salt",
    "Cl1 0 0 ?",
    "Cl1 . 0 0",
    "Cl1 0 0 0 1.2",
    "Cl1 0 0 0 -0.1",
    "=Cl 0 0 0",
    "1Cl 0 0 0",
    "é 0 0 0",
    "'Cl' 0 0 0",
    "C12345678901234567890 0 0 0",
  ])

  expect refusal_of("# salt\n\nNa1 0 0 0\n{line}\nK1 0 0 0").contains("line 4 ")
}

test "a byte order mark before the first line is dropped" {
  expect summary("\u{feff}A 0 0 0") == ["A A 0 0 0 1"]
}

test "a text without atoms is refused" {
  expect refusal_of(each("", " \n", "# nothing")) == "There are no atoms in that text."
}

test "a loop's columns come in any order and case, and its values may be quoted and may wrap" {
  expect summary(mixed_site.replace("\n", each("\n", "\r\n", "\n\n# note\n")))
    == ["M1 Na 0 0 0 0.65", "M2 K 0.5 0.5 0 0.35", "Cl1 Cl 0.5 0.5 0.5 1"]
}

const header = "LOOP_ _atom_site_label _atom_site_fract_x _atom_site_fract_y _atom_site_fract_z"

test "a loop needs only labels and coordinates, and a line may have several atoms" {
  expect summary("{header} A 0 0 0 B '0.5' 0 0 # C 0 0 0") == ["A A 0 0 0 1", "B B 0.5 0 0 1"]
}

test "a quote closes only before white space, and what's in quotes is a value" {
  (typed, label) = each([
    ("O1'", "O1'"),
    ("'O1''", "O1'"),
    (`"O1'"`, "O1'"),
    (`'O" 1'`, `O" 1`),
    ("'O'1 #'", "O'1 #"),
    ("O#1", "O#1"),
    ("'loop_'", "loop_"),
  ])

  other = each("'_name'", "''", "'#'", "';'")
  expect parse("{header} _other _other\n{typed} 0 0 0\n{other}\t{other}").atoms
      .map(atom => atom.label)
    == [label]
}

test "the element comes from the label if the type symbol begins with no letter" {
  (symbol, element) = each([
    ("fe3+", "fe"),
    ("?", "OW"),
    (".", "OW"),
    ("''", "OW"),
    ("2H", "OW"),
    ("O1234567890123456789", "O"),
  ])

  expect parse("{header} _atom_site_type_symbol\nOW1 0 0 0 {symbol}").atoms[0].element == element
}

test "a loop that's at fault is refused, with the line if there is one" {
  (text, reason) = each([
    (mixed_site.trim_suffix(" ?"), "atom on line 13 "),
    (mixed_site.replace("_atom_site_fract_z", ""), "no column _atom_site_fract_z"),
    (mixed_site.replace("_description", "_LABEL"), "again on line 9."),
    (mixed_site + "\nloop_", "begins on line 14."),
    (mixed_site + "\n_a K 1 0 0 0 ?", "begins on line 14."),
    (mixed_site.replace("loop_", "loop_ loop_"), "begins on line 2."),
    (mixed_site.replace(`rest"`, "rest"), "quote on line 12 "),
    (mixed_site.replace(`  "the rest"`, ";the\nrest\n;"), "field on line 12 "),
    (mixed_site.replace("0.35 0.", "0.35\n?"), "coordinate on line 12 "),
    (mixed_site.replace("'M2'", "''"), "label on line 11 "),
    (mixed_site.replace("K+", "K12345678901234567890"), "symbol on line 11 "),
    ("data_salt\n" + mixed_site, "atom on line 1 "),
    ("Na1 0 0 0\n" + mixed_site, "atom on line 3 "),
    (Text("loop_"), "no column _atom_site_label"),
    (Text(header), "no atoms"),
  ])

  expect refusal_of(text).contains(reason)
}

fn is_read_or_refused(text: Str) -> Bool {
  not (parse(text) catch failure { return failure.client_code() == "bad_atoms" }).atoms.is_empty()
}

test "any text is read or refused" (text: Text) {
  expect is_read_or_refused(text) and is_read_or_refused("{header}\n{text}")
}

test "each kind of white space is read or refused in a loop" {
  blank = Char(u8(each(0..=32)))
  for text in ["{blank}A{blank}0 0 0{blank}", "'A'{blank}0 0 0 {blank} ", "A 0 0 0 '{blank}"] {
    expect is_read_or_refused("{header}\n{text}")
  }
}

table Ending | text: Str {
  cr         | "\r"
  lf         | "\n"
  cr_lf      | "\r\n"
}

// An @ stands for a label. A loop may have any of these, and a plain list only some.
table Line         | text: Str       | needs_loop: Bool {
  atom             | "@ 0 0 0"       | false
  empty            | ""              | false
  blank            | " \t"           | false
  comment          | "# it's 0 0 0"  | false
  atom_and_comment | "@ 0 0 0 # a b" | true
  quoted           | "'@' 0 0 '0'"   | true
}

test "whatever ends each line, every atom is read, and a faulty line is refused by its number" (
  lines: List<(Line, Ending)>,
  is_in_loop: Bool,
  other_ending: Ending,
) {
  var text = "{if is_in_loop { header } else { "# a list" }}{other_ending.text}"
  var labels = List<Text>(), line_count = 1
  for at, (line, ending) in lines {
    if line.needs_loop and not is_in_loop { continue }

    // An LF straight after a CR wouldn't end another line.
    if text.ends_with("\r") and line is :empty and ending is :lf { text.add(" ") }
    text.add(line.text.replace("@", "A{at}") + ending.text)
    if line.text.has('@') { labels.push("A{at}") }
    line_count += 1
  }

  expect parse(text + "Last 0 0 0").atoms.map(atom => atom.label) == labels + ["Last"]

  // The quote in C' can't close one on the line before.
  for faulty in ["B 0 x 0", ";B 0 0 0", "B 0 0 '0"] {
    expect refusal_of("{text}{faulty}{other_ending.text}C' 0 0 0")
      .contains("line {line_count + 1} ")
  }
}
