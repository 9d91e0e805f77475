// Reads the atoms of a structure file.
import error
import ./numerals

part cif_loop

// A number that has lost its places after the ninth.
pub type Number = Decimal(9)

pub type Coordinate = Number where -100 <= it <= 100
pub type Occupancy = Number where 0 <= it <= 1

pub data Atom { label: Text, element: Text, coordinates: [Coordinate; 3], occupancy: Occupancy }

// `dummies` has the labels of a loop's rows that aren't real atoms.
pub data Listing { atoms: List<Atom> = [], dummies: List<Text> = [] }

const max_label_size = 20
const letters = ascii_set_where(c => c is 'a'..='z' | 'A'..='Z')

// A line or a value, with the number of its line, from 1.
data Piece { text: Str, line: Int }

// Reads an atom on each line, or one CIF atom loop. Fails with 400 `bad_atoms` for any other text,
// or if it has no real atoms.
pub fn parse(text: Str) -> Listing {
  // `Str.lines` doesn't end a line at CR alone, as CIF does.
  unified = text.replace("\r\n", "\n").replace("\r", "\n")
  lines = lines_with_data(unified)
  listing = if is_loop(lines) {
    atoms_in_loop(lines)
  } else {
    Listing { atoms: lines.map(atom_on_line) }
  }

  if listing.atoms.is_empty() { fail bad_atoms("There are no atoms in that text.") }
  listing
}

fn bad_atoms(take why: error.Sentence) -> error.Error { error.bad_request(why, code: "bad_atoms") }

// Leaves out blank lines and comments, though they count in the other lines' numbers.
fn lines_with_data(text: Str) -> List<Piece> {
  var lines = List<Piece>()
  for at, line in text.lines() {
    if line.is_blank() or line.trim_start().starts_with("#") { continue }
    lines.push(Piece { text: line.trim(), line: at + 1 })
  }

  lines
}

fn atom_on_line(line: Piece) -> Atom {
  values = line.text.words().map(text => Piece { text, line: line.line })
  if values.size is not 4 | 5 {
    fail bad_atoms(
      "The atom on line {line.line} needs a label, x, y and z, and perhaps an occupancy."
    )
  }

  atom_of(values[0], [values[1], values[2], values[3]], values.get(4))
}

fn atom_of(label: Piece, coordinates: [Piece; 3], occupancy: Piece?) -> Atom {
  [x, y, z] = coordinates
  Atom {
    label: label_of(label),
    element: leading_letters(label.text),
    coordinates: [coordinate_of(x), coordinate_of(y), coordinate_of(z)],
    occupancy: if occupancy is some(given) { occupancy_of(given) } else { 1 },
  }
}

fn label_of(value: Piece) -> Text {
  if leading_letters(value.text).is_empty() or value.text.char_count() > max_label_size {
    fail bad_atoms(
      "The label on line {value.line} has to begin with an ASCII letter, and have at most {max_label_size} characters."
    )
  }

  value.text
}

fn leading_letters(text: Str) -> Str { text[..text.bytes.skip(0, letters)] }

fn coordinate_of(value: Piece) -> Coordinate {
  if parse_measurement(value.text) is some(number) and Coordinate.of(number) is some(coordinate) {
    return coordinate
  }

  fail bad_atoms("A coordinate on line {value.line} isn't a decimal from -100 to 100.")
}

fn occupancy_of(value: Piece) -> Occupancy {
  if value.text is "." | "?" { return 1 }
  if parse_measurement(value.text) is some(number) and Occupancy.of(number) is some(occupancy) {
    return occupancy
  }

  fail bad_atoms("The occupancy on line {value.line} isn't a decimal from 0 to 1.")
}

// Reads a decimal such as `0.2624(1)`, and drops its uncertainty and its places after the ninth.
fn parse_measurement(text: Str) -> Number? {
  (decimal, rest) = text.cut('(')
  if rest is some(bracketed) and not numerals.is_whole_number(try bracketed.strip_suffix(")")) {
    return none
  }

  // `Number.read` would take an exponent too.
  (_, unsigned) = numerals.cut_sign(decimal)
  (whole, after_point) = unsigned.cut('.')
  places = after_point else ""
  if not numerals.has_only_digits(whole) or not numerals.has_only_digits(places) { return none }
  Number.read(decimal.trim_suffix(places) + places.first_bytes(9))
}

pub fn written(number: Number) -> Text { number.text().without_trailing_zeros() }
