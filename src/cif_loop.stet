// Reads the atoms of a CIF loop, which is `loop_`, the columns' names, and then their values.
part of atoms

// What's in quotes is always a value, even if it looks like a name.
type Token = loop_start | name(Str) | value(Str)

type Loop { names: List<Piece> = [], values: List<Piece> = [] }

fn is_loop(lines: [Piece]) -> Bool {
  lines.first()?.text.words().first() is some(word) and unquoted_token(word) is :loop_start
}

fn atoms_in_loop(lines: [Piece]) -> Listing {
  found = read_loop(lines)
  label = found.needed_column("_atom_site_label")
  x = found.needed_column("_atom_site_fract_x")
  y = found.needed_column("_atom_site_fract_y")
  z = found.needed_column("_atom_site_fract_z")
  type_symbol = found.column("_atom_site_type_symbol")
  occupancy = found.column("_atom_site_occupancy")
  calc_flag = found.column("_atom_site_calc_flag")

  var listing = Listing {}
  for row in found.values.chunks(found.names.size) {
    if row.size < found.names.size {
      fail bad_atoms("The atom on line {row[0].line} doesn't have a value for each column.")
    }

    if calc_flag is some(at) and row[at].text.equals_no_case_ascii("dum") {
      listing.dummies.push(label_of(row[label]))
      continue
    }

    var atom = atom_of(row[label], [row[x], row[y], row[z]], occupancy.map(at => row[at]))
    if type_symbol is some(at) and element_of(row[at]) is some(element) { atom.element = element }
    listing.atoms.push(atom)
  }

  listing
}

fn element_of(type_symbol: Piece) -> Text? {
  if type_symbol.text.char_count() > max_label_size {
    fail bad_atoms(
      "The type symbol on line {type_symbol.line} has more than {max_label_size} characters."
    )
  }

  element = leading_letters(type_symbol.text)
  if element.is_empty() { none } else { element }
}

fn Loop.column(self, name: Literal) -> Int? {
  at = try @names.find_where(given => given.text.equals_no_case_ascii(name))
  if @names[at + 1..].first_where(given => given.text.equals_no_case_ascii(name)) is some(again) {
    fail bad_atoms("The column {name} comes again on line {again.line}.")
  }

  at
}

fn Loop.needed_column(self, name: Literal) -> Int {
  @column(name) else fail bad_atoms("The loop has no column {name}.")
}

fn read_loop(lines: [Piece]) -> Loop {
  var found = Loop {}, has_started = false
  for line in lines {
    for token in tokens_on(line) {
      match token {
        :loop_start if not has_started => has_started = true
        :name(text) if found.values.is_empty() => found.names.push(Piece { text, line: line.line })
        :value(text) => found.values.push(Piece { text, line: line.line })
        else =>
          fail bad_atoms("Another loop or item begins on line {line.line}. Send just the atoms.")
      }
    }
  }

  found
}

fn tokens_on(line: Piece) -> List<Token> {
  if line.text.starts_with(";") {
    fail bad_atoms("The text field on line {line.line} can't be read. Put its value in quotes.")
  }

  var tokens = List<Token>(), rest = line.text
  while not rest.is_empty() and not rest.starts_with("#") {
    if rest[0] is '\'' | '"' {
      end = closing_quote(rest) else fail bad_atoms("A quote on line {line.line} isn't closed.")
      tokens.push(:value(rest[1..end]))
      rest = rest[end + 1..].trim_start()
    } else {
      word = rest.words().first() else panic("the rest begins with a word")
      tokens.push(unquoted_token(word))
      rest = rest[word.size..].trim_start()
    }
  }

  tokens
}

// A quote that's followed by more of a word is part of the value, as in 'O1''.
fn closing_quote(text: Str) -> Int? {
  for at in 1..text.size {
    if text[at] == text[0] and (at + 1 == text.size or text[at + 1].is_space()) { return at }
  }

  none
}

fn unquoted_token(word: Str) -> Token {
  if word.equals_no_case_ascii("loop_") { return :loop_start }
  if word.starts_with("_") { :name(word) } else { :value(word) }
}
