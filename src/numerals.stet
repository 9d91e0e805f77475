// Signs, digits and fractions, which are spelled the same in every text that members type.
//
// Beyond that, each kind of text has its own numbers, and the differences are meant:
// - A triplet (triplet.stet) is a sum, as structure files write it. It has fractions and decimals,
//   which have to be in twelfths. A space may follow a sign, and a number may be as large as a u32.
// - An atom (atoms.stet) was measured. It has only decimals, which may have an uncertainty.
// - An origin (origins.stet) is exact, and needn't be in twelfths. So it has no decimals, which may
//   have been rounded. Its numbers are at most 1,000, and no space may follow a sign.

const digits = ascii_set("0123456789")

// Takes off one sign, if there is one. Returns 1 or -1, and the rest.
pub fn cut_sign(text: Str) -> (Int, Str) {
  if text.strip_prefix("-") is some(rest) { (-1, rest) } else { (1, text.trim_prefix("+")) }
}

// Returns the numerator and the denominator, which is 1 if there's no slash.
pub fn cut_fraction(text: Str) -> (Str, Str) {
  (above, below) = text.cut('/')
  (above, below else "1")
}

pub fn after_digits(text: Str) -> Str { text[text.bytes.skip(0, digits)..] }

// This is true of an empty text too.
pub fn has_only_digits(text: Str) -> Bool { after_digits(text).is_empty() }

pub fn is_whole_number(text: Str) -> Bool { not text.is_empty() and has_only_digits(text) }
