// Why a generator set isn't a space group, and the product that shows it.
import ./operation { Translation }
import ./triplet

// One of a set's generators or centering vectors, numbered from 1 in the order they were posted.
pub type Source = generator(Int) | centering(Int)

pub data Factor { source: Source, power: Int = 1 }

// A product of factors, of which the rightmost acts first.
pub type Word = List<Factor>

// Returns the product of two words, in which neighbors with the same source are one power.
pub fn join(left: Word, right: Word) -> Word {
  var word = copy left
  for factor in right {
    var power = factor.power
    if word.last() is some(last) and last.source == factor.source {
      power += last.power
      _ = word.pop()
    }

    if power != 0 { word.push(Factor { ..factor, power }) }
  }

  word
}

pub fn inverse(word: Word) -> Word {
  word.reversed().map(factor => Factor { ..factor, power: -factor.power })
}

pub type Reason =
  | stray_translation(Translation)
  | infinite_order
  | too_many_rotations
  | entry_too_large

pub data Rejection { reason: Reason, product: Word }

// The numbers of the generators in the product, in order.
pub fn Rejection.generators(self) -> List<Int> {
  var numbers = List<Int>()
  for factor in @product {
    if factor.source is :generator(number) { numbers.push_unique(number) }
  }

  numbers.sorted()
}

// Writes the product, as in `g1 g2^2 g1^-1`. A centering vector is written as c1.
pub fn Rejection.product_text(self) -> Text { @product.map(factor => factor.text()).join(" ") }

fn Factor.text(self) -> Text {
  name = match @source {
    :generator(number) => "g{number}"
    :centering(number) => "c{number}"
  }

  if @power == 1 { name } else { "{name}^{@power}" }
}

pub fn Rejection.message(self) -> Text {
  problem = match @reason {
    :stray_translation(by) => "is the pure translation ({triplet.format_translation(by)}), "
      + "which is neither a lattice vector nor a centering vector"
    :infinite_order => "has a rotation of infinite order, so the set never closes"
    :too_many_rotations => "has a 49th distinct rotation, and a space group has at most 48"
    :entry_too_large => "has a matrix entry beyond ±{operation.max_entry}, this service's limit"
  }

  "The product {@product_text()} {problem}."
}
