// Why a generator set isn't a space group, and the product that shows it.
import ./exact { Motion }
import ./operation { GeneratorSet, Translation }
import ./triplet

part proofs/rejection

// One of a set's generators or centering vectors, numbered from 1 in the order they were posted.
pub type Source = generator(Int) | centering(Int)

pub data Factor { source: Source, power: Int = 1 }

// A product of factors, of which the rightmost acts first.
pub type Word = List<Factor>

// The motion that a word stands for in a set, with nothing reduced.
pub spec fn value(word: [Factor], set: GeneratorSet) -> Motion {
  last = word.last() else return exact.no_motion()
  value(word[..word.size - 1], set).times(motion_of(last.source, set).power(last.power))
}

pub spec fn motion_of(source: Source, set: GeneratorSet) -> Motion {
  opaque
  match source {
    :generator(number) if 1 <= number <= set.generators.size =>
      exact.motion(set.generators[number - 1])
    :centering(number) if 1 <= number <= set.centering.size =>
      exact.translation(exact.vector(set.centering[number - 1]))
    else => exact.no_motion()
  }
}

// Whether each generator has an inverse, as any that can be posted does.
pub spec fn has_inverses(set: GeneratorSet) -> Bool {
  opaque
  every generator in set.generators { exact.matrix(generator.rotation).is_invertible() }
}

// Returns the product of two words, in which neighbors with the same source are one power.
pub fn join(left: Word, right: Word) -> Word {
  claim every set: GeneratorSet {
    if has_inverses(set) {
      value(result, set) == value(left, set).times(value(right, set))
    }
  }

  var word = copy left
  prove every set: GeneratorSet {
    value(left, set) == value(left, set).times(value(right[..0], set))
  }

  for at, factor in right {
    // Merging powers never changes what the word is worth.
    invariant every set: GeneratorSet {
      if has_inverses(set) {
        value(word, set) == value(left, set).times(value(right[..at], set))
      }
    }

    append(edit word, factor)
    prove every set: GeneratorSet {
      if has_inverses(set) {
        value(word, set) == value(left, set).times(value(right[..at + 1], set))
      }
    } by {
      exact.motions_associate(
        value(left, set),
        value(right[..at], set),
        motion_of(factor.source, set).power(factor.power),
      )
    }
  }

  word
}

fn append(edit word: Word, factor: Factor) {
  claim every set: GeneratorSet {
    if has_inverses(set) {
      value(word, set)
        == value(old word, set).times(motion_of(factor.source, set).power(factor.power))
    }
  } by {
    merging_keeps_value(old word, factor, word, set)
  }

  var power = factor.power
  if word.last() is some(last) and last.source == factor.source {
    power += last.power
    _ = word.pop()
  }

  if power != 0 { word.push(Factor { ..factor, power }) }
}

pub fn inverse(word: Word) -> Word {
  claim every set: GeneratorSet {
    if has_inverses(set) {
      value(word, set).times(value(result, set)) == exact.no_motion()
    }
  } by {
    opposite_undoes(word, result, set)
  }

  word.reversed().map(factor => Factor { ..factor, power: -factor.power })
}

pub type Reason =
  | stray_translation(Translation)
  | infinite_order
  | too_many_rotations
  | entry_too_large

pub data Rejection { reason: Reason, product: Word }

// The numbers of the generators in the product, in order.
pub fn Rejection.generators(self) -> List<Int> {
  var numbers = List<Int>()
  for factor in @product {
    if factor.source is :generator(number) { numbers.push_unique(number) }
  }

  numbers.sorted()
}

// Writes the product, as in `g1 g2^2 g1^-1`. A centering vector is written as c1.
pub fn Rejection.product_text(self) -> Text { @product.map(factor => factor.text()).join(" ") }

fn Factor.text(self) -> Text {
  name = match @source {
    :generator(number) => "g{number}"
    :centering(number) => "c{number}"
  }

  if @power == 1 { name } else { "{name}^{@power}" }
}

pub fn Rejection.message(self) -> Text {
  problem = match @reason {
    :stray_translation(by) => "is the pure translation ({triplet.format_translation(by)}), "
      + "which is neither a lattice vector nor a centering vector"
    :infinite_order => "has a rotation of infinite order, so the set never closes"
    :too_many_rotations => "has a 49th distinct rotation, and a space group has at most 48"
    :entry_too_large => "has a matrix entry beyond ±{operation.max_entry}, this service's limit"
  }

  "The product {@product_text()} {problem}."
}
