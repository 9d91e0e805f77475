// Lemmas about the values of words.
part of rejection

pub proof fn value_of_one(factor: Factor, set: GeneratorSet) {
  claim value([factor], set) == motion_of(factor.source, set).power(factor.power)
}

pub proof fn value_of_both(left: [Factor], right: [Factor], set: GeneratorSet) {
  claim value(left + right, set) == value(left, set).times(value(right, set))

  if right.last() is some(last) {
    rest = right[..right.size - 1]
    value_of_both(left, rest, set)
    exact.motions_associate(
      value(left, set),
      value(rest, set),
      motion_of(last.source, set).power(last.power),
    )
  }
}

proof fn merging_keeps_value(word: [Factor], factor: Factor, merged: [Factor], set: GeneratorSet) {
  spec merges = word.last() is some(last) and last.source == factor.source
  spec rest = if merges { word[..word.size - 1] } else { word }
  spec earlier = if merges { word[word.size - 1].power } else { 0 }

  require has_inverses(set)
  require if earlier + factor.power == 0 {
    merged == rest
  } else {
    merged.last() is some(last)
      and merged == rest + [last]
      and last.source == factor.source
      and last.power == earlier + factor.power
  }

  claim value(merged, set)
    == value(word, set).times(motion_of(factor.source, set).power(factor.power))

  base = motion_of(factor.source, set)
  exact.powers_add(base, earlier, factor.power)
  exact.motions_associate(value(rest, set), base.power(earlier), base.power(factor.power))
}

proof fn opposite_undoes(word: [Factor], opposite: [Factor], set: GeneratorSet) {
  require has_inverses(set), opposite.size == word.size
  require every at, factor in opposite {
    factor.source == word[word.size - 1 - at].source
      and factor.power == -word[word.size - 1 - at].power
  }

  claim value(word, set).times(value(opposite, set)) == exact.no_motion()

  if word.last() is some(last) {
    (rest, base) = (word[..word.size - 1], motion_of(last.source, set))
    opposite_undoes(rest, opposite[1..], set)
    value_of_both([opposite[0]], opposite[1..], set)
    value_of_one(opposite[0], set)
    exact.powers_add(base, last.power, -last.power)
    exact.cancel(value(rest, set), base.power(last.power), base.power(-last.power))
    exact.motions_associate(value(word, set), base.power(-last.power), value(opposite[1..], set))
  }
}
