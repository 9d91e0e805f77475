// Lemmas about operations modulo a lattice.
part of group

// It makes no difference whether operations are reduced before they're multiplied.
proof fn product_stands_for(
  ab: Operation,
  left: Operation,
  right: Operation,
  a: Motion,
  b: Motion,
  centering: Centering,
) {
  require is_product(ab, left, right, centering), centering.is_kept_by(a.rotation)
  require stands_for(left, a, centering), stands_for(right, b, centering)
  claim stands_for(ab, a.times(b), centering)

  (s, t) = (exact.vector(left.translation), exact.vector(right.translation))
  turned = a.rotation.apply(b.shift.minus(t))
  lattice.keeps_member(centering, a.rotation, b.shift.minus(t))
  exact.apply_to_difference(a.rotation, b.shift, t)
  lattice.has_sum(centering, turned, a.shift.minus(s), 1)
  rest = a.rotation.apply(t).plus(s).minus(exact.vector(ab.translation))
  lattice.has_sum(centering, turned.plus(a.shift.minus(s).times(1)), rest, 1)
}

proof fn identity_suits(centering: Centering) {
  claim suits(identity, centering), is_invertible(identity)
  claim stands_for(identity, exact.no_motion(), centering)

  lattice.identity_keeps(centering)
}

pub proof fn generator_is_own_word(set: GeneratorSet, at: Int) {
  require 0 <= at < set.generators.size
  claim rejection.value([Factor { source: :generator(at + 1) }], set)
    == exact.motion(set.generators[at])
}

proof fn conjugate_word_is_rotated(word: Word, set: GeneratorSet, at: Int, place: Int) {
  require 0 <= at < set.generators.size, 0 <= place < set.centering.size

  spec g = Factor { source: :generator(at + 1) }
  spec generator = exact.motion(set.generators[at])
  spec vector = exact.vector(set.centering[place])

  require word == [g, Factor { source: :centering(place + 1) }, Factor { ..g, power: -1 }]

  claim if rejection.has_inverses(set) {
    rejection.value(word, set) == exact.translation(generator.rotation.apply(vector))
  } by {
    exact.small_powers(generator)
    exact.small_powers(exact.translation(vector))
    exact.no_motion_is_neutral(generator)
    exact.conjugate_is_rotated(generator, vector)
    prove rejection.motion_of(g.source, set) == generator
    prove rejection.motion_of(word[1].source, set) == exact.translation(vector)
    unfold rejection.value(word, set) 4
  }
}

proof fn product_suits(found: Found, left: Int, right: Int, ab: Operation, word: Word) {
  require 0 <= left < found.operations.size, 0 <= right < found.operations.size

  spec (a, b) = (found.operations[left], found.operations[right])
  spec (first, second) =
    (rejection.value(found.words[left], found.set), rejection.value(found.words[right], found.set))

  require is_product(ab, a, b, found.centering)
  require if rejection.has_inverses(found.set) {
    rejection.value(word, found.set) == first.times(second)
  }

  claim suits(ab, found.centering), is_value_of(ab, word, found.set, found.centering)

  lattice.product_keeps(found.centering, exact.matrix(a.rotation), exact.matrix(b.rotation))
  if rejection.has_inverses(found.set) {
    product_stands_for(ab, a, b, first, second, found.centering)
  }
}

// Two reduced operations that differ only in their translations don't differ by a lattice vector.
proof fn quotient_is_stray(
  op: Operation,
  known: Operation,
  a: Motion,
  b: Motion,
  undo_b: Motion,
  by: Translation,
  centering: Centering,
) {
  spec (s, t) = (exact.vector(op.translation), exact.vector(known.translation))

  require stands_for(op, a, centering),
    stands_for(known, b, centering),
    b.times(undo_b) == exact.no_motion()
  require suits(op, centering), suits(known, centering), op.rotation == known.rotation, op != known
  require centering.has(s.minus(t).minus(exact.vector(by)))

  claim is_stray(a.times(undo_b), by, centering)

  (shift, slack) = (a.shift.minus(b.shift), a.shift.minus(s).minus(b.shift.minus(t)))
  lattice.has_difference(centering, shift, slack)
  lattice.has_difference(centering, shift.minus(exact.vector(by)), slack)
  if centering.has(s.minus(t)) {
    lattice.reduced_is_unique(centering, op.translation, known.translation)
  }
}

// Multiplying by an operation only reorders the rotations, so one of them gives the identity.
pub proof fn has_inverse_rotation(group: Group, rotation: exact.Matrix) {
  require any op in group.operations { exact.matrix(op.rotation) == rotation }
  claim any op in group.operations {
    rotation.times(exact.matrix(op.rotation)) == exact.identity()
  }

  operations = group.operations
  rotations = operations.map(op => exact.matrix(op.rotation))
  if operations.first_where(op => exact.matrix(op.rotation) == rotation) is some(a) {
    prove every b in operations { rotations.has(rotation.times(exact.matrix(b.rotation))) } by {
      if operations.find_where(op => is_product(op, a, b, group.centering)) is some(at) {
        prove rotations[at] == rotation.times(exact.matrix(b.rotation))
      }
    }

    prove every i in 0..operations.size {
      every j in 0..i { rotation.times(rotations[i]) != rotation.times(rotations[j]) }
    } by {
      exact.left_factor_cancels(rotation, rotations[i], rotations[j])
    }

    pigeonhole(operations, op => rotation.times(exact.matrix(op.rotation)), rotations)
  }
}

proof fn contains_translation(group: Group, by: exact.Vector) {
  claim group.contains(exact.translation(by)) == group.centering.has(by)
}

pub proof fn contains_inverse(group: Group, a: Motion) {
  require group.contains(a)
  claim group.contains(a.inverse())

  has_inverse_rotation(group, a.rotation)
  if group.operations.first_where(
    op => a.rotation.times(exact.matrix(op.rotation)) == exact.identity()
  ) is some(op) {
    b = exact.motion(op)
    lattice.has_zero(group.centering)
    is_closed_before_reducing(group, a, b)

    // So a b is a lattice vector, and b is the inverse once that's taken off.
    slack = a.times(b).shift
    prove a.times(b) == exact.translation(slack)
    back = exact.zero().minus(slack)
    lattice.has_difference(group.centering, exact.zero(), slack)
    contains_translation(group, back)
    exact.identity_is_neutral(exact.identity(), back)

    // This is the inverse, and the group contains it as a product.
    is_closed_before_reducing(group, b, exact.translation(back))
    exact.motions_associate(a, b, exact.translation(back))
    exact.inverse_is_unique(a, b.times(exact.translation(back)))
  }
}

proof fn contains_power(group: Group, a: Motion, n: Int) {
  require group.contains(a)
  decreases n.abs()
  claim group.contains(a.power(n))

  if n == 0 {
    lattice.has_zero(group.centering)
  } else {
    (nearer, step) = if n > 0 { (n - 1, a) } else { (n + 1, a.inverse()) }
    contains_inverse(group, a)
    contains_power(group, a, nearer)
    is_closed_before_reducing(group, a.power(nearer), step)
  }
}

proof fn contains_word(group: Group, set: GeneratorSet, word: [Factor]) {
  require every generator in set.generators { group.contains(exact.motion(generator)) }
  require every v in set.centering { group.centering.has(exact.vector(v)) }
  claim group.contains(rejection.value(word, set))

  lattice.has_zero(group.centering)
  if word.last() is some(last) {
    (rest, base) = (word[..word.size - 1], rejection.motion_of(last.source, set))
    contains_word(group, set, rest)
    contains_power(group, base, last.power)
    is_closed_before_reducing(group, rejection.value(rest, set), base.power(last.power))
  }
}

proof fn contains_every_word(group: Group, set: GeneratorSet) {
  require every generator in set.generators { group.contains(exact.motion(generator)) }
  require group.centering.is_made_of(set.centering)
  claim every word: Word {
    group.contains(rejection.value(word, set))
      and if rejection.value(word, set).rotation == exact.identity() {
        group.centering.has(rejection.value(word, set).shift)
      }
  } by {
    contains_word(group, set, word)
  }
}
