// Space groups, and closing a generator set into one.
import ./exact { Motion }
import ./lattice { Lattice }
import ./matrix { Vector }
import ./operation { GeneratorSet, Operation, Rotation, Translation }
import ./rejection { Factor, Rejection, Word }

part proofs/group

// The whole cells, the centering vectors and their sums, in twelfths.
pub type Centering = Lattice where it.cell == 12

// No finite group of 3×3 integer matrices has more.
const max_rotations = 48

const identity = Operation { rotation: matrix.identity, translation: matrix.zero }

// Reduces a translation modulo whole cells and centering.
pub fn reduce(twelfths: Vector, centering: Centering) -> Translation { centering.reduce(twelfths) }

pub proof fn reducing_again_changes_nothing(twelfths: Vector, centering: Centering) {
  claim reduce(reduce(twelfths, centering), centering) == reduce(twelfths, centering)
}

fn reduced(op: Operation, centering: Centering) -> Operation {
  claim centering.is_reduced(result.translation), stands_for(result, exact.motion(op), centering)

  Operation { rotation: op.rotation, translation: reduce(op.translation, centering) }
}

// The reduced operation that does `b` and then `a`, or none if its entries are too large.
fn product(a: Operation, b: Operation, centering: Centering) -> Operation? {
  claim if result is some(ab) { is_product(ab, a, b, centering) }

  Operation {
    rotation: try Rotation.of(matrix.product(a.rotation, b.rotation)),
    translation: reduce(
      matrix.add(matrix.apply(a.rotation, b.translation), a.translation),
      centering,
    ),
  }
}

// As in the International Tables, each operation stands for itself plus every centering vector.
pub type Group { pub readonly operations: List<Operation>, pub readonly centering: Centering }
  // It's closed.
  claim every a in @operations {
    every b in @operations { has_product(@operations, a, b, @centering) }
  }

  // It has no stray translation, which would be a second operation with the identity's rotation.
  claim @operations.first() == identity, rotations_differ(@operations)

  // Each rotation keeps the centering, without which a whole cell's operations needn't be closed.
  claim every op in @operations { suits(op, @centering) and is_invertible(op) }

// Whether `motion` is one of its operations, plus a vector of its lattice.
pub spec fn Group.contains(self, motion: Motion) -> Bool {
  any op in @operations { stands_for(op, motion, @centering) }
}

pub proof fn is_closed_before_reducing(group: Group, a: Motion, b: Motion) {
  require group.contains(a), group.contains(b)
  claim group.contains(a.times(b))

  (operations, centering) = (group.operations, group.centering)
  if operations.first_where(op => stands_for(op, a, centering)) is some(left)
      and operations.first_where(op => stands_for(op, b, centering)) is some(right)
      and operations.first_where(op => is_product(op, left, right, centering)) is some(ab) {
    product_stands_for(ab, left, right, a, b, centering)
  }
}

// A saved group is closed again as it's read, which keeps its operations in the same order.
pub Group is StandIn {
  fn stand_in(self) -> GeneratorSet {
    GeneratorSet { generators: @operations, centering: @centering.basis.map(operation.reduce) }
  }

  fn from_stand_in(take set: GeneratorSet) -> Group? {
    close(set) catch _ { return none }
  }
}

// The number of operations in one cell, counting those that centering adds.
pub fn Group.order(self) -> Int { @operations.size * @centering.points_per_cell() }

pub fn Group.has(self, op: Operation) -> Bool { @operations.has(reduced(op, @centering)) }

// Multiplies a set's operations until no new ones appear. Fails with a Rejection as soon as a
// product shows that they aren't a space group with this centering.
pub fn close(set: GeneratorSet) -> Group {
  claim if succeeds { result.centering == Lattice(12, set.centering) }
  claim if succeeds { result.centering.is_made_of(set.centering) }
  claim if succeeds {
    every generator in set.generators {
      result.operations.has(reduced(generator, result.centering))
    }
  }

  // It has every product of the set, so a set that yields a stray translation never closes.
  claim if succeeds {
    every word: Word { result.contains(rejection.value(word, set)) }
  }

  claim if succeeds {
    every word: Word {
      if rejection.value(word, set).rotation == exact.identity() {
        result.centering.has(rejection.value(word, set).shift)
      }
    }
  }

  // It has nothing but products of the set, so it's the smallest group that has them.
  claim if succeeds {
    every op in result.operations { is_generated(op, set, result.centering) }
  }

  claim if fails rejected and rejection.has_inverses(set) {
    is_shown(rejected, set, Lattice(12, set.centering))
  }

  centering: Centering = Lattice(12, set.centering)
  check_centering(set, centering)

  proof identity_suits(centering)
  var found = Found { operations: [identity], words: [[]], centering, set: proof_only(set) }
  for at, generator in set.generators {
    proof lattice.keeps_what_it_is_made_of(
      centering,
      set.centering,
      exact.matrix(generator.rotation),
    )
    proof generator_is_own_word(set, at)
    found.add(reduced(generator, centering), [Factor { source: :generator(at + 1) }])
  }

  found.add_all_products()

  closed = Group { operations: found.operations, centering }

  proof contains_every_word(closed, set)
  closed
}

// For a generator g and a centering vector c, g c g^-1 is the translation by the rotated c. Unless
// that's a centering vector too, reducing modulo centering would hide it.
fn check_centering(set: GeneratorSet, centering: Centering) {
  claim if fails rejected and rejection.has_inverses(set) { is_shown(rejected, set, centering) }
  claim if succeeds {
    every generator in set.generators {
      every v in set.centering {
        centering.has(exact.matrix(generator.rotation).apply(exact.vector(v)))
      }
    }
  }

  for at, generator in set.generators {
    for place, vector in set.centering {
      rotated = matrix.apply(generator.rotation, vector)
      if centering.reduce(rotated) != matrix.zero {
        g = Factor { source: :generator(at + 1) }
        word: Word = [g, Factor { source: :centering(place + 1) }, Factor { ..g, power: -1 }]
        proof {
          conjugate_word_is_rotated(word, set, at, place)
          lattice.member_reduces_to_zero(centering, rotated)
        }

        fail Rejection { reason: :stray_translation(reduce(rotated, centering)), product: word }
      }
    }
  }
}

// The operations so far, and for each the word that first gave it.
type Found {
  operations: List<Operation>,
  words: List<Word>,
  centering: Centering,
  set: ProofOnly<GeneratorSet>,
}
  claim @operations.first() == identity, rotations_differ(@operations)
  claim every op in @operations { suits(op, @centering) and is_invertible(op) }
  claim @words.size == @operations.size
  claim every at, op in @operations { is_value_of(op, @words[at], @set, @centering) }

fn Found.add_all_products(edit self) {
  claim @follows(old self)
  claim if succeeds { @is_multiplied(@operations.size) }
  claim if fails rejected and rejection.has_inverses(@set) { is_shown(rejected, @set, @centering) }

  var done = 0
  while done < @operations.size {
    invariant 0 <= done <= @operations.size, @follows(old self), @is_multiplied(done)

    for other in 0..done + 1 {
      invariant done < @operations.size, @follows(old self), @is_multiplied(done)
      invariant every i in 0..other { @has_product_at(i, done) and @has_product_at(done, i) }

      @add_product(other, done)
      @add_product(done, other)
    }

    done += 1
  }
}

fn Found.add_product(edit self, left: Int, right: Int) {
  require 0 <= left < @operations.size, 0 <= right < @operations.size
  claim @follows(old self)
  claim if succeeds { @has_product_at(left, right) }
  claim if fails rejected and rejection.has_inverses(@set) { is_shown(rejected, @set, @centering) }
  claim every i in 0..old @operations.size {
    every j in 0..old @operations.size {
      if (old self).has_product_at(i, j) { @has_product_at(i, j) }
    }
  }

  word = rejection.join(@words[left], @words[right])
  op = product(@operations[left], @operations[right], @centering)
    else fail Rejection { reason: :entry_too_large, product: word }

  proof product_suits(self, left, right, op, word)
  @add(op, word)
}

fn Found.add(edit self, op: Operation, take word: Word) {
  proved require suits(op, @centering), is_value_of(op, word, @set, @centering)
  claim @follows(old self)
  claim if succeeds { @operations.has(op) }
  claim if fails rejected and rejection.has_inverses(@set) { is_shown(rejected, @set, @centering) }

  if @operations.find_where(known => known.rotation == op.rotation) is some(at) {
    if @operations[at] == op { return }

    // With the same rotation, one operation times the inverse of the other is a pure translation.
    difference = matrix.subtract(op.translation, @operations[at].translation)
    stray = reduce(difference, @centering)
    undo = rejection.inverse(@words[at])
    proof if rejection.has_inverses(@set) {
      quotient_is_stray(
        op,
        @operations[at],
        rejection.value(word, @set),
        rejection.value(@words[at], @set),
        rejection.value(undo, @set),
        stray,
        @centering,
      )
    }

    fail Rejection { reason: :stray_translation(stray), product: rejection.join(word, undo) }
  }

  if not operation.has_finite_order(op.rotation) {
    fail Rejection { reason: :infinite_order, product: word }
  }

  if @operations.size == max_rotations {
    fail Rejection { reason: :too_many_rotations, product: word }
  }

  @operations.push(op)
  @words.push(word)
}

// The rest is what the claims above say.

// Whether `motion` is `op`, followed by a vector of the lattice.
pub spec fn stands_for(op: Operation, motion: Motion, centering: Centering) -> Bool {
  exact.matrix(op.rotation) == motion.rotation
    and centering.has(motion.shift.minus(exact.vector(op.translation)))
}

// Whether `ab` is the reduced product of `a` and `b`.
pub spec fn is_product(ab: Operation, a: Operation, b: Operation, centering: Centering) -> Bool {
  opaque
  centering.is_reduced(ab.translation)
    and stands_for(ab, exact.motion(a).times(exact.motion(b)), centering)
}

// Whether `op` is some product of the set's generators and centering vectors, reduced.
pub spec fn is_generated(op: Operation, set: GeneratorSet, centering: Centering) -> Bool {
  any word: Word { stands_for(op, rejection.value(word, set), centering) }
}

// Whether a rejection's product is the stray translation that it reports, if it reports one.
pub spec fn is_shown(rejected: Rejection, set: GeneratorSet, centering: Centering) -> Bool {
  :stray_translation(by) = rejected.reason else return true
  is_stray(rejection.value(rejected.product, set), by, centering)
}

// Whether `motion` is the pure translation `by`, give or take a lattice vector, and isn't one.
spec fn is_stray(motion: Motion, by: Translation, centering: Centering) -> Bool {
  motion.rotation == exact.identity()
    and centering.has(motion.shift.minus(exact.vector(by)))
    and not centering.has(motion.shift)
}

spec fn is_value_of(op: Operation, word: Word, set: GeneratorSet, centering: Centering) -> Bool {
  if rejection.has_inverses(set) { stands_for(op, rejection.value(word, set), centering) }
}

spec fn is_invertible(op: Operation) -> Bool { exact.matrix(op.rotation).is_invertible() }

spec fn suits(op: Operation, centering: Centering) -> Bool {
  centering.is_reduced(op.translation) and centering.is_kept_by(exact.matrix(op.rotation))
}

spec fn has_product(
  operations: [Operation],
  a: Operation,
  b: Operation,
  centering: Centering,
) -> Bool {
  any ab in operations { is_product(ab, a, b, centering) }
}

spec fn rotations_differ(operations: [Operation]) -> Bool {
  every i in 0..operations.size {
    every j in 0..i { operations[i].rotation != operations[j].rotation }
  }
}

spec fn Found.follows(self, earlier: Found) -> Bool {
  @centering == earlier.centering
    and @set == earlier.set
    and earlier.operations.size <= @operations.size
    and every i in 0..earlier.operations.size { @operations[i] == earlier.operations[i] }
}

spec fn Found.has_product_at(self, left: Int, right: Int) -> Bool {
  has_product(@operations, @operations[left], @operations[right], @centering)
}

// Whether the first `count` operations have all been multiplied by each other.
spec fn Found.is_multiplied(self, count: Int) -> Bool {
  every i in 0..count {
    every j in 0..count { @has_product_at(i, j) }
  }
}
