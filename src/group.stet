// Space groups, and closing a generator set into one.
import ./exact
import ./lattice { Lattice }
import ./matrix { Vector }
import ./operation { GeneratorSet, Operation, Rotation, Translation }
import ./rejection { Factor, Rejection, Word }

// The whole cells, the centering vectors and their sums, in twelfths.
pub type Centering = Lattice where it.cell == 12

// No finite group of 3×3 integer matrices has more.
const max_rotations = 48

const identity = Operation { rotation: matrix.identity, translation: matrix.zero }

// Reduces a translation modulo whole cells and centering.
pub fn reduce(twelfths: Vector, centering: Centering) -> Translation { centering.reduce(twelfths) }

pub proof fn reducing_again_changes_nothing(twelfths: Vector, centering: Centering) {
  claim reduce(reduce(twelfths, centering), centering) == reduce(twelfths, centering)
}

fn reduced(op: Operation, centering: Centering) -> Operation {
  claim result.rotation == op.rotation, centering.is_reduced(result.translation)
  claim centering.has(exact.vector(op.translation).minus(exact.vector(result.translation)))

  Operation { rotation: op.rotation, translation: reduce(op.translation, centering) }
}

// The reduced operation that does `b` and then `a`, or none if its entries are too large.
fn product(a: Operation, b: Operation, centering: Centering) -> Operation? {
  claim if result is some(ab) { is_product(ab, a, b, centering) }

  Operation {
    rotation: try Rotation.of(matrix.product(a.rotation, b.rotation)),
    translation: reduce(
      matrix.add(matrix.apply(a.rotation, b.translation), a.translation),
      centering,
    ),
  }
}

// As in the International Tables, each operation stands for itself plus every centering vector.
pub type Group { pub readonly operations: List<Operation>, pub readonly centering: Centering }
  // It's closed.
  claim every a in @operations {
    every b in @operations { has_product(@operations, a, b, @centering) }
  }

  // It has no stray translation, which would be a second operation with the identity's rotation.
  claim @operations.first() == identity, rotations_differ(@operations)

// A saved group is closed again as it's read, which keeps its operations in the same order.
pub Group is StandIn {
  fn stand_in(self) -> GeneratorSet {
    GeneratorSet { generators: @operations, centering: @centering.basis.map(operation.reduce) }
  }

  fn from_stand_in(take set: GeneratorSet) -> Group? {
    close(set) catch _ { return none }
  }
}

// The number of operations in one cell, counting those that centering adds.
pub fn Group.order(self) -> Int { @operations.size * @centering.points_per_cell() }

pub fn Group.has(self, op: Operation) -> Bool { @operations.has(reduced(op, @centering)) }

// Whether it has the set's centering, and each of its generators.
pub fn Group.has_all_of(self, set: GeneratorSet) -> Bool {
  @centering == Lattice(12, set.centering) and set.generators.all(generator => @has(generator))
}

// Multiplies a set's operations until no new ones appear. Fails with a Rejection as soon as a
// product shows that they aren't a space group with this centering.
pub fn close(set: GeneratorSet) -> Group {
  claim if succeeds { result.centering == Lattice(12, set.centering) }
  claim if succeeds { result.centering.is_made_of(set.centering) }
  claim if succeeds {
    every generator in set.generators {
      result.operations.has(reduced(generator, result.centering))
    }
  }

  centering: Centering = Lattice(12, set.centering)
  check_centering(set, centering)

  var found = Found { operations: [identity], words: [[]] }
  for at, generator in set.generators {
    found.add(reduced(generator, centering), [Factor { source: :generator(at + 1) }], centering)
  }

  found.add_all_products(centering)
  Group { operations: found.operations, centering }
}

// For a generator g and a centering vector c, g c g^-1 is the translation by the rotated c. Unless
// that's a centering vector too, reducing modulo centering would hide it.
fn check_centering(set: GeneratorSet, centering: Centering) {
  for at, generator in set.generators {
    for place, vector in set.centering {
      rotated = matrix.apply(generator.rotation, vector)
      if centering.reduce(rotated) != matrix.zero {
        g = Factor { source: :generator(at + 1) }
        fail Rejection {
          reason: :stray_translation(reduce(rotated, centering)),
          product: [g, Factor { source: :centering(place + 1) }, Factor { ..g, power: -1 }],
        }
      }
    }
  }
}

// The operations so far, and for each the word that first gave it.
type Found { operations: List<Operation>, words: List<Word> }
  claim @operations.first() == identity, rotations_differ(@operations)

fn Found.add_all_products(edit self, centering: Centering) {
  claim @follows(old self)
  claim if succeeds { @is_multiplied(@operations.size, centering) }

  var done = 0
  while done < @operations.size {
    invariant 0 <= done <= @operations.size, @follows(old self), @is_multiplied(done, centering)

    for other in 0..done + 1 {
      invariant done < @operations.size, @follows(old self), @is_multiplied(done, centering)
      invariant every i in 0..other {
        @has_product_at(i, done, centering) and @has_product_at(done, i, centering)
      }

      @add_product(other, done, centering)
      @add_product(done, other, centering)
    }

    done += 1
  }
}

fn Found.add_product(edit self, left: Int, right: Int, centering: Centering) {
  require 0 <= left < @operations.size, 0 <= right < @operations.size
  claim @follows(old self)
  claim if succeeds { @has_product_at(left, right, centering) }
  claim every i in 0..old @operations.size {
    every j in 0..old @operations.size {
      if (old self).has_product_at(i, j, centering) { @has_product_at(i, j, centering) }
    }
  }

  word = rejection.join(@words[left], @words[right])
  op = product(@operations[left], @operations[right], centering)
    else fail Rejection { reason: :entry_too_large, product: word }

  @add(op, word, centering)
}

fn Found.add(edit self, op: Operation, take word: Word, centering: Centering) {
  claim @follows(old self)
  claim if succeeds { @operations.has(op) }

  if @operations.find_where(known => known.rotation == op.rotation) is some(at) {
    if @operations[at] == op { return }

    // With the same rotation, one operation times the inverse of the other is a pure translation.
    difference = matrix.subtract(op.translation, @operations[at].translation)
    fail Rejection {
      reason: :stray_translation(reduce(difference, centering)),
      product: rejection.join(word, rejection.inverse(@words[at])),
    }
  }

  if not operation.has_finite_order(op.rotation) {
    fail Rejection { reason: :infinite_order, product: word }
  }

  if @operations.size == max_rotations {
    fail Rejection { reason: :too_many_rotations, product: word }
  }

  @operations.push(op)
  @words.push(word)
}

// The rest is what the claims above say.

// Whether `ab` is the reduced product of `a` and `b`: (A, s)(B, t) = (AB, At + s).
spec fn is_product(ab: Operation, a: Operation, b: Operation, centering: Centering) -> Bool {
  opaque
  (every i in 0..3 {
    every j in 0..3 { ab.rotation[i][j] == entry_of_product(a, b, i, j) }
  })
    and centering.is_reduced(ab.translation)
    and centering.has(exact.Vector {
      x: shift_of_product(a, b, 0) - ab.translation[0],
      y: shift_of_product(a, b, 1) - ab.translation[1],
      z: shift_of_product(a, b, 2) - ab.translation[2],
    })
}

spec fn entry_of_product(a: Operation, b: Operation, i: Int, j: Int) -> Int {
  a.rotation[i][0] * b.rotation[0][j]
    + a.rotation[i][1] * b.rotation[1][j]
    + a.rotation[i][2] * b.rotation[2][j]
}

spec fn shift_of_product(a: Operation, b: Operation, i: Int) -> Int {
  a.rotation[i][0] * b.translation[0]
    + a.rotation[i][1] * b.translation[1]
    + a.rotation[i][2] * b.translation[2]
    + a.translation[i]
}

spec fn has_product(
  operations: [Operation],
  a: Operation,
  b: Operation,
  centering: Centering,
) -> Bool {
  any ab in operations { is_product(ab, a, b, centering) }
}

spec fn rotations_differ(operations: [Operation]) -> Bool {
  every i in 0..operations.size {
    every j in 0..i { operations[i].rotation != operations[j].rotation }
  }
}

spec fn Found.follows(self, earlier: Found) -> Bool {
  earlier.operations.size <= @operations.size
    and every i in 0..earlier.operations.size { @operations[i] == earlier.operations[i] }
}

spec fn Found.has_product_at(self, left: Int, right: Int, centering: Centering) -> Bool {
  has_product(@operations, @operations[left], @operations[right], centering)
}

// Whether the first `count` operations have all been multiplied by each other.
spec fn Found.is_multiplied(self, count: Int, centering: Centering) -> Bool {
  every i in 0..count {
    every j in 0..count { @has_product_at(i, j, centering) }
  }
}
