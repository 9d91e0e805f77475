// Compares `close` with a plain model, which works on 4×4 matrices and only reduces modulo whole
// cells. It shares no arithmetic with the code.
import ./group
import ./matrix
import ./operation { GeneratorSet, Operation, Translation }
import ./rejection { Rejection, Word }
import ./samples { Change, GroupNumber, in_setting, known_group }

type Affine = [[Int; 4]; 4]

const unit: Affine = [[1, 0, 0, 0], [0, 1, 0, 0], [0, 0, 1, 0], [0, 0, 0, 1]]

fn of_translation(by: Translation) -> Affine {
  var m = unit
  for i in 0..3 { m[i][3] = by[i] }
  m
}

fn of_operation(op: Operation) -> Affine {
  var m = of_translation(op.translation)
  for i in 0..3 {
    for j in 0..3 { m[i][j] = op.rotation[i][j] }
  }

  m
}

fn times(a: Affine, b: Affine) -> Affine {
  var m = [[0; 4]; 4]
  for i in 0..4 {
    for j in 0..4 {
      for k in 0..4 { m[i][j] += a[i][k] * b[k][j] }
    }
  }

  for i in 0..3 { m[i][3] = m[i][3].floor_mod(12) }
  m
}

fn is_translation(m: Affine) -> Bool {
  every i in 0..3 { m[i][..3] == unit[i][..3] }
}

// Returns all the products of `generators`, or none once one is a translation that isn't allowed.
fn all_products(generators: [Affine], is_allowed: fn(Affine) -> Bool) -> Set<Affine>? {
  var products: List<Affine> = [unit], seen = Set.of(products), done = 0
  while done < products.size {
    for generator in generators {
      next = times(products[done], generator)
      if is_translation(next) and not is_allowed(next) { return none }
      if seen.add(next) { products.push(next) }
    }

    done += 1
  }

  seen
}

fn evaluate(word: Word, set: GeneratorSet) -> Affine {
  var value = unit
  for factor in word {
    base = match factor.source {
      :generator(number) => of_operation(set.generators[number - 1])
      :centering(number) => of_translation(set.centering[number - 1])
    }

    // Modulo whole cells, every operation's order divides 144.
    for _ in 0..factor.power.floor_mod(144) { value = times(value, base) }
  }

  value
}

fn check_against_model(set: GeneratorSet) {
  centering = set.centering.map(of_translation)
  allowed = all_products(centering, _ => true) else panic("all of them are allowed")
  expected = all_products(set.generators.map(of_operation) + centering, m => allowed.has(m))
  closed = group.close(set) catch Rejection { reason, product } {
    expect expected is none

    // The product really is the translation that's reported, give or take a centering vector.
    :stray_translation(by) = reason else panic("the rotations are a finite group")
    value = evaluate(product, set)
    expect not allowed.has(value) and allowed.any(c => times(of_translation(by), c) == value)
    return
  }

  found = closed.operations.flat_map(op => allowed.map(c => times(c, of_operation(op))))
  expect expected == Set.of(found) and found.size == closed.order()
}

test "each of the 230 space groups closes as the model does" {
  check_against_model(known_group(each(1..231)).set)
}

type Quarters = Int where 0 <= it <= 3

// What a typing mistake might do to a set.
type Slip =
  | translation(generator: u8, axis: samples.Axis, by: Quarters)
  | centering([Quarters; 3])
  | no_centering

test "a set with mistakes closes or is rejected as the model says" (
  number: GroupNumber,
  slips: [Slip?; 2],
  setting: [Change; 2],
) {
  var set = known_group(number).set
  for slip in slips.filter_map(slip => slip) {
    match slip {
      :translation(generator, axis, by) => if not set.generators.is_empty() {
        edit op = set.generators[Int(generator) % set.generators.size]
        op.translation =
          operation.reduce(matrix.add(op.translation, matrix.scale(matrix.identity[axis], 3 * by)))
      }
      :centering([x, y, z]) => set.centering.push(operation.reduce([3 * x, 3 * y, 3 * z]))
      :no_centering => set.centering.clear()
    }
  }

  check_against_model(in_setting(set, setting) else return)
}
