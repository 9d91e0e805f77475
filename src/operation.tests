expect reduce([-1, 12, 30]) == [11, 0, 6]
expect reduce([Int.min_value(), Int.max_value(), 11]) == [4, 7, 11]

test "rotations of each order are finite" {
  expect has_finite_order(
    each(
      matrix.identity,
      [[-1, 0, 0], [0, -1, 0], [0, 0, -1]],
      [[0, 0, 1], [1, 0, 0], [0, 1, 0]],
      [[0, 1, 0], [-1, 0, 0], [0, 0, -1]],
      [[1, -1, 0], [1, 0, 0], [0, 0, 1]],
      [[1, 100, 0], [0, -1, 0], [0, 0, 1]],
    )
  )
}

test "a shear, a stretch and a projection aren't" {
  expect not has_finite_order(
    each(
      [[1, 1, 0], [0, 1, 0], [0, 0, 1]],
      [[2, 0, 0], [0, 1, 0], [0, 0, 1]],
      [[1, 0, 0], [0, 1, 0], [0, 0, 0]],
      [[100, 100, 100], [100, 100, 100], [100, 100, 100]],
    )
  )
}

test "the order is finite exactly when the twelfth power is the identity" {
  // This goes through every matrix whose entries are -1, 0 or 1.
  for code in 0..3.pow(9) {
    var m = matrix.identity, power = matrix.identity
    for at in 0..9 { m[at / 3][at % 3] = code / 3.pow(at) % 3 - 1 }
    for _ in 0..12 { power = matrix.product(power, m) }
    expect has_finite_order(m) == (power == matrix.identity)
  }
}

test "no entries within the limit overflow" (signs: [[Bool; 3]; 3]) {
  var huge = matrix.identity
  for at in 0..9 {
    huge[at / 3][at % 3] = if signs[at / 3][at % 3] { max_entry } else { -max_entry }
  }

  expect not has_finite_order(huge)
}
