expect reduce([-1, 12, 30]) == [11, 0, 6]
expect reduce([Int.min_value(), Int.max_value(), 11]) == [4, 7, 11]

test "rotations of each order are finite" {
  expect has_finite_order(
    each(
      matrix.identity,
      [[-1, 0, 0], [0, -1, 0], [0, 0, -1]],
      [[0, 0, 1], [1, 0, 0], [0, 1, 0]],
      [[0, 1, 0], [-1, 0, 0], [0, 0, -1]],
      [[1, -1, 0], [1, 0, 0], [0, 0, 1]],
      [[1, 100, 0], [0, -1, 0], [0, 0, 1]],
    )
  )
}

test "a shear, a stretch and a projection aren't" {
  expect not has_finite_order(
    each(
      [[1, 1, 0], [0, 1, 0], [0, 0, 1]],
      [[2, 0, 0], [0, 1, 0], [0, 0, 1]],
      [[1, 0, 0], [0, 1, 0], [0, 0, 0]],
      [[100, 100, 100], [100, 100, 100], [100, 100, 100]],
    )
  )
}
