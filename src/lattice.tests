import ./operation { Translation }

expect normal_form([[0, -2, 4], [0, 0, 0]]) == [[0, 2, -4]]
expect normal_form([[1, -1, 0], [0, -1, 1]]) == [[1, 0, -1], [0, 1, -1]]

test "the usual centerings have their usual points" {
  expect Lattice(12, []).points() == [[0, 0, 0]]
  expect Lattice(12, [[6, 6, 6]]).points() == [[0, 0, 0], [6, 6, 6]]
  expect Lattice(12, [[8, 4, 4]]).points() == [[0, 0, 0], [4, 8, 8], [8, 4, 4]]
  expect Lattice(12, [[0, 6, 6], [6, 0, 6]]).points()
    == [[0, 0, 0], [0, 6, 6], [6, 0, 6], [6, 6, 0]]
}

// Adds vectors to each other, modulo whole cells, until no new ones appear.
fn all_sums(vectors: [Translation]) -> List<Vector> {
  var sums: List<Vector> = [[0, 0, 0]], seen = Set.of(sums), done = 0
  while done < sums.size {
    for v in vectors {
      sum: Vector = operation.reduce(matrix.add(sums[done], v))
      if seen.add(sum) { sums.push(sum) }
    }

    done += 1
  }

  sums.sorted_by(v => (v[0], v[1], v[2]))
}

test "a lattice's points are the sums of its vectors" (vectors: List<Translation>) {
  lattice = Lattice(12, vectors)
  expect lattice.points() == all_sums(vectors)
  expect lattice.points_per_cell() == all_sums(vectors).size
}

test "reducing picks the first equivalent vector" (vectors: List<Translation>, v: [i16; 3]) {
  far: Vector = [v[0], v[1], v[2]]
  equivalent = all_sums(vectors).map(sum => operation.reduce(matrix.add(far, sum)))
  first = equivalent.min_by(e => (e[0], e[1], e[2])) else panic("there's always the origin")
  expect Lattice(12, vectors).reduce(far) == first
}

test "coordinates add up to their vector" (vectors: List<Translation>, v: [i8; 3]) {
  (lattice, cells) = (Lattice(12, vectors), [Int(v[0]), Int(v[1]), Int(v[2])])
  expect matrix.apply(matrix.transposed(lattice.basis), lattice.coordinates(cells))
    == matrix.scale(cells, 12)
}

// Z₄³ has 129 subgroups and Z₃³ has 28, so there are 3,612 centerings in twelfths.
test "every centering has the points that its vectors add up to, and is rebuilt from its basis" {
  set_time_limit(120s)
  var all = Set<Lattice>()
  sizes = [1, 2, 3, 4, 6, 12]
  for a in sizes {
    for b in sizes {
      for c in sizes {
        for code in 0..b * c * c {
          all.add(Lattice(12, [[a, code / c / c, code / c % c], [0, b, code % c], [0, 0, c]]))
        }
      }
    }
  }

  expect all.size == 129 * 28
  for lattice in all {
    vectors = lattice.basis.map(operation.reduce)
    sums = all_sums(vectors)
    expect lattice.points() == sums and lattice.points_per_cell() == sums.size
    expect Lattice(12, vectors) == lattice
  }
}
