import ./samples { GroupNumber, known_group, set_of }
import ./triplet

fn compare_numbers(left: GroupNumber, right: GroupNumber) -> Comparison {
  compare(group.close(known_group(left).set), group.close(known_group(right).set))
}

test "other generators of the same group make no difference" {
  found = compare(group.close(set_of("-x,-y,z -x,-y,-z")), group.close(set_of("x,y,-z -x,-y,z")))
  expect found.relation == :same and found.shared_order == 4
}

test "Pm-3m is a subgroup of Fm-3m, which adds only centering" {
  found = compare_numbers(221, 225)
  expect found.relation == :subgroup and found.shared_order == 48
  expect found.only_right == Extras { operations: [], centering: [[0, 6, 6], [6, 0, 6], [6, 6, 0]] }
  expect compare_numbers(225, 221).relation == :supergroup
}

test "C2 has P21's screw axis, though it doesn't list it" {
  screw = group.close(set_of("-x+1/2,y+1/2,-z"))
  expect compare(screw, group.close(known_group(5).set)).relation == :subgroup
}

test "P2/m and P21/m share only the inversion" {
  found = compare_numbers(10, 11)
  expect found.relation == :neither and found.shared_order == 2
  expect found.only_right.operations.map(triplet.format_operation) == ["-x,y+1/2,-z", "x,-y+1/2,z"]
}

fn every_operation(number: GroupNumber) -> Set<Operation> {
  closed = group.close(known_group(number).set)
  Set.of(closed.operations.flat_map(op => closed.centering.points().map(v => shifted(op, v))))
}

test "it agrees with listing both groups in full" (left: GroupNumber, right: GroupNumber) {
  (found, a, b) = (compare_numbers(left, right), every_operation(left), every_operation(right))
  expect found.shared_order == a.intersection(b).size
  expect (found.relation is :same | :subgroup) == b.has_all(a)
  expect (found.only_left == Extras { operations: [], centering: [] }) == b.has_all(a)
}
