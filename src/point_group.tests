import ./group
import ./samples { known_group }

test "each of the 230 space groups has the point group that the International Tables give" {
  known = known_group(each(1..231))
  expect symbol(group.close(known.set).operations) == known.point_group
}
