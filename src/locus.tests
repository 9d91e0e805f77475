import ./samples { set_of }

// The distinct parts of space that each of the operations fixes.
fn fixed_by_all(operations: Str, centering: Str = "") -> List<Text> {
  set = set_of(operations, centering)
  fine = fine_lattice(Lattice(12, set.centering))
  var parts: List<Locus> = [whole_space]
  for op in set.generators { parts = parts.flat_map(part => part.fixed_by(op, fine)) }
  Set.of(parts.map(part => part.normalized(fine).text())).keys().sorted()
}

expect fixed_by_all("x,y,z") == ["x,y,z"]
expect fixed_by_all("x,y,-z+1/2") == ["x,y,1/4", "x,y,3/4"]
expect fixed_by_all("y,x,z") == ["x,x,z"]
expect fixed_by_all("-y,x-y,z") == ["0,0,z", "1/3,2/3,z", "2/3,1/3,z"]
expect fixed_by_all("-x+y,y,-z+1/2") == ["x,2x,1/4", "x,2x,3/4"]
expect fixed_by_all("-x,-y,-z").size == 8
expect fixed_by_all("z,x,y -x+1/4,-y+1/4,-z+1/4") == ["1/8,1/8,1/8", "5/8,5/8,5/8"]

test "a screw axis or a glide plane fixes nothing, unless centering makes up for it" {
  expect fixed_by_all(each("-x,-y,z+1/2", "x+1/2,-y,z")).is_empty()
  expect fixed_by_all("x+1/2,-y,z", "1/2,1/2,0") == ["x,1/4,z"]
}

test "a moved locus keeps its parameters" {
  op = set_of("-y,x,z+1/4").generators[0]
  line = Locus { origin: [0, 72, 0], directions: [[1, 0, 0], matrix.zero, matrix.zero] }
  expect line.moved_by(op, fine_lattice(Lattice(12, []))).text() == "7/8,x,1/4"
}
