import bytes { Bytes }
import ./samples { face_centered, set_of }
import ./triplet

fn rejection_of(set: GeneratorSet) -> Rejection {
  _ = close(set) catch rejected { return rejected }
  panic("the set closed")
}

test "P21/c has four operations" {
  group = close(set_of("-x,y+1/2,-z+1/2 -x,-y,-z"))
  expect group.operations.map(triplet.format_operation)
    == ["x,y,z", "-x,y+1/2,-z+1/2", "-x,-y,-z", "x,-y+1/2,z+1/2"]
}

test "Fm-3m has 48 operations, and its order counts the centering" {
  group = close(set_of("-y,x,z z,x,y -x,-y,-z", face_centered))
  expect group.operations.size == 48 and group.order() == 192
}

expect close(set_of("")).order() == 1
expect close(set_of("x,y,z -x,-y,-z -x,-y,-z")).order() == 2

test "a d glide closes only with face centering" {
  expect close(set_of("-x+1/4,y+1/4,z+1/4", face_centered)).order() == 8
  rejected = rejection_of(set_of("-x+1/4,y+1/4,z+1/4"))
  expect rejected.generators() == [1]
  expect rejected.message()
    == "The product g1^2 is the pure translation (0,1/2,1/2), which is neither a lattice vector "
      + "nor a centering vector."
}

test "a rejection names only the generators in its product" {
  rejected = rejection_of(set_of("x,y,z -x,-y,z x,y,-z -x,-y,-z+1/2"))
  expect rejected.reason == :stray_translation([0, 0, 6])
  expect rejected.generators() == [2, 3, 4] and rejected.product_text() == "g2 g3 g4^-1"
}

test "a generator may itself be a stray translation" {
  expect rejection_of(set_of("-x,-y,-z x+1/2,y,z")).product_text() == "g2"
}

test "a rotation has to take centering vectors to centering vectors" {
  rejected = rejection_of(set_of("-x,-y,-z z,x,y", "1/2,1/2,0"))
  expect rejected.reason == :stray_translation([0, 6, 6])
  expect rejected.generators() == [2] and rejected.product_text() == "g2 c1 g2^-1"
}

test "rotations that never close are rejected" {
  shear = rejection_of(set_of("x,-y,z x+y,-y,z"))
  expect shear.reason == :infinite_order and shear.product_text() == "g1 g2"

  mirrors = List.filled_by(48, k => "x+{k}y,-y,z")
  expect rejection_of(set_of(mirrors.join(" "))).reason == :too_many_rotations
}

test "a product's entries may be larger than a posted one's, up to their own limit" {
  skewed = samples.in_setting(samples.known_group(207).set, [:shear(2, 0, 3), :shear(0, 2, 3)])
  expect close(skewed else panic("these may be posted")).order() == 24

  generators = [1_000_000, -1].map(k => {
    Operation { rotation: [[1, k, 0], [0, -1, 0], [0, 0, 1]], translation: [0, 0, 0] }
  })

  expect rejection_of(GeneratorSet { generators, centering: [] }).reason == :entry_too_large
}

data Saved is Bytes { group: Group }

// No claim covers the order of the operations, which a saved orbit refers to.
test "each of the 230 space groups reads back the same" {
  saved = Saved { group: close(samples.known_group(each(1..231)).set) }
  expect bytes.try_decode<Saved>(bytes.encode(saved)) == saved
}

test "a saved group reads back the same" {
  saved = Saved { group: close(set_of("-y,x,z z,x,y -x,-y,-z", face_centered)) }
  expect bytes.try_decode<Saved>(bytes.encode(saved)) == saved
}
