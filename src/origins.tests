import random
import ./samples {
  GroupNumber, face_centered, known_group, pattern, set_of, skewed, spinel_group, two_faces,
  with_finest_centering,
}
import ./wyckoff

fn is_at(origin: Origin, numerators: Vector, denominators: Vector) -> Bool {
  [0, 1, 2].all(axis => {
    origin.numerators[axis] * denominators[axis] == numerators[axis] * origin.denominator
  })
}

// Returns the reason for a `bad_origin`, or none if the attempt succeeds.
fn why_refused(attempt: fn() fails error.Error) -> Text? {
  attempt() catch failure {
    expect failure.status == 400 and failure.client_code() == "bad_origin"
    return failure.public_message()
  }

  none
}

test "a coordinate is a whole number or a fraction, with perhaps a sign and spaces around it" {
  expect is_at(parse("1,-2,+3"), [1, -2, 3], [1, 1, 1])
  expect is_at(parse("2/8,+0,-1000/600"), [1, 0, -5], [4, 1, 3])
  expect is_at(parse("  -0/7 ,\t1/1000,1000\n"), [0, 1, 1_000], [1, 1_000, 1])
  expect is_at(parse("{"0".repeat(30)}1/004,0,0"), [1, 0, 0], [4, 1, 1])
}

type Numerator = Int where -1_000 <= it <= 1_000
type Denominator = Int where 1 <= it <= 1_000

test "any three fractions within the limits are read exactly" (
  above: [Numerator; 3],
  below: [Denominator; 3],
) {
  text = [0, 1, 2].map(axis => "{above[axis]}/{below[axis]}").join(",")
  expect is_at(parse(text), [above[0], above[1], above[2]], [below[0], below[1], below[2]])
}

test "an origin has three coordinates" {
  text = each("", " ", "1/4,0", "0,0,0,", "0,0,0,0", "0 0 0", "0;0;0")
  expect why_refused(() => { _ = parse(text) })?.contains("three coordinates") == true
}

test "any other coordinate is refused, with its axis and the reason" {
  unreadable = "isn't a whole number or a fraction"
  (coordinate, reason) = each(
    (each("", "x", "0.25", "1e2", "-", "1/", "/4", "1/2/3", "1+1/4", "½", "−1", "１"), unreadable),
    (each("--1", "+-1", "-+1", "++1", "1/-4", "1/+4", "- 1", "1 /4", "1/ 4", "1 2"), unreadable),
    (each("1/0", "0/0", "-1/00"), "has a denominator of 0"),
    (
      each("1001", "-1001", "1001/2", "1/1001", "2000/4000", "99999999999999999999"),
      "has a number that's larger than 1000",
    ),
  )

  for (axis, text) in [
    ("x", "{coordinate},0,0"),
    ("y", "0,{coordinate},0"),
    ("z", "0,0,{coordinate}"),
  ] {
    expect why_refused(() => { _ = parse(text) })?.contains("origin's {axis} {reason}") == true
  }
}

test "each generator keeps its place and its rotation, and the centering stays as posted" {
  (generators, centering, origin, expected) = each(
    (
      spinel_group,
      two_faces,
      "-1/8,-1/8,-1/8",
      "-y+1/4,x+1/4,z+1/4 x,-y+1/2,-z+1/2 z,x,y -x+1/4,-y+1/4,-z+1/4",
    ),
    ("-y,x-y,z", "", "1/12,0,0", "-y+11/12,x-y+1/12,z"),
    ("-x,y,-z", "1/2,1/2,0", " 0, 1/5, 0 ", "-x,y,-z"),
    ("z,x,y x,y,z z,x,y", "0,0,0 0,0,0", "1/7,8/7,-6/7", "z,x,y x,y,z z,x,y"),
    ("-x,-y,-z", face_centered, "0,1/4,1/4", "-x,-y+1/2,-z+1/2"),
    ("x+100y,-y,z", "", "1/997,1/24,1/991", "x+100y+1/6,-y+11/12,z"),
    ("", "1/2,1/2,1/2", "1/997,1000/999,-1/1000", ""),
  )

  expect seen_from(set_of(generators, centering), parse(origin)) == set_of(expected, centering)
}

test "an origin that takes a translation off the twelfths is refused, with the first generator" {
  set = set_of("x,y,z -x,y,-z -x,-y,-z")
  (origin, number) = each(("1/5,0,0", 2), ("0,1/5,0", 3), ("0,0,1/48", 2), ("1/4,42/1000,0", 3))
  expect why_refused(() => { _ = seen_from(set, parse(origin)) })
    == "From that origin, generator {number} has a translation that isn't in twelfths."
}

// Where an operation takes a point, in units of which a cell's edge has `cell`.
fn image_of(point: Vector, op: Operation, cell: Int) -> Vector {
  matrix.add(matrix.apply(op.rotation, point), matrix.scale(op.translation, cell / 12))
}

// Tries the copy's whole group on a point, without the formula for a translation.
fn check_same_group(set: GeneratorSet, copied: GeneratorSet, origin: Origin) {
  (original, found) = (wyckoff.solve(set), wyckoff.solve(copied))
  expect found.group.order() == original.group.order() and pattern(found) == pattern(original)

  (cell, p) = (12 * origin.denominator, matrix.scale(origin.numerators, 12))
  point: Vector = [5, 19, 43]
  for op in original.group.operations {
    twin = found.group.operations.first_where(other => other.rotation == op.rotation)
      else panic("the copy lacks a rotation")
    expected = matrix.subtract(image_of(point, op, cell), p)
    gap = matrix.subtract(image_of(matrix.subtract(point, p), twin, cell), expected)
    expect original.group.centering.points()
      .any(v => matrix.scale(v, origin.denominator) == matrix.in_cell(gap, cell))
  }
}

test "in each of the 230 space groups, a copy is the same group seen from its origin" {
  set_time_limit(120s)
  set = known_group(each(1..231)).set

  // Any group can take the first. Of the others, a group takes those that its rotations allow.
  for at, text in [
    "1/12,5/12,-2/3", "-1/8,-1/8,-1/8", "1/24,5/24,7/24", "1/36,-1/36,1/8", "0,1/5,0", "1/4,0,2/7",
    "1/7,1/7,1/7",
  ] {
    origin = parse(text)
    copied = seen_from(set, origin) catch _ {
      expect at > 0
      continue
    }

    check_same_group(set, copied, origin)
    back = Origin { ..origin, numerators: matrix.scale(origin.numerators, -1) }
    expect seen_from(copied, back) == set
  }
}

test "so it is in the most skewed cells, and with the finest centering" (
  number: GroupNumber,
  seed: u32,
  is_fine: Bool,
) {
  var set = known_group(number).set, rng = random.new(seed)
  if is_fine { set = with_finest_centering(set) }
  shears = rng.below(300)
  set = skewed(set, shears, edit rng)

  // This takes the first origin that fits, as one in twelfths always does.
  for below in [997, 144, 72, 48, 36, 24, 24, 24, 12] {
    origin = parse([0, 1, 2].map(_ => "{rng.below(2_001) - 1_000}/{below}").join(","))
    return check_same_group(set, seen_from(set, origin) catch _ { continue }, origin)
  }

  panic("an origin in twelfths was refused")
}
