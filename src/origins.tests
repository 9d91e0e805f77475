fn is_at(origin: Origin, numerators: Vector, denominators: Vector) -> Bool {
  [0, 1, 2].all(axis => {
    origin.numerators[axis] * denominators[axis] == numerators[axis] * origin.denominator
  })
}

// Returns the reason for a `bad_origin`, or none if the attempt succeeds.
fn why_refused(attempt: fn() fails error.Error) -> Text? {
  attempt() catch failure {
    expect failure.status == 400 and failure.client_code() == "bad_origin"
    return failure.public_message()
  }

  none
}

test "a coordinate is a whole number or a fraction, with perhaps a sign and spaces around it" {
  expect is_at(parse("1,-2,+3"), [1, -2, 3], [1, 1, 1])
  expect is_at(parse("2/8,+0,-1000/600"), [1, 0, -5], [4, 1, 3])
  expect is_at(parse("  -0/7 ,\t1/1000,1000\n"), [0, 1, 1_000], [1, 1_000, 1])
  expect is_at(parse("{"0".repeat(30)}1/004,0,0"), [1, 0, 0], [4, 1, 1])
}

type Numerator = Int where -1_000 <= it <= 1_000
type Denominator = Int where 1 <= it <= 1_000

test "any three fractions within the limits are read exactly" (
  above: [Numerator; 3],
  below: [Denominator; 3],
) {
  text = [0, 1, 2].map(axis => "{above[axis]}/{below[axis]}").join(",")
  expect is_at(parse(text), [above[0], above[1], above[2]], [below[0], below[1], below[2]])
}

test "an origin has three coordinates" {
  text = each("", " ", "1/4,0", "0,0,0,", "0,0,0,0", "0 0 0", "0;0;0")
  expect why_refused(() => { _ = parse(text) })?.contains("three coordinates") == true
}

test "any other coordinate is refused, with its axis and the reason" {
  unreadable = "isn't a whole number or a fraction"
  (coordinate, reason) = each(
    (each("", "x", "0.25", "1e2", "-", "1/", "/4", "1/2/3", "1+1/4", "½", "−1", "１"), unreadable),
    (each("--1", "+-1", "-+1", "++1", "1/-4", "1/+4", "- 1", "1 /4", "1/ 4", "1 2"), unreadable),
    (each("1/0", "0/0", "-1/00"), "has a denominator of 0"),
    (
      each("1001", "-1001", "1001/2", "1/1001", "2000/4000", "99999999999999999999"),
      "has a number that's larger than 1000",
    ),
  )

  for (axis, text) in [
    ("x", "{coordinate},0,0"),
    ("y", "0,{coordinate},0"),
    ("z", "0,0,{coordinate}"),
  ] {
    expect why_refused(() => { _ = parse(text) })?.contains("origin's {axis} {reason}") == true
  }
}
