test "an operation is read as structure files write it" {
  expect parse_operation(each("-y,x-y,z+1/3", " '-Y, +x - y, 1/3 + z' ", "-y+1,-y+x,z-4/6"))
    == Operation { rotation: [[0, -1, 0], [1, -1, 0], [0, 0, 1]], translation: [0, 0, 4] }
}

test "what isn't an operation in twelfths isn't read" {
  expect parse_operation(
    each(
      "",
      "x,y",
      "x,y,z,x",
      "x,y,",
      "x,y,z+",
      "x,y,--z",
      "x,y,w",
      "x,y,z+1/8",
      "x,y,z+1/0",
      "x,y,z+0.5",
      "x,y,z+1 2",
      "x+y,y,z",
      "x,y,0",
      "x+101y,-y,z",
      "x,y,z+99999999999999999999",
    )
  ) is none
}

expect parse_translation("2/3, 1/3, -2/3") == [8, 4, 4]
expect parse_translation("x,y,z") is none
expect format([[1, 0, 0], [-2, 0, 0], [0, 0, 0]], [0, 144, 72], 576) == "x,-2x+1/4,1/8"
expect format_translation([6, 0, 10]) == "1/2,0,5/6"

test "what's written reads back" (factors: [[i8; 3]; 3], translation: Translation) {
  var rows = matrix.identity
  for at in 0..9 { rows[at / 3][at % 3] = factors[at / 3][at % 3] }
  expect parse(format(rows, translation, 12)) == (rows, translation)
}

test "no text causes a panic" (text: Text) { _ = parse_operation("x,y,{text}") }
