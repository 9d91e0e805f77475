// Names the 32 crystallographic point groups.
import ./matrix
import ./operation { Operation }

// Returns the Hermann-Mauguin symbol, in its standard orientation, of the group that these
// operations' rotations make. Each rotation has to come once.
pub fn symbol(operations: [Operation]) -> Str {
  kinds = operations.map(op => (matrix.determinant(op.rotation), matrix.trace(op.rotation)))
  symbol_for(
    order: kinds.size,
    proper: kinds.count(kind => kind.0 == 1),
    twofolds: kinds.count(kind => kind == (1, -1)),
    mirrors: kinds.count(kind => kind == (-1, 1)),
  )
}

table symbol_for(order: Int, proper: Int, twofolds: Int, mirrors: Int) -> Str {
  1  | 1  | 0 | 0 => "1"
  2  | 1  | 0 | 0 => "-1"
  2  | 2  | 1 | 0 => "2"
  2  | 1  | 0 | 1 => "m"
  4  | 2  | 1 | 1 => "2/m"
  4  | 4  | 3 | 0 => "222"
  4  | 2  | 1 | 2 => "mm2"
  8  | 4  | 3 | 3 => "mmm"
  4  | 4  | 1 | 0 => "4"
  4  | 2  | 1 | 0 => "-4"
  8  | 4  | 1 | 1 => "4/m"
  8  | 8  | 5 | 0 => "422"
  8  | 4  | 1 | 4 => "4mm"
  8  | 4  | 3 | 2 => "-42m"
  16 | 8  | 5 | 5 => "4/mmm"
  3  | 3  | 0 | 0 => "3"
  6  | 3  | 0 | 0 => "-3"
  6  | 6  | 3 | 0 => "32"
  6  | 3  | 0 | 3 => "3m"
  12 | 6  | 3 | 3 => "-3m"
  6  | 6  | 1 | 0 => "6"
  6  | 3  | 0 | 1 => "-6"
  12 | 6  | 1 | 1 => "6/m"
  12 | 12 | 7 | 0 => "622"
  12 | 6  | 1 | 6 => "6mm"
  12 | 6  | 3 | 4 => "-6m2"
  24 | 12 | 7 | 7 => "6/mmm"
  12 | 12 | 3 | 0 => "23"
  24 | 12 | 3 | 3 => "m-3"
  24 | 24 | 9 | 0 => "432"
  24 | 12 | 3 | 6 => "-43m"
  48 | 24 | 9 | 9 => "m-3m"
  _  | _  | _ | _ => panic("these rotations aren't a group")
}
