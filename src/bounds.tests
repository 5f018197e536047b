import ./formula { Binary }
import ./plain

// This is none where the operation has an error.
pub fn plain_result(operation: Operation, a: i32, b: i32) -> i32? {
  if operation is :absolute { return plain.unary(:absolute, a) }
  operator = Binary.from_name(operation.name) else panic("the rest are named for operators")
  plain.binary(operator, a, b) catch _ { return none }
}

// Each list rises, so its ends are its bounds.
fn expect_covered(operation: Operation, lefts: [i32], rights: [i32]) {
  (a, b) = (ends_of(lefts), ends_of(rights))
  covering = of(operation, a, b)
  for left in lefts {
    for right in rights {
      found = operation.apply(left, right)
      expect covering.low <= found <= covering.high
      if plain_result(operation, left, right) is some(expected) { expect found == expected }
    }
  }
}

fn ends_of(rising: [i32]) -> Bounds { Bounds { low: rising[0], high: rising[rising.size - 1] } }

const edges: List<i32> = [
  -2_147_483_648, -2_147_483_647, -65_536, -8, -3, -1, 0, 1, 2, 7, 8, 31, 32, 46_341, 2_147_483_647,
]

test "bounds that end at any edge values cover the results between them" {
  operation = each(Operation.all)
  var runs = List<List<i32>>()
  for start in 0..edges.size {
    for end in start + 1..=edges.size { runs.push(copy edges[start..end]) }
  }

  for lefts in runs {
    for rights in runs { expect_covered(operation, lefts, rights) }
  }
}

test "bounds cover the results on any values" (operation: Operation, a: [i32; 3], b: [i32; 3]) {
  expect_covered(operation, a.sorted(), b.sorted())
}

test "bounds are tight enough to show that a number is a color" {
  any_row = Bounds { low: 0, high: 255 }
  expect of(:remainder, any_row, exactly(3)) == Bounds { low: 0, high: 2 }
  expect of(:bit_and, unbounded, exactly(1)) == Bounds { low: 0, high: 1 }
  expect of(:divide, any_row, exactly(256)) == exactly(0)
}
