import arrays

const blank = [u64(0); patch_rows]

fn bit(patches: [Patch], row: Size, column: Size) -> Bool {
  (patches[row / patch_rows][row % patch_rows] >> column) & 1 == 1
}

fn expect_crossed(columns: Line, rows: Line) {
  for relation in Relation.all {
    var patches = [blank; 4]
    cross(edit patches, 0, 4, [columns, rows], Crossing { columns: 0, relation, rows: 1 })
    for row, right in rows {
      for column, left in columns {
        expect bit(patches, row, column) == match relation {
          :below => left < right
          :equal => left == right
          :above => left > right
        }
      }
    }
  }
}

test "columns that count up or down, even past the ends of the numbers" {
  first = each(i32(0), -2_147_483_648, -2_147_483_600, 2_147_483_583, 2_147_483_600, 2_147_483_647)
  step = each(i32(1), -1, 2, 0)
  for start in [i32(-80), -31, 20, 2_147_483_647] {
    expect_crossed(
      arrays.filled_by(k => first +% step *% i32(k)),
      arrays.filled_by(k => first +% start +% i32(k)),
    )
  }
}

test "any columns against any rows" (columns: Line, rows: Line) { expect_crossed(columns, rows) }

test "a blend is counted only inside the grid" (
  patches: [Patch; 6],
  is_flipped: Bool,
  a: u8,
  b: u8,
) {
  (rows, columns) = (Int(a % 33), Int(b % 65))
  work = Blend { condition: 0, then: 2, otherwise: 4, is_flipped }
  var blended = patches, expected = 0
  blend(edit blended, 0, 2, work)
  for row in 0..rows {
    for column in 0..columns {
      is_true = if bit(patches, row, column) {
        bit(patches[2..], row, column)
      } else {
        bit(patches[4..], row, column) != is_flipped
      }

      expect bit(blended, row, column) == is_true
      expected += Int(is_true)
    }
  }

  expect count_true(patches, work, rows, columns) == u64(expected)
}

test "selecting by a comparison gives the minimum, whatever the lanes stand for" (
  a: Line,
  b: Line,
) {
  (left, right) = (Operand { at: 0, walk: :along }, Operand { at: 1, walk: :along })
  comparison = Comparison { test: :less, left, right }
  selection = Selection { condition: 0, then: left, otherwise: right }
  var lines = [a, b, a], patches = [blank; 4]
  least: Line = arrays.filled_by(k => min(a[k], b[k]))
  match each("columns", "squares", "rows") {
    "columns" => compare_columns(edit patches, 0, 1, lines, comparison)
    "squares" => compare_squares(edit patches, 0, 1, lines, comparison)
    else => {
      compare_rows(edit patches, 0, 4, lines, comparison)
      select_rows(edit lines, 2, 4, patches, selection)
      expect lines[2] == least
      return
    }
  }

  select(edit lines, 2, 1, patches, selection)
  expect lines[2] == least
}
