test "a blend is counted only inside the grid" (
  blocks: [Block; 12],
  flags: [Bool; 4],
  a: u8,
  b: u8,
) {
  (rows, columns) = (1 + Int(a % 32), 1 + Int(b % 64))
  work = Blend {
    condition: Input { at: 0, stride: 2, is_wide: flags[0] },
    then: Input { at: 4, stride: 0, is_wide: flags[1] },
    otherwise: Input { at: 8, stride: 2, is_wide: flags[2] },
    is_flipped: flags[3],
  }

  var truths = [empty; 12 + room], expected: u32 = 0
  truths[..12].copy_from(blocks)
  blend(edit truths, Area { out: 12, bands: 2, words: 2, stride: 2 }, work)
  for row in 0..rows {
    for column in 0..columns {
      is_true = if work.condition.at_square(truths, row, column) {
        work.then.at_square(truths, row, column)
      } else {
        work.otherwise.at_square(truths, row, column) != work.is_flipped
      }

      expect Input { at: 12, stride: 2, is_wide: true }.at_square(truths, row, column) == is_true
      expected += u32(is_true)
    }
  }

  expect count_true(truths, work, rows, columns) == expected
}

test "selecting by a comparison gives the minimum, whatever the lanes stand for" (
  a: Line,
  b: Line,
) {
  (left, right) = (Operand { at: 0, walk: :along }, Operand { at: 1, walk: :along })
  comparison = Comparison { test: :less, left, right }
  condition = Input { at: 0, stride: 1, is_wide: true }
  selection = Selection { condition, then: left, otherwise: right }
  var numbers = [a, b, a], truths = [empty; room]
  match each("rows", "columns", "squares") {
    "rows" => {
      compare_rows(edit truths, 0, 1, numbers, comparison)
      select_rows(edit numbers, 2, 1, truths, selection)
    }
    "columns" => {
      compare_columns(edit truths, 0, 1, numbers, comparison)
      select_columns(edit numbers, 2, 1, truths, selection)
    }
    else => {
      compare_squares(edit truths, Run { out: 0, count: 1 }, numbers, comparison)
      select_squares(edit numbers, Run { out: 2, count: 1 }, truths, selection)
    }
  }

  for part in 0..4 {
    for k in 0..block_size { expect numbers[2][part][k] == min(a[part][k], b[part][k]) }
  }
}
