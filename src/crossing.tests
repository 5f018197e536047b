import ./lines { Lanes, lanes_by, line_of }

fn expect_crossed(columns: Lanes, rows: Lanes) {
  for relation in Relation.all {
    var truths = [empty; bits.room]
    area = Area { out: 0, bands: 4, words: 2, stride: 3 }
    cross(edit truths, area, [line_of(columns), line_of(rows)], Crossing {
      columns: 0,
      relation,
      rows: 1,
    })

    found = bits.Input { at: 0, stride: 3, is_wide: true }
    for row, right in rows {
      for column, left in columns {
        expect found.at_square(truths, row, column) == match relation {
          :below => left < right
          :equal => left == right
          :above => left > right
        }
      }
    }
  }
}

test "columns that count up or down, even past the ends of the numbers" {
  first = each(
    i32(0),
    1 << 30,
    -2_147_483_648,
    -2_147_483_600,
    2_147_483_583,
    2_147_483_600,
    2_147_483_647,
  )
  slope = each(i32(1), -1, 2, 0)
  for start in [i32(-80), -31, 20, 2_147_483_647] {
    expect_crossed(lanes_by(k => first +% slope *% i32(k)), lanes_by(k => first +% start +% i32(k)))
  }
}

test "columns that rise and then fall" {
  peak = each(i32(1), 15, 16, 31, 32, 33, 62)
  expect_crossed(lanes_by(k => min(i32(k), 2 * peak - i32(k))), lanes_by(k => i32(k) - 20))
}

test "any columns against any rows" (columns: Lanes, rows: Lanes) { expect_crossed(columns, rows) }
