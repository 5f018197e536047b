// Where the vector loops find a square, for each shape.
part of steps

// The band and the word that a step of this shape has a square in.
pub spec fn Slot.band_for(self, spot: Spot) -> Int {
  if @shape.is_tall() { spot.row / block_size } else { 0 }
}

pub spec fn Slot.word_for(self, spot: Spot) -> Int {
  if @shape.is_wide() { spot.column / word_size } else { 0 }
}

pub proof fn area_fits(extent: Extent, out: Slot) {
  require extent.fits()

  spec area = extent.area(out)
  claim area.is_spread() and area.end() <= out.truth_end(extent.layout)
  claim every spot: Spot {
    if extent.has(spot) {
      0 <= out.band_for(spot) < area.bands
        and 0 <= out.word_for(spot) < area.words
        and out.block_for(extent.layout, spot) == area.place(out.band_for(spot), out.word_for(spot))
    }
  }
}

proof fn line_is_read(extent: Extent, out: Slot, operand: Operand, run: Run, numbers: [Line]) {
  require extent.fits(), out.shape is not :squares, extent.layout.suits(operand, out.shape)
  require run.out == out.at, run.count == extent.lines(out.shape), not run.is_by_square
  claim run.out + run.count <= out.number_end(extent.layout)
  claim if out.may_read(operand, extent.layout) { operand.survives(run) }
  claim every spot: Spot {
    every value: i32 {
      if out.operand(operand).has_number(numbers, extent.layout, spot, value) {
        lane = if out.shape is :columns { spot.column } else { spot.row }
        operand.lane(numbers, run, lane / line_size, lane / block_size % 4, lane % block_size)
            == value
          and if operand.walk is :uniform {
            every part in 0..4 {
              every k in 0..block_size { line_at(numbers, operand.at)[part][k] == value }
            }
          }
      }
    }
  }
}

spec fn is_in_band(extent: Extent, spot: Spot, run: Run) -> Bool {
  extent.has(spot) and spot.row / block_size == run.band
}

spec fn is_band_read(
  extent: Extent,
  out: Slot,
  operand: Operand,
  run: Run,
  now: [Line],
  before: [Line],
) -> Bool {
  every spot: Spot {
    every value: i32 {
      if is_in_band(extent, spot, run)
          and out.operand(operand).has_number(before, extent.layout, spot, value) {
        operand.lane(now, run, spot.column / 4, spot.column % 4, spot.row % block_size) == value
          and (operand.walk is not :uniform or line_at(now, operand.at)[0][0] == value)
      }
    }
  }
}

proof fn band_is_read(extent: Extent, out: Slot, operand: Operand, run: Run, numbers: [Line]) {
  require out.shape is :squares, extent.layout.suits(operand, :squares), run.is_by_square
  claim is_band_read(extent, out, operand, run, numbers, numbers)
}

proof fn band_survives(
  extent: Extent,
  out: Slot,
  operand: Operand,
  run: Run,
  now: [Line],
  before: [Line],
) {
  spec layout = extent.layout

  require extent.fits(),
    out.shape is :squares,
    out.may_read(operand, layout),
    run.band < extent.bands()
  require run == extent.band_run(out.at, run.band, layout.band_lines()),
    only_differ_within(now, before, out.at, run.out)

  claim operand.survives(run) and run.out + layout.band_lines() <= out.number_end(layout)
  claim is_band_read(extent, out, operand, run, now, before)
}

proof fn band_is_compared(
  extent: Extent,
  out: Slot,
  run: Run,
  work: Comparison,
  now: [Block],
  before: [Block],
  numbers: [Line],
) {
  spec layout = extent.layout

  require extent.fits(),
    out.shape is :squares,
    run == extent.band_run(out.at, run.band, layout.words)
  require work.has_squares(run, run.count, now, before, numbers)

  claim every spot: Spot {
    every value: Bool {
      if extent.has(spot)
          and spot.row / block_size < run.band
          and out.has_truth(before, layout, spot, value) {
        out.has_truth(now, layout, spot, value)
      }
    }
  }

  claim every spot: Spot {
    if is_in_band(extent, spot, run) {
      out.has_truth(
        now,
        layout,
        spot,
        work.holds_in(numbers, run, spot.column / 4, spot.column % 4, spot.row % block_size),
      )
    }
  }
}

proof fn word_is_whole(word: i32, value: Bool) {
  require every j in 0..word_size { is_set(word, j) == value }
  claim word == bits.word_of(value) by bits
}

proof fn choice_is_read(extent: Extent, out: Slot, work: Selection, truths: [Block]) {
  require out.suits(work.condition, extent.layout)
  claim every spot: Spot {
    every value: Bool {
      if slot_of(work.condition).has_truth(truths, extent.layout, spot, value) {
        Spot { row, column } = spot
        match out.shape {
          :uniform => every part in 0..4 {
            every k in 0..block_size { work.row_choice(truths, 0, part, k) == value }
          }
          :rows => work.row_choice(truths, row / line_size, row / block_size % 4, row % block_size)
            == value
          :columns => work.column_choice(
            truths,
            column / line_size,
            column / block_size % 4,
            column % block_size,
          ) == value
          :squares => work.square_choice(
            truths,
            row / block_size,
            column / 4,
            column % 4,
            row % block_size,
          ) == value
        }
      }
    }
  } by {
    block = block_at(truths, slot_of(work.condition).block_for(extent.layout, spot))
    prove every k in 0..block_size {
      if every j in 0..word_size { is_set(block[k], j) == value } {
        block[k] == bits.word_of(value)
      }
    } by {
      word_is_whole(block[k], value)
    }
  }
}

proof fn input_survives(extent: Extent, out: Slot, input: Input) {
  require extent.fits(), out.may_blend(input, extent.layout)

  spec area = extent.area(out)
  claim every band in 0..area.bands {
    every word in 0..area.words {
      input.place(band, word) < area.out or input.place(band, word) >= area.place(band, word)
    }
  }
}

pub proof fn blend_is_read(
  layout: Layout,
  out: Slot,
  work: Blend,
  truths: [Block],
  spot: Spot,
  inputs: (Bool, Bool, Bool),
  value: Bool,
) {
  claim if out.suits_blend(work, layout) and gives(work, truths, layout, spot, inputs, value) {
    shows(work.result(truths, out.band_for(spot), out.word_for(spot)), out.shape, spot, value)
  }

  (band, word) = (out.band_for(spot), out.word_for(spot))
  if out.suits_blend(work, layout) and gives(work, truths, layout, spot, inputs, value) {
    blend_goes_by_bits(work, truths, band, word)
  }
}

proof fn blend_goes_by_bits(work: Blend, truths: [Block], band: Int, word: Int) {
  spec (condition, then) = (
    block_at(truths, work.condition.place(band, word)),
    block_at(truths, work.then.place(band, word)),
  )
  spec otherwise = block_at(truths, work.otherwise.place(band, word))
  claim every k in 0..block_size {
    every j in 0..word_size {
      is_set(work.result(truths, band, word)[k], j)
        == if is_set(condition[k], j) {
          is_set(then[k], j)
        } else {
          is_set(otherwise[k], j) != work.is_flipped
        }
    }
  }
}

pub spec fn is_in_layout(spot: Spot, layout: Layout) -> Bool {
  spot.row < layout.tile_rows() and spot.column < layout.words * word_size
}

pub proof fn number_is_kept(
  slot: Slot,
  layout: Layout,
  now: [Line],
  before: [Line],
  start: Int,
  end: Int,
) {
  require only_differ_within(now, before, start, end),
    end <= slot.at or slot.number_end(layout) <= start
  claim every spot: Spot {
    every value: i32 {
      if is_in_layout(spot, layout) and slot.has_number(before, layout, spot, value) {
        slot.has_number(now, layout, spot, value)
      }
    }
  }
}

pub proof fn truth_is_kept(
  slot: Slot,
  layout: Layout,
  now: [Block],
  before: [Block],
  start: Int,
  end: Int,
) {
  require only_differ_within(now, before, start, end),
    end <= slot.at or slot.truth_end(layout) <= start
  claim every spot: Spot {
    every value: Bool {
      if is_in_layout(spot, layout) and slot.has_truth(before, layout, spot, value) {
        slot.has_truth(now, layout, spot, value)
      }
    }
  } by {
    prove slot.at <= slot.block_for(layout, spot) < slot.truth_end(layout)
  }
}

pub proof fn number_is_read(
  layout: Layout,
  operand: Operand,
  numbers: [Line],
  spot: Spot,
  value: i32,
) {
  require layout.suits(operand, :squares),
    Slot { at: 0, shape: :squares }.operand(operand).has_number(numbers, layout, spot, value)
  claim operand.number_for(numbers, spot.row, spot.column) == value
}

pub proof fn truth_is_read(layout: Layout, input: Input, truths: [Block], spot: Spot, value: Bool) {
  require layout.suits_input(input), slot_of(input).has_truth(truths, layout, spot, value)
  claim input.is_true(truths, spot.row, spot.column) == value
}
