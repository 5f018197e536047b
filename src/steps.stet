// Runs one step over a tile, by the vector loop that suits its shape.
//
// The claims here go a square at a time: if a step's operands have certain values for a square,
// then its result has the right one. The lanes and the bits past the grid's edge may hold anything.
part proofs/steps

import ./bits { Area, Blend, Comparison, Input, Selection, block_at, is_set, word_size }
import ./bounds { result_of }
import ./crossing { Crossing }
import ./lines {
  Arithmetic, Block, Line, Offset, Operand, Run, block_size, lane_at, line_at, line_size, max_small,
  only_differ_within,
}
import ./program { Layout, Shape, input_shape, operand_shape }
import ./square { GridSize }

// How many rows and columns a tile has, and how its results are laid out.
pub data Extent { rows: GridSize, columns: GridSize, layout: Layout }

pub spec fn Extent.fits(self) -> Bool {
  @rows <= @layout.tile_rows() and @columns <= @layout.words * word_size
}

inline fn Extent.bands(self) -> u8 { u8((@rows + 15) / block_size) }

inline fn Extent.lines(self, shape: Shape) -> u8 {
  claim result == match shape {
    :uniform => 1
    :rows => (@rows + 63) / line_size
    :columns => (@columns + 63) / line_size
    :squares => (@columns + 3) / 4
  }

  [1, u8((@rows + 63) / line_size), u8((@columns + 63) / line_size), u8((@columns + 3) / 4)][Int(
    shape
  )]
}

// Where a result starts, and what it varies by.
pub data Slot { at: Offset, shape: Shape }

pub inline fn Extent.area(self, out: Slot) -> Area {
  Area {
    out: out.at,
    bands: if out.shape is :rows | :squares { @bands() } else { 1 },
    words: if out.shape is :columns | :squares { u8((@columns + 31) / word_size) } else { 1 },
    stride: @layout.truth_stride(out.shape),
  }
}

// A square, by its row in the tile.
pub spec data Spot { row: Int, column: Int } where row >= 0 and column >= 0

pub spec fn Extent.has(self, spot: Spot) -> Bool { spot.row < @rows and spot.column < @columns }

pub spec fn Slot.number_end(self, layout: Layout) -> Int { @at + layout.lengths()[Int(@shape)] }

pub spec fn Slot.truth_end(self, layout: Layout) -> Int { @at + layout.lengths()[4 + Int(@shape)] }

// Whether this is a square's number. A uniform one fills its line.
pub spec fn Slot.has_number(self, numbers: [Line], layout: Layout, spot: Spot, value: i32) -> Bool {
  opaque
  Spot { row, column } = spot
  match @shape {
    :uniform => every part in 0..4 {
      every k in 0..block_size { line_at(numbers, @at)[part][k] == value }
    }
    :rows => lane_at(numbers, @at, row) == value
    :columns => lane_at(numbers, @at, column) == value
    :squares => line_at(numbers, @at + row / block_size * layout.band_lines() + column / 4)[column
        % 4][row % block_size]
      == value
  }
}

pub spec fn Slot.block_for(self, layout: Layout, spot: Spot) -> Int {
  @at
    + spot.row / block_size * layout.truth_stride(@shape)
    + if @shape.is_wide() { spot.column / word_size } else { 0 }
}

// Whether a block has a square's truth, all along any direction in which that doesn't vary.
pub spec fn shows(block: Block, shape: Shape, spot: Spot, value: Bool) -> Bool {
  every k in 0..block_size {
    every j in 0..word_size {
      if (k == spot.row % block_size or not shape.is_tall())
          and (j == spot.column % word_size or not shape.is_wide()) {
        is_set(block[k], j) == value
      }
    }
  }
}

pub spec fn Slot.has_truth(self, truths: [Block], layout: Layout, spot: Spot, value: Bool) -> Bool {
  opaque
  shows(block_at(truths, @block_for(layout, spot)), @shape, spot, value)
}

pub spec fn Slot.operand(self, operand: Operand) -> Slot {
  Slot { at: operand.at, shape: operand_shape(operand, @shape) }
}

pub spec fn slot_of(input: Input) -> Slot { Slot { at: input.at, shape: input_shape(input) } }

// Whether a step that writes a number here can read this operand, which may be in the same place.
pub spec fn Slot.may_read(self, operand: Operand, layout: Layout) -> Bool {
  from = @operand(operand)
  layout.suits(operand, @shape)
    and (from == self or from.number_end(layout) <= @at or @number_end(layout) <= from.at)
}

pub spec fn Slot.suits(self, input: Input, layout: Layout) -> Bool {
  layout.suits_input(input) and input_shape(input).is_within(@shape)
}

// The same, for a step that writes a truth.
pub spec fn Slot.may_blend(self, input: Input, layout: Layout) -> Bool {
  from = slot_of(input)
  @suits(input, layout)
    and (from == self or from.truth_end(layout) <= @at or @truth_end(layout) <= from.at)
}

pub inline fn fill(edit numbers: [Line], out: Offset, value: i32) {
  claim only_differ_within(numbers, old numbers, out, out + 1)
  claim every layout: Layout {
    every spot: Spot {
      Slot { at: out, shape: :uniform }.has_number(numbers, layout, spot, value)
    }
  }

  numbers[out] = lines.filled(value)
}

pub inline fn clear(edit truths: [Block], out: Offset) {
  claim only_differ_within(truths, old truths, out, out + 1)
  claim every layout: Layout {
    every spot: Spot {
      Slot { at: out, shape: :uniform }.has_truth(truths, layout, spot, false)
    }
  }

  truths[out] = bits.empty
}

// Gives each square its row, in a grid where the tile starts at `top`, or else its column.
pub inline fn Extent.count_up(self, edit numbers: [Line], out: Slot, top: u8) {
  spec is_ready = @fits() and out.shape is :rows | :columns
  claim if is_ready {
    only_differ_within(numbers, old numbers, out.at, out.number_end(@layout))
  }

  claim every spot: Spot {
    if is_ready and @has(spot) {
      out.has_number(
        numbers,
        @layout,
        spot,
        i32(if out.shape is :rows { top + spot.row } else { spot.column }),
      )
    }
  }

  lines.count_up(edit numbers, out.at, @lines(out.shape), if out.shape is :rows { top } else { 0 })
}

inline fn Extent.band_run(self, out: Offset, band: u8, stride: u8) -> Run {
  Run { out: out + Int(band) * stride, count: @lines(:squares), band }
}

// Whether the arithmetic is done for a tile's first rows.
pub spec fn Extent.has_computed(
  self,
  rows: Int,
  out: Slot,
  work: Arithmetic,
  now: [Line],
  before: [Line],
) -> Bool {
  every spot: Spot {
    every a: i32 {
      every b: i32 {
        if @has(spot)
            and spot.row < rows
            and out.operand(work.left).has_number(before, @layout, spot, a)
            and out.operand(work.right).has_number(before, @layout, spot, b)
            and (not work.is_small or -max_small <= a <= max_small) {
          out.has_number(now, @layout, spot, result_of(work.operation, a, b))
        }
      }
    }
  }
}

pub inline fn Extent.compute(self, edit numbers: [Line], out: Slot, work: Arithmetic) {
  spec is_ready = @fits() and out.may_read(work.left, @layout) and out.may_read(work.right, @layout)
  claim if is_ready {
    only_differ_within(numbers, old numbers, out.at, out.number_end(@layout))
  }

  claim if is_ready { @has_computed(@rows, out, work, numbers, old numbers) }

  match out.shape {
    :uniform => {
      (a, b) = (numbers[work.left.at][0][0], numbers[work.right.at][0][0])
      fill(edit numbers, out.at, work.operation.apply(a, b))
    }
    :rows | :columns => {
      run = Run { out: out.at, count: @lines(out.shape), is_by_square: false }

      // The right operand is read in the same way as the left.
      proof if is_ready { line_is_read(self, out, work.right, run, numbers) }

      lines.compute(edit numbers, run, work)
    }
    :squares => @compute_squares(edit numbers, out, work)
  }
}

inline fn Extent.compute_squares(self, edit numbers: [Line], out: Slot, work: Arithmetic) {
  spec is_ready = @fits() and out.may_read(work.left, @layout) and out.may_read(work.right, @layout)
  proved require out.shape is :squares
  claim if is_ready {
    only_differ_within(numbers, old numbers, out.at, out.number_end(@layout))
  }

  claim if is_ready { @has_computed(@rows, out, work, numbers, old numbers) }

  for band in 0..@bands() {
    invariant if is_ready {
      only_differ_within(numbers, old numbers, out.at, out.at + band * @layout.band_lines())
    }

    invariant if is_ready {
      @has_computed(band * block_size, out, work, numbers, old numbers)
    }

    run = @band_run(out.at, u8(band), @layout.band_lines())
    proof if is_ready {
      band_survives(self, out, work.left, run, numbers, old numbers)
      band_survives(self, out, work.right, run, numbers, old numbers)
    }

    lines.compute(edit numbers, run, work)
  }
}

// Whether the selection is done for a tile's first rows.
pub spec fn Extent.has_selected(
  self,
  rows: Int,
  out: Slot,
  work: Selection,
  now: [Line],
  before: [Line],
  truths: [Block],
) -> Bool {
  every spot: Spot {
    every is_then: Bool {
      every a: i32 {
        every b: i32 {
          if @has(spot)
              and spot.row < rows
              and slot_of(work.condition).has_truth(truths, @layout, spot, is_then)
              and out.operand(work.then).has_number(before, @layout, spot, a)
              and out.operand(work.otherwise).has_number(before, @layout, spot, b) {
            out.has_number(now, @layout, spot, if is_then { a } else { b })
          }
        }
      }
    }
  }
}

pub spec fn Extent.may_select(self, out: Slot, work: Selection) -> Bool {
  @fits()
    and out.suits(work.condition, @layout)
    and out.may_read(work.then, @layout)
    and out.may_read(work.otherwise, @layout)
}

pub inline fn Extent.select(
  self,
  edit numbers: [Line],
  out: Slot,
  truths: [Block],
  work: Selection,
) {
  spec is_ready = @may_select(out, work)
  claim if is_ready {
    only_differ_within(numbers, old numbers, out.at, out.number_end(@layout))
  }

  claim if is_ready {
    @has_selected(@rows, out, work, numbers, old numbers, truths)
  }

  if out.shape is :squares { return @select_squares(edit numbers, out, truths, work) }
  count = @lines(out.shape)
  proof if is_ready {
    line_is_read(self, out, work.then, bits.short_run(out.at, count), numbers)
    line_is_read(self, out, work.otherwise, bits.short_run(out.at, count), numbers)
    choice_is_read(self, out, work, truths)
  }

  if out.shape is :columns {
    bits.select_columns(edit numbers, out.at, count, truths, work)
  } else {
    bits.select_rows(edit numbers, out.at, count, truths, work)
  }
}

inline fn Extent.select_squares(
  self,
  edit numbers: [Line],
  out: Slot,
  truths: [Block],
  work: Selection,
) {
  spec is_ready = @may_select(out, work)
  proved require out.shape is :squares
  claim if is_ready {
    only_differ_within(numbers, old numbers, out.at, out.number_end(@layout))
  }

  claim if is_ready {
    @has_selected(@rows, out, work, numbers, old numbers, truths)
  }

  proof if is_ready { choice_is_read(self, out, work, truths) }
  for band in 0..@bands() {
    invariant if is_ready {
      only_differ_within(numbers, old numbers, out.at, out.at + band * @layout.band_lines())
    }

    invariant if is_ready {
      @has_selected(band * block_size, out, work, numbers, old numbers, truths)
    }

    run = @band_run(out.at, u8(band), @layout.band_lines())
    proof if is_ready {
      band_survives(self, out, work.then, run, numbers, old numbers)
      band_survives(self, out, work.otherwise, run, numbers, old numbers)
    }

    bits.select_squares(edit numbers, run, truths, work)
  }
}

// Whether the comparison is done for a tile's first rows.
pub spec fn Extent.has_compared(
  self,
  rows: Int,
  out: Slot,
  work: Comparison,
  truths: [Block],
  numbers: [Line],
) -> Bool {
  every spot: Spot {
    every a: i32 {
      every b: i32 {
        if @has(spot)
            and spot.row < rows
            and out.operand(work.left).has_number(numbers, @layout, spot, a)
            and out.operand(work.right).has_number(numbers, @layout, spot, b) {
          out.has_truth(truths, @layout, spot, if work.test is :less { a < b } else { a == b })
        }
      }
    }
  }
}

pub inline fn Extent.compare(
  self,
  edit truths: [Block],
  out: Slot,
  numbers: [Line],
  work: Comparison,
) {
  spec is_ready =
    @fits() and @layout.suits(work.left, out.shape) and @layout.suits(work.right, out.shape)
  claim if is_ready {
    only_differ_within(truths, old truths, out.at, out.truth_end(@layout))
  }

  claim if is_ready { @has_compared(@rows, out, work, truths, numbers) }

  if out.shape is :squares { return @compare_squares(edit truths, out, numbers, work) }
  count = @lines(out.shape)

  if out.shape is :columns {
    bits.compare_columns(edit truths, out.at, count, numbers, work)
  } else {
    bits.compare_rows(edit truths, out.at, count, numbers, work)
  }
}

inline fn Extent.compare_squares(
  self,
  edit truths: [Block],
  out: Slot,
  numbers: [Line],
  work: Comparison,
) {
  spec is_ready =
    @fits() and @layout.suits(work.left, out.shape) and @layout.suits(work.right, out.shape)
  proved require out.shape is :squares
  claim if is_ready {
    only_differ_within(truths, old truths, out.at, out.truth_end(@layout))
  }

  claim if is_ready { @has_compared(@rows, out, work, truths, numbers) }

  for band in 0..@bands() {
    invariant if is_ready {
      only_differ_within(truths, old truths, out.at, out.at + band * @layout.words)
    }

    invariant if is_ready { @has_compared(band * block_size, out, work, truths, numbers) }

    run = @band_run(out.at, u8(band), @layout.words)
    spec before = truths
    proof if is_ready {
      band_is_read(self, out, work.left, run, numbers)
      band_is_read(self, out, work.right, run, numbers)
    }

    bits.compare_squares(edit truths, run, numbers, work)
    proof if is_ready {
      band_is_compared(self, out, run, work, truths, before, numbers)
    }
  }
}

pub inline fn Extent.cross(self, edit truths: [Block], out: Slot, numbers: [Line], work: Crossing) {
  spec is_ready = @fits() and out.shape is :squares
  claim if is_ready {
    only_differ_within(truths, old truths, out.at, out.truth_end(@layout))
  }

  claim every spot: Spot {
    every column: i32 {
      every row: i32 {
        if is_ready
            and @has(spot)
            and Slot { at: work.columns, shape: :columns }.has_number(
              numbers, @layout, spot, column,
            )
            and Slot { at: work.rows, shape: :rows }.has_number(numbers, @layout, spot, row) {
          out.has_truth(truths, @layout, spot, work.relation.holds(column, row))
        }
      }
    }
  }

  proof if is_ready { area_fits(self, out) }
  crossing.cross(edit truths, @area(out), numbers, work)
}

// Whether a blend's inputs have truths for a square, which make it this.
pub spec fn gives(
  work: Blend,
  truths: [Block],
  layout: Layout,
  spot: Spot,
  inputs: (Bool, Bool, Bool),
  value: Bool,
) -> Bool {
  slot_of(work.condition).has_truth(truths, layout, spot, inputs.0)
    and slot_of(work.then).has_truth(truths, layout, spot, inputs.1)
    and slot_of(work.otherwise).has_truth(truths, layout, spot, inputs.2)
    and value == if inputs.0 { inputs.1 } else { inputs.2 != work.is_flipped }
}

pub spec fn Slot.suits_blend(self, work: Blend, layout: Layout) -> Bool {
  @suits(work.condition, layout) and @suits(work.then, layout) and @suits(work.otherwise, layout)
}

pub inline fn Extent.blend(self, edit truths: [Block], out: Slot, work: Blend) {
  spec is_ready = @fits()
    and out.may_blend(work.condition, @layout)
    and out.may_blend(work.then, @layout)
    and out.may_blend(work.otherwise, @layout)
  claim if is_ready {
    only_differ_within(truths, old truths, out.at, out.truth_end(@layout))
  }

  claim every spot: Spot {
    every inputs: (Bool, Bool, Bool) {
      every value: Bool {
        if is_ready and @has(spot) and gives(work, old truths, @layout, spot, inputs, value) {
          out.has_truth(truths, @layout, spot, value)
        }
      }
    }
  } by {
    blend_is_read(@layout, out, work, old truths, spot, inputs, value)
  }

  proof if is_ready {
    area_fits(self, out)
    input_survives(self, out, work.condition)
    input_survives(self, out, work.then)
    input_survives(self, out, work.otherwise)
  }

  bits.blend(edit truths, @area(out), work)
}

pub spec fn count_by_shape(
  shape: Shape,
  rows: Int,
  columns: Int,
  truths: [Block],
  work: Blend,
) -> Int {
  match shape {
    :uniform => work.count_in(truths, 1, 1) * rows * columns
    :rows => work.count_in(truths, rows, 1) * columns
    :columns => work.count_in(truths, 1, columns) * rows
    :squares => work.count_in(truths, rows, columns)
  }
}

// If the rows are all alike, or the columns, then only one has to be counted.
pub inline fn Extent.count(self, shape: Shape, truths: [Block], work: Blend) -> Size {
  claim result == count_by_shape(shape, @rows, @columns, truths, work)

  (rows, copies_down) = if shape is :rows | :squares { (@rows, 1) } else { (1, @rows) }
  (columns, copies_across) = if shape is :columns | :squares {
    (@columns, 1)
  } else {
    (1, @columns)
  }

  Int(bits.count_true(truths, work, rows, columns)) * copies_down * copies_across
}
