// Runs a formula's program over a whole grid, a row at a time.
import ./formula { Formula }
import ./lanes { Block, block_size }
import ./plain
import ./program { Program, Slot }
import ./square { GridSize, Square, max_size }

// Returns the squares row by row.
pub fn paint(formula: Formula, size: GridSize) -> List<Square> {
  tested claim same as plain.paint

  var squares = List<Square>()
  each_row(program.compile(formula), size, (_, values, faults) => {
    for column in 0..size { squares.push(square_in(values, faults, column)) }
  })

  squares
}

// Counts the squares that don't have the target's color, with no need to store the grid.
pub fn count_wrong(program: Program, size: GridSize, target: [u8]) -> Size {
  require target.size == size * size

  var wrong: Size = 0
  each_row(program, size, (row, values, faults) => {
    wrong += wrong_in_row(values, faults, target[row * size..row * size + size])
  })

  wrong
}

simd fn wrong_in_row(values: [Block], faults: [Block], colors: [u8]) -> Size {
  require colors.size <= max_size, colors.size <= values.size * block_size
  require faults.size == values.size

  whole_blocks = colors.size / block_size
  var by_lane = [u32(0); block_size], wrong: Size = 0
  for i in 0..whole_blocks {
    (value, fault) = (values[i], faults[i])
    for k in 0..block_size {
      by_lane[k] +%= u32(is_wrong(value[k], fault[k], colors[i * block_size + k]))
    }
  }

  for count in by_lane { wrong += count }
  for column in whole_blocks * block_size..colors.size {
    wrong += Int(is_wrong(lane(values, column), lane(faults, column), colors[column]))
  }

  wrong
}

inline fn is_wrong(value: i32, fault: i32, color: u8) -> Bool { (fault != 0) | (value != color) }

fn square_in(values: [Block], faults: [Block], column: Size) -> Square {
  code = lane(faults, column)
  if code == 0 { :value(lane(values, column)) } else { :fault(program.fault_with_code(code)) }
}

inline fn lane(line: [Block], at: Size) -> i32 { line[at / block_size][at % block_size] }

// Calls visit with each row's number, values and fault codes. The lanes that fill out the last
// block are past the grid's edge, and may hold anything.
fn each_row(program: Program, size: GridSize, visit: fn(Size, [Block], [Block])) {
  width = size.ceil_div(block_size)
  var lines = List.filled(program.steps.size * width, [i32(0); block_size])
  run(program, program.once, edit lines, size, 0)
  for row in 0..size {
    run(program, program.each_row, edit lines, size, row)
    visit(row, line(lines, program.answer.values, width), line(lines, program.answer.faults, width))
  }
}

inline fn line(lines: [Block], slot: Slot, width: Size) -> [Block] {
  lines[slot * width..(slot + 1) * width]
}

simd fn run(program: Program, slots: [Slot], edit lines: [Block], size: GridSize, row: Size) {
  width = size.ceil_div(block_size)
  for slot in slots {
    start = slot * width
    run_step(program.steps[slot], lines[..start], edit lines[start..start + width], size, row)
  }
}

inline fn run_step(
  step: program.Step,
  done: [Block],
  edit out: [Block],
  size: GridSize,
  row: Size,
) {
  width = out.size
  match step {
    :constant(value) => lanes.fill(edit out, value)
    :size => lanes.fill(edit out, i32(size))
    :row_numbers | :column_numbers => {
      for i, edit block in out {
        for k in 0..block_size { block[k] = i32(i * block_size + k) }
      }
    }
    :spread(slot) => lanes.fill(edit out, lane(line(done, slot, width), row))
    :unary(operator, operand) => lanes.unary(operator, edit out, line(done, operand, width))
    :binary(operator, left, right) =>
      lanes.binary(operator, edit out, line(done, left, width), line(done, right, width))
    :select(condition, then, otherwise) => lanes.select(
      edit out,
      line(done, condition, width),
      line(done, then, width),
      line(done, otherwise, width),
    )
  }
}
