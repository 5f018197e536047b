// Runs a formula's program over a whole grid, a row at a time.
import ./formula { Formula }
import ./lanes { Block, block_size }
import ./plain
import ./program { Program, Slot }
import ./square { GridSize, Square }

// Returns the squares row by row.
pub fn paint(formula: Formula, size: GridSize) -> List<Square> {
  tested claim same as plain.paint

  var squares = List<Square>()
  each_row(program.compile(formula), size, (_, values, faults) => {
    for column in 0..size { squares.push(square_in(values, faults, column)) }
  })

  squares
}

fn square_in(values: [Block], faults: [Block], column: Size) -> Square {
  code = lane(faults, column)
  if code == 0 { :value(lane(values, column)) } else { :fault(program.fault_with_code(code)) }
}

inline fn lane(line: [Block], at: Size) -> i32 { line[at / block_size][at % block_size] }

// Calls visit with each row's number, values and fault codes. The lanes that fill out the last
// block are past the grid's edge, and may hold anything.
fn each_row(program: Program, size: GridSize, visit: fn(Size, [Block], [Block])) {
  width = size.ceil_div(block_size)
  var lines = List.filled(program.steps.size * width, [i32(0); block_size])
  run(program, program.once, edit lines, size, 0)
  for row in 0..size {
    run(program, program.each_row, edit lines, size, row)
    visit(row, line(lines, program.answer.values, width), line(lines, program.answer.faults, width))
  }
}

inline fn line(lines: [Block], slot: Slot, width: Size) -> [Block] {
  lines[slot * width..(slot + 1) * width]
}

simd fn run(program: Program, slots: [Slot], edit lines: [Block], size: GridSize, row: Size) {
  width = size.ceil_div(block_size)
  for slot in slots {
    start = slot * width
    run_step(program.steps[slot], lines[..start], edit lines[start..start + width], size, row)
  }
}

inline fn run_step(
  step: program.Step,
  done: [Block],
  edit out: [Block],
  size: GridSize,
  row: Size,
) {
  width = out.size
  match step {
    :constant(value) => lanes.fill(edit out, value)
    :size => lanes.fill(edit out, i32(size))
    :row_numbers | :column_numbers => {
      for i, edit block in out {
        for k in 0..block_size { block[k] = i32(i * block_size + k) }
      }
    }
    :spread(slot) => lanes.fill(edit out, lane(line(done, slot, width), row))
    :unary(operator, operand) => lanes.unary(operator, edit out, line(done, operand, width))
    :binary(operator, left, right) =>
      lanes.binary(operator, edit out, line(done, left, width), line(done, right, width))
    :select(condition, then, otherwise) => lanes.select(
      edit out,
      line(done, condition, width),
      line(done, then, width),
      line(done, otherwise, width),
    )
  }
}
