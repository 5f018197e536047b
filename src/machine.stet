// Runs a program's steps on one tile.
import cpu/simd512
import ./bits { Patch, patch_rows }
import ./lines { Line, line_size }
import ./program { Program, Shape, Step }
import ./puzzle { Puzzle }
import ./stencil { Tile }

// The counts add up from tile to tile, and the rest is overwritten.
pub data Machine { puzzle: Puzzle, lines: List<Line>, patches: List<Patch>, counts: List<u64> }

// The puzzle only matters to a program that reads the target.
pub fn Machine.new(program: Program, puzzle: Puzzle = :poland) -> Machine {
  Machine {
    puzzle,
    lines: List.filled(program.lines, [i32(0); line_size]),
    patches: List.filled(program.patches, [u64(0); patch_rows]),
    counts: List.filled(program.counts, u64(0)),
  }
}

// Calls visit with the top and the left of each tile of a grid.
pub inline fn each_tile(program: Program, size: Size, visit: fn(u8, u8)) {
  var top = 0
  while top < size {
    for left in 0..size by line_size { visit(u8(top), u8(left)) }
    top += program.tile_rows
  }
}

pub fn Machine.run(edit self, steps: [Step], tile: Tile, tile_rows: Size) {
  rows = min(tile_rows, tile.size - tile.top)
  run(steps, tile, rows, @puzzle, edit @lines, edit @patches, edit @counts)
}

// The lanes and the bits that are past the grid's edge may hold anything.
simd fn run(
  steps: [Step],
  tile: Tile,
  rows: Size,
  puzzle: Puzzle,
  edit numbers: [Line],
  edit patches: [Patch],
  edit counts: [u64],
) {
  require 0 < rows <= 256, tile.left < tile.size

  simd512.enable()
  patch_count = rows.ceil_div(patch_rows)
  row_lines = rows.ceil_div(line_size)
  for step in steps {
    out = step.out
    match step.work {
      :constant(value) => { numbers[out] = [value; line_size] }
      :size => { numbers[out] = [i32(tile.size); line_size] }
      :row_numbers => lines.count_up(edit numbers, out, row_lines, tile.top)
      :column_numbers => lines.count_up(edit numbers, out, 1, tile.left)
      :compute_uniform(work) => {
        value = work.operation.apply(numbers[work.left.at][0], numbers[work.right.at][0])
        numbers[out] = [value; line_size]
      }
      :compute(work, shape) => {
        count = match shape {
          :rows => row_lines
          :squares => rows
          else => 1
        }

        lines.compute(edit numbers, out, count, work)
      }
      :select(work, :rows) => bits.select_rows(edit numbers, out, patch_count, patches, work)
      :select(work, shape) =>
        bits.select(edit numbers, out, if shape is :squares { rows } else { 1 }, patches, work)
      :nowhere => bits.fill(edit patches, out, patch_count, (_, _) => 0)
      :compare(work, :rows) => bits.compare_rows(edit patches, out, patch_count, numbers, work)
      :compare(work, :squares) => bits.compare_squares(edit patches, out, rows, numbers, work)
      :compare(work, _) => bits.compare_columns(edit patches, out, patch_count, numbers, work)
      :cross(work) => bits.cross(edit patches, out, patch_count, numbers, work)
      :blend(work) => bits.blend(edit patches, out, patch_count, work)
      :target(plane) => stencil.paint(puzzle, plane, tile, edit patches, out, patch_count)
      :count(work) => {
        counts[out] += bits.count_true(patches, work, rows, tile.size - tile.left)
      }
    }
  }
}
