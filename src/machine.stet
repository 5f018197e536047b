// Runs a program's steps, a tile at a time.
import cpu/simd512
import ./bits { Area, Shells, word_size }
import ./crossing
import ./lines { Block, Line, Run, block_size, line_size }
import ./program { Layout, Program, Shape, Step }
import ./region { Region }
import ./square { GridSize }
import ./stencil { Canvas, Tile }

// The counts add up from tile to tile, and the rest is overwritten.
pub data Machine { layout: Layout, numbers: List<Line>, truths: List<Block>, counts: List<Size> }

pub fn Machine.new(program: Program) -> Machine {
  Machine {
    layout: program.placement.layout,
    numbers: List.filled(program.lines, lines.blank),
    truths: List.filled(program.blocks, bits.empty),
    counts: List.filled(program.counts, Size(0)),
  }
}

// Runs a region at each of these rising sizes. It calls visit with a size's position and the
// counts, whenever it has just added to those for that size.
pub inline fn Machine.sweep(
  edit self,
  program: Program,
  region: Region,
  sizes: [GridSize],
  visit: fn(Size, edit [Size]),
) {
  var shells = List.filled(
    if program.only_counts_by_size { program.each_size.size } else { 0 },
    [bits.empty; 16],
  )
  var top = region.top
  while top < min(region.largest, region.bottom) {
    @run(program.once, Tile { size: region.largest, top: u8(top) }, region.bottom)
    if program.only_counts_by_size {
      @add_to_shells(edit shells, program, region, top)
    } else {
      for at in sizes.partition_point(size => size <= top)..sizes.size {
        @run(program.each_size, Tile { size: sizes[at], top: u8(top) }, region.bottom)
        visit(at, edit @counts)
      }
    }

    top += @layout.tile_rows()
  }

  if not program.only_counts_by_size { return }
  var within = List.filled(shells.size, Size(0)), shell = 0
  for at, size in sizes {
    for i, step in program.each_size {
      for k in shell..size { within[i] += shells[i][k / block_size][k % block_size] }
      @counts[step.out] += within[i]
    }

    shell = size
    visit(at, edit @counts)
  }
}

fn Machine.add_to_shells(self, edit shells: [Shells], program: Program, region: Region, top: Size) {
  rows = min(@layout.tile_rows(), min(region.largest, region.bottom) - top)
  area = Area { out: 0, bands: u8(rows.ceil_div(block_size)), words: @layout.words, stride: 0 }
  for i, step in program.each_size {
    :count(work) = step.work else panic("the program only counts")
    bits.add_to_shells(edit shells[i], @truths, work, u8(top / block_size), area)
  }
}

// Runs as many rows as the layout holds, but none from `bottom` down.
pub fn Machine.run(edit self, steps: [Step], tile: Tile, bottom: Size) {
  rows = min(@layout.tile_rows(), min(tile.size, bottom) - tile.top)
  run(steps, tile, rows, @layout, edit @numbers, edit @truths, edit @counts)
}

// The lanes and the bits that are past the grid's edge may hold anything.
simd fn run(
  steps: [Step],
  tile: Tile,
  rows: Size,
  layout: Layout,
  edit numbers: [Line],
  edit truths: [Block],
  edit counts: [Size],
) {
  require 0 < rows <= 256

  simd512.enable()
  size = tile.size
  (bands, words) = (u8((rows + 15) / block_size), u8((size + 31) / word_size))
  lines_by_shape = [1, u8((rows + 63) / line_size), u8((size + 63) / line_size), u8((size + 3) / 4)]
  for step in steps {
    (out, shape) = (step.out, step.shape)
    line_count = lines_by_shape[Int(shape)]
    area = Area {
      out,
      bands: if shape is :rows | :squares { bands } else { 1 },
      words: if shape is :columns | :squares { words } else { 1 },
      stride: layout.truth_stride(shape),
    }

    match step.work {
      :constant(value) => { numbers[out] = lines.filled(value) }
      :size => { numbers[out] = lines.filled(i32(size)) }
      :count_up =>
        lines.count_up(edit numbers, out, line_count, if shape is :rows { tile.top } else { 0 })
      :compute(work) if shape is :uniform => {
        (a, b) = (numbers[work.left.at][0][0], numbers[work.right.at][0][0])
        numbers[out] = lines.filled(work.operation.apply(a, b))
      }
      :compute(work) if shape is not :squares =>
        lines.compute(edit numbers, Run { out, count: line_count, is_by_square: false }, work)
      :compute(work) => for band in 0..bands {
        first = out + Int(band) * layout.band_lines()
        lines.compute(edit numbers, Run { out: first, count: line_count, band: u8(band) }, work)
      }
      :select(work) => match shape {
        :uniform | :rows => bits.select_rows(edit numbers, out, line_count, truths, work)
        :columns => bits.select_columns(edit numbers, out, line_count, truths, work)
        :squares => for band in 0..bands {
          first = out + Int(band) * layout.band_lines()
          bits.select_squares(
            edit numbers,
            Run { out: first, count: line_count, band: u8(band) },
            truths,
            work,
          )
        }
      }
      :nowhere => { truths[out] = bits.empty }
      :compare(work) => match shape {
        :uniform | :rows => bits.compare_rows(edit truths, out, line_count, numbers, work)
        :columns => bits.compare_columns(edit truths, out, line_count, numbers, work)
        :squares => for band in 0..bands {
          first = out + Int(band) * layout.words
          bits.compare_squares(
            edit truths,
            Run { out: first, count: line_count, band: u8(band) },
            numbers,
            work,
          )
        }
      }
      :cross(work) => crossing.cross(edit truths, area, numbers, work)
      :blend(work) => bits.blend(edit truths, area, work)
      :target(puzzle, plane) => stencil.paint(Canvas { puzzle, plane, tile, area }, edit truths)
      :count(work) => {
        // If the rows are all alike, or the columns, then only one has to be counted.
        (counted_rows, copies_down) = if shape is :rows | :squares { (rows, 1) } else { (1, rows) }
        (columns, copies_across) = if shape is :columns | :squares { (size, 1) } else { (1, size) }
        counts[out] += Int(bits.count_true(truths, work, counted_rows, columns)) * copies_down
          * copies_across
      }
    }
  }
}
