// Runs a program's steps, a tile at a time.
import cpu/simd512
import ./bits { Area, Shells, word_size }
import ./lines { Block, Line, Run, block_size, line_size }
import ./program { Layout, Program, Shape, Step }
import ./region { Region }
import ./square { GridSize }
import ./steps { Extent, Slot }
import ./stencil { Canvas, Tile }

// The counts add up from tile to tile, and the rest is overwritten.
pub data Machine { layout: Layout, numbers: List<Line>, truths: List<Block>, counts: List<Size> }

pub fn Machine.new(program: Program) -> Machine {
  Machine {
    layout: program.placement.layout,
    numbers: List.filled(program.lines, lines.blank),
    truths: List.filled(program.blocks, bits.empty),
    counts: List.filled(program.counts, Size(0)),
  }
}

// Runs a region at each of these rising sizes. It calls visit with a size's position and the
// counts, whenever it has just added to those for that size.
pub inline fn Machine.sweep(
  edit self,
  program: Program,
  region: Region,
  sizes: [GridSize],
  visit: fn(Size, edit [Size]),
) {
  var shells = List.filled(
    if program.only_counts_by_size { program.each_size.size } else { 0 },
    [bits.empty; 16],
  )
  var top = region.top
  while top < min(region.largest, region.bottom) {
    @run(program.once, Tile { size: region.largest, top: u8(top) }, region.bottom)
    if program.only_counts_by_size {
      @add_to_shells(edit shells, program, region, top)
    } else {
      for at in sizes.partition_point(size => size <= top)..sizes.size {
        @run(program.each_size, Tile { size: sizes[at], top: u8(top) }, region.bottom)
        visit(at, edit @counts)
      }
    }

    top += @layout.tile_rows()
  }

  if not program.only_counts_by_size { return }
  var within = List.filled(shells.size, Size(0)), shell = 0
  for at, size in sizes {
    for i, step in program.each_size {
      for k in shell..size { within[i] += shells[i][k / block_size][k % block_size] }
      @counts[step.out] += within[i]
    }

    shell = size
    visit(at, edit @counts)
  }
}

fn Machine.add_to_shells(self, edit shells: [Shells], program: Program, region: Region, top: Size) {
  rows = min(@layout.tile_rows(), min(region.largest, region.bottom) - top)
  area = Area { out: 0, bands: u8(rows.ceil_div(block_size)), words: @layout.words, stride: 0 }
  for i, step in program.each_size {
    :count(work) = step.work else panic("the program only counts")
    bits.add_to_shells(edit shells[i], @truths, work, u8(top / block_size), area)
  }
}

// Runs as many rows as the layout holds, but none from `bottom` down.
pub fn Machine.run(edit self, work: [Step], tile: Tile, bottom: Size) {
  rows = min(@layout.tile_rows(), min(tile.size, bottom) - tile.top)
  extent = Extent { rows, columns: tile.size, layout: @layout }
  run(work, extent, tile.top, edit @numbers, edit @truths, edit @counts)
}

simd fn run(
  work: [Step],
  extent: Extent,
  top: u8,
  edit numbers: [Line],
  edit truths: [Block],
  edit counts: [Size],
) {
  simd512.enable()
  (rows, size) = (extent.rows, extent.columns)
  for step in work {
    out = Slot { at: step.out, shape: step.shape }
    match step.work {
      :constant(value) => steps.fill(edit numbers, out.at, value)
      :size => steps.fill(edit numbers, out.at, i32(size))
      :count_up => extent.count_up(edit numbers, out, top)
      :compute(arithmetic) => extent.compute(edit numbers, out, arithmetic)
      :select(selection) => extent.select(edit numbers, out, truths, selection)
      :nowhere => { truths[out.at] = bits.empty }
      :compare(comparison) => extent.compare(edit truths, out, numbers, comparison)
      :cross(crossing) => extent.cross(edit truths, out, numbers, crossing)
      :blend(blend) => extent.blend(edit truths, out, blend)
      :target(puzzle, plane) => stencil.paint(
        Canvas { puzzle, plane, tile: Tile { size, top }, area: extent.area(out) },
        edit truths,
      )
      :count(blend) => {
        // If the rows are all alike, or the columns, then only one has to be counted.
        shape = out.shape
        (counted_rows, copies_down) = if shape is :rows | :squares { (rows, 1) } else { (1, rows) }
        (columns, copies_across) = if shape is :columns | :squares { (size, 1) } else { (1, size) }
        counts[out.at] += Int(bits.count_true(truths, blend, counted_rows, columns)) * copies_down
          * copies_across
      }
    }
  }
}
