// Runs a program's steps, a tile at a time.
part passes, proofs/runs, proofs/sweeps

import cpu/simd512
import ./bits { Area, Blend, Shells, word_size }
import ./circuit { Circuit, GateId, Trace }
import ./lines { Block, Line, block_size, only_differ_within }
import ./plain
import ./program { Placement, Program, Step, next_gate }
import ./puzzle { Puzzle }
import ./square { GridSize, max_size }
import ./steps { Extent, Slot, Spot }
import ./stencil { Canvas, Tile }

// The counts add up from tile to tile, and the rest is overwritten.
pub data Machine { numbers: List<Line>, truths: List<Block>, counts: List<Size> }

pub fn Machine.new(compiled: Program) -> Machine {
  Machine {
    numbers: List.filled(compiled.lines, lines.blank),
    truths: List.filled(compiled.blocks, bits.empty),
    counts: List.filled(compiled.counts, Size(0)),
  }
}

// Runs a program's region at each of these rising sizes, and returns what one of its count gates
// finds at each. Every count's total is added to the machine's.
pub fn Machine.sweep(
  edit self,
  compiled: Program,
  sizes: [GridSize],
  followed: GateId,
) -> List<Size> {
  proved require compiled.is_sound(), compiled.region.spans(sizes)
  claim has_found(result, compiled, sizes, followed, max_size)

  if compiled.only_counts_by_size { return @sweep_by_shells(compiled, sizes, followed) }
  region = compiled.region
  var found = List.filled(sizes.size, Size(0)), top = region.top
  while top < min(region.largest, region.bottom) {
    // The rows above the tile have been counted, at every size.
    invariant top >= region.top and has_found(found, compiled, sizes, followed, top)

    @add_tile(edit found, compiled, sizes, followed, u8(top))
    top += compiled.placement.layout.tile_rows()
  }

  found
}

// What a gate counts in a grid's part of the region, above this row.
pub spec fn count_above(compiled: Program, id: Int, size: Int, row: Int) -> Int {
  compiled.placement.gates.count_in(
    id,
    compiled.region.top,
    min(row, min(size, compiled.region.bottom)),
    size,
  )
}

pub spec fn has_found(
  found: [Size],
  compiled: Program,
  sizes: [GridSize],
  id: Int,
  row: Int,
) -> Bool {
  found.size == sizes.size and every at in 0..sizes.size {
    if is_count(compiled.placement, id) { found[at] == count_above(compiled, id, sizes[at], row) }
  }
}

fn Machine.add_tile(
  edit self,
  edit found: [Size],
  compiled: Program,
  sizes: [GridSize],
  followed: GateId,
  top: u8,
) {
  spec region = compiled.region
  spec placement = compiled.placement
  spec next = top + placement.layout.tile_rows()
  proved require compiled.is_sound(),
    region.spans(sizes),
    region.top <= top < min(region.largest, region.bottom)
  proved require has_found(found, compiled, sizes, followed, top)
  claim has_found(found, compiled, sizes, followed, next)

  counter = compiled.placement.places[followed]
  largest = Tile { size: compiled.region.largest, top }
  spec once = Pass { placement, is_sized: false, tile: largest }
  proof tile_adds_rows(compiled, followed, top)
  proof if is_count(placement, followed) { count_is_sized(placement, followed) }

  // If there's only one size, then it's counted with the steps that are run once.
  var seen = @counts[counter]
  @run(compiled, false, largest)
  first = sizes.partition_point(size => size <= top)
  for at in first..sizes.size {
    invariant once.has_kept(@numbers, @truths) and found.size == sizes.size
    invariant if is_count(placement, followed) {
      count_for(placement, followed, @counts) - seen
        == if region.smallest == region.largest and at == 0 { once.count_in(followed) } else { 0 }
    }

    invariant every i in 0..sizes.size {
      if is_count(placement, followed) {
        found[i] == count_above(compiled, followed, sizes[i], if i < at { next } else { top })
      }
    }

    tile = Tile { size: sizes[at], top }
    spec pass = Pass { placement, is_sized: true, tile }
    proof kept_results_carry(once, pass, @numbers, @truths)
    @run(compiled, true, tile)
    proof kept_results_carry(pass, once, @numbers, @truths)
    found[at] += @counts[counter] - seen
    seen = @counts[counter]
  }
}

// If only the counts depend on the size, then one pass over the largest grid does for them all.
fn Machine.sweep_by_shells(
  edit self,
  compiled: Program,
  sizes: [GridSize],
  followed: GateId,
) -> List<Size> {
  proved require compiled.is_sound(), compiled.region.spans(sizes), compiled.only_counts_by_size
  claim has_found(result, compiled, sizes, followed, max_size)

  (region, counter) = (compiled.region, compiled.placement.places[followed])
  var shells = List.filled(compiled.counts, bits.no_shells), top = region.top
  proof shells_start_empty(compiled, followed)
  while top < min(region.largest, region.bottom) {
    @run(compiled, false, Tile { size: region.largest, top: u8(top) })
    @add_to_shells(edit shells, compiled, proof_only(followed), u8(top))
    top += compiled.placement.layout.tile_rows()
  }

  for i, counted in shells { @counts[i] += bits.counts_by_size(counted, sizes).sum() }
  bits.counts_by_size(shells[counter], sizes)
}

// Whether a count gate's shells have all of its squares above this row.
spec fn has_shells(all: [Shells], compiled: Program, id: Int, row: Int) -> Bool {
  if is_count(compiled.placement, id) and all.get(compiled.placement.start(id)) is some(shells) {
    bits.has_only_blocks(shells, 8 * (row / block_size))
      and every size in compiled.region.smallest..compiled.region.largest + 1 {
        bits.within_shells(shells, size) == count_above(compiled, id, size, row)
      }
  }
}

fn Machine.add_to_shells(
  self,
  edit shells: [Shells],
  compiled: Program,
  followed: ProofOnly<GateId>,
  top: u8,
) {
  spec placement = compiled.placement
  spec once = Pass { placement, is_sized: false, tile: Tile { size: compiled.region.largest, top } }
  spec next = top + placement.layout.tile_rows()
  proved require compiled.is_sound(),
    compiled.only_counts_by_size,
    once.is_in_region(),
    top % block_size == 0
  proved require once.has_kept(@numbers, @truths), has_shells(shells, compiled, followed, top)
  claim has_shells(shells, compiled, followed, next)

  (region, layout) = (compiled.region, compiled.placement.layout)
  rows = min(layout.tile_rows(), min(region.largest, region.bottom) - top)
  area = Area { out: 0, bands: u8(rows.ceil_div(block_size)), words: layout.words, stride: 0 }
  proof tile_adds_rows(compiled, followed, top)
  proof if is_count(placement, followed) { count_is_sized(placement, followed) }
  for i, step in compiled.each_size {
    invariant has_shells(
      shells,
      compiled,
      followed,
      if followed < next_gate(compiled.each_size, i) { next } else { top },
    )

    :count(work) = step.work else panic("the program only counts")
    proof step_counts_every_size(compiled, once, step, work, area.bands, @numbers, @truths)
    proof if is_count(placement, followed) and followed != step.gate {
      counts_are_apart(once, followed, step.gate)
    }

    bits.add_to_shells(edit shells[step.out], @truths, work, top / block_size, area)
  }
}

// Runs the steps that depend on the size, or else those that don't, for as many of the region's
// rows as the layout holds.
pub fn Machine.run(edit self, compiled: Program, is_sized: Bool, tile: Tile) {
  spec pass = Pass { placement: compiled.placement, is_sized, tile }
  proved require compiled.is_sound(), pass.is_in_region()
  proved require not is_sized or pass.has_live(0, @numbers, @truths)
  claim pass.has_live(pass.gates().entries.size, @numbers, @truths)
  claim pass.has_counted(0, pass.gates().entries.size, @counts, old @counts)

  layout = compiled.placement.layout
  rows = min(layout.tile_rows(), min(tile.size, compiled.region.bottom) - tile.top)
  work = if is_sized { compiled.each_size[..] } else { compiled.once[..] }
  run(
    work,
    Extent { rows, columns: tile.size, layout },
    tile.top,
    compiled.puzzle,
    proof_only(pass),
    edit @numbers,
    edit @truths,
    edit @counts,
  )
}

simd fn run(
  work: [Step],
  extent: Extent,
  top: u8,
  puzzle: Puzzle?,
  pass: ProofOnly<Pass>,
  edit numbers: [Line],
  edit truths: [Block],
  edit counts: [Size],
) {
  spec end = pass.gates().entries.size
  proved require pass.is_run_by(extent, top),
    pass.placement.are_steps_before(work, pass.is_sized, end)
  proved require pass.has_live(0, numbers, truths), identical(puzzle, pass.gates().puzzle)
  claim pass.has_live(end, numbers, truths) and pass.has_counted(0, end, counts, old counts)

  simd512.enable()
  for i, step in work {
    // Each step finds its operands, since no result is overwritten while it's still to be read.
    invariant pass.has_live(next_gate(work, i), numbers, truths)
    invariant pass.has_counted(0, next_gate(work, i), counts, old counts)

    proof skipping_changes_nothing(
      pass,
      next_gate(work, i),
      step.gate,
      numbers,
      truths,
      counts,
      old counts,
    )
    run_step(step, extent, top, puzzle, pass, edit numbers, edit truths, edit counts)
  }
}

inline fn run_step(
  step: Step,
  extent: Extent,
  top: u8,
  puzzle: Puzzle?,
  pass: ProofOnly<Pass>,
  edit numbers: [Line],
  edit truths: [Block],
  edit counts: [Size],
) {
  spec id = step.gate
  proved require pass.is_run_by(extent, top), pass.is_ready_for(step, numbers, truths)
  proved require identical(puzzle, pass.gates().puzzle)
  claim pass.has_live(id + 1, numbers, truths) and pass.has_counted(id, id + 1, counts, old counts)

  proof operands_are_ready(pass, extent, step, numbers, truths)
  out = Slot { at: step.out, shape: step.shape }
  match step.work {
    :constant(value) => {
      steps.fill(edit numbers, out.at, value)
      prove pass.has_written_number(id, numbers, old numbers)
    }
    :size => {
      steps.fill(edit numbers, out.at, i32(extent.columns))
      prove pass.has_written_number(id, numbers, old numbers)
    }
    :count_up => {
      extent.count_up(edit numbers, out, top)
      prove pass.has_written_number(id, numbers, old numbers)
    }
    :compute(work) => {
      extent.compute(edit numbers, out, work)
      prove pass.has_written_number(id, numbers, old numbers)
    }
    :select(work) => {
      extent.select(edit numbers, out, truths, work)
      prove pass.has_written_number(id, numbers, old numbers)
    }
    :nowhere => {
      steps.clear(edit truths, out.at)
      prove pass.has_written_truth(id, truths, old truths)
    }
    :compare(work) => {
      extent.compare(edit truths, out, numbers, work)
      prove pass.has_written_truth(id, truths, old truths)
    }
    :cross(work) => extent.cross(edit truths, out, numbers, work)
    :blend(work) => {
      proof blend_gives_gate(pass, step, work, numbers, truths)
      extent.blend(edit truths, out, work)
      prove pass.has_written_truth(id, truths, old truths)
    }
    :target(plane) => {
      canvas = Canvas {
        puzzle: puzzle else panic("only a program for a puzzle has a target"),
        plane,
        tile: Tile { size: extent.columns, top },
        area: extent.area(out),
      }

      proof steps.area_fits(extent, out)
      stencil.paint(canvas, edit truths)
      proof target_is_painted(pass, extent, step, canvas, truths)
    }
    :count(work) => {
      proof blend_counts_gate(pass, step, work, step.shape, numbers, truths)
      counts[out.at] += extent.count(out.shape, truths, work)
    }
  }

  proof results_are_kept(pass, id, numbers, old numbers, truths, old truths)
}
