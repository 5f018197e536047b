// How the tiles and the sizes of a region fit together.
part of machine

proof fn count_is_sized(placement: Placement, id: Int) {
  spec region = placement.gates.region

  require is_count(placement, id)

  claim placement.entry(id).is_sized() == (region.smallest < region.largest)
}

proof fn tile_adds_rows(compiled: Program, id: Int, top: Int) {
  spec (gates, region) = (compiled.placement.gates, compiled.region)
  spec next = top + compiled.placement.layout.tile_rows()

  require top >= region.top

  claim every size in 1..max_size + 1 {
    count_above(compiled, id, size, next)
      == count_above(compiled, id, size, top)
        + gates.count_in(id, top, min(next, min(size, region.bottom)), size)
  }
}

// A result that doesn't depend on the size does for a pass at any size.
proof fn kept_results_carry(from: Pass, to: Pass, numbers: [Line], truths: [Block]) {
  require identical(from.placement, to.placement),
    from.tile.top == to.tile.top,
    from.has_kept(numbers, truths)
  claim every id in 0..to.gates().entries.size {
    if to.placement.is_live(id, true, 0) { to.has_result(id, numbers, truths) }
  } by {
    prove from.has_result(id, numbers, truths)
  }
}

proof fn shells_start_empty(compiled: Program, id: Int) {
  claim bits.has_only_blocks(bits.no_shells, 0)
  claim every size in 1..max_size + 1 {
    bits.within_shells(bits.no_shells, size) == count_above(compiled, id, size, compiled.region.top)
  }
}

proof fn step_counts_at(
  compiled: Program,
  once: Pass,
  step: Step,
  work: Blend,
  size: GridSize,
  numbers: [Line],
  truths: [Block],
) {
  spec (placement, top) = (compiled.placement, once.tile.top)

  require compiled.is_sound(),
    compiled.only_counts_by_size,
    identical(once.placement, placement),
    once.is_in_region()
  require once.has_kept(numbers, truths),
    placement.is_step(step),
    placement.is_in_pass(step.gate, true),
    step.work == :count(work)
  require compiled.region.smallest <= size <= compiled.region.largest

  claim placement.gates.count_in(step.gate, top, once.bottom(size), size)
    == work.count_in(truths, once.bottom(size) - top, size)

  if size > top {
    pass = Pass { placement, is_sized: true, tile: Tile { size, top } }
    kept_results_carry(once, pass, numbers, truths)

    blend_counts_gate(pass, step, work, :squares, numbers, truths)
  }
}

proof fn step_counts_every_size(
  compiled: Program,
  once: Pass,
  step: Step,
  work: Blend,
  bands: Int,
  numbers: [Line],
  truths: [Block],
) {
  spec (placement, region, top) = (compiled.placement, compiled.region, once.tile.top)

  require compiled.is_sound(),
    compiled.only_counts_by_size,
    identical(once.placement, placement),
    once.is_in_region()
  require once.has_kept(numbers, truths),
    placement.is_step(step),
    placement.is_in_pass(step.gate, true),
    step.work == :count(work)
  require top % block_size == 0, bands == (once.bottom(region.largest) - top).ceil_div(block_size)

  claim is_count(placement, step.gate) and step.out == placement.start(step.gate)
  claim every size in region.smallest..region.largest + 1 {
    placement.gates.count_in(step.gate, top, once.bottom(size), size)
      == work.count_in(truths, min(size - top, bands * block_size), size)
  } by {
    step_counts_at(compiled, once, step, work, size, numbers, truths)
  }
}
