// What's true of a machine partway through a pass over a tile.
part of machine

pub spec data Pass { placement: Placement, is_sized: Bool, tile: Tile }

pub spec fn Pass.gates(self) -> Circuit { @placement.gates }

// The row just below the tile, in a grid of this size.
pub spec fn Pass.bottom(self, size: Int) -> Int {
  min(@tile.top + @placement.layout.tile_rows(), min(size, @gates().region.bottom))
}

// The steps that don't depend on the size are run at the largest.
pub spec fn Pass.is_in_region(self) -> Bool {
  region = @gates().region
  region.smallest <= @tile.size <= region.largest
    and (@is_sized or @tile.size == region.largest)
    and region.top <= @tile.top < @bottom(@tile.size)
}

spec fn Pass.is_run_by(self, extent: Extent, top: u8) -> Bool {
  @placement.is_sound()
    and @is_in_region()
    and top == @tile.top
    and extent.layout == @placement.layout
    and extent.columns == @tile.size
    and extent.rows == @bottom(@tile.size) - top
    and extent.layout.words * word_size >= @gates().region.largest
}

// Whether a trace is for one of the tile's squares, at a size for which this gate has been run.
pub spec fn Pass.covers(self, trace: Trace, id: Int) -> Bool {
  @gates().admits(trace)
    and @tile.top <= trace.place.row < @bottom(trace.place.size)
    and (trace.place.size == @tile.size or not @placement.entry(id).is_sized())
}

pub spec fn Pass.spot(self, trace: Trace) -> Spot {
  Spot { row: max(trace.place.row - @tile.top, 0), column: max(trace.place.column, 0) }
}

pub spec fn Pass.slot(self, id: Int) -> Slot {
  Slot { at: @placement.places.get(id) else 0, shape: @placement.shape(id) }
}

// Whether a gate's place has what the gate gives, at every square of the tile.
pub spec fn Pass.has_numbers(self, id: Int, numbers: [Line]) -> Bool {
  every trace: Trace {
    if @covers(trace, id) {
      @slot(id).has_number(numbers, @placement.layout, @spot(trace), trace.at(id))
    }
  }
}

pub spec fn Pass.has_truths(self, id: Int, truths: [Block]) -> Bool {
  every trace: Trace {
    if @covers(trace, id) {
      @slot(id).has_truth(truths, @placement.layout, @spot(trace), trace.at(id) != 0)
    }
  }
}

pub spec fn Pass.has_result(self, id: Int, numbers: [Line], truths: [Block]) -> Bool {
  opaque
  gate = @placement.entry(id).gate
  (not gate.is_number() or @has_numbers(id, numbers))
    and (not gate.is_truth() or @has_truths(id, truths))
}

// Whether every result that's still to be read is in its place.
pub spec fn Pass.has_live(self, next: Int, numbers: [Line], truths: [Block]) -> Bool {
  every id in 0..@gates().entries.size {
    if @placement.is_live(id, @is_sized, next) { @has_result(id, numbers, truths) }
  }
}

// Whether the results that every size shares are in their places.
spec fn Pass.has_kept(self, numbers: [Line], truths: [Block]) -> Bool {
  every id in 0..@gates().entries.size {
    if @placement.is_live(id, true, 0) { @has_result(id, numbers, truths) }
  }
}

pub spec fn Pass.count_in(self, id: Int) -> Int {
  @gates().count_in(id, @tile.top, @bottom(@tile.size), @tile.size)
}

pub spec fn is_count(placement: Placement, id: Int) -> Bool {
  program.is_needed(placement.last_readers, id) and placement.entry(id).gate is :count(_, _, _)
}

pub spec fn count_for(placement: Placement, id: Int, counts: [Size]) -> Int {
  counts.get(placement.start(id)) else 0
}

// Whether the pass's counts from gate `start` to just before `end` have had the tile's squares
// added to them, and the other counts are as they were.
pub spec fn Pass.has_counted(self, start: Int, end: Int, now: [Size], before: [Size]) -> Bool {
  every id in 0..@gates().entries.size {
    if is_count(@placement, id) {
      is_due = start <= id < end and @placement.is_in_pass(id, @is_sized)
      added = if is_due { @count_in(id) } else { 0 }
      count_for(@placement, id, now) == count_for(@placement, id, before) + added
    }
  }
}

spec fn Pass.is_ready_for(self, step: Step, numbers: [Line], truths: [Block]) -> Bool {
  @placement.is_step(step)
    and @placement.is_in_pass(step.gate, @is_sized)
    and @has_live(step.gate, numbers, truths)
}

spec fn Pass.has_written_number(self, id: Int, now: [Line], before: [Line]) -> Bool {
  only_differ_within(now, before, @placement.start(id), @placement.end(id))
    and @has_numbers(id, now)
}

spec fn Pass.has_written_truth(self, id: Int, now: [Block], before: [Block]) -> Bool {
  only_differ_within(now, before, @placement.start(id), @placement.end(id)) and @has_truths(id, now)
}
