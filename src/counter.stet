// Compiles a circuit's counts, and runs them over its region.
import ./circuit { Circuit, Count }
import ./machine { Machine }
import ./program { Program }
import ./square { GridSize }

pub type Counter {
  pub readonly compiled: Program,
  pub readonly counts: List<Count>,
  pub readonly sizes: List<GridSize>,
  pub readonly footprint: Int,  // How large its circuit was.
}
  claim @compiled.is_sound() and @compiled.region.spans(@sizes)
  claim every count in @counts { @compiled.placement.is_kept(count.gate) }

pub fn Counter.new(gates: Circuit, take counts: List<Count>, sizes: [GridSize]) -> Counter {
  proved require gates.region.spans(sizes)
  claim identical(result.compiled.placement.gates, gates)
  claim result.counts == old counts and result.sizes == sizes

  compiled = program.compile(gates, counts.map(count => count.gate), sizes.size)
  Counter { compiled, counts, sizes: copy sizes, footprint: gates.footprint() }
}

// What the first count finds at each size, and what each count finds over all of the sizes.
pub data Tally { by_size: List<Size>, totals: List<Size> }

pub fn Counter.sweep(self) -> Tally {
  require not @counts.is_empty()
  claim result.by_size.size == @sizes.size and result.totals.size == @counts.size
  claim if machine.is_count(@compiled.placement, @counts[0].gate) {
    every at, size in @sizes { result.by_size[at] == @found_at(@counts[0], size) }
  }

  (area, first) = (@compiled.region, @counts[0])
  var runner = Machine.new(@compiled)
  var by_size = runner.sweep(@compiled, @sizes, first.gate)
  for at, size in @sizes {
    by_size[at] = unflipped(first, by_size[at], size * area.rows_at(size))
  }

  squares = @sizes.sum(size => size * area.rows_at(size))
  totals = @counts.map(
    count => unflipped(count, runner.counts[@compiled.placement.places[count.gate]], squares)
  )
  Tally { by_size, totals }
}

// A flipped count's gate counts the other squares, so what it finds is taken away from them all.
fn unflipped(count: Count, found: Size, squares: Int) -> Size {
  if count.is_flipped { squares - found } else { found }
}

// At how many of the region's squares the truth that's counted holds.
pub spec fn Counter.found_at(self, count: Count, size: GridSize) -> Int {
  area = @compiled.region
  found = @compiled.placement.gates.count_in(count.gate, area.top, min(size, area.bottom), size)
  if count.is_flipped { size * area.rows_at(size) - found } else { found }
}
