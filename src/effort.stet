// Estimates how long circuits take to make and to run, to limit the search for a hint.
//
// No clock is read, and so a reply is the same on every machine. The figures were measured on a
// Xeon with AVX-512, where a long time is seldom more than twice its estimate, or less than half.
import ./bits { word_size }
import ./lines { block_size, line_size }
import ./program { Program, Step, Work, block_ns, cached_blocks, step_ns }
import ./square { GridSize }

pub type Nanoseconds = Int

pub type Budget { pub readonly limit: Nanoseconds?, pub readonly spent: Nanoseconds = 0 }

pub const unlimited = Budget { limit: none }

pub fn up_to(limit: Nanoseconds) -> Budget { Budget { limit } }

// For work that's still to do. If there's no room for it, this spends nothing and returns false.
pub fn Budget.try_spend(edit self, cost: Nanoseconds) -> Bool {
  if @limit is some(limit) and @spent + cost > limit { return false }
  @spend(cost)
  true
}

// For work whose size is only known once it's done.
pub fn Budget.spend(edit self, cost: Nanoseconds) { @spent += cost }

// What it takes to lower and compile this many nodes, gates or links.
pub fn to_make(count: Int) -> Nanoseconds { 80 * count }

// What it takes a new machine to sweep a program over these sizes.
pub fn to_run(compiled: Program, sizes: [GridSize]) -> Nanoseconds {
  (blocks, largest) = (4 * compiled.lines + compiled.blocks, compiled.region.largest)
  is_cached = blocks <= 2 * cached_blocks
  (once, each_size) = (rates_of(compiled.once, is_cached), rates_of(compiled.each_size, is_cached))
  by_size = if compiled.only_counts_by_size {
    shell_passes * each_size.at_size(compiled, largest)
  } else {
    sizes.sum(size => each_size.at_size(compiled, size))
  }

  block_ns * blocks + once.at_size(compiled, largest) + by_size
}

// Counting by shells takes about as long as this many counts of the largest grid.
const shell_passes = 4

// What some steps take between them, for each of these.
data Rates {
  tile: Nanoseconds = 0,
  line_of_rows: Nanoseconds = 0,
  line_of_columns: Nanoseconds = 0,
  line_of_squares: Nanoseconds = 0,
  block_of_truths: Nanoseconds = 0,
}

fn Rates.at_size(self, compiled: Program, size: GridSize) -> Nanoseconds {
  rows = compiled.region.rows_at(size)
  (bands, tiles) = (rows.ceil_div(block_size), rows.ceil_div(compiled.placement.layout.tile_rows()))
  tiles * (@tile + @line_of_columns * size.ceil_div(line_size))
    + @line_of_rows * max(tiles, rows.ceil_div(line_size))
    + bands * (@line_of_squares * size.ceil_div(4) + @block_of_truths * size.ceil_div(word_size))
}

fn rates_of(steps: [Step], is_cached: Bool) -> Rates {
  var rates = Rates { tile: step_ns * steps.size }
  for step in steps {
    line = for_line(step.work)
    match (step.shape, step.work) {
      (:uniform, _) => {}
      (:rows | :columns, :blend(_) | :count(_)) => {}
      (:rows, _) => { rates.line_of_rows += line }
      (:columns, _) => { rates.line_of_columns += line }
      (:squares, :blend(_)) => { rates.block_of_truths += 1 }
      (:squares, :cross(_) | :count(_) | :target(_)) => { rates.block_of_truths += 3 }
      (:squares, _) => {
        rates.line_of_squares += if is_cached { line } else { line + cache_miss_ns }
      }
    }
  }

  rates
}

const cache_miss_ns = 5

fn for_line(work: Work) -> Nanoseconds {
  match work {
    :compute(done) if done.operation is :divide | :remainder =>
      for_division(done.is_small, done.right.walk is :uniform)
    :select(_) => 9
    else => 5
  }
}

table for_division(is_small: Bool, has_one_divisor: Bool) -> Nanoseconds {
  true  | true  => 8
  false | false => 50
  _     | _     => 16
}
