// Estimates how long circuits take to make and to run, to limit the search for a hint.
//
// No clock is read, and so a reply is the same on every machine. The figures were measured on a
// Xeon with AVX-512, where a long time is seldom more than twice its estimate, or less than half.
import ./bits { word_size }
import ./counter { Counter }
import ./formula { Formula }
import ./grid { Trial }
import ./lines { block_size, line_size }
import ./program { Program, Step, Work, block_ns, cached_blocks, step_ns }
import ./square { GridSize }

pub type Nanoseconds = Int

// The time that a search has left. The reserve is held back until the search asks for it.
pub data Budget { left: Nanoseconds, reserve: Nanoseconds = 0 }

pub fn Budget.open_reserve(edit self) { @left += replace(edit @reserve, 0) }

// Without this much, it's no use starting on a circuit for the formula.
pub fn Budget.can_lower(self, formula: Formula) -> Bool { to_make(formula.nodes.size) <= @left }

// Pays for a counter that was made from the formula, by following this many links, and then for
// running it. If there's no room to run it, this returns false, and only the making is paid for.
pub fn Budget.try_pay(edit self, formula: Formula, made: Counter, links: Size = 0) -> Bool {
  if not @can_lower(formula) { return false }
  @left -= to_make(formula.nodes.size + made.footprint + links)
  running = to_run(made.compiled, made.sizes)
  if running > @left { return false }
  @left -= running
  true
}

// What it takes to make a trial and to reach its verdict.
pub fn to_judge(trial: Trial) -> Nanoseconds {
  nodes = trial.formula.nodes.size
  trial.counters.sum(made => to_make(nodes + made.footprint) + to_run(made.compiled, made.sizes))
}

// What it takes to lower and compile this many nodes, gates or links.
fn to_make(count: Int) -> Nanoseconds { 80 * count }

// What it takes a new machine to sweep a program over these sizes.
fn to_run(compiled: Program, sizes: [GridSize]) -> Nanoseconds {
  (blocks, largest) = (4 * compiled.lines + compiled.blocks, compiled.region.largest)
  is_cached = blocks <= 2 * cached_blocks
  (once, each_size) = (rates_of(compiled.once, is_cached), rates_of(compiled.each_size, is_cached))
  by_size = if compiled.only_counts_by_size {
    shell_passes * each_size.at_size(compiled, largest)
  } else {
    sizes.sum(size => each_size.at_size(compiled, size))
  }

  block_ns * blocks + once.at_size(compiled, largest) + by_size
}

// Counting by shells takes about as long as this many counts of the largest grid.
const shell_passes = 4

// What some steps take between them, for each of these.
data Rates {
  tile: Nanoseconds = 0,
  line_of_rows: Nanoseconds = 0,
  line_of_columns: Nanoseconds = 0,
  line_of_squares: Nanoseconds = 0,
  block_of_truths: Nanoseconds = 0,
}

fn Rates.at_size(self, compiled: Program, size: GridSize) -> Nanoseconds {
  rows = compiled.region.rows_at(size)
  (bands, tiles) = (rows.ceil_div(block_size), rows.ceil_div(compiled.placement.layout.tile_rows()))
  tiles * (@tile + @line_of_columns * size.ceil_div(line_size))
    + @line_of_rows * max(tiles, rows.ceil_div(line_size))
    + bands * (@line_of_squares * size.ceil_div(4) + @block_of_truths * size.ceil_div(word_size))
}

fn rates_of(steps: [Step], is_cached: Bool) -> Rates {
  var rates = Rates { tile: step_ns * steps.size }
  for step in steps {
    line = for_line(step.work)
    match (step.shape, step.work) {
      (:uniform, _) => {}
      (:rows | :columns, :blend(_) | :count(_)) => {}
      (:rows, _) => { rates.line_of_rows += line }
      (:columns, _) => { rates.line_of_columns += line }
      (:squares, :blend(_)) => { rates.block_of_truths += 1 }
      (:squares, :cross(_) | :count(_) | :target(_)) => { rates.block_of_truths += 3 }
      (:squares, _) => {
        rates.line_of_squares += if is_cached { line } else { line + cache_miss_ns }
      }
    }
  }

  rates
}

const cache_miss_ns = 5

fn for_line(work: Work) -> Nanoseconds {
  match work {
    :compute(done) if done.operation is :divide | :remainder =>
      for_division(done.is_small, done.right.walk is :uniform)
    :select(_) => 9
    else => 5
  }
}

table for_division(is_small: Bool, has_one_divisor: Bool) -> Nanoseconds {
  true  | true  => 8
  false | false => 50
  _     | _     => 16
}
