// Turns the gates that are needed into steps, and gives each a place for its result.
//
// A grid is run a tile at a time, which is some of its rows. A gate that doesn't depend on the size
// is run once for each tile, and its result is shared by every size.
import ./bits { Blend, Comparison, Input, Selection, word_size }
import ./circuit { Circuit, Entry, Gate, GateId, Number, Test, Truth, Varies, by_size, by_square }
import ./crossing { Crossing, Relation }
import ./lines { Arithmetic, Offset, Operand, block_size, max_small }
import ./puzzle { Puzzle }
import ./region { Region }
import ./square { Plane }

// What a result varies by within a grid. They're in the order of the bits in a Varies.
pub type Shape = uniform | rows | columns | squares

fn shape_of(varies: Varies) -> Shape { Shape.all[varies & by_square] }

pub type Work =
  | constant(i32)
  | size
  | count_up
  | compute(Arithmetic)
  | select(Selection)
  | nowhere
  | compare(Comparison)
  | cross(Crossing)
  | blend(Blend)
  | target(Puzzle, Plane)
  | count(Blend)

// It writes to the numbers, the truths or the counts, as its work says.
pub data Step { out: Offset, shape: Shape, work: Work }

// The largest tile, in bands of 16 rows and words of 32 columns.
pub data Layout { bands: u8, words: u8 } where 1 <= bands <= 16 and 1 <= words <= 8

pub fn Layout.tile_rows(self) -> Size { Int(@bands) * block_size }

// How many lines a band has, of a number that varies by square.
pub fn Layout.band_lines(self) -> u8 { @words * 8 }

pub fn Layout.truth_stride(self, shape: Shape) -> u8 {
  match shape {
    :uniform | :columns => 0
    :rows => 1
    :squares => @words
  }
}

pub data Program {
  layout: Layout,
  once: List<Step> = [],
  each_size: List<Step> = [],
  only_counts_by_size: Bool,  // Whether it's the same picture at every size, cut off at the edges.
  places: List<Offset>,       // Where each gate that's needed leaves its result.
  lines: Size = 0,
  blocks: Size = 0,
  counts: Size = 0,
}

// Each store has places of one length. There's one for each shape of number, then one for each
// shape of truth, and last one for the counts.
type Store = Int where 0 <= it < store_count

const store_count = 9
const first_truth_store = 4
const count_store = 8

type ByStore = [u32; store_count]

fn store_for(entry: Entry) -> Store {
  match entry.gate {
    :count(_, _, _) => count_store
    :nowhere | :compare(_, _, _) | :blend(_, _, _) | :target(_, _) =>
      first_truth_store + (entry.varies & by_square)
    else => entry.varies & by_square
  }
}

fn Layout.lengths(self) -> ByStore {
  (bands, words) = (u32(@bands), u32(@words))
  (row_lines, column_lines) = (bands.ceil_div(4), words.ceil_div(2))

  // A comparison writes a whole line's worth of truths.
  [
    1,
    row_lines,
    column_lines,
    bands * @band_lines(),
    4,
    4 * row_lines,
    2 * column_lines,
    bands * words,
    1,
  ]
}

inline fn each_operand(gate: Gate, visit: fn(GateId)) {
  (operands, count): ([GateId; 3], Int) = match gate {
    :arithmetic(_, a, b) | :compare(_, a, b) => ([GateId(a), GateId(b), 0], 2)
    :select(condition, a, b) => ([condition.gate(), GateId(a), GateId(b)], 3)
    :blend(a, b, c) | :count(a, b, c) => ([a.gate(), b.gate(), c.gate()], 3)
    :constant(_) | :size | :row | :column | :nowhere | :target(_, _) => return
  }

  for operand in operands[..count] { visit(operand) }
}

// The program will be run at this many sizes.
pub fn compile(gates: Circuit, wanted: [GateId], size_count: Size) -> Program {
  last_readers = last_readers_of(gates.entries, wanted)
  var places = List.filled(gates.entries.size, Offset(0))
  usage = number_places(gates.entries, last_readers, edit places)
  var program = Program {
    layout: best_layout(usage, gates.region, size_count),
    only_counts_by_size: usage.only_counts_by_size(),
    places,
  }

  // Now that their lengths are known, turn each place's number into an offset.
  lengths = program.layout.lengths()
  var starts: ByStore = [0; store_count]
  for store in 0..store_count {
    edit end = if store < first_truth_store {
      program.lines
    } else if store < count_store {
      program.blocks
    } else {
      program.counts
    }

    starts[store] = Offset(end)
    end += Int(usage.places[store]) * lengths[store]
  }

  last_truth = count_store - 1
  program.blocks += bits.room - if usage.places[last_truth] > 0 { lengths[last_truth] } else { 0 }
  program.once.reserve(usage.once)
  program.each_size.reserve(usage.each_size)
  for id, entry in gates.entries {
    if last_readers[id] == unread { continue }
    store = store_for(entry)
    out = starts[store] + program.places[id] * lengths[store]
    program.places[id] = out
    shape = shape_of(entry.varies)
    step = Step { out, shape, work: program.work_for(entry, shape, gates) }
    if entry.varies & by_size == 0 { program.once.push(step) } else { program.each_size.push(step) }
  }

  program
}

// Gate 0 reads nothing, so it's never a reader.
const unread: GateId = 0
const kept: GateId = u32.max_value()

// A result is kept if it's wanted, or if it's worked out once and then read at every size.
fn last_readers_of(entries: [Entry], wanted: [GateId]) -> List<GateId> {
  var readers = List.filled(entries.size, unread)
  for id in wanted { readers[id] = kept }
  for id, entry in reverse entries {
    if readers[id] == unread { continue }
    each_operand(entry.gate, operand => {
      if entries[operand].varies & by_size != entry.varies & by_size {
        readers[operand] = kept
      } else if readers[operand] == unread {
        readers[operand] = GateId(id)
      }
    })
  }

  readers
}

// How many places of each kind a program needs, and how many steps.
data Usage { places: ByStore = [0; store_count], once: Size = 0, each_size: Size = 0 }

fn Usage.only_counts_by_size(self) -> Bool { @each_size == @places[count_store] }

// Numbers each result's place within its store. A place is used again after its last reader, who
// may even overwrite it, since a step reads each lane before it writes that lane.
fn number_places(entries: [Entry], last_readers: [GateId], edit places: [Offset]) -> Usage {
  var usage = Usage {}, free: [List<Offset>; store_count] = [[], [], [], [], [], [], [], [], []]
  for sized in [0, by_size] {
    for id, entry in entries {
      if last_readers[id] == unread or entry.varies & by_size != sized { continue }
      if sized == 0 { usage.once += 1 } else { usage.each_size += 1 }
      each_operand(entry.gate, operand => {
        edit spare = free[store_for(entries[operand])]

        // A gate can read the same operand twice.
        if last_readers[operand] == GateId(id) and not spare.last_items(2).has(places[operand]) {
          spare.push(places[operand])
        }
      })

      store = store_for(entry)
      if free[store].pop() is some(place) {
        places[id] = place
      } else {
        places[id] = usage.places[store]
        usage.places[store] += 1
      }
    }
  }

  usage
}

// Short tiles take more steps, and tall ones take more memory, which is slow when it's first used.
fn best_layout(usage: Usage, region: Region, size_count: Size) -> Layout {
  (all_bands, words) = (
    u8(region.rows_at(region.largest).ceil_div(block_size)),
    u8(region.largest.ceil_div(word_size)),
  )
  runs = if usage.only_counts_by_size() { 1 } else { size_count / 2 }
  steps = usage.once + usage.each_size * runs
  var best = Layout { bands: 1, words }, least_ns = Int.max_value()
  for limit in [u8(16), 8, 4, 2, 1] {
    layout = Layout { bands: min(limit, all_bands), words }
    var blocks = 0
    for store, length in layout.lengths() {
      blocks += Int(usage.places[store]) * length * if store < first_truth_store { 4 } else { 1 }
    }

    ns = step_ns * steps * all_bands.ceil_div(layout.bands) + block_ns * blocks
    if ns < least_ns and blocks <= cached_blocks { (best, least_ns) = (layout, ns) }
  }

  best
}

// Roughly what it costs to start a step, and to use a block of memory for the first time.
const step_ns = 12
const block_ns = 20

// A megabyte. Beyond the processor's cache, the shortest tile is best.
const cached_blocks = 1 << 14

fn Program.work_for(self, entry: Entry, shape: Shape, gates: Circuit) -> Work {
  match entry.gate {
    :constant(value) => :constant(value)
    :size => :size
    :row | :column => :count_up
    :nowhere => :nowhere
    :target(puzzle, plane) => :target(puzzle, plane)
    :arithmetic(operation, a, b) => :compute(Arithmetic {
      operation,
      left: @operand(a, shape, gates),
      right: @operand(b, shape, gates),
      is_small: gates.bounds(a).magnitude() <= max_small,
    })
    :select(condition, a, b) => :select(Selection {
      condition: @input(condition, gates),
      then: @operand(a, shape, gates),
      otherwise: @operand(b, shape, gates),
    })
    :compare(test, a, b) => comparison(test, @operand(a, shape, gates), @operand(b, shape, gates))
    :blend(condition, then, otherwise) => :blend(@blend(condition, then, otherwise, gates))
    :count(condition, then, otherwise) => :count(@blend(condition, then, otherwise, gates))
  }
}

// Says how a step of this shape reads a number.
pub fn Program.operand(self, number: Number, reader: Shape, gates: Circuit) -> Operand {
  at = @places[GateId(number)]
  match shape_of(gates.entry(number).varies) {
    :uniform => Operand { at, walk: :uniform }
    _ if reader is not :squares => Operand { at, walk: :along }
    :rows => Operand { at, walk: :rows, stride: 1 }
    :columns => Operand { at, walk: :columns }
    :squares => Operand { at, walk: :along, stride: 4 * u16(@layout.band_lines()) }
  }
}

pub fn Program.input(self, truth: Truth, gates: Circuit) -> Input {
  shape = shape_of(gates.entries[truth.gate()].varies)
  Input {
    at: @places[truth.gate()],
    stride: @layout.truth_stride(shape),
    is_wide: shape is :columns | :squares,
  }
}

fn comparison(test: Test, left: Operand, right: Operand) -> Work {
  (columns, if_less, rows): (Operand, Relation, Operand) = match (left.walk, right.walk) {
    (:columns, :rows) => (left, :below, right)
    (:rows, :columns) => (right, :above, left)
    else => return :compare(Comparison { test, left, right })
  }

  relation = if test is :less { if_less } else { :equal }
  :cross(Crossing { columns: columns.at, relation, rows: rows.at })
}

fn Program.blend(self, condition: Truth, then: Truth, otherwise: Truth, gates: Circuit) -> Blend {
  Blend {
    condition: @input(condition, gates),
    then: @input(then, gates),
    otherwise: @input(otherwise, gates),
    is_flipped: otherwise.is_flipped(),
  }
}
