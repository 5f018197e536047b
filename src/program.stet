// Turns the gates that are needed into steps, and gives each a place for its result.
//
// A grid is run a tile at a time, which is some of its rows. A gate that doesn't depend on the size
// is run once for each tile, and its result is shared by every size.
part lifetimes, proofs/places

import ./bits { Blend, Comparison, Input, Selection, word_size }
import ./circuit {
  Circuit, Entry, Gate, GateId, Number, Test, Truth, Varies, by_size, by_square, is_well_formed,
}
import ./crossing { Crossing, Relation }
import ./lines { Arithmetic, Offset, Operand, block_size, max_small }
import ./puzzle { Puzzle }
import ./region { Region }
import ./square { Plane }

// What a result varies by within a grid. They're in the order of the bits in a Varies.
pub type Shape = uniform | rows | columns | squares

pub fn shape_of(varies: Varies) -> Shape { Shape.all[varies & by_square] }

pub type Work =
  | constant(i32)
  | size
  | count_up
  | compute(Arithmetic)
  | select(Selection)
  | nowhere
  | compare(Comparison)
  | cross(Crossing)
  | blend(Blend)
  | target(Plane)
  | count(Blend)

// It writes to the numbers, the truths or the counts, as its work says.
pub data Step { out: Offset, shape: Shape, work: Work, gate: ProofOnly<GateId> }

// The largest tile, in bands of 16 rows and words of 32 columns.
pub data Layout { bands: u8, words: u8 } where 1 <= bands <= 16 and 1 <= words <= 8

pub fn Layout.tile_rows(self) -> Size { Int(@bands) * block_size }

// How many lines a band has, of a number that varies by square.
pub fn Layout.band_lines(self) -> u8 { @words * 8 }

pub fn Layout.truth_stride(self, shape: Shape) -> u8 {
  match shape {
    :uniform | :columns => 0
    :rows => 1
    :squares => @words
  }
}

// Where each gate that's needed leaves its result, and for how long that's left alone.
pub data Placement {
  layout: Layout,
  places: List<Offset>,
  gates: ProofOnly<Circuit>,
  last_readers: ProofOnly<List<GateId>>,
}

pub data Program {
  region: Region,
  puzzle: Puzzle?,
  placement: Placement,
  once: List<Step>,
  each_size: List<Step>,
  only_counts_by_size: Bool,  // Whether it's the same picture at every size, cut off at the edges.
  lines: Size,
  blocks: Size,
  counts: Size,
}

// Each store has places of one length. There's one for each shape of number, then one for each
// shape of truth, and last one for the counts.
pub type Store = Int where 0 <= it < store_count

const store_count = 9
const first_truth_store = 4
const count_store = 8

pub type ByStore = [u32; store_count]

pub fn store_for(entry: Entry) -> Store {
  match entry.gate {
    :count(_, _, _) => count_store
    :nowhere | :compare(_, _, _) | :blend(_, _, _) | :target(_) =>
      first_truth_store + (entry.varies & by_square)
    else => entry.varies & by_square
  }
}

pub fn Layout.lengths(self) -> ByStore {
  (bands, words) = (u32(@bands), u32(@words))
  (row_lines, column_lines) = (bands.ceil_div(4), words.ceil_div(2))

  // A comparison writes a whole line's worth of truths.
  [
    1,
    row_lines,
    column_lines,
    bands * @band_lines(),
    4,
    4 * row_lines,
    2 * column_lines,
    bands * words,
    1,
  ]
}

// A gate's operands, with none repeated. Only the first `count` of the ids mean anything.
data Operands { ids: [GateId; 3], count: Size } where count <= 3

inline fn operands_of(gate: Gate) -> Operands {
  claim every id: GateId { result.has_among_first(result.count, id) == reads(gate, id) }
  claim every i in 0..result.count {
    reads(gate, result.ids[i]) and not result.has_among_first(i, result.ids[i])
  }

  (a, b, c) = match gate {
    :arithmetic(_, left, right) | :compare(_, left, right) =>
      (GateId(left), GateId(right), GateId(right))
    :select(condition, then, otherwise) => (condition.gate(), GateId(then), GateId(otherwise))
    :blend(condition, then, otherwise) | :count(condition, then, otherwise) =>
      (condition.gate(), then.gate(), otherwise.gate())
    :constant(_) | :size | :row | :column | :nowhere | :target(_) => return Operands {
      ids: [0; 3],
      count: 0,
    }
  }

  Operands {
    ids: [a, if b == a { c } else { b }, c],
    count: 1 + Int(b != a) + Int(c != a and c != b),
  }
}

// The program will be run at this many sizes.
pub fn compile(gates: Circuit, wanted: [GateId], size_count: Size) -> Program {
  require gates.entries.size < kept
  claim result.is_sound() and identical(result.placement.gates, gates)
  claim every id in wanted { result.placement.is_kept(id) }

  last_readers = last_readers_of(gates, wanted)
  Numbering { usage, places, .. } = number_places(gates, last_readers)
  layout = best_layout(usage, gates.region, size_count)
  lengths = layout.lengths()
  (starts, ends) = extents_of(usage.places, lengths)
  placement = Placement {
    layout,
    places: offsets_of(gates.entries, last_readers, places, starts, lengths),
    gates: proof_only(gates),
    last_readers: proof_only(last_readers),
  }

  proof offsets_are_apart(placement, places, usage.places, starts)
  (once, each_size) = placement.steps(gates, last_readers, usage)
  last_truth = count_store - 1
  Program {
    region: gates.region,
    puzzle: gates.puzzle,
    placement,
    once,
    each_size,
    only_counts_by_size: gates.region.smallest < gates.region.largest and not usage.has_sized_work,
    lines: ends[first_truth_store - 1],
    blocks: ends[last_truth]
      + bits.room
      - if usage.places[last_truth] > 0 { lengths[last_truth] } else { 0 },
    counts: ends[count_store],
  }
}

// Gate 0 reads nothing, so it's never a reader.
const unread: GateId = 0
pub const kept: GateId = u32.max_value()

// A result is kept if it's wanted, or if it's worked out once and then read at every size.
fn last_readers_of(gates: Circuit, wanted: [GateId]) -> List<GateId> {
  spec entries = gates.entries
  proved require entries.size < kept
  claim are_read_in_time(entries, result, 0)
  claim every id in wanted { result.get(id) == kept }

  var readers = List.filled(gates.entries.size, unread)
  for done, id in wanted {
    invariant every earlier in wanted[..done] { readers.get(earlier) == kept }

    readers[id] = kept
  }

  for id, entry in reverse gates.entries {
    invariant are_read_in_time(entries, readers, id) and has_readers_from(entries, readers, id)

    if readers[id] == unread { continue }
    proof operands_come_first(gates, id)
    spec before = readers
    operands = operands_of(entry.gate)
    for i in 0..operands.count {
      invariant readers.size == before.size and every other in 0..readers.size {
        readers[other]
          == if operands.has_among_first(i, other) {
            reader_after(entries, before, other, id)
          } else {
            before[other]
          }
      }

      operand = operands.ids[i]
      if gates.entries[operand].is_sized() != entry.is_sized() {
        readers[operand] = kept
      } else if readers[operand] == unread {
        readers[operand] = GateId(id)
      }
    }
  }

  readers
}

// How many places of each kind a program needs, and how many steps.
data Usage {
  places: ByStore = [0; store_count],
  once: Size = 0,
  each_size: Size = 0,
  has_sized_work: Bool = false,  // Whether anything but a count depends on the size.
}

data Numbering {
  usage: Usage = Usage {},
  places: List<Offset>,
  free: [List<Offset>; store_count] = [[], [], [], [], [], [], [], [], []],
}

// Numbers each result's place within its store. A place is used again after its last reader, who
// may even overwrite it, since a step reads each lane before it writes that lane.
fn number_places(gates: Circuit, last_readers: [GateId]) -> Numbering {
  proved require are_read_in_time(gates.entries, last_readers, 0)
  claim result.is_done_before(gates.entries, last_readers, true, gates.entries.size)

  var numbering = Numbering { places: List.filled(gates.entries.size, Offset(0)) }
  numbering.number_pass(gates.entries, last_readers, false)
  numbering.number_pass(gates.entries, last_readers, true)
  numbering
}

fn Numbering.number_pass(edit self, entries: [Entry], readers: [GateId], is_sized: Bool) {
  proved require are_read_in_time(entries, readers, 0), @is_ready_for(entries, readers, is_sized, 0)
  claim @is_ready_for(entries, readers, is_sized, entries.size)

  for id, entry in entries {
    invariant @is_ready_for(entries, readers, is_sized, id)

    if readers[id] == unread or entry.is_sized() != is_sized { continue }
    @release_operands(entries, readers, id)
    @take_place(entries, readers, id)
  }
}

inline fn Numbering.release_operands(edit self, entries: [Entry], readers: [GateId], id: Size) {
  proved require id < entries.size, are_read_in_time(entries, readers, 0), is_needed(readers, id)
  spec is_sized = entries[id].is_sized()
  proved require @is_ready_for(entries, readers, is_sized, id)
  claim @usage == old @usage and @places == old @places and @has_free_places()
  claim every other in 0..entries.size {
    if other != id and is_live(entries, readers, other, is_sized, id + 1) {
      @holds_place(entries, other)
    }
  }

  operands = operands_of(entries[id].gate)
  for i in 0..operands.count {
    invariant every other in 0..entries.size {
      if is_live(entries, readers, other, is_sized, id)
          and (readers[other] != id or not operands.has_among_first(i, other)) {
        @holds_place(entries, other)
      }
    }

    operand = operands.ids[i]
    if readers[operand] == GateId(id) { @free[store_for(entries[operand])].push(@places[operand]) }
  }
}

inline fn Numbering.take_place(edit self, entries: [Entry], readers: [GateId], id: Size) {
  proved require id < entries.size, readers.size == entries.size, is_needed(readers, id)
  spec is_sized = entries[id].is_sized()
  proved require @is_done_before(entries, readers, is_sized, id), @has_free_places()
  proved require every other in 0..entries.size {
    if other != id and is_live(entries, readers, other, is_sized, id + 1) {
      @holds_place(entries, other)
    }
  }

  claim @is_ready_for(entries, readers, is_sized, id + 1)

  store = store_for(entries[id])
  if entries[id].is_sized() {
    @usage.each_size += 1
    if store != count_store { @usage.has_sized_work = true }
  } else {
    @usage.once += 1
  }

  if @free[store].pop() is some(place) {
    @places[id] = place
  } else {
    @places[id] = @usage.places[store]
    @usage.places[store] += 1
  }
}

// Returns where each store starts and ends, in the numbers, the truths or the counts.
fn extents_of(places: ByStore, lengths: ByStore) -> (ByStore, ByStore) {
  claim are_laid_out(result.0, places, lengths)

  var starts: ByStore = [0; store_count], ends: ByStore = [0; store_count]
  for store in 0..store_count {
    if store is not 0 | program.first_truth_store | program.count_store {
      starts[store] = ends[store - 1]
    }

    ends[store] = starts[store] + places[store] * lengths[store]
  }

  (starts, ends)
}

// Turns each place's number into an offset.
fn offsets_of(
  entries: [Entry],
  readers: [GateId],
  numbers: [Offset],
  starts: ByStore,
  lengths: ByStore,
) -> List<Offset> {
  require readers.size == entries.size, numbers.size == entries.size
  claim result.size == entries.size and every id in 0..entries.size {
    store = store_for(entries[id])
    if is_needed(readers, id) { result[id] == starts[store] + numbers[id] * lengths[store] }
  }

  List.filled_by(entries.size, id => {
    store = store_for(entries[id])
    if readers[id] == unread { 0 } else { starts[store] + numbers[id] * lengths[store] }
  })
}

// Returns the steps that are run once for each tile, and those that are run at each size.
fn Placement.steps(
  self,
  gates: Circuit,
  readers: [GateId],
  usage: Usage,
) -> (List<Step>, List<Step>) {
  proved require identical(@gates, gates), @last_readers == readers
  claim @are_steps_before(result.0, false, gates.entries.size)
  claim @are_steps_before(result.1, true, gates.entries.size)

  var once = List<Step>(), each_size = List<Step>()
  once.reserve(usage.once)
  each_size.reserve(usage.each_size)
  for id, entry in gates.entries {
    if readers[id] == unread { continue }
    step = @step_for(GateId(id), gates)
    if entry.is_sized() { each_size.push(step) } else { once.push(step) }
  }

  (once, each_size)
}

// Short tiles take more steps, and tall ones take more memory, which is slow when it's first used.
fn best_layout(usage: Usage, region: Region, size_count: Size) -> Layout {
  claim result.words * word_size >= region.largest

  (all_bands, words) = (
    u8(region.rows_at(region.largest).ceil_div(block_size)),
    u8(region.largest.ceil_div(word_size)),
  )
  runs = if usage.has_sized_work { size_count / 2 } else { 1 }
  steps = usage.once + usage.each_size * runs
  var best = Layout { bands: 1, words }, least_ns = Int.max_value()
  for limit in [u8(16), 8, 4, 2, 1] {
    layout = Layout { bands: min(limit, all_bands), words }
    var blocks = 0
    for store, length in layout.lengths() {
      blocks += Int(usage.places[store]) * length * if store < first_truth_store { 4 } else { 1 }
    }

    ns = step_ns * steps * all_bands.ceil_div(layout.bands) + block_ns * blocks
    if ns < least_ns and blocks <= cached_blocks { (best, least_ns) = (layout, ns) }
  }

  best
}

// Roughly what it costs to start a step, and to use a block of memory for the first time.
pub const step_ns = 12
pub const block_ns = 20

// A megabyte. Beyond the processor's cache, the shortest tile is best.
pub const cached_blocks = 1 << 14

fn Placement.step_for(self, id: GateId, gates: Circuit) -> Step {
  proved require identical(@gates, gates)
  claim result.gate == id and @is_step(result)

  entry = gates.entries[id]
  proof operands_vary_less(gates, id)
  shape = shape_of(entry.varies)
  Step { out: @places[id], shape, work: @work_for(entry, shape, gates), gate: proof_only(id) }
}

fn Placement.work_for(self, entry: Entry, shape: Shape, gates: Circuit) -> Work {
  match entry.gate {
    :constant(value) => :constant(value)
    :size => :size
    :row | :column => :count_up
    :nowhere => :nowhere
    :target(plane) => :target(plane)
    :arithmetic(operation, a, b) => :compute(Arithmetic {
      operation,
      left: @operand(a, shape, gates),
      right: @operand(b, shape, gates),
      is_small: gates.bounds(a).magnitude() <= max_small,
    })
    :select(condition, a, b) => :select(Selection {
      condition: @input(condition, gates),
      then: @operand(a, shape, gates),
      otherwise: @operand(b, shape, gates),
    })
    :compare(test, a, b) => comparison(test, @operand(a, shape, gates), @operand(b, shape, gates))
    :blend(condition, then, otherwise) => :blend(@blend(condition, then, otherwise, gates))
    :count(condition, then, otherwise) => :count(@blend(condition, then, otherwise, gates))
  }
}

// Says how a step of this shape reads a number.
pub fn Placement.operand(self, number: Number, reader: Shape, gates: Circuit) -> Operand {
  claim if identical(@gates, gates) and @shape(GateId(number)).is_within(reader) {
    @is_operand(result, number, reader)
  }

  at = @places[GateId(number)]
  match shape_of(gates.entry(number).varies) {
    :uniform => Operand { at, walk: :uniform }
    _ if reader is not :squares => Operand { at, walk: :along }
    :rows => Operand { at, walk: :rows, stride: 1 }
    :columns => Operand { at, walk: :columns }
    :squares => Operand { at, walk: :along, stride: 4 * u16(@layout.band_lines()) }
  }
}

pub fn Placement.input(self, truth: Truth, gates: Circuit) -> Input {
  claim if identical(@gates, gates) { @is_input(result, truth) }

  shape = shape_of(gates.entries[truth.gate()].varies)
  Input {
    at: @places[truth.gate()],
    stride: @layout.truth_stride(shape),
    is_wide: shape is :columns | :squares,
  }
}

fn comparison(test: Test, left: Operand, right: Operand) -> Work {
  (columns, if_less, rows): (Operand, Relation, Operand) = match (left.walk, right.walk) {
    (:columns, :rows) => (left, :below, right)
    (:rows, :columns) => (right, :above, left)
    else => return :compare(Comparison { test, left, right })
  }

  relation = if test is :less { if_less } else { :equal }
  :cross(Crossing { columns: columns.at, relation, rows: rows.at })
}

fn Placement.blend(self, condition: Truth, then: Truth, otherwise: Truth, gates: Circuit) -> Blend {
  Blend {
    condition: @input(condition, gates),
    then: @input(then, gates),
    otherwise: @input(otherwise, gates),
    is_flipped: otherwise.is_flipped(),
  }
}
