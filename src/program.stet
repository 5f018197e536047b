// Turns the gates that are needed into steps, and gives each a place for its result.
//
// A grid is run a tile at a time, which is 64 columns of some rows. A gate that doesn't depend on
// the size is run once for each tile, and its result is shared by every size.
import ./bits { Blend, Comparison, Crossing, Selection, patch_rows }
import ./circuit { Circuit, Entry, Gate, GateId, Number, Test, Truth, Varies, by_size, by_square }
import ./lines { Arithmetic, Offset, Operand, line_size, max_small }
import ./square { Plane }

// What a result varies by within a tile. They're in the order of the bits in a Varies.
pub type Shape = uniform | rows | columns | squares

pub fn shape_of(varies: Varies) -> Shape { Shape.all[varies & by_square] }

pub type Work =
  | constant(i32)
  | size
  | row_numbers
  | column_numbers
  | compute_uniform(Arithmetic)
  | compute(Arithmetic, Shape)
  | select(Selection, Shape)
  | nowhere
  | compare(Comparison, Shape)
  | cross(Crossing)
  | blend(Blend)
  | target(Plane)
  | count(Blend)

// It writes to the lines, the patches or the counts, as its work says.
pub data Step { out: Offset, work: Work }

pub data Program {
  once: List<Step> = [],
  each_size: List<Step> = [],
  places: List<Offset>,  // Where each gate that was asked for leaves its result.
  tile_rows: Size,
  lines: Size,
  patches: Size,
  counts: Size,
}

// The kinds of place. Within a kind, they're all the same length.
type Store = one_line | row_lines | square_lines | patches | counts

type ByStore = [u32; 5]

fn store_for(entry: Entry) -> Store {
  match entry.gate {
    :nowhere | :compare(_, _, _) | :blend(_, _, _) | :target(_) => :patches
    :count(_, _, _) => :counts
    else => match shape_of(entry.varies) {
      :uniform | :columns => :one_line
      :rows => :row_lines
      :squares => :square_lines
    }
  }
}

inline fn each_operand(gate: Gate, visit: fn(GateId)) {
  (operands, count): ([GateId; 3], Int) = match gate {
    :arithmetic(_, a, b) | :compare(_, a, b) => ([GateId(a), GateId(b), 0], 2)
    :select(condition, a, b) => ([condition.gate(), GateId(a), GateId(b)], 3)
    :blend(a, b, c) | :count(a, b, c) => ([a.gate(), b.gate(), c.gate()], 3)
    :constant(_) | :size | :row | :column | :nowhere | :target(_) => return
  }

  for operand in operands[..count] { visit(operand) }
}

// The program will be run at this many sizes.
pub fn compile(gates: Circuit, wanted: [GateId], size_count: Size) -> Program {
  last_readers = last_readers_of(gates.entries, wanted)
  var places = List.filled(gates.entries.size, Offset(0))
  usage = number_places(gates.entries, last_readers, edit places)
  tile_rows = best_tile_rows(usage, gates.largest, size_count)

  // Now that their lengths are known, turn each place's number into an offset.
  lengths = lengths_for(tile_rows)
  [single, rows, squares, patches, counts] = usage.places
  starts: ByStore = [0, single, single + rows * lengths[1], 0, 0]
  var once = List<Step>(), each_size = List<Step>()
  once.reserve(usage.once)
  each_size.reserve(usage.each_size)
  for id, entry in gates.entries {
    if last_readers[id] == unread { continue }
    store = Int(store_for(entry))
    places[id] = starts[store] + places[id] * lengths[store]
    step = Step { out: places[id], work: work_for(entry, gates, places) }
    if entry.varies & by_size == 0 { once.push(step) } else { each_size.push(step) }
  }

  Program {
    once,
    each_size,
    places: wanted.map(id => places[id]),
    tile_rows,
    lines: starts[2] + Int(squares) * lengths[2],
    patches: Int(patches) * lengths[3],
    counts,
  }
}

// Gate 0 reads nothing, so it's never a reader.
const unread: GateId = 0
const kept: GateId = u32.max_value()

// A result is kept if it's wanted, or if it's worked out once and then read at every size.
fn last_readers_of(entries: [Entry], wanted: [GateId]) -> List<GateId> {
  var readers = List.filled(entries.size, unread)
  for id in wanted { readers[id] = kept }
  for id, entry in reverse entries {
    if readers[id] == unread { continue }
    each_operand(entry.gate, operand => {
      if entries[operand].varies & by_size != entry.varies & by_size {
        readers[operand] = kept
      } else if readers[operand] == unread {
        readers[operand] = GateId(id)
      }
    })
  }

  readers
}

// How many places of each kind a program needs, and how many steps.
data Usage { places: ByStore = [0; 5], once: Size = 0, each_size: Size = 0 }

// Numbers each result's place within its store. A place is used again after its last reader, who
// may even overwrite it, since a step reads each lane before it writes that lane.
fn number_places(entries: [Entry], last_readers: [GateId], edit places: [Offset]) -> Usage {
  var usage = Usage {}, free: [List<Offset>; 5] = [[], [], [], [], []]
  for sized in [0, by_size] {
    for id, entry in entries {
      if last_readers[id] == unread or entry.varies & by_size != sized { continue }
      if sized == 0 { usage.once += 1 } else { usage.each_size += 1 }
      each_operand(entry.gate, operand => {
        edit spare = free[Int(store_for(entries[operand]))]

        // A gate can read the same operand twice.
        if last_readers[operand] == GateId(id) and not spare.last_items(2).has(places[operand]) {
          spare.push(places[operand])
        }
      })

      store = Int(store_for(entry))
      if free[store].pop() is some(place) {
        places[id] = place
      } else {
        places[id] = usage.places[store]
        usage.places[store] += 1
      }
    }
  }

  usage
}

fn lengths_for(tile_rows: Size) -> ByStore {
  [1, u32(tile_rows.ceil_div(line_size)), u32(tile_rows), u32(tile_rows / patch_rows), 1]
}

// Short tiles take more steps, and tall ones take more memory, which is slow when it's first used.
fn best_tile_rows(usage: Usage, largest: Size, size_count: Size) -> Size {
  steps = usage.once + usage.each_size * size_count / 2
  [_, rows, squares, patches, _] = usage.places
  bytes_per_row = 4 * Int(rows) + 4 * line_size * Int(squares) + 8 * Int(patches)
  var best = patch_rows, least_ns = Int.max_value()
  for limit in [256, 128, 64, 32, 16] {
    tile_rows = min(limit, largest.round_up(patch_rows))
    tiles = largest.ceil_div(tile_rows) * largest.ceil_div(line_size)
    ns = 6 * steps * tiles + bytes_per_row * tile_rows / 3
    if ns < least_ns { (best, least_ns) = (tile_rows, ns) }
  }

  best
}

fn work_for(entry: Entry, gates: Circuit, places: [Offset]) -> Work {
  shape = shape_of(entry.varies)
  match entry.gate {
    :constant(value) => :constant(value)
    :size => :size
    :row => :row_numbers
    :column => :column_numbers
    :nowhere => :nowhere
    :target(plane) => :target(plane)
    :arithmetic(operation, a, b) => {
      (left, right) = (operand(a, shape, gates, places), operand(b, shape, gates, places))
      work = Arithmetic {
        operation,
        left,
        right,
        is_small: gates.bounds(a).magnitude() <= max_small,
      }

      if shape is :uniform { :compute_uniform(work) } else { :compute(work, shape) }
    }
    :select(condition, a, b) => {
      (then, otherwise) = (operand(a, shape, gates, places), operand(b, shape, gates, places))
      :select(Selection { condition: places[condition.gate()], then, otherwise }, shape)
    }
    :compare(test, a, b) =>
      comparison(test, operand(a, shape, gates, places), operand(b, shape, gates, places), shape)
    :blend(condition, then, otherwise) => :blend(blend(condition, then, otherwise, places))
    :count(condition, then, otherwise) => :count(blend(condition, then, otherwise, places))
  }
}

// Says how a step of this shape reads a number.
pub fn walk_for(number: Shape, reader: Shape) -> lines.Walk {
  match number {
    :uniform => :uniform
    :columns => :repeat
    :rows if reader is :squares => :spread
    :rows | :squares => :along
  }
}

fn operand(number: Number, reader: Shape, gates: Circuit, places: [Offset]) -> Operand {
  Operand {
    at: places[GateId(number)],
    walk: walk_for(shape_of(gates.entry(number).varies), reader),
  }
}

fn comparison(test: Test, left: Operand, right: Operand, shape: Shape) -> Work {
  match (left.walk, right.walk) {
    (:repeat, :spread) => :cross(Crossing {
      columns: left.at,
      relation: if test is :less { :below } else { :equal },
      rows: right.at,
    })
    (:spread, :repeat) => :cross(Crossing {
      columns: right.at,
      relation: if test is :less { :above } else { :equal },
      rows: left.at,
    })
    else => :compare(Comparison { test, left, right }, shape)
  }
}

fn blend(condition: Truth, then: Truth, otherwise: Truth, places: [Offset]) -> Blend {
  Blend {
    condition: places[condition.gate()],
    then: places[then.gate()],
    otherwise: places[otherwise.gate()],
    is_flipped: otherwise.is_flipped(),
  }
}
