// Works out how low and how high an operation's result can be, from the same about its operands.
part proofs/bounds

// The operators that give a number. Absolute ignores its right operand.
pub type Operation =
  | add
  | subtract
  | multiply
  | divide
  | remainder
  | shift_left
  | shift_right
  | bit_and
  | bit_or
  | bit_xor
  | minimum
  | maximum
  | absolute

// A division by zero gives 0, and a bad shift uses its count's low bits. The caller keeps track of
// those errors, but bounds cover these numbers too, so that they hold at every square.
pub fn Operation.apply(self, a: i32, b: i32) -> i32 {
  match self {
    :add => a +% b
    :subtract => a -% b
    :multiply => a *% b
    :divide => if b == 0 { 0 } else { i32.wrap(Int(a) / Int(b)) }
    :remainder => if b == 0 { 0 } else { i32(Int(a) % Int(b)) }
    :shift_left => a <<% Int(b & 31)
    :shift_right => a >> Int(b & 31)
    :bit_and => a & b
    :bit_or => a | b
    :bit_xor => a ^ b
    :minimum => min(a, b)
    :maximum => max(a, b)
    :absolute => if a < 0 { 0 -% a } else { a }
  }
}

// This stands for `apply` in proofs, most of which needn't look inside it.
pub spec fn result_of(operation: Operation, a: i32, b: i32) -> i32 {
  opaque
  operation.apply(a, b)
}

// Both ends are included.
pub data Bounds { low: i32, high: i32 }

pub const unbounded = Bounds { low: i32.min_value(), high: i32.max_value() }

pub spec fn Bounds.has(self, value: Int) -> Bool { @low <= value <= @high }

pub fn exactly(value: i32) -> Bounds { Bounds { low: value, high: value } }

pub fn Bounds.only_value(self) -> i32? {
  if @low == @high { @low } else { none }
}

pub fn Bounds.is_within(self, low: Int, high: Int) -> Bool { low <= @low and @high <= high }

pub fn Bounds.union(self, other: Bounds) -> Bounds {
  Bounds { low: min(@low, other.low), high: max(@high, other.high) }
}

pub fn Bounds.magnitude(self) -> Int { max(Int(@low).abs(), Int(@high).abs()) }

pub fn of(operation: Operation, a: Bounds, b: Bounds) -> Bounds {
  if a.low == a.high and b.low == b.high { return exactly(operation.apply(a.low, b.low)) }
  without_wrapping(operation, a, b) else unbounded
}

// Operands within their bounds always give a result within these, even if it wraps or is an error.
pub proof fn covers(operation: Operation, a: Bounds, b: Bounds, x: i32, y: i32) {
  require a.has(x), b.has(y)
  claim of(operation, a, b).has(operation.apply(x, y))

  covers_unwrapped(operation, a, b, x, y)
}

// This is none if the result might wrap around.
pub fn without_wrapping(operation: Operation, a: Bounds, b: Bounds) -> Bounds? {
  (low, high) = match operation {
    :add => (Int(a.low) + b.low, Int(a.high) + b.high)
    :subtract => (Int(a.low) - b.high, Int(a.high) - b.low)
    :multiply => at_corners(a, b, (x, y) => Int(x) * Int(y))
    :divide => quotients(a, b)
    :remainder => {
      largest = max(b.magnitude() - 1, 0)
      (max(min(Int(a.low), 0), -largest), min(max(Int(a.high), 0), largest))
    }
    :shift_left => at_corners(a, counts(b), (x, count) => Int(x) * (1 << Int(count)))
    :shift_right => at_corners(a, counts(b), (x, count) => Int(x) >> Int(count))
    :bit_and if a.low >= 0 or b.low >= 0 => (0, min(highest_unsigned(a), highest_unsigned(b)))
    :bit_and | :bit_or | :bit_xor => {
      power = 1 << max(a.magnitude(), b.magnitude()).bit_width()
      (if a.low >= 0 and b.low >= 0 { 0 } else { -power }, power - 1)
    }
    :minimum => (Int(min(a.low, b.low)), Int(min(a.high, b.high)))
    :maximum => (Int(max(a.low, b.low)), Int(max(a.high, b.high)))
    :absolute => (max(max(Int(a.low), -Int(a.high)), 0), a.magnitude())
  }

  Bounds { low: try i32.of(low), high: try i32.of(high) }
}

// The result has to move in one direction as either operand rises.
inline fn at_corners(a: Bounds, b: Bounds, apply: fn(i32, i32) -> Int) -> (Int, Int) {
  (w, x) = (apply(a.low, b.low), apply(a.low, b.high))
  (y, z) = (apply(a.high, b.low), apply(a.high, b.high))
  (min(min(w, x), min(y, z)), max(max(w, x), max(y, z)))
}

fn quotients(a: Bounds, b: Bounds) -> (Int, Int) {
  if b.low < 0 or b.high <= 0 { return (-a.magnitude(), a.magnitude()) }
  (low, high) = at_corners(a, b, (x, divisor) => Int(x) / Int(max(divisor, 1)))
  if b.low == 0 { (min(low, 0), max(high, 0)) } else { (low, high) }
}

fn counts(shift: Bounds) -> Bounds {
  if shift.is_within(0, 31) { shift } else { Bounds { low: 0, high: 31 } }
}

fn highest_unsigned(bounds: Bounds) -> Int {
  if bounds.low >= 0 { bounds.high } else { 0xffff_ffff }
}
