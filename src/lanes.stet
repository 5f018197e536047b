// Each operator, applied to whole lines of numbers in vector loops.
//
// Both sides of a choice are computed in every lane, so nothing here may fail. A division by zero
// or a bad shift leaves a meaningless number in its lane, and program.stet keeps track of where.
import ./formula { Binary, Unary }

pub const block_size = 16

// One AVX-512 vector, or two of AVX2's. A line is a slice of these, so no loop has a scalar tail.
pub type Block = [i32; block_size]

pub simd fn unary(operator: Unary, edit out: [Block], operand: [Block]) {
  require operand.size == out.size

  match operator {
    :negate => map(edit out, operand, a => 0 -% a)
    :invert => map(edit out, operand, a => ~a)
    :logical_not => map(edit out, operand, a => truth(a == 0))
    :absolute => map(edit out, operand, a => if a < 0 { 0 -% a } else { a })
  }
}

pub simd fn binary(operator: Binary, edit out: [Block], left: [Block], right: [Block]) {
  require left.size == out.size, right.size == out.size

  match operator {
    :logical_or => zip(edit out, left, right, (a, b) => truth((a != 0) | (b != 0)))
    :logical_and => zip(edit out, left, right, (a, b) => truth((a != 0) & (b != 0)))
    :shift_left => zip(edit out, left, right, (a, b) => a <<% Int(b & 31))
    :shift_right => zip(edit out, left, right, (a, b) => a >> Int(b & 31))
    :equal => zip(edit out, left, right, (a, b) => truth(a == b))
    :not_equal => zip(edit out, left, right, (a, b) => truth(a != b))
    :at_most => zip(edit out, left, right, (a, b) => truth(a <= b))
    :at_least => zip(edit out, left, right, (a, b) => truth(a >= b))
    :less => zip(edit out, left, right, (a, b) => truth(a < b))
    :greater => zip(edit out, left, right, (a, b) => truth(a > b))
    :bit_or => zip(edit out, left, right, (a, b) => a | b)
    :bit_xor => zip(edit out, left, right, (a, b) => a ^ b)
    :bit_and => zip(edit out, left, right, (a, b) => a & b)
    :add => zip(edit out, left, right, (a, b) => a +% b)
    :subtract => zip(edit out, left, right, (a, b) => a -% b)
    :multiply => zip(edit out, left, right, (a, b) => a *% b)
    :divide => zip(edit out, left, right, (a, b) => quotient(a, b))
    :remainder => zip(edit out, left, right, (a, b) => a -% quotient(a, b) *% b)
    :minimum => zip(edit out, left, right, (a, b) => min(a, b))
    :maximum => zip(edit out, left, right, (a, b) => max(a, b))
  }
}

pub simd fn select(edit out: [Block], condition: [Block], then: [Block], otherwise: [Block]) {
  require condition.size == out.size, then.size == out.size, otherwise.size == out.size

  for i in 0..out.size {
    (chooser, first, second) = (condition[i], then[i], otherwise[i])
    var block = [i32(0); block_size]
    for k in 0..block_size {
      block[k] = if chooser[k] != 0 { first[k] } else { second[k] }
    }

    out[i] = block
  }
}

pub simd fn fill(edit out: [Block], value: i32) {
  for edit block in out { block = [value; block_size] }
}

inline fn truth(condition: Bool) -> i32 {
  if condition { 1 } else { 0 }
}

// Vectors can't divide integers, but they can divide floats, and that's exact here: a quotient that
// isn't whole is at least 1 / |b| from a whole number, and an F64 is off by less than 2^-21 / |b|.
inline fn quotient(a: i32, b: i32) -> i32 {
  truncated = i32((F64(a) / F64(b)).to_int_clamped(i32.min_value(), i32.max_value()))

  // Only the lowest number over -1 is out of range, and it has to wrap where the float would clamp.
  if b == -1 { 0 -% a } else { truncated }
}

inline fn map(edit out: [Block], operand: [Block], apply: fn(i32) -> i32) {
  require operand.size == out.size

  for i in 0..out.size {
    a = operand[i]
    var block = [i32(0); block_size]
    for k in 0..block_size { block[k] = apply(a[k]) }
    out[i] = block
  }
}

inline fn zip(edit out: [Block], left: [Block], right: [Block], apply: fn(i32, i32) -> i32) {
  require left.size == out.size, right.size == out.size

  for i in 0..out.size {
    (a, b) = (left[i], right[i])
    var block = [i32(0); block_size]
    for k in 0..block_size { block[k] = apply(a[k], b[k]) }
    out[i] = block
  }
}
