// Why each operation's bounds hold.
part of bounds

spec fn is_covered(operation: Operation, a: Bounds, b: Bounds, x: i32, y: i32) -> Bool {
  opaque
  if without_wrapping(operation, a, b) is some(within) { within.has(operation.apply(x, y)) }
}

proof fn covers_unwrapped(operation: Operation, a: Bounds, b: Bounds, x: i32, y: i32) {
  require a.has(x), b.has(y)
  claim is_covered(operation, a, b, x, y)

  covers_simple(a, b, x, y)
  covers_product(a, b, x, y)
  covers_quotient(a, b, x, y)
  covers_left_shift(a, b, x, y)
  covers_right_shift(a, b, x, y)
  covers_bits(a, b, x, y)
}

proof fn covers_simple(a: Bounds, b: Bounds, x: i32, y: i32) {
  require a.has(x), b.has(y)
  claim is_covered(:add, a, b, x, y)
  claim is_covered(:subtract, a, b, x, y)
  claim is_covered(:remainder, a, b, x, y)
  claim is_covered(:minimum, a, b, x, y)
  claim is_covered(:maximum, a, b, x, y)
  claim is_covered(:absolute, a, b, x, y)
}

proof fn product_is_within_corners(x: Int, y: Int, x0: Int, x1: Int, y0: Int, y1: Int) {
  require x0 <= x <= x1, y0 <= y <= y1
  claim min(min(x0 * y0, x0 * y1), min(x1 * y0, x1 * y1)) <= x * y
  claim x * y <= max(max(x0 * y0, x0 * y1), max(x1 * y0, x1 * y1))
}

proof fn covers_product(a: Bounds, b: Bounds, x: i32, y: i32) {
  require a.has(x), b.has(y)
  claim is_covered(:multiply, a, b, x, y)
}

proof fn quotient_rises(low: Int, high: Int, divisor: Int) {
  require low <= high, divisor > 0
  claim low / divisor <= high / divisor
}

proof fn quotient_shrinks(x: Int, small: Int, large: Int) {
  require 0 < small <= large
  claim if x >= 0 { x / large <= x / small } else { x / small <= x / large }
}

proof fn quotients_hold(a: Bounds, b: Bounds, x: i32, y: i32) {
  require a.has(x), b.has(y)

  spec quotient = if y == 0 { 0 } else { Int(x) / Int(y) }
  claim quotients(a, b).0 <= quotient <= quotients(a, b).1

  if b.low >= 0 and y > 0 {
    // The quotient is between those of the dividend's two ends.
    quotient_rises(a.low, x, y)
    quotient_rises(x, a.high, y)
    quotient_shrinks(a.low, max(b.low, 1), y)
    quotient_shrinks(a.high, max(b.low, 1), y)
    quotient_shrinks(a.high, y, b.high)
  }
}

proof fn covers_quotient(a: Bounds, b: Bounds, x: i32, y: i32) {
  require a.has(x), b.has(y)
  claim is_covered(:divide, a, b, x, y)

  quotients_hold(a, b, x, y)
}

pub proof fn shift_is_product(x: i32, count: Int) {
  require 0 <= count <= 31
  claim x <<% count == i32.wrap(Int(x) * (1 << count))
}

proof fn powers_rise(small: Int, large: Int) {
  require 0 <= small <= large <= 31
  claim 1 << small <= 1 << large
}

proof fn covers_left_shift(a: Bounds, b: Bounds, x: i32, y: i32) {
  require a.has(x), b.has(y)
  claim is_covered(:shift_left, a, b, x, y)

  (count, range) = (Int(y & 31), counts(b))
  prove range.has(count)
  powers_rise(range.low, count)
  powers_rise(count, range.high)
  shift_is_product(x, count)
  product_is_within_corners(x, 1 << count, a.low, a.high, 1 << Int(range.low), 1 << Int(range.high))
  prove if without_wrapping(:shift_left, a, b) is some(within) { within.has(Int(x) * (1 << count)) }
}

proof fn covers_right_shift(a: Bounds, b: Bounds, x: i32, y: i32) {
  require a.has(x), b.has(y)
  claim is_covered(:shift_right, a, b, x, y)

  prove counts(b).has(y & 31)
}

proof fn bits_stay_within(x: i32, y: i32, width: Int) {
  require 0 <= width <= 31

  spec power = 1 << width

  require -power <= x < power, -power <= y < power

  claim -power <= x & y < power by bits
  claim -power <= x | y < power by bits
  claim -power <= x ^ y < power by bits
}

proof fn covers_bits(a: Bounds, b: Bounds, x: i32, y: i32) {
  require a.has(x), b.has(y)
  claim is_covered(:bit_and, a, b, x, y)
  claim is_covered(:bit_or, a, b, x, y)
  claim is_covered(:bit_xor, a, b, x, y)

  width = max(a.magnitude(), b.magnitude()).bit_width()
  if width <= 31 { bits_stay_within(x, y, width) }
}
