// How the bit operators act on one column of a word.
part of bits

pub proof fn and_is_set(a: i32, b: i32, j: Int) {
  about is_set(a & b, j)
  claim is_set(a & b, j) == (is_set(a, j) and is_set(b, j))
}

pub proof fn or_is_set(a: i32, b: i32, j: Int) {
  about is_set(a | b, j)
  claim is_set(a | b, j) == (is_set(a, j) or is_set(b, j))
}

pub proof fn xor_is_set(a: i32, b: i32, j: Int) {
  about is_set(a ^ b, j)
  claim is_set(a ^ b, j) == (is_set(a, j) != is_set(b, j))
}

pub proof fn not_is_set(a: i32, j: Int) {
  require 0 <= j < word_size

  about is_set(~a, j)
  claim is_set(~a, j) != is_set(a, j)
}
