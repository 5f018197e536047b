// An answer to each puzzle, at par.
import ./built_in { BuiltIn }

pub table answer_to(puzzle: BuiltIn) -> Str {
  :poland     => "r >= n / 2"
  :france     => "c * 3 / n"
  :checkers   => "(r + c) % 2"
  :scotland   => "r == c || r + c == n - 1"
  :frame      => "r == 0 || c == 0 || r == n - 1 || c == n - 1"
  :czechia    => "c <= r && r + c < n ? 2 : r >= n / 2"
  :diamond    => "abs(r - n / 2) + abs(c - n / 2) <= n / 2"
  :japan      => "(r - n / 2) * (r - n / 2) + (c - n / 2) * (c - n / 2) <= n * n * 9 / 100"
  :tiles      => "r & 2 | c >> 1 & 1"
  :sierpinski => "!(r & c)"
  :rings      => "min(min(r, c), n - 1 - max(r, c)) % 3"
  :spiral     => "min(min(r, c), n - 1 - max(r, c)) % 2 == (r == c + 1 && r * 2 < n)"
}
