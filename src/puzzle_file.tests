import bytes { Bytes }
import ./designs { design }
import ./formula { parse }
import ./maker
import ./picture { Ink }

fn sample() -> Custom { maker.make(parse("(r + c) % 3"), design(3, :multiples(32))) }

test "the largest puzzle reads back, and leaves room for the longest description in an argument" {
  puzzle = maker.make(parse("r * c % n & 3"), design(4, :every_size))
  contents = encode(puzzle)
  expect decode(contents) == puzzle and contents.size + (128 << 10) <= max_bytes
}

test "formulas with the same pictures and length make the same bytes" {
  // They differ at sizes that aren't tested, and past the grid's edges.
  [first, second] = [
    "r < n && c < n && n % 30 < 1 && r > c",
    "r > n || c > n || n % 30 > 0 || r > c",
  ].map(text => encode(maker.make(parse(text), design(2, :multiples(30)))))
    else panic("there are two")
  expect first == second
}

test "a file that has a byte changed, is cut short or is added to is refused" {
  contents = encode(sample())
  for at in 0..contents.size {
    if at > 200 and at < contents.size - 50 and at % 101 != 0 { continue }
    var changed = copy contents
    changed[at] ^= 1 << (at % 8)
    expect decode(changed) is none and decode(contents[..at]) is none
  }

  expect decode(contents + [0]) is none and decode(contents + contents) is none
}

test "a file of the wrong length is refused, even if its checksum is right" {
  body = bytes.encode(sample())
  expect decode(sealed(body)) is not none
  expect decode(sealed(body[..body.size - 1])) is none and decode(sealed(body + [0])) is none
}

// These are written just as a puzzle is, but have none of its rules.
data Crafted is Bytes { design: CraftedDesign, par: Int, bitmaps: List<CraftedBitmap?> }
data CraftedDesign { description: Text, palette: List<Ink>, sizes: CraftedSizes, shown_size: Int }
data CraftedBitmap { size: Int, low: List<u8>, high: List<u8> }
type CraftedSizes = odd | multiples(Int)

fn is_read_after(change: fn(edit Crafted)) -> Bool {
  var crafted =
    bytes.try_decode<Crafted>(bytes.encode(sample())) else panic("they're laid out alike")
  change(edit crafted)
  decode(sealed(bytes.encode(crafted))) is not none
}

test "a crafted file is read if make could have written it" {
  expect is_read_after((edit file) => { file.design.description = "Другой." })
}

test "a crafted description can't be blank, or have a control character" {
  text = each("", " ", "a\n", "\u{1b}[8m", "a\u{7f}", "a\u{9b}", "a\u{2028}", "a\u{202e}")
  expect not is_read_after((edit file) => { file.design.description = text })
}

test "a crafted palette has to have two to four different colors, and all that are used" {
  palettes: List<List<Ink>> = [[], [:red], [:red, :blue], [:red, :blue, :red], copy Ink.all]
  palette = each(palettes)
  expect not is_read_after((edit file) => { file.design.palette = palette })
}

test "a crafted number has to be in its range" {
  number = each(Int.min_value(), -32, 0, Int.max_value())
  expect not is_read_after((edit file) => { file.par = number })
  expect not is_read_after((edit file) => { file.design.shown_size = number })
  expect not is_read_after((edit file) => { file.design.sizes = :multiples(number) })
}

test "a crafted shown size has to be tested, and at most 32" {
  size = each(31, 64)
  expect not is_read_after((edit file) => { file.design.shown_size = size })
}

test "a crafted file has to have a whole picture for each tested size, and no other" {
  expect not is_read_after((edit file) => { file.design.sizes = :multiples(16) })
  expect not is_read_after((edit file) => { file.bitmaps.truncate(255) })
  expect not is_read_after((edit file) => { file.bitmaps.push(none) })
  expect not is_read_after((edit file) => { file.bitmaps[31] = none })
  expect not is_read_after((edit file) => { file.bitmaps[30] = file.bitmaps[31] })
  expect not is_read_after((edit file) => { file.bitmaps[63] = file.bitmaps[31] })
  expect not is_read_after((edit file) => {
    if edit file.bitmaps[255] is some(last) { last.high.truncate(8191) }
  })
}

test "a crafted square can't have a color that isn't in the palette" {
  expect not is_read_after((edit file) => {
    if edit file.bitmaps[255] is some(last) { last.high[8191] = 0xff }
  })
}
