// Reads the options of `paint make`.
import ./custom { Colors, Description, Design, ShownSize }
import ./picture { Ink }
import ./sizes { Sizes, Spacing }

pub table BadOption | message: Str {
  colors            | "--colors takes two to four different colors, with commas between them, out of white, black, red, blue, yellow and green"
  description       | "--says can't be blank, or have a control character or a line end"
  sizes             | "--sizes has to be all, odd, even, or a number from 3 to 32"
  untested_size     | "--size has to be one of the tested sizes"
}

pub fn read_design(colors: Str, says: Str, which: Str, size: ShownSize?) -> Design {
  palette = read_colors(colors) else fail BadOption.colors
  description = Description.of(Text(says)) else fail BadOption.description
  tested = read_sizes(which) else fail BadOption.sizes
  shown_size = size else usual_shown_size(tested)
  if not tested.has(shown_size) { fail BadOption.untested_size }
  Design { description, palette, sizes: tested, shown_size }
}

fn read_colors(list: Str) -> Colors? {
  var inks = List<Ink>()
  for name in list.split(',') { inks.push(try Ink.from_name(name)) }
  Colors.of(inks)
}

fn read_sizes(which: Str) -> Sizes? {
  match which {
    "all" => :every_size
    "odd" => :odd
    "even" => :even
    else => :multiples(try Spacing.of(try which.parse_digits(10)))
  }
}

fn usual_shown_size(tested: Sizes) -> ShownSize {
  claim result >= 8 and tested.has(result) and every size in 8..result { not tested.has(size) }

  for size in 8..33 {
    if tested.has(size) { return size }
  }

  panic("no spacing is over 32")
}
