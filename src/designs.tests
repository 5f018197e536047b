// Makes puzzles for other modules' tests.
import ./custom { Design }
import ./formula { parse }
import ./maker
import ./picture { Ink }
import ./puzzle { Puzzle }
import ./sizes { Sizes }

pub fn design(colors: Size, tested: Sizes) -> Design {
  shown_size = if tested is :multiples(spacing) {
    Int(spacing)
  } else if tested is :even {
    8
  } else {
    9
  }

  Design { description: "A test.", palette: copy Ink.all[..colors], sizes: tested, shown_size }
}

pub fn made(text: Str, colors: Size, tested: Sizes) -> Puzzle {
  :custom(Frozen.of(maker.make(parse(text), design(colors, tested))))
}
