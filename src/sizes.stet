// Which sizes a puzzle is tested at.
import ./square { GridSize }

pub type Sizes = every_size | odd | even | multiples(Spacing)

// The gap between one tested size and the next.
pub type Spacing = Int where 3 <= it <= 32

pub fn Sizes.has(self, size: GridSize) -> Bool {
  match self {
    :every_size => true
    :odd => size % 2 == 1
    :even => size % 2 == 0
    :multiples(spacing) => size % spacing == 0
  }
}

pub fn Sizes.description(self) -> Text {
  match self {
    :every_size => "every size"
    :odd => "every odd size"
    :even => "every even size"
    :multiples(spacing) => "every multiple of {spacing}"
  }
}
