import ./answers { answer_to }
import ./formula { parse }
import ./plain
import ./puzzle { Puzzle }
import ./square { Square }

fn digits(puzzle: BuiltIn, size: GridSize) -> Text {
  puzzle.target(size).chunks(size).map(row => row.map(color => "{color}").join("")).join(" ")
}

test "small targets, drawn by hand" {
  expect digits(:poland, 2) == "00 11"
  expect digits(:france, 3) == "012 012 012"
  expect digits(:checkers, 3) == "010 101 010"
  expect digits(:scotland, 4) == "1001 0110 0110 1001"
  expect digits(:frame, 4) == "1111 1001 1001 1111"
  expect digits(:czechia, 4) == "2000 2200 2211 2111"
  expect digits(:diamond, 5) == "00100 01110 11111 01110 00100"
  expect digits(:japan, 5) == "00000 01110 01110 01110 00000"
  expect digits(:tiles, 5) == "00110 00110 22332 22332 00110"
  expect digits(:sierpinski, 4) == "1111 1010 1100 1000"
  expect digits(:rings, 5) == "00000 01110 01210 01110 00000"
  expect digits(:spiral, 7) == "1111111 0000001 1111101 1000101 1011101 1000001 1111111"
}

test "an answer at par paints the picture that's shown" {
  puzzle = each(BuiltIn.all)
  answer = parse(answer_to(puzzle))
  expect answer.length() == puzzle.par
  expect plain.paint(answer, puzzle.shown_size)
    == puzzle.target(puzzle.shown_size).map(color => Square.value(i32(color)))
}

test "the picture that's shown is tested, and has all of its palette and no more" {
  puzzle = each(BuiltIn.all)
  expect Puzzle.built_in(puzzle).tested_sizes().has(puzzle.shown_size)
  expect Set.of(puzzle.target(puzzle.shown_size).map(color => Int(color)))
    == Set.of(List.filled_by(puzzle.palette().size, number => number))
}

test "the tested sizes are what their description says" {
  expect Puzzle.built_in(:checkers).tested_sizes() == List.filled_by(256, i => GridSize(i + 1))
  expect Puzzle.built_in(:poland).tested_sizes() == List.filled_by(128, i => GridSize(2 * i + 2))
  expect Puzzle.built_in(:spiral).tested_sizes() == List.filled_by(128, i => GridSize(2 * i + 1))
  expect Puzzle.built_in(:france).tested_sizes() == List.filled_by(85, i => GridSize(3 * i + 3))
}
