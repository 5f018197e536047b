// Opens the puzzle that's named, and saves one that's made.
part of main

// A file's name may have control characters, which this escapes.
fn about(file: cli.File, problem: Str) -> Text {
  "{system.unquoted_line(file.text()).unquoted()}: {problem}"
}

fn find_puzzle(name: cli.File) -> Puzzle {
  claim if BuiltIn.from_name(name.text()) is some(named) { succeeds and result == :built_in(named) }
  claim if succeeds and BuiltIn.from_name(name.text()) is none {
    result is :custom(found)
      and any io.read(_, _) returned contents { puzzle_file.decode(contents) == found.value }
  }

  if BuiltIn.from_name(name.text()) is some(puzzle) { return :built_in(puzzle) }
  if name.text().ends_with(puzzle_file.extension) { return :custom(Frozen.of(read_puzzle(name))) }
  names = BuiltIn.all.map(puzzle => puzzle.name).join(", ")
  fail BadInput {
    explanation: "PUZZLE has to be one of {names}, or a file that ends in .puzzle (see --help)",
  }
}

fn read_puzzle(file: cli.File) -> Custom {
  contents = read_contents(file.path()) catch e { fail BadInput { explanation: e.unquoted() } }
  puzzle_file.decode(contents)
    else fail BadInput { explanation: about(file, "this isn't a puzzle, or it has been damaged") }
}

fn read_contents(path: Path) -> List<u8> {
  // A named pipe would keep the program waiting for a writer.
  if io.stat(path) is some(found) and found.kind is not :file | :folder {
    fail io.error(path, :not_file)
  }

  io.read(path, max_bytes: puzzle_file.max_bytes)
}

fn make_puzzle(file: cli.File, text: Str, chosen: Make) -> Custom {
  // All that's saved is the puzzle that's made from this formula and these options.
  claim before io.save_new(_, contents, _) {
    contents.size <= 2_000_000 and any maker.make(parsed, design) returned made {
      parsed == formula.parse(text)
        and design == read_design(chosen.colors, chosen.says.text(), chosen.sizes, chosen.size)
        and contents == puzzle_file.encode(made)
    }
  }

  claim if succeeds {
    any io.save_new(_, contents, _) returned _ { contents == puzzle_file.encode(result) }
  }

  if not file.text().ends_with(puzzle_file.extension) {
    fail BadInput { explanation: "FILE has to end in .puzzle" }
  }

  design = read_design(chosen.colors, chosen.says.text(), chosen.sizes, chosen.size) catch e {
    fail BadInput { explanation: e.message }
  }

  made = maker.make(read_formula(text), design) catch maker.BadSquare(bad) {
    fail BadInput { explanation: report.bad_square(bad) }
  }

  contents = puzzle_file.encode(made)
  if contents.size > puzzle_file.max_bytes {
    fail BadInput { explanation: "--says is too long for a file of 2 MB" }
  }

  save_new(file.path(), contents) catch e {
    if e.reason is :exists {
      fail BadInput { explanation: about(file, "it already exists") }
    }

    fail NotSaved { explanation: e.unquoted() }
  }

  made
}

fn save_new(path: Path, contents: [u8]) {
  // In a folder that can't be written, io.save_new would fail before it saw that the name is taken.
  if io.exists(path) { fail io.error(path, :exists) }

  // If only the last sync fails, the file stays. It can't be told from one that another run saved.
  io.save_new(path, contents)
}
