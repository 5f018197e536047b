// Reads the command line.
part of main

// Paint a picture with one formula of row r, column c and size n.
type Command =
  | list                                           // list the puzzles
  | show(puzzle: cli.File)                         // see a puzzle's picture
  | judge(puzzle: cli.File, formula: cli.AnyText)  // try your answer at every size
  | language                                       // learn what a formula can say
  | draw(formula: cli.AnyText, Draw)               // see what a formula paints
  // make a puzzle, as a FILE that ends in .puzzle
  | make(file: cli.File, formula: cli.AnyText, Make)

data Draw {
  size: GridSize = 12,  // how many rows and columns
  numbers: Bool,        // print each square's value in place of its color
}

data Make {
  colors: Text,  // two to four of white, black, red, blue, yellow and green, with commas between
  says: cli.AnyText,  // the description
  sizes: Text = "all",  // the tested sizes: all, odd, even, or 3 to 32 for its multiples
  size: ShownSize?,  // the size that's shown, or else the smallest tested one from 8 up
}

Command is cli.Cli
Draw is cli.Cli { size as "--size N" }

Make is cli.Cli {
  colors as "--colors LIST", says as "--says TEXT", sizes as "--sizes WHICH", size as "--size N"
}

// The usual answer is a `judge` command that was read without cli.
type Request = command(Command) | usual_answer(BuiltIn, Text) | help(Text)

fn read_request() -> Request {
  words = Env.args()
  operands: (Str, Str)? = if words is [verb, name, answer] and verb == "judge" {
    (name, answer)
  } else {
    none
  }

  // Judging an answer takes little longer than setting up cli's parser, so the usual command line
  // skips it. Whatever might be an option, a file or a mistake is left to cli.
  if operands is some((name, answer)) and not answer.starts_with("-") {
    if BuiltIn.from_name(name) is some(puzzle) { return :usual_answer(puzzle, answer) }
  }

  command = cli.read<Command>("paint", prints_help: false) catch e {
    if e.reason is not :help { fail e }
    if e.command != "judge" or e.operand_count == 0 {
      return :help(e.help.map(line => "{line.unquoted()}\n").join(""))
    }

    // What follows PUZZLE may be a student's. So -h and --help fail there as they do after --, as a
    // formula that can't be read or else as one argument too many.
    if operands is some((_, answer)) { _ = read_formula(answer) }
    too_many = cli.StopReason.too_many
    fail cli.invalid("paint", "{too_many.before}PUZZLE FORMULA{too_many.behind}2")
  }

  :command(command)
}
