// The command line. Only this module reads arguments, uses files or prints.
import cli
import io
import scan
import system
import terminal
import ./built_in { BuiltIn }
import ./custom { Custom, ShownSize }
import ./feedback
import ./formula
import ./judge
import ./maker
import ./options { read_design }
import ./puzzle { Puzzle }
import ./puzzle_file
import ./report
import ./square { GridSize }

// Paint a picture with one formula of row r, column c and size n.
type Command =
  | list                                           // list the puzzles
  | show(puzzle: cli.File)                         // see a puzzle's picture
  | judge(puzzle: cli.File, formula: cli.AnyText)  // try your answer at every size
  | language                                       // learn what a formula can say
  | draw(formula: cli.AnyText, Draw)               // see what a formula paints
  // make a puzzle, as a FILE that ends in .puzzle
  | make(file: cli.File, formula: cli.AnyText, Make)

data Draw {
  size: GridSize = 12,  // how many rows and columns
  numbers: Bool,        // print each square's value in place of its color
}

data Make {
  colors: Text,  // two to four of white, black, red, blue, yellow and green, with commas between
  says: cli.AnyText,  // the description
  sizes: Text = "all",  // the tested sizes: all, odd, even, or 3 to 32 for its multiples
  size: ShownSize?,  // the size that's shown, or else the smallest tested one from 8 up
}

Command is cli.Cli
Draw is cli.Cli { size as "--size N" }

Make is cli.Cli {
  colors as "--colors LIST", says as "--says TEXT", sizes as "--sizes WHICH", size as "--size N"
}

const exit_rejected: u8 = 1
const exit_bad_input: u8 = 2
const exit_lost_output: u8 = 3

data Reply { text: Text, exit_code: u8 = 0 }

type BadInput { explanation: Text }
type NotSaved { explanation: Text }

fn read_formula(text: Str) -> formula.Formula {
  formula.parse(text) catch scan.ParseError(error) {
    fail BadInput { explanation: report.syntax_error(text, error) }
  }
}

// A file's name may have control characters, which this escapes.
fn about(file: cli.File, problem: Str) -> Text {
  "{system.unquoted_line(file.text()).unquoted()}: {problem}"
}

fn find_puzzle(name: cli.File) -> Puzzle {
  claim if BuiltIn.from_name(name.text()) is some(named) { succeeds and result == :built_in(named) }
  claim if succeeds and BuiltIn.from_name(name.text()) is none {
    result is :custom(found)
      and any io.read(_, _) returned contents { puzzle_file.decode(contents) == found.value }
  }

  if BuiltIn.from_name(name.text()) is some(puzzle) { return :built_in(puzzle) }
  if name.text().ends_with(puzzle_file.extension) { return :custom(Frozen.of(read_puzzle(name))) }
  names = BuiltIn.all.map(puzzle => puzzle.name).join(", ")
  fail BadInput {
    explanation: "PUZZLE has to be one of {names}, or a file that ends in .puzzle (see --help)",
  }
}

fn read_puzzle(file: cli.File) -> Custom {
  contents = read_contents(file.path()) catch e { fail BadInput { explanation: e.unquoted() } }
  puzzle_file.decode(contents)
    else fail BadInput { explanation: about(file, "this isn't a puzzle, or it has been damaged") }
}

fn read_contents(path: Path) -> List<u8> {
  // A named pipe would keep the program waiting for a writer.
  if io.stat(path) is some(found) and found.kind is not :file | :folder {
    fail io.error(path, :not_file)
  }

  io.read(path, max_bytes: puzzle_file.max_bytes)
}

fn make_puzzle(file: cli.File, text: Str, chosen: Make) -> Custom {
  // All that's saved is the puzzle that's made from this formula and these options.
  claim before io.save_new(_, contents, _) {
    contents.size <= 2_000_000 and any maker.make(parsed, design) returned made {
      parsed == formula.parse(text)
        and design == read_design(chosen.colors, chosen.says.text(), chosen.sizes, chosen.size)
        and contents == puzzle_file.encode(made)
    }
  }

  claim if succeeds {
    any io.save_new(_, contents, _) returned _ { contents == puzzle_file.encode(result) }
  }

  if not file.text().ends_with(puzzle_file.extension) {
    fail BadInput { explanation: "FILE has to end in .puzzle" }
  }

  design = read_design(chosen.colors, chosen.says.text(), chosen.sizes, chosen.size) catch e {
    fail BadInput { explanation: e.message }
  }

  made = maker.make(read_formula(text), design) catch maker.BadSquare(bad) {
    fail BadInput { explanation: report.bad_square(bad) }
  }

  contents = puzzle_file.encode(made)
  if contents.size > puzzle_file.max_bytes {
    fail BadInput { explanation: "--says is too long for a file of 2 MB" }
  }

  save_new(file.path(), contents) catch e {
    if e.reason is :exists {
      fail BadInput { explanation: about(file, "it already exists") }
    }

    fail NotSaved { explanation: e.unquoted() }
  }

  made
}

fn save_new(path: Path, contents: [u8]) {
  // In a folder that can't be written, io.save_new would fail before it saw that the name is taken.
  if io.exists(path) { fail io.error(path, :exists) }

  // If only the last sync fails, the file stays. It can't be told from one that another run saved.
  io.save_new(path, contents)
}

fn judged(puzzle: Puzzle, text: Str, has_color: Bool) -> Reply uses nothing {
  // An answer is told "Accepted!" exactly when the judge accepts it, and only then is the code 0.
  claim if succeeds {
    verdict = judge.judge(formula.parse(text), puzzle)
    result.text.starts_with("Accepted!") == verdict.is_accepted()
      and result.exit_code == if verdict.is_accepted() { 0 } else { 1 }
  }

  // An answer gets a verdict exactly when it can be parsed.
  claim succeeds == (formula.parse(text) returns _)

  answer = read_formula(text)
  trial = judge.trial_of(answer, puzzle)
  verdict = judge.verdict_of(trial)
  Reply {
    text: feedback.for_verdict(verdict, trial, has_color),
    exit_code: if verdict.is_accepted() { 0 } else { exit_rejected },
  }
}

fn run(command: Command, has_color: Bool) -> Reply {
  // The only file that's used is the one that's named. It's never changed or removed, since it may
  // be another run's.
  claim never uses files except [io.exists, io.stat, io.read, io.save_new]
  claim before io.read(path, _) {
    command is :show(name) | :judge(name, _) and identical(path, name.path())
  }

  claim before io.save_new(path, _, _) {
    command is :make(name, _, _) and identical(path, name.path())
  }

  // An answer is judged by the puzzle that's named, unless that can't be read.
  claim if command is :judge(name, text) {
    find_puzzle failed _ or any find_puzzle(named) returned puzzle {
      identical(named, name) and judged(puzzle: puzzle, text: text.text()) called
    }
  }

  claim if find_puzzle failed _ or judged failed _ { fails BadInput(_) }
  claim every judged(_, _, _) returned reply { succeeds and result == reply }

  match command {
    :list => Reply { text: report.puzzle_list() }
    :show(name) => Reply { text: report.challenge(find_puzzle(name), has_color) }
    :judge(name, text) => judged(find_puzzle(name), text.text(), has_color)
    :language => Reply { text: report.language }
    :draw(text, options) => {
      parsed = read_formula(text.text())
      if options.numbers { return Reply { text: report.numbers(parsed, options.size) } }
      Reply { text: report.drawing(parsed, options.size, has_color) }
    }
    :make(file, text, chosen) => {
      made = make_puzzle(file, text.text(), chosen)
      Reply { text: report.challenge(:custom(Frozen.of(made)), has_color) }
    }
  }
}

// Judging an answer takes little longer than setting up cli's parser, so the usual command line is
// recognized here. Whatever might be an option, a file or a mistake is left to cli.
fn usual_answer() -> (BuiltIn, Text)? {
  [verb, name, answer] = Env.args() else return none
  if verb != "judge" or answer.starts_with("-") { return none }
  (try BuiltIn.from_name(name), "{copy answer}")
}

// What follows PUZZLE may be a student's. So -h and --help fail there as they do after --, as a
// formula that can't be read or else as one argument too many.
fn refuse_help_after_puzzle() {
  if Env.args() is [_, _, answer] { _ = read_formula(answer) }
  fail cli.invalid("paint", "too many arguments for PUZZLE FORMULA: expected 2")
}

fn respond(has_color: Bool) -> Reply {
  claim every judged(_, _, _) returned reply { succeeds and result == reply }
  claim every run(_, _) returned reply { succeeds and result == reply }

  if usual_answer() is some((puzzle, text)) { return judged(:built_in(puzzle), text, has_color) }
  command = cli.read<Command>("paint", prints_help: false) catch e {
    if e.reason is not :help { fail e }
    if e.command == "judge" and e.operand_count > 0 { refuse_help_after_puzzle() }
    return Reply { text: e.help.map(line => "{line.unquoted()}\n").join("") }
  }

  run(command, has_color)
}

// Returns the program's exit code.
fn print(reply: Reply) -> u8 {
  io.with_stdout(add => add(reply.text)) catch e {
    return io.report(exit_lost_output, "paint: output was lost: {e}")
  }

  reply.exit_code
}

fn main() -> u8 {
  claim never uses files except [run]

  // A command that can be read is run. The codes are written out, since README.md promises them.
  claim judged called or run called or cli.read failed _
  claim if judged failed _ or run failed BadInput(_) { result == 2 }
  claim if run failed NotSaved(_) { result == 3 }

  // Once a puzzle is named, a command that gets no verdict never looks like a pass.
  claim every cli.read failed stop {
    if stop.command == "judge" and stop.operand_count > 0 { result == 2 }
  }

  // Unless the output is lost, a reply is printed as it is, and its code is the program's.
  claim every respond(_) returned reply {
    if io.with_stdout failed _ {
      result == 3
    } else {
      result == reply.exit_code and io.printed() == reply.text
    }
  }

  has_color = terminal.palette(:output) is :ansi256 | :true_color
  reply = respond(has_color) catch e {
    return match e {
      cli.Error(error) => cli.report(error)
      BadInput(refusal) => {
        io.print_error("paint: {refusal.explanation}")
        exit_bad_input
      }
      NotSaved(failure) => {
        io.print_error("paint: {failure.explanation}")
        exit_lost_output
      }
    }
  }

  print(reply)
}
