// The command line. Only this module reads arguments or prints.
import cli
import io
import scan
import terminal
import ./built_in { BuiltIn }
import ./feedback
import ./formula
import ./judge
import ./report
import ./square { GridSize }

// Paint a picture with one formula of row r, column c and size n.
type Command =
  | list                                          // list the puzzles
  | show(puzzle: BuiltIn)                         // see a puzzle's picture
  | judge(puzzle: BuiltIn, formula: cli.AnyText)  // try your answer at every size
  | language                                      // learn what a formula can say
  | draw(formula: cli.AnyText, Draw)              // see what a formula paints

data Draw {
  size: GridSize = 12,  // how many rows and columns
  numbers: Bool,        // print each square's value in place of its color
}

Command is cli.Cli
Draw is cli.Cli { size as "--size N" }

const exit_rejected: u8 = 1
const exit_bad_input: u8 = 2
const exit_lost_output: u8 = 3

data Reply { text: Text, exit_code: u8 = 0 }

type BadFormula { explanation: Text }

fn read_formula(text: Str) -> formula.Formula {
  formula.parse(text) catch scan.ParseError(error) {
    fail BadFormula { explanation: report.syntax_error(text, error) }
  }
}

fn run(command: Command, has_color: Bool) -> Reply {
  // An answer is told "Accepted!" exactly when the judge accepts it, and only then is the code 0.
  claim if command is :judge(puzzle, text) and succeeds {
    verdict = judge.judge(formula.parse(text.text()), :built_in(puzzle))
    result.text.starts_with("Accepted!") == verdict.is_accepted()
      and result.exit_code == if verdict.is_accepted() { 0 } else { 1 }
  }

  // An answer gets a verdict exactly when it can be parsed.
  claim if command is :judge(_, text) { succeeds == (formula.parse(text.text()) returns _) }

  match command {
    :list => Reply { text: report.puzzle_list() }
    :show(puzzle) => Reply { text: report.challenge(:built_in(puzzle), has_color) }
    :judge(puzzle, text) => {
      answer = read_formula(text.text())
      verdict = judge.judge(answer, :built_in(puzzle))
      Reply {
        text: feedback.for_verdict(verdict, answer, :built_in(puzzle), has_color),
        exit_code: if verdict.is_accepted() { 0 } else { exit_rejected },
      }
    }
    :language => Reply { text: report.language }
    :draw(text, options) => {
      parsed = read_formula(text.text())
      if options.numbers { return Reply { text: report.numbers(parsed, options.size) } }
      Reply { text: report.drawing(parsed, options.size, has_color) }
    }
  }
}

// Judging an answer takes little longer than setting up cli's parser, so the usual command line is
// recognized here. Whatever might be an option or a mistake is left to cli.
fn usual_command() -> Command? {
  [verb, name, answer] = Env.args() else return none
  if verb != "judge" or answer.starts_with("-") { return none }
  :judge(try BuiltIn.from_name(name), cli.AnyText("{copy answer}"))
}

// Returns the program's exit code.
fn print(reply: Reply) -> u8 {
  io.with_stdout(add => add(reply.text)) catch e {
    return io.report(exit_lost_output, "paint: output was lost: {e}")
  }

  reply.exit_code
}

fn main() -> u8 {
  // A command that can be read is run. The codes are written out, since README.md promises them.
  claim run called or cli.read failed _
  claim if run failed _ { result == 2 }

  // Unless the output is lost, a reply is printed as it is, and its code is the program's.
  claim every run(_, _) returned reply {
    if io.with_stdout failed _ {
      result == 3
    } else {
      result == reply.exit_code and io.printed() == reply.text
    }
  }

  command = usual_command() else (cli.read<Command>("paint", prints_help: false) catch e {
    if e.reason is not :help { return cli.report(e) }
    return print(Reply { text: e.help.map(line => "{line.unquoted()}\n").join("") })
  })

  has_color = terminal.palette(:output) is :ansi256 | :true_color
  reply = run(command, has_color) catch e {
    io.print_error("paint: {e.explanation}")
    return exit_bad_input
  }

  print(reply)
}
