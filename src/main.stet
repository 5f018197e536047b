// Turns a command line into a reply, and prints it. Only this module and its parts read arguments,
// use files or print.
part arguments, storage

import cli
import io
import scan
import system
import terminal
import ./built_in { BuiltIn }
import ./custom { Custom, ShownSize }
import ./feedback
import ./formula
import ./judge
import ./maker
import ./options { read_design }
import ./puzzle { Puzzle }
import ./puzzle_file
import ./report
import ./square { GridSize }

const exit_rejected: u8 = 1
const exit_bad_input: u8 = 2
const exit_not_written: u8 = 3  // The output was lost, or a puzzle wasn't saved.

data Reply { text: Text, exit_code: u8 = 0 }

type BadInput { explanation: Text }
type NotSaved { explanation: Text }

fn read_formula(text: Str) -> formula.Formula {
  formula.parse(text) catch scan.ParseError(error) {
    fail BadInput { explanation: report.syntax_error(text, error) }
  }
}

fn judged(puzzle: Puzzle, text: Str, has_color: Bool) -> Reply uses nothing {
  // An answer is told "Accepted!" exactly when the judge accepts it, and only then is the code 0.
  claim if succeeds {
    verdict = judge.judge(formula.parse(text), puzzle)
    result.text.starts_with("Accepted!") == verdict.is_accepted()
      and result.exit_code == if verdict.is_accepted() { 0 } else { 1 }
  }

  // An answer gets a verdict exactly when it can be parsed.
  claim succeeds == (formula.parse(text) returns _)

  answer = read_formula(text)
  trial = judge.trial_of(answer, puzzle)
  verdict = judge.verdict_of(trial)
  Reply {
    text: feedback.for_verdict(verdict, trial, has_color),
    exit_code: if verdict.is_accepted() { 0 } else { exit_rejected },
  }
}

fn run(command: Command, has_color: Bool) -> Reply {
  // The only file that's used is the one that's named. It's never changed or removed, since it may
  // be another run's.
  claim never uses files except [io.exists, io.stat, io.read, io.save_new]
  claim before io.read(path, _) {
    command is :show(name) | :judge(name, _) and identical(path, name.path())
  }

  claim before io.save_new(path, _, _) {
    command is :make(name, _, _) and identical(path, name.path())
  }

  // An answer is judged by the puzzle that's named, unless that can't be read.
  claim if command is :judge(name, text) {
    find_puzzle failed _ or any find_puzzle(named) returned puzzle {
      identical(named, name) and judged(puzzle: puzzle, text: text.text()) called
    }
  }

  claim if find_puzzle failed _ or judged failed _ { fails BadInput(_) }
  claim every judged(_, _, _) returned reply { succeeds and result == reply }

  match command {
    :list => Reply { text: report.puzzle_list() }
    :show(name) => Reply { text: report.challenge(find_puzzle(name), has_color) }
    :judge(name, text) => judged(find_puzzle(name), text.text(), has_color)
    :language => Reply { text: report.language }
    :draw(text, options) => {
      parsed = read_formula(text.text())
      if options.numbers { return Reply { text: report.numbers(parsed, options.size) } }
      Reply { text: report.drawing(parsed, options.size, has_color) }
    }
    :make(file, text, chosen) => {
      made = make_puzzle(file, text.text(), chosen)
      Reply { text: report.challenge(:custom(Frozen.of(made)), has_color) }
    }
  }
}

fn respond(has_color: Bool) -> Reply {
  claim every judged(_, _, _) returned reply { succeeds and result == reply }
  claim every run(_, _) returned reply { succeeds and result == reply }

  match read_request() {
    :command(command) => run(command, has_color)
    :usual_answer(puzzle, text) => judged(:built_in(puzzle), text, has_color)
    :help(text) => Reply { text }
  }
}

// Returns the program's exit code.
fn print(reply: Reply) -> u8 {
  io.with_stdout(add => add(reply.text)) catch e {
    return io.report(exit_not_written, "paint: output was lost: {e}")
  }

  reply.exit_code
}

fn main() -> u8 {
  claim never uses files except [run]

  // A command that can be read is run. The codes are written out, since README.md promises them.
  claim judged called or run called or cli.read failed _
  claim if judged failed _ or run failed BadInput(_) { result == 2 }
  claim if run failed NotSaved(_) { result == 3 }

  // Once a puzzle is named, a command that gets no verdict never looks like a pass.
  claim every cli.read failed stop {
    if stop.command == "judge" and stop.operand_count > 0 { result == 2 }
  }

  // Unless the output is lost, a reply is printed as it is, and its code is the program's.
  claim every respond(_) returned reply {
    if io.with_stdout failed _ {
      result == 3
    } else {
      result == reply.exit_code and io.printed() == reply.text
    }
  }

  has_color = terminal.palette(:output) is :ansi256 | :true_color
  reply = respond(has_color) catch e {
    return match e {
      cli.Error(error) => cli.report(error)
      BadInput(refusal) => {
        io.print_error("paint: {refusal.explanation}")
        exit_bad_input
      }
      NotSaved(failure) => {
        io.print_error("paint: {failure.explanation}")
        exit_not_written
      }
    }
  }

  print(reply)
}
