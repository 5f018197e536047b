// These tests are about how much work a program does. grid.tests checks its answers.
import ./formula { parse }

fn steps_in_each_row(text: Str) -> Int { compile(parse(text)).each_row.size }

test "work on the row alone or the column alone isn't repeated for each row" {
  expect steps_in_each_row("c * 3 / n") == 0
  expect steps_in_each_row("r * 3 / 7") == 1
  expect steps_in_each_row("abs(r - n / 2) + abs(c - n / 2)") == 2
}

test "a repeated subexpression is computed once" {
  expect steps_in_each_row("(r + c) * (r + c)") == 3
}

test "faults cost nothing where they can't happen" {
  expect compile(parse("r < c ? r % 2 : c >> 1 && n")).answer.faults == zero
  expect compile(parse("r % c")).answer.faults != zero
}

test "a fault's code isn't 0, and leads back to it" {
  fault = each(Fault.all)
  expect fault_code(fault) != 0 and fault_with_code(fault_code(fault)) == fault
}
