// What a formula gives at one square.

pub table Fault    | description: Str {
  division_by_zero | "divides by zero"
  bad_shift        | "shifts by a count that isn't from 0 to 31"
}

pub type Square = value(i32) | fault(Fault)
