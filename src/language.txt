A formula gives each square the number of its color.

  r  c  n            the row and the column, counted from 0 at the top left,
                     and the size of the grid
  12  0xff  0b101    numbers
  abs(x)  min(x, y)  max(x, y)

The operators, from the tightest to the loosest:

  -x  ~x  !x         negate, flip every bit, and "not"
  *  /  %            division rounds toward zero, so -7 / 2 is -3 and -7 % 2 is -1
  +  -
  <<  >>             >> keeps the sign
  &
  ^
  |
  == != < <= > >=    1 for true and 0 for false. They don't chain
  &&                 any number but 0 counts as true
  ||
  x ? y : z          y if x is true, and otherwise z

Unlike in C, r & 1 == 0 means (r & 1) == 0.

Numbers have 32 bits, and wrap around: 2147483647 + 1 is negative. It's an error
to divide by zero, or to shift by a count that isn't from 0 to 31. A square with
an error is wrong, but only the chosen side of ? :, && or || counts.

Your score is the number of characters, not counting spaces. Lower is better.
