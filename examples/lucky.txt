// The end of a 4x4 sudoku. Either a 1 or a 2 fits the top left corner.
grid
  . . 3 4
  3 4 1 2
  . . 4 3
  4 3 2 1

a: r1c1 != 3, r1c1 != 4
g: guess r1c1 = 1
  b: r1c2 = 2 from g
  c: r3c1 = 2 from g
  d: r3c2 = 1 from c
  answer
