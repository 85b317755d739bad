// A 4x4 sudoku. What goes in the top right corner?
grid
  1 . . .
  . . . 2
  . . 4 .
  . 3 . .

a: r1c2 != 1, r1c2 != 3
b: r4c4 = 1 "it sees 2, 3 and 4"
t: guess r3c1 = 2
  c: r4c1 = 4 from t
  abandon "going nowhere"
g: guess r1c2 = 4
  d: r1c4 = 3 from g
  e: r2c1 = 3 from g
  h: guess r1c3 = 3
    contradiction "two 3s in row 1" from d, h
  contradiction "nothing fits r1c3" from not h
f: r1c2 = 2 from a, not g
answer r1c4 = 4 "the last place for a 4 in row 1" from f
