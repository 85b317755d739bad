// Notes that the tests of several commands share.

pub const sudoku: Str = embed "../examples/sudoku.txt"
pub const unfinished = "grid\n . .\ng: guess r1c1 = 1\n h: guess r1c2 = 2\n"

// These notes stop inside two guesses, after one that was abandoned and one that was ruled out.
pub const lucky = """
  grid
    1 . . . .
  a: r1c2 != 1
  t: guess r1c5 = 5
    abandon
  g: guess r1c2 = 2
    k: guess r1c3 != 3
      b: r1c4 = 3 from k, a
      x: contradiction from b
    c: r1c5 != 2 from g
    h: guess "r1c4 is even"
      d: r1c4 = 4 from h
      e: r1c3 = 3, r1c5 != 4 from d
  """
pub const lucky_finish = "{lucky}\n    answer\n"
pub const lucky_givens = "grid\n  1 . . . .\n"
pub const steps_behind_x = """
  a: r1c2 != 1
  g: guess r1c2 = 2
    k: guess r1c3 != 3
      b: r1c4 = 3 from k, a
      x: contradiction from b
  """
