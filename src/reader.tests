// The order of the notes, from the grid to the answer, and where the reading stops.
import server/scenarios
import ./drawing { draw }
import ./helpers { mistakes, mistakes_in }
import ./main { expect_slip }
import ./recap { recap_answer }
import ./samples { sudoku }
import ./summary { summarize }

test "the notes begin with a rectangular grid" {
  expect mistakes_in(each("", "grid", "a: r1c1 = 1")) == ["1: {missing_grid}"]
  expect mistakes_in("grid\n. .") == ["2: {missing_grid}"]
  expect mistakes_in("grid\n . .\n .") == ["3: this row has 1 cell, but the first has 2"]
  expect mistakes_in("grid\n .\n . .") == ["3: this row has 2 cells, but the first has 1"]
  expect mistakes_in("{each("puzzle", "grid 1")}\n .") == ["1: {missing_grid}"]
  expect mistakes_in("grid\n 1, 2") == ["2: expected a row of the grid, such as `1 . . 4`"]
}

test "comments, blank lines, CR LF and a byte-order mark are ignored" {
  expect mistakes_in("\u{feff}// Title\r\ngrid\r\n\t.\r\n\r\na: r1c1 = 1\r\n   // aside\r\n") == []
}

fn is_a_step(line: Str) -> Bool {
  _ = Statement.parse(tokenize(line)) catch _ { return false }
  true
}

test "no step can pass for a row of the grid, whatever its width" {
  words: List<Str> = [
    "", "a", "a:", "guess", "contradiction", "abandon", "answer", "r1c1 = 1", "from", "not",
  ]
  var lines: List<Text> = [""]
  for _ in 0..4 {
    lines = lines.flat_map(line => words.map(word => "{line} {word}"))
  }

  for step in lines.filter(line => is_a_step(line)) {
    for width in 1..=step.words().count() {
      found = mistakes_in("grid\n{" .".repeat(width)}\n{step}")
      expect found is [mistake] and mistake.starts_with("3: ")
    }
  }
}

test "a first step that's indented isn't swallowed by the grid" with scenarios {
  notes = "grid\n  1 . .\n  . . .\n  answer from a\n"
  expect_slip(notes, 4, "`answer` is a keyword, so it can't be a given; is this an indented step?")
}

test "a step that's out of place is refused" {
  expect mistakes(["abandon"]) == ["3: there's no open guess for `abandon` to end"]
  expect mistakes(["g: guess r1c1 = 1", " answer", each(" abandon", " contradiction from g")])
    == ["5: no step can follow the answer"]
  expect mistakes(["answer", each("answer", "a: r1c1 = 1", "g: guess r1c1 = 1")])
    == ["4: no step can follow the answer"]
  expect mistakes(["a: r1c1 = 1", "a: r1c2 = 2"]) == ["4: the label a is already used on line 3"]
}

test "a mark has to be on the grid" {
  cell = each("r0c1", "r1c0", "r2c1", "r1c4", "r9223372036854775807c1")
  expect mistakes(["a: {each("", "r1c1 = 1, ", "guess ")}{cell} {each("=", "!=")} 1"])
    == ["3: {cell} is outside the grid, which ends at r1c3"]
}

test "a mistake that stops the reading keeps the bad citations above it, and nothing else" {
  expect mistakes(["a: r1c3 = 1 from z", "abandon", "b: r1c1 = 1 from y"]) == [
    "3: can't cite `z`: no earlier step has that label",
    "4: there's no open guess for `abandon` to end",
  ]
}

test "damaged notes are read or rejected, without a panic" (position: u16, new_byte: u8?) {
  var input = copy sudoku.bytes
  index = Int(position) % input.size
  if new_byte is some(byte) { input[index] = byte } else { input.truncate(index) }
  notebook = Notebook.read(input.utf8_lossy()) catch e {
    expect not e.mistakes.is_empty()
    return
  }

  expect summarize(notebook).starts_with("OK")
  for count in 0..=notebook.entries.size { expect draw(notebook, count).contains("\nr1") }

  answer = notebook.answer() else return
  expect Notebook.read(recap_answer(notebook, answer)).givens == notebook.givens
}
