import ./helpers { mistakes, mistakes_in }
import ./host as model { Move, host_at_finish }

test "indentation has to match the guesses" {
  guess = "g: guess r1c1 = 1"
  expect mistakes([guess, "a: r1c2 = 2"])
    == ["4: guess g is still open: its block has to end with `contradiction` or `abandon`"]
  expect mistakes([guess, "  abandon", "  a: r1c2 = 2"])
    == ["5: this line is indented, but no guess is open"]
  expect mistakes([guess, "  a: r1c2 = 2", each(" abandon", "   abandon", "\t\tabandon")])
    == ["5: this line doesn't line up with the block of guess g"]
  expect mistakes([guess, "\th: guess r1c2 = 2", "    abandon"])
    == ["5: this line doesn't line up with the block of guess h"]
}

test "an answer in any form has to be a line of the innermost block" {
  open: List<Str> = ["g: guess r1c1 = 1", "  h: guess r1c2 = 2"]
  answer = each("answer", "end: answer from g", "answer r1c1 != 2 from h", `answer "so" from g`)
  expect mistakes(open + ["    {answer}"]) == []

  hint = "; you can indent the answer to finish inside the guess"
  expect mistakes(open + ["{each("", " ", "  ")}{answer}"])
    == ["5: guess h is still open: its block has to end with `contradiction` or `abandon`{hint}"]
  expect mistakes(open + [`    a: "first"`, "   {answer}"])
    == ["6: this line doesn't line up with the block of guess h{hint}"]
  expect mistakes(open + [`    a: "first"`, "{each("     ", "\t")}{answer}"])
    == ["6: this line doesn't line up with the block of guess h"]
}

// A slip of indentation must never make a hypothesis look like a fact, or a fact like a hypothesis.
test "a line that slips a level is refused" (moves: List<Move>) {
  set_time_limit(480s)
  var host = host_at_finish(moves, [], is_lucky: false)
  host.write("answer")
  for at, line in host.lines {
    var slipped = copy host
    if line.strip_prefix("  ") is some(outdented) {
      slipped.lines[at] = outdented
      expect mistakes_in(slipped.notes()).size == 1
    }

    is_ending = line.contains("abandon") or line.contains("contradiction")
    is_whole_block = is_ending and host.lines[at - 1].contains("guess")
    slipped.lines[at] = "  {line}"
    expect mistakes_in(slipped.notes()).size == if is_whole_block { 0 } else { 1 }
  }
}

fn is_a_step(line: Str) -> Bool {
  _ = Statement.parse(tokenize(line)) catch _ { return false }
  true
}

test "no step can pass for a row of the grid, whatever its width" {
  words: List<Str> = [
    "", "a", "a:", "guess", "contradiction", "abandon", "answer", "r1c1 = 1", "from", "not",
  ]
  var lines: List<Text> = [""]
  for _ in 0..4 {
    lines = lines.flat_map(line => words.map(word => "{line} {word}"))
  }

  for step in lines.filter(line => is_a_step(line)) {
    for width in 1..=step.words().count() {
      found = mistakes_in("grid\n{" .".repeat(width)}\n{step}")
      expect found is [mistake] and mistake.starts_with("3: ")
    }
  }
}

test "a step that's out of place is refused" {
  expect mistakes(["abandon"]) == ["3: there's no open guess for `abandon` to end"]
  expect mistakes(["g: guess r1c1 = 1", " answer", each(" abandon", " contradiction from g")])
    == ["5: no step can follow the answer"]
  expect mistakes(["answer", each("answer", "a: r1c1 = 1", "g: guess r1c1 = 1")])
    == ["4: no step can follow the answer"]
  expect mistakes(["a: r1c1 = 1", "a: r1c2 = 2"]) == ["4: the label a is already used on line 3"]
}

test "a mark has to be on the grid" {
  cell = each("r0c1", "r1c0", "r2c1", "r1c4", "r9223372036854775807c1")
  expect mistakes(["a: {each("", "r1c1 = 1, ", "guess ")}{cell} {each("=", "!=")} 1"])
    == ["3: {cell} is outside the grid, which ends at r1c3"]
}

test "the notes begin with a rectangular grid" {
  expect mistakes_in(each("", "grid", "a: r1c1 = 1")) == ["1: {missing_grid}"]
  expect mistakes_in("grid\n. .") == ["2: {missing_grid}"]
  expect mistakes_in("grid\n . .\n .") == ["3: this row has 1 cell, but the first has 2"]
  expect mistakes_in("grid\n .\n . .") == ["3: this row has 2 cells, but the first has 1"]
  expect mistakes_in("{each("puzzle", "grid 1")}\n .") == ["1: {missing_grid}"]
  expect mistakes_in("grid\n 1, 2") == ["2: expected a row of the grid, such as `1 . . 4`"]
}

test "comments, blank lines, CR LF and a byte-order mark are ignored" {
  expect mistakes_in("\u{feff}// Title\r\ngrid\r\n\t.\r\n\r\na: r1c1 = 1\r\n   // aside\r\n") == []
}

test "a mistake that stops the reading keeps the bad citations above it, and nothing else" {
  expect mistakes(["a: r1c3 = 1 from z", "abandon", "b: r1c1 = 1 from y"]) == [
    "3: can't cite `z`: no earlier step has that label",
    "4: there's no open guess for `abandon` to end",
  ]
}
