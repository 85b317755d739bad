// Which words can be labels, cells, values and givens.
import server/scenarios { run_command }
import ./helpers { meaning_of, mistakes, mistakes_in }
import ./main { expect_slip, printed, with_tool }
import ./statement { problem }

test "a keyword can't be a label or a value" {
  word = each("guess", "contradiction", "abandon", "answer", "from", "not")
  expect problem("{word}: r1c1 = 1") == "`{word}` can't be a label, since it spells a keyword"
  expect problem("a: r1c1 = {word}") == "`{word}` can't be a value"
}

test "no mix of capitals makes a keyword a label, though it makes one a value" (capitals: u16) {
  keyword = each("guess", "contradiction", "abandon", "answer", "from", "not")
  var word = ""
  for at, letter in keyword.char_list() {
    word.push_char(if ((capitals >> at) & 1) == 1 { letter.upper_ascii() } else { letter })
  }

  for line in ["#: r1c1 = 1", `# : "so" from a`, "#: guess r1c1 = 1", "answer from not #"] {
    expect problem(line.replace("#", word)).starts_with("`{word}` can't be a label")
    expect problem(line.replace("#", "{word}2")) == "accepted"
  }

  expect (problem("a: r1c1 = {word}") == "accepted") == (word != keyword)
}

test "a keyword with a capital and a colon isn't taken for a label" with scenarios {
  guess = "grid\n  . .\ng: guess r1c1 = 1\n  a: r1c2 = 1 from g\n"
  (notes, line_number, word) = each(
    ("grid\n  . .\nGuess: r1c1 = 1\nb: r1c2 = 2 from Guess\n", 3, "Guess"),
    ("{guess}  Contradiction: \"two 1s\" from g, a\n  answer\n", 5, "Contradiction"),
  )
  expect_slip(notes, line_number, "`{word}` can't be a label, since it spells a keyword")
}

test "a keyword or a lone dot can't be a cell" {
  word = each("guess", "from", "not", ".")
  expect problem("a: r1c1 = 1, {word} = 2") == "`{word}` can't be a cell"
  expect problem("a: r1c1 = 1, Not = 2") == "`Not` isn't a cell, such as r1c2"
}

test "a keyword can't be a given, if it's spelled exactly so" {
  word = each("guess", "contradiction", "abandon", "answer", "from", "not")
  refusal = "`{word}` is a keyword, so it can't be a given; is this an indented step?"
  expect mistakes_in("grid\n {word}") == ["2: {refusal}"]
  expect mistakes([each(" 1 . {word}", " {word} 1", " _ [1] {word}")]) == ["3: {refusal}"]
  expect mistakes([" {word.upper_ascii()} {word}s deduction", " grid . ."]) == []
}

test "`to` can still be a label, a value or a given" with scenarios {
  notes = "grid\n  to . .\nto: r1c2 = to\nf: r1c3 != 1 from to\nh: r1c3 = 2 from to  to  f,to\n"
  with_tool(() => {
    expect run_command("grid -", input: notes) == printed([
      "After line 5: h: r1c3 = 2 from to to f, to",
      "",
      "    c1  c2  c3",
      "r1  to  to   2",
    ])
  })
}

test "a word is refused as a value just if it has a bracket at each end" {
  (first, last) = (each("[", "]", "3"), each("[", "]", "3"))
  word = "{first}{each("", "3", "★", "][", "[3]")}{last}"
  notes = each(" {word} .", " .\na: r1c1 = {word}", " .\ng: guess r1c1 != 1, r1c1 != {word}")
  found = mistakes_in("grid\n{notes}")
  expect found.size == if first == "[" and last == "]" { 1 } else { 0 }
  expect found.all(mistake => mistake.contains("brackets"))
}

test "a lone bracket is a value, and labels, quotes and comments can have a pair" {
  expect mistakes_in("grid\n [ . ] // [3]\n[1]: r1c2 = ], r1c2 != [ \"[3]\"\nanswer from [1]") == []
  expect mistakes([" [1]: r1c1 = 1"]) == ["3: expected a row of the grid, such as `1 . . 4`"]
}

test "a value that's copied with its brackets is refused" with scenarios {
  message = "`[3]` can't be a value: leave out the brackets, which `grid` adds inside a guess"
  (notes, line_number) = each(
    ("grid\n  . .\na: r1c1 != [3]\nb: r1c1 = 3\n", 3),
    ("grid\n  1 .\n  [3] .\n", 3),
    ("grid\n  . .\n\ng: guess r1c1 = 1, r1c2 = [3]\n", 4),
    ("grid\n  . .\na: r1c1 = 1\nanswer r1c2 = [3] from a\n", 4),
  )
  expect_slip(notes, line_number, message)
}

test "no mark's value has a dot or a slash, in any kind of step" {
  word = each(".", "..", ".5", "1.5", "a/b", "/1", "1/")
  lead = each("a: r1c1 =", "a: r1c1 = 1, r1c2 !=", "g: guess r1c1 =", "answer r1c1 =")
  expect problem("{lead} {word}")
    == "`{word}` can't be a value: give each mark one value, with no `.` or `/` in it"
}

test "no value can be written once it's crossed out, whatever dots or slashes it has" (
  first: u8,
  others: List<u8>,
  pick: u8,
) {
  values = ["{first}"] + others.map(value => "{value}")
  in_full = ", r1c1 != "
  expect mistakes(["a: r1c1 != {values.join(in_full)}"]) == []

  crossed = values.join(each(in_full, "/", " / ", "/ ", ".", "..")) + each("", ".", " .", "/")
  expect mistakes(["a: r1c1 != {crossed}", "b: r1c1 = {values[pick % values.size]}"]).size == 1
}

test "shorthand or a full stop in a mark's value is refused" with scenarios {
  word = each("1/2", "1.", "[1/2]")
  message = "`{word}` can't be a value: give each mark one value, with no `.` or `/` in it"
  expect_slip("grid\n  . .\na: r1c1 != {word}\nb: r1c1 = 1\n", 3, message)
}

test "a pasted row is read as the puzzle's own cells, or is refused" (picks: List<u8?>) {
  values: List<Str> = ["1", "0", "12", "x", "★", "-", "/", "12/7"]
  cells: List<u8?> = [0, none] + picks
  tidy = cells.map(cell => "{cell.map(pick => values[pick % values.size]) else "."}").join(" ")
  puzzle = meaning_of("grid\n {tidy}")
  expect puzzle is some((givens, _)) and givens.width() == cells.size

  pasted = tidy
    .replace(".", each(".", "_", "..", "__"))
    .replace(" ", each(" ", "\t", "", "|", " | ", "| "))
  meaning = meaning_of("grid\n {pasted}")
  expect meaning is none or meaning == puzzle
}

test "a grid that's pasted with bars, underscores or no spaces is refused" with scenarios {
  (notes, line_number, word) = each(
    ("grid\n  1 . | . 4\n  . . | 2 .\na: r1c4 = 3\n", 2, "|"),
    ("grid\n  1 _ _ 4\nanswer\n", 2, "_"),
    ("grid\n  . . 2 .\n  1..4\nanswer\n", 3, "1..4"),
    ("grid\n  [1..4]\nanswer\n", 2, "[1..4]"),
  )
  advice = "write a row such as `1 . . 4`, with no `|` or `_`, and a lone `.` for each empty cell"
  expect_slip(notes, line_number, "`{word}` can't be a given: {advice}")
}

test "capitals, dots, slashes and bars pass where they do no harm" with scenarios {
  notes = """
    grid
      0 Guess 12/7 . . .

    Guess2: r1c4 = /, r1c5 != 1-3 "not 1/2."
    1.2: r1c5 = |, r1c6 = Not from Guess2
    answer
    """
  with_tool(() => {
    expect run_command("recap -", input: "{notes}{each("", " // 1/2.")}\n")
      == printed(["// Recap: 3 of 3 steps", notes])
  })
}
