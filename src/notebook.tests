import ./helpers { meaning_of, mistakes, mistakes_in }
import ./host as model { Move, host_after, host_at_finish }

test "indentation has to match the guesses" {
  guess = "g: guess r1c1 = 1"
  expect mistakes([guess, "a: r1c2 = 2"])
    == ["4: guess g is still open: its block has to end with `contradiction` or `abandon`"]
  expect mistakes([guess, "  abandon", "  a: r1c2 = 2"])
    == ["5: this line is indented, but no guess is open"]
  expect mistakes([guess, "  a: r1c2 = 2", each(" abandon", "   abandon", "\t\tabandon")])
    == ["5: this line doesn't line up with the block of guess g"]
  expect mistakes([guess, "\th: guess r1c2 = 2", "    abandon"])
    == ["5: this line doesn't line up with the block of guess h"]
}

test "an answer in any form has to be a line of the innermost block" {
  open: List<Str> = ["g: guess r1c1 = 1", "  h: guess r1c2 = 2"]
  answer = each("answer", "end: answer from g", "answer r1c1 != 2 from h", `answer "so" from g`)
  expect mistakes(open + ["    {answer}"]) == []

  hint = "; you can indent the answer to finish inside the guess"
  expect mistakes(open + ["{each("", " ", "  ")}{answer}"])
    == ["5: guess h is still open: its block has to end with `contradiction` or `abandon`{hint}"]
  expect mistakes(open + [`    a: "first"`, "   {answer}"])
    == ["6: this line doesn't line up with the block of guess h{hint}"]
  expect mistakes(open + [`    a: "first"`, "{each("     ", "\t")}{answer}"])
    == ["6: this line doesn't line up with the block of guess h"]
}

// A slip of indentation must never make a hypothesis look like a fact, or a fact like a hypothesis.
test "a line that slips a level is refused" (moves: List<Move>) {
  set_time_limit(480s)
  var host = host_at_finish(moves, [], is_lucky: false)
  host.write("answer")
  for at, line in host.lines {
    var slipped = copy host
    if line.strip_prefix("  ") is some(outdented) {
      slipped.lines[at] = outdented
      expect mistakes_in(slipped.notes()).size == 1
    }

    is_ending = line.contains("abandon") or line.contains("contradiction")
    is_whole_block = is_ending and host.lines[at - 1].contains("guess")
    slipped.lines[at] = "  {line}"
    expect mistakes_in(slipped.notes()).size == if is_whole_block { 0 } else { 1 }
  }
}

fn is_a_step(line: Str) -> Bool {
  _ = Statement.parse(tokenize(line)) catch _ { return false }
  true
}

test "no step can pass for a row of the grid, whatever its width" {
  words: List<Str> = [
    "", "a", "a:", "guess", "contradiction", "abandon", "answer", "r1c1 = 1", "from", "not",
  ]
  var lines: List<Text> = [""]
  for _ in 0..4 {
    lines = lines.flat_map(line => words.map(word => "{line} {word}"))
  }

  for step in lines.filter(line => is_a_step(line)) {
    for width in 1..=step.words().count() {
      found = mistakes_in("grid\n{" .".repeat(width)}\n{step}")
      expect found is [mistake] and mistake.starts_with("3: ")
    }
  }
}

test "a step that's out of place is refused" {
  expect mistakes(["abandon"]) == ["3: there's no open guess for `abandon` to end"]
  expect mistakes(["g: guess r1c1 = 1", " answer", each(" abandon", " contradiction from g")])
    == ["5: no step can follow the answer"]
  expect mistakes(["answer", each("answer", "a: r1c1 = 1", "g: guess r1c1 = 1")])
    == ["4: no step can follow the answer"]
  expect mistakes(["a: r1c1 = 1", "a: r1c2 = 2"]) == ["4: the label a is already used on line 3"]
}

test "a mark has to be on the grid" {
  cell = each("r0c1", "r1c0", "r2c1", "r1c4", "r9223372036854775807c1")
  expect mistakes(["a: {each("", "r1c1 = 1, ", "guess ")}{cell} {each("=", "!=")} 1"])
    == ["3: {cell} is outside the grid, which ends at r1c3"]
}

test "the notes begin with a rectangular grid" {
  expect mistakes_in(each("", "grid", "a: r1c1 = 1")) == ["1: {missing_grid}"]
  expect mistakes_in("grid\n. .") == ["2: {missing_grid}"]
  expect mistakes_in("grid\n . .\n .") == ["3: this row has 1 cell, but the first has 2"]
  expect mistakes_in("grid\n .\n . .") == ["3: this row has 2 cells, but the first has 1"]
  expect mistakes_in("{each("puzzle", "grid 1")}\n .") == ["1: {missing_grid}"]
  expect mistakes_in("grid\n 1, 2") == ["2: expected a row of the grid, such as `1 . . 4`"]
}

test "a keyword can't be a given, if it's spelled exactly so" {
  word = each("guess", "contradiction", "abandon", "answer", "from", "not")
  refusal = "`{word}` is a keyword, so it can't be a given; is this an indented step?"
  expect mistakes_in("grid\n {word}") == ["2: {refusal}"]
  expect mistakes([each(" 1 . {word}", " {word} 1", " _ [1] {word}")]) == ["3: {refusal}"]
  expect mistakes([" {word.upper_ascii()} {word}s deduction", " grid . ."]) == []
}

test "comments, blank lines, CR LF and a byte-order mark are ignored" {
  expect mistakes_in("\u{feff}// Title\r\ngrid\r\n\t.\r\n\r\na: r1c1 = 1\r\n   // aside\r\n") == []
}

test "a word is refused as a value just if it has a bracket at each end" {
  (first, last) = (each("[", "]", "3"), each("[", "]", "3"))
  word = "{first}{each("", "3", "★", "][", "[3]")}{last}"
  notes = each(" {word} .", " .\na: r1c1 = {word}", " .\ng: guess r1c1 != 1, r1c1 != {word}")
  found = mistakes_in("grid\n{notes}")
  expect found.size == if first == "[" and last == "]" { 1 } else { 0 }
  expect found.all(mistake => mistake.contains("brackets"))
}

test "a lone bracket is a value, and labels, quotes and comments can have a pair" {
  expect mistakes_in("grid\n [ . ] // [3]\n[1]: r1c2 = ], r1c2 != [ \"[3]\"\nanswer from [1]") == []
  expect mistakes([" [1]: r1c1 = 1"]) == ["3: expected a row of the grid, such as `1 . . 4`"]
}

test "a no-break or full-width space is refused, except in quotes and comments" {
  (space, code) = each(("\u{a0}", "00A0"), ("\u{3000}", "3000"))
  refusal = "this line has a special space, U+{code}; use a plain space or a tab"
  closed: List<Str> = ["g: guess r1c1 = 1", "  a: r1c2 = 2 from g", "  abandon"]
  escape = "b: r1c2 = 2{space}from{space}a"
  expect mistakes(closed + [escape]) == ["6: {refusal}"]
  expect mistakes(["a: r1c1 != 1{space}", "b: r1c1 = 1"]) == ["3: {refusal}"]
  expect mistakes(["{space}a: r1c1 = 1"]) == ["3: {refusal}"]
  expect mistakes_in("grid\n 1{space}.{space}.") == ["2: {refusal}"]
  expect mistakes(["a: \"in{space}words\" //{space}aside"]) == []
}

fn list_spaces() -> List<Char> {
  var spaces = List<Char>()
  for code in 0..=0xffff {
    if Char.of(u32(code)) is some(char) and char.is_space() and char != '\n' { spaces.push(char) }
  }

  spaces
}

const every_space = list_spaces()

test "no kind of space makes the notes mean something else" (moves: List<Move>, position: u16) {
  notes = host_after(moves).notes()
  at = Int(position) % notes.size
  plain = meaning_of("{notes[..at]} {notes[at..]}")
  for space in every_space {
    meaning = meaning_of("{notes[..at]}{space}{notes[at..]}")
    expect meaning is none or meaning == plain
  }
}

test "a pasted row is read as the puzzle's own cells, or is refused" (picks: List<u8?>) {
  values: List<Str> = ["1", "0", "12", "x", "★", "-", "/", "12/7"]
  cells: List<u8?> = [0, none] + picks
  tidy = cells.map(cell => "{cell.map(pick => values[pick % values.size]) else "."}").join(" ")
  puzzle = meaning_of("grid\n {tidy}")
  expect puzzle is some((givens, _)) and givens.width() == cells.size

  pasted = tidy
    .replace(".", each(".", "_", "..", "__"))
    .replace(" ", each(" ", "\t", "", "|", " | ", "| "))
  meaning = meaning_of("grid\n {pasted}")
  expect meaning is none or meaning == puzzle
}

test "no value can be written once it's crossed out, whatever dots or slashes it has" (
  first: u8,
  others: List<u8>,
  pick: u8,
) {
  values = ["{first}"] + others.map(value => "{value}")
  in_full = ", r1c1 != "
  expect mistakes(["a: r1c1 != {values.join(in_full)}"]) == []

  crossed = values.join(each(in_full, "/", " / ", "/ ", ".", "..")) + each("", ".", " .", "/")
  expect mistakes(["a: r1c1 != {crossed}", "b: r1c1 = {values[pick % values.size]}"]).size == 1
}

// At any place in the notes, an invisible character is either named on its line or means nothing.
fn try_invisible_characters(notes: Str, at: Size) {
  (before, after) = (notes[..at], notes[at..])
  line = before[(before.find_last('\n') else -1) + 1..]
  is_in_prose = line.count("\"") % 2 == 1 or line.contains("//")
  for (char, code) in [
    ("\u{ad}", "00AD"),
    ("\u{200b}", "200B"),
    ("\u{2060}", "2060"),
    ("\u{feff}", "FEFF"),
  ] {
    pasted = "{before}{char}{after}"
    if is_in_prose or (at == 0 and code == "FEFF") {
      expect meaning_of(pasted) is some(meaning) and meaning_of(notes) == meaning
    } else {
      expect mistakes_in(pasted)
        == ["{before.count("\n") + 1}: this line has an invisible character, U+{code}; delete it"]
    }
  }
}

test "no invisible character goes unnoticed in generated notes" (moves: List<Move>, position: u16) {
  notes = host_after(moves).notes()
  try_invisible_characters(notes, Int(position) % (notes.size + 1))
}

test "no invisible character goes unnoticed beside any kind of token" {
  notes = "grid // title\n 1 .\n\ng: guess r1c2 != 2 \"why\"\n contradiction from g, g\nanswer\n"
  for at in 0..=notes.size { try_invisible_characters(notes, at) }
}

test "joiners and variation selectors are allowed, and values that only look alike differ" {
  (value, look_alike) =
    each(("👩\u{200d}🚀", "👩🚀"), ("a\u{200c}b", "ab"), ("❤\u{fe0f}", "❤"), ("e\u{301}", "\u{e9}"))
  expect mistakes(["a: r1c1 = {value}", "b: r1c1 != {look_alike}"]) == []
  expect mistakes(["a: r1c1 = {value}", "b: r1c1 != {value}"])
    == ["4: r1c1 != {value} clashes with what's already in that cell, and no guess is open"]
}

test "marks may clash only inside a guess" {
  clash = "clashes with what's already in that cell, and no guess is open"
  expect mistakes(["g: guess r1c3 = 1", "  abandon", "a: r1c3 = 3, r1c3 != 1"]) == []
  expect mistakes(["a: r1c3 = 1"]) == ["3: r1c3 = 1 {clash}"]
  expect mistakes(["g: guess r1c3 = 3", "  contradiction from g"]) == ["4: r1c3 != 3 {clash}"]
  expect mistakes(["a: r1c1 != 1", "b: r1c1 = 1", "answer from c"])
    == ["4: r1c1 = 1 {clash}", "5: can't cite `c`: no earlier step has that label"]
}

test "a settled clash is refused in the answer, and in notes that stop inside a guess" {
  clash = "r1c3 = 1 clashes with what's already in that cell, and no guess is open"
  expect mistakes(["a: r1c1 = 1", "answer r1c3 = 1 from a"]) == ["4: {clash}"]
  expect mistakes(["a: r1c3 = 1", "g: guess r1c1 = 1"]) == ["3: {clash}"]
}

test "only the first clash is reported, in its place among the bad citations" {
  expect mistakes(["a: r1c1 = 1 from z", "b: r1c2 = x, r1c2 = X", "c: r1c1 = 2"]) == [
    "3: can't cite `z`: no earlier step has that label",
    "4: r1c2 = X clashes with what's already in that cell, and no guess is open",
  ]
}

fn lucky_clash(cell: Str) -> Text {
  "the marks in {cell} clash, so the grid at this answer is no solution"
}

fn ruled_out_guess(guess: Str) -> Text {
  "guess {guess} was ruled out, but all its marks hold on the grid at this answer"
}

test "an answer inside a guess is refused for its grid's first clash" (
  moves: List<Move>,
  marks: model.Marks,
) {
  var host = host_after(moves + [Move { action: :guess, picks: [] }])
  var marked = copy host
  marked.make(Move { action: :deduce, marks, picks: [] })
  host.write(if marks.is_empty() { "answer" } else { "answer {model.content(marks)} from s0" })

  found = mistakes_in(host.notes())
  if marked.top.clashing_cells().min() is some(cell) {
    expect found == ["{host.last_line_number()}: {lucky_clash(cell)}"]
  } else if marked.top.ruled_out_guesses_that_hold().first() is some(guess) {
    expect found == ["{host.last_line_number()}: {ruled_out_guess(guess)}"]
  } else {
    expect found == []
  }
}

test "reading order goes by a cell's numbers, and not by its name or by when it was marked" {
  guess = "g: guess r2c1 = 2, r1c10 = 2, r1c9 != 1"
  expect mistakes_in("grid\n{"{" 1".repeat(10)}\n".repeat(2)}{guess}\n answer")
    == ["5: {lucky_clash("r1c9")}"]
}

test "a clash at the answer follows bad citations, and gives way to a settled clash" {
  expect mistakes(["g: guess r1c3 = 1", " answer from z"])
    == ["4: can't cite `z`: no earlier step has that label", "4: {lucky_clash("r1c3")}"]
  expect mistakes(["a: r1c3 = 1", "g: guess r1c1 = 1, r1c1 = 2", " answer"])
    == ["3: r1c3 = 1 clashes with what's already in that cell, and no guess is open"]
}

test "a clash inside a closed guess doesn't spoil the answer, but one that its ending makes does" {
  expect mistakes(["g: guess r1c1 = 1", " h: guess r1c1 = 2", "  abandon", " answer"]) == []
  expect mistakes(["g: guess r1c1 = 1", " h: guess r1c1 = 1", "  contradiction from h", " answer"])
    == ["6: {lucky_clash("r1c1")}"]
}

test "an answer that repeats old guesses is refused just if one is still ruled out" (
  moves: List<Move>,
) {
  var host = host_at_finish(moves, [], is_lucky: each(true, false))

  // The answer adds each mark that was ever guessed, unless it holds already or would clash.
  var sheet = copy host.top, marks = List<model.Pencil>()
  for mark in moves.filter(move => move.action == :guess).flat_map(move => copy move.marks) {
    if sheet.holds(mark) or sheet.marks().any(other => mark.clashes_with(other)) { continue }
    marks.push(mark)
    sheet.facts.push(model.Fact { name: "", support: Set(), marks: [mark], is_settled: false })
  }

  host.write("answer {model.content(marks)} from s0")
  first = sheet.ruled_out_guesses_that_hold().first()
  expect mistakes_in(host.notes())
    == if first is some(guess) {
      ["{host.last_line_number()}: {ruled_out_guess(guess)}"]
    } else {
      []
    }
}

fn mistakes_after_pair(steps: [Str]) -> List<Text> {
  mistakes(["g: guess r1c1 = 1, r1c2 = 2", " contradiction from g"] + steps)
}

test "only the first ruled-out guess that holds is named, after any bad citations" {
  expect mistakes_after_pair([
    "f: guess r1c1 = 1, r1c3 = 3",
    " contradiction from f",
    "answer r1c1 = 1, r1c2 = 2 from z",
  ]) == ["7: can't cite `z`: no earlier step has that label", "7: {ruled_out_guess("g")}"]
}

test "a ruled-out guess that holds gives way to any clash, and to a mistake that stops the reading" {
  again = "r1c1 = 1, r1c2 = 2"
  expect mistakes_after_pair(["h: guess {again}, r1c3 = 4", " answer"])
    == ["6: {lucky_clash("r1c3")}"]
  expect mistakes_after_pair(["a: {again}, r1c3 = 4", "answer"])
    == ["5: r1c3 = 4 clashes with what's already in that cell, and no guess is open"]
  expect mistakes_after_pair(["a: {again}", "answer", "answer"])
    == ["7: no step can follow the answer"]
}

test "notes with no answer yet may repeat a guess that was ruled out" {
  expect mistakes_after_pair(["h: {each("", "guess ")}r1c1 = 1, r1c2 = 2"]) == []
}

test "a guess spoils an answer only by its marks, and only if a contradiction ended it" {
  (guessed, ending, is_refused) = each(
    (`r1c1 = 1, r1c3 != 1 "a remark"`, "contradiction from g", true),
    ("r1c1 = 1, r1c1 = 1", "contradiction from g", true),
    ("r1c1 = 1, r1c2 != 1", "contradiction from g", false),
    ("r1c1 = 1, r1c3 != 3", "contradiction from g", false),
    (`"in words"`, "contradiction from g", false),
    ("r1c1 = 1, r1c3 != 1", "abandon", false),
  )
  expect mistakes(["t: guess r1c1 = 1", " g: guess {guessed}", "  {ending}", " answer"])
    == if is_refused { ["6: {ruled_out_guess("g")}"] } else { [] }
}

test "a mistake that stops the reading keeps the bad citations above it, and nothing else" {
  expect mistakes(["a: r1c3 = 1 from z", "abandon", "b: r1c1 = 1 from y"]) == [
    "3: can't cite `z`: no earlier step has that label",
    "4: there's no open guess for `abandon` to end",
  ]
}

// Says what's in a grid of one cell after these steps: its values, and then what's crossed out.
fn only_cell(steps: [Str]) -> Text {
  grid = Notebook.read("grid\n .\n" + steps.join("\n")).grid_after(steps.size)
  square = grid.rows[0][0]
  marks = square.values.map((value, certainty) => "{certainty.name} {value}")
    + square.crossed_out.map((value, certainty) => "{certainty.name} not {value}")
  marks.join(", ")
}

test "a guess's marks are tentative, and vanish when it's abandoned" {
  expect only_cell(["a: r1c1 != 2", "g: guess r1c1 = 1, r1c1 != 2"]) == "tentative 1, settled not 2"
  expect only_cell(["g: guess r1c1 = 1", " a: r1c1 != 2", " abandon"]) == ""
}

test "a contradiction writes the opposite of a guess that has just one mark" {
  expect only_cell(["g: guess r1c1 = 1", " contradiction from g"]) == "settled not 1"
  expect only_cell(["g: guess r1c1 != 1", " contradiction from g"]) == "settled 1"
  expect only_cell(["g: guess r1c1 != 1, r1c1 != 2", " contradiction from g"]) == ""
  expect only_cell([`g: guess "odd"`, " h: guess r1c1 = 2", "  contradiction from g, h"])
    == "tentative not 2"
}
