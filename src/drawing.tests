// What `grid` prints. It's compared with the model in host.tests, and then with exact texts.
import server/scenarios { run_command }
import ./host as model { Move, Pencil, Sheet, content, host_after, line_number_of }
import ./main { printed, with_tool }

fn single_spaced(text: Str) -> List<Text> {
  text.lines().filter(line => not line.is_blank()).map(line => line.words().list().join(" "))
}

fn values_of(sheet: Sheet, marks: [Pencil]) -> Text {
  var values = List<Text>()
  for mark in marks {
    value = mark.value.typed
    values.push_unique(if sheet.is_settled(mark) { "{value}" } else { "[{value}]" })
  }

  values.join(", ")
}

fn lines_for(sheet: Sheet) -> List<Text> {
  var lines = sheet.guesses.map(guess => "Assuming {guess.name}: {content(guess.marks)}")
  var crossings = List<Text>(), clashes = List<Text>()
  lines.push("c1 c2 c3")
  for row in 1..=2 {
    var line = "r{row}"
    for column in 1..=3 {
      cell = "r{row}c{column}"
      marks = sheet.marks().filter(mark => mark.cell() == cell)
      filled = values_of(sheet, marks.filter(mark => mark.fills))
      crossed = values_of(sheet, marks.filter(mark => not mark.fills))
      if marks.any(mark => marks.any(other => mark.clashes_with(other))) {
        line += " !"
        clashes.push("{cell} = {filled}")
        if crossed != "" { clashes.push("{cell} != {crossed}") }
      } else if filled == "" {
        line += " ."
        if crossed != "" { crossings.push("{cell} != {crossed}") }
      } else {
        line += " {filled}"
      }
    }

    lines.push(line)
  }

  if not crossings.is_empty() { crossings.insert(0, "Crossed out:") }
  if not clashes.is_empty() { clashes.insert(0, "Clashes:") }
  lines + crossings + clashes
}

test "the drawing at each step shows the top sheet" (moves: List<Move>) {
  host = host_after(moves)
  notebook = Notebook.read(host.notes())
  for step, top in host.top_after_each_line {
    drawn = single_spaced(draw(notebook, step + 1))
    expect drawn[0] == "After line {line_number_of(step)}: {host.lines[step].trim()}"
    expect drawn[1..] == lines_for(top)
  }
}

test "grid brackets what rests on the open guesses" with scenarios {
  with_tool(() => {
    expect run_command("grid sudoku {each("--at h", "--line 16")}") == printed([
      "After line 16: h: guess r1c3 = 3",
      "Assuming g: r1c2 = 4",
      "Assuming h: r1c3 = 3",
      "",
      "    c1  c2  c3  c4",
      "r1   1  [4] [3] [3]",
      "r2  [3]  .   .   2",
      "r3   .   .   4   .",
      "r4   .   3   .   1",
    ])
  })
}

test "grid shows the last step by default, with nothing from inside a guess" with scenarios {
  with_tool(() => {
    expect run_command("grid sudoku") == printed([
      `After line 20: answer r1c4 = 4 "the last place for a 4 in row 1" from f`,
      "",
      "    c1  c2  c3  c4",
      "r1   1   2   .   4",
      "r2   .   .   .   2",
      "r3   .   .   4   .",
      "r4   .   3   .   1",
    ])
  })
}

test "grid lists clashes and what's crossed out, and lines up wide characters" with scenarios {
  input = "grid\n 星星 . .\na: r1c2 != x, r1c3 != x\ng: guess r1c2 = x, r1c3 != y"
  with_tool(() => {
    expect run_command("grid - --line 1", input: input)
      == printed(["Before the first step", "", "     c1  c2  c3", "r1  星星  .   ."])
    expect run_command("grid -", input: input) == printed([
      "After line 4: g: guess r1c2 = x, r1c3 != y",
      "Assuming g: r1c2 = x, r1c3 != y",
      "",
      "     c1  c2  c3",
      "r1  星星  !   .",
      "",
      "Crossed out:",
      "  r1c3 != x, [y]",
      "",
      "Clashes:",
      "  r1c2 = [x]",
      "  r1c2 != x",
    ])
  })
}

test "grid leaves out what's crossed out of a filled cell, unless that clashes" with scenarios {
  input = """
    grid
      1 . .
      . . 2
    a: r1c2 != 1, r2c1 != 2
    g: guess r1c2 = 1
      b: r2c1 != 3, r1c3 = 3, r1c3 != 1 from g
    """
  with_tool(() => {
    expect run_command("grid -", input: "{input}\n") == printed([
      "After line 6: b: r2c1 != 3, r1c3 = 3, r1c3 != 1 from g",
      "Assuming g: r1c2 = 1",
      "",
      "    c1  c2  c3",
      "r1   1   !  [3]",
      "r2   .   .   2",
      "",
      "Crossed out:",
      "  r2c1 != 2, [3]",
      "",
      "Clashes:",
      "  r1c2 = [1]",
      "  r1c2 != 1",
    ])
  })
}

test "grid crosses out a guess of one mark, but not one whose mark is typed twice" with scenarios {
  input = """
    grid
      . . .
    t: guess r1c3 = 3, r1c3 = 3
      contradiction from t
    g: guess r1c1 = 1
      h: guess r1c2 = 2
        a: r1c3 = 2 from h
        x: contradiction from g, a
      abandon
    """
  with_tool(() => {
    expect run_command("grid - --at x", input: "{input}\n") == printed([
      "After line 8: x: contradiction from g, a",
      "Assuming g: r1c1 = 1",
      "",
      "    c1  c2  c3",
      "r1  [1]  .   .",
      "",
      "Crossed out:",
      "  r1c2 != [2]",
    ])
  })
}
