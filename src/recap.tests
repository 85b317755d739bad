// The recap of an answer. It's compared with the model in host.tests, and then with exact texts.
import server/scenarios { run_command }
import ./host as model { Move, Picks, at_least_one, host_at_finish }
import ./main { printed, with_tool }

// Returns the recap without its first line, which counts the steps.
fn recap_of(notes: Str) -> Text {
  notebook = Notebook.read(notes)
  text = recap_answer(notebook, notebook.answer() else panic("no answer"))
  text.cut('\n').1 else panic("no heading")
}

test "the recap is the answer's support, and is its own recap" (moves: List<Move>, picks: Picks) {
  var host = host_at_finish(moves, picks, is_lucky: each(true, false))
  (cited, support) = host.cite(at_least_one(picks))
  host.write("answer{cited}")

  expected = host.notes_with_only(support)
  expect recap_of(host.notes()) == expected
  expect recap_of(expected) == expected
}

fn final_values(notes: Str) -> List<List<Text>> {
  notebook = Notebook.read(notes)
  grid = notebook.grid_after(notebook.entries.size)
  grid.rows.flat_map(row => row.map(square => square.values.keys()))
}

test "a bare answer's recap is the grid's support, and ends on the same values" (
  moves: List<Move>,
  picks: Picks,
) {
  var host = host_at_finish(moves, picks, is_lucky: each(true, false))
  support = host.support_of_grid()
  host.write("answer")

  expected = host.notes_with_only(support)
  expect recap_of(host.notes()) == expected
  expect recap_of(expected) == expected
  expect final_values(expected) == final_values(host.notes())
}

test "recap drops the detours, even inside a guess that it keeps" with scenarios {
  with_tool(() => {
    expect run_command("recap sudoku") == printed([
      "// Recap: 8 of 13 steps",
      "grid",
      "  1 . . .",
      "  . . . 2",
      "  . . 4 .",
      "  . 3 . .",
      "",
      "a: r1c2 != 1, r1c2 != 3",
      "g: guess r1c2 = 4",
      "  d: r1c4 = 3 from g",
      "  h: guess r1c3 = 3",
      `    contradiction "two 3s in row 1" from d, h`,
      `  contradiction "nothing fits r1c3" from not h`,
      "f: r1c2 = 2 from a, not g",
      `answer r1c4 = 4 "the last place for a 4 in row 1" from f`,
    ])
  })
}

test "recap follows every citation of a step, however many it has" with scenarios {
  grid = "grid\n  .\n"
  labels = List.filled_by(20, at => "s{at}")
  needed = labels.map(label => "{label}: r1c1 != {label}").join("\n")
  answer = "answer from {labels.join(", ")}"
  with_tool(() => {
    expect run_command("recap -", input: "{grid}{needed}\nspare: r1c1 != 0\n{answer}")
      == printed(["// Recap: 21 of 22 steps", grid, needed, answer])
  })
}

test "recap keeps each step of a range, and prints the range tidily" with scenarios {
  grid = "grid\n  . . . .\n"
  (a, b) = ("a: r1c1 = 1", "b: r1c2 = 2 from a")
  (c, d) = (`c: "the row has a 3/4 pair"`, "d: r1c3 = 3")
  steps = "{a}\nz: r1c2 != 1\n{b}\n// from chat\n\n{c}\n{d}\ne: r1c4 != 1\n"
  with_tool(() => {
    expect run_command("recap -", input: "{grid}{steps}answer r1c4 = 4 from b   to\td\n")
      == printed(["// Recap: 5 of 7 steps", grid, a, b, c, d, "answer r1c4 = 4 from b to d"])
  })
}

test "ranges mix with single citations, overlap, and run into an open guess" with scenarios {
  grid = "grid\n  . . . .\n"
  needed = """
    a: r1c1 != 1
    g: guess r1c2 = 2
      b: r1c3 = 3
      c: r1c4 = 3
      contradiction "two 3s" from a to c
    d: r1c1 = 2
    e: r1c3 = 4
    f: r1c2 = 1 from not g, d to e, e
    answer from f to f
    """
  with_tool(() => {
    expect run_command("recap -", input: "{grid}z: r1c4 != 9\n{needed}\n")
      == printed(["// Recap: 9 of 10 steps", grid, needed])
  })
}

test "a bare answer needs the first step that filled each cell" with scenarios {
  grid = "grid\n  . . 3\n"
  needed = "a: r1c1 = 1\ng: guess r1c2 != 2\n  contradiction from g"
  spare = "b: r1c1 = 1\nc: r1c3 = 3\nd: r1c2 != 1"
  with_tool(() => {
    expect run_command("recap -", input: "{grid}{needed}\n{spare}\nanswer")
      == printed(["// Recap: 4 of 7 steps", grid, needed, "answer"])
  })
}

test "a bare answer needs a step if any one of its marks fills an empty cell" with scenarios {
  grid = "grid\n  . . 3\n"
  needed = "a: {each("r1c1 = 1, r1c2 != 1", "r1c2 != 1, r1c3 = 3, r1c1 = 1")}"
  spare = each("b: r1c1 != 2", "b: r1c2 != 2, r1c3 = 3")
  with_tool(() => {
    expect run_command("recap -", input: "{grid}{spare}\n{needed}\nanswer")
      == printed(["// Recap: 2 of 3 steps", grid, needed, "answer"])
  })
}

test "recap keeps the givens as they're typed, and tidies the rest" with scenarios {
  input = "grid // title\n\tB   b 07\n ★ . Guess\na:R2C2=B// aside\nend:answer"
  with_tool(() => {
    expect run_command("recap -", input: input) == printed([
      "// Recap: 2 of 2 steps",
      "grid",
      "  B b 07",
      "  ★ . Guess",
      "",
      "a: r2c2 = B",
      "end: answer",
    ])
  })
}
