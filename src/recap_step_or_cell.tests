// The recap of a step or a cell. It's compared with the model in host.tests, and then with exact
// texts.
import server/scenarios { run_command }
import ./drawing { draw }
import ./guess_names { assuming }
import ./host as model { Host, Move, Sheet, host_after, line_number_of }
import ./main { printed, with_tool }
import ./mark { Cell }
import ./notebook { Notebook }
import ./recap { recap_cell, recap_step }
import ./samples { lucky, lucky_finish, lucky_givens, steps_behind_x }

// The recap has just these steps, and reads as notes that end inside the guesses that it names.
fn expect_recap(text: Str, host: Host, title: Str, support: Set<Int>) {
  total = host.lines.size.with_noun("step", "steps")
  clause = support.keys().max().map(last => host.top_after_each_line[last].assuming()) else ""
  expect text == "// {title}: {support.size} of {total}{clause}\n{host.notes_with_only(support)}"

  reread = Notebook.read(text)
  if not support.is_empty() { expect assuming(reread, support.size - 1) == clause }
}

test "a step's recap is its support, even if its guess closes later" (moves: List<Move>) {
  host = host_after(moves)
  notebook = Notebook.read(host.notes())
  for step, top in host.top_after_each_line {
    if host.lines[step].contains("abandon") { continue }
    fact = top.facts.last() else panic("the step made a fact")
    title = "Recap of line {line_number_of(step)}"
    expect_recap(recap_step(notebook, step), host, title, fact.support)
  }
}

// Returns the cell's face in the drawn grid, and then the lines that list its marks.
fn drawing_of(notebook: Notebook, cell: Cell, count: Size) -> List<Text> {
  text = draw(notebook, count)
  lines = text.lines()
  row = lines.first_where(line => line.starts_with("r{cell.row} ")) else panic("no such row")
  ["{row.words().list()[cell.column]}"]
    + lines.filter(line => line.starts_with("  {cell} ")).map(line => "{line}")
}

test "a cell's recap is its support, and ends with the cell drawn the same" (
  moves: List<Move>,
  row: model.Row,
  column: model.Column,
) {
  set_time_limit(120s)
  host = host_after(moves)
  notebook = Notebook.read(host.notes())
  cell = Cell { row, column }
  for count, top in [Sheet {}] + host.top_after_each_line {
    text = recap_cell(notebook, cell, count)
    support = top.support_of_cell("r{row}c{column}")
    expect_recap(text, host, "Recap of r{row}c{column}", support)
    expect drawing_of(Notebook.read(text), cell, support.size) == drawing_of(notebook, cell, count)
  }
}

test "recap explains a step, chosen as for grid, with no answer needed" with scenarios {
  with_tool(() => {
    expect run_command("recap - {each("--at x", "--line 9")}", input: lucky)
      == printed(["// Recap of line 9: 5 of 11 steps, assuming g", lucky_givens, steps_behind_x])
  })
}

test "a step's recap is headed by its own line, and the guesses that it leaves open"
    with scenarios {
  (option, heading) = each(
    ("--at a", "line 3: 1 of 12 steps"),
    ("--at t", "line 4: 1 of 12 steps, assuming t"),
    ("--at b", "line 8: 4 of 12 steps, assuming g, k"),
    ("--line 9223372036854775807", "line 14: 8 of 12 steps, assuming g, h"),
  )
  with_tool(() => {
    recapped = run_command("recap - {option}", input: lucky_finish)
    expect recapped.stdout.starts_with("// Recap of {heading}\n")
  })
}

test "recap explains a cell, with no answer needed" with scenarios {
  with_tool(() => {
    expect run_command("recap - --cell r1c3", input: lucky)
      == printed(["// Recap of r1c3: 5 of 11 steps, assuming g", lucky_givens, steps_behind_x])
    expect run_command("recap - --cell {each("R1C5", "r01c005")}", input: lucky) == printed([
      "// Recap of r1c5: 5 of 11 steps, assuming g, h",
      lucky_givens,
      "g: guess r1c2 = 2",
      "  c: r1c5 != 2 from g",
      `  h: guess "r1c4 is even"`,
      "    d: r1c4 = 4 from h",
      "    e: r1c3 = 3, r1c5 != 4 from d",
    ])
  })
}

test "a clashing cell's recap has the first step to make each mark, and no later guess"
    with scenarios {
  (grid, first) = ("grid\n  . . .\n", "a: r1c2 != 1")
  guess = "g: guess r1c1 = 2\n  d: r1c2 = 1 from g"
  input = "{grid}{first}\nb: r1c3 = 3\nc: r1c2 != 1 from b\n{guess}\n  h: guess r1c3 != 2\n"
  with_tool(() => {
    expect run_command("recap - --cell r1c2", input: input)
      == printed(["// Recap of r1c2: 3 of 6 steps, assuming g", grid, first, guess])
  })
}

test "a given needs no step, and nor does a cell that has no marks yet" with scenarios {
  (cell, stop) =
    each(("r1c5", " --line 5"), ("r1c5", " --line 1"), ("r1c5", " --at x"), ("r1c1", ""))
  with_tool(() => {
    expect run_command("recap - --cell {cell}{stop}", input: lucky_finish)
      == printed(["// Recap of {cell}: 0 of 12 steps", lucky_givens])
  })
}

test "a cell's recap has the answer if the answer filled it" with scenarios {
  answer = "    answer r1c5 = 5 from g"
  with_tool(() => {
    expect run_command("recap - --cell r1c5", input: "{lucky}\n{answer}") == printed([
      "// Recap of r1c5: 3 of 12 steps, assuming g, h",
      lucky_givens,
      "g: guess r1c2 = 2",
      `  h: guess "r1c4 is even"`,
      answer,
    ])
  })
}
