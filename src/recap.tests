// Compares the checker, the grid and the recap with the model in host.tests, on generated notes.
import ./drawing { draw }
import ./host as model {
  Host, Move, Picks, Sheet, at_least_one, host_after, host_at_finish, line_number_of,
}

// Returns the recap without its first line, which counts the steps.
fn recap_of(notes: Str) -> Text {
  notebook = Notebook.read(notes)
  text = recap_answer(notebook, notebook.answer() else panic("no answer"))
  text.cut('\n').1 else panic("no heading")
}

test "the recap is the answer's support, and is its own recap" (moves: List<Move>, picks: Picks) {
  var host = host_at_finish(moves, picks, is_lucky: each(true, false))
  (cited, support) = host.cite(at_least_one(picks))
  host.write("answer{cited}")

  expected = host.notes_with_only(support)
  expect recap_of(host.notes()) == expected
  expect recap_of(expected) == expected
}

fn final_values(notes: Str) -> List<List<Text>> {
  notebook = Notebook.read(notes)
  grid = notebook.grid_after(notebook.entries.size)
  grid.rows.flat_map(row => row.map(square => square.values.keys()))
}

test "a bare answer's recap is the grid's support, and ends on the same values" (
  moves: List<Move>,
  picks: Picks,
) {
  var host = host_at_finish(moves, picks, is_lucky: each(true, false))
  support = host.support_of_grid()
  host.write("answer")

  expected = host.notes_with_only(support)
  expect recap_of(host.notes()) == expected
  expect recap_of(expected) == expected
  expect final_values(expected) == final_values(host.notes())
}

// The recap has just these steps, and reads as notes that end inside the guesses that it names.
fn expect_recap(text: Str, host: Host, title: Str, support: Set<Int>) {
  total = host.lines.size.with_noun("step", "steps")
  clause = support.keys().max().map(last => host.top_after_each_line[last].assuming()) else ""
  expect text == "// {title}: {support.size} of {total}{clause}\n{host.notes_with_only(support)}"

  reread = Notebook.read(text)
  if not support.is_empty() { expect assuming(reread, support.size - 1) == clause }
}

test "a step's recap is its support, even if its guess closes later" (moves: List<Move>) {
  host = host_after(moves)
  notebook = Notebook.read(host.notes())
  for step, top in host.top_after_each_line {
    if host.lines[step].contains("abandon") { continue }
    fact = top.facts.last() else panic("the step made a fact")
    title = "Recap of line {line_number_of(step)}"
    expect_recap(recap_step(notebook, step), host, title, fact.support)
  }
}

// Returns the cell's face in the drawn grid, and then the lines that list its marks.
fn drawing_of(notebook: Notebook, cell: Cell, count: Size) -> List<Text> {
  text = draw(notebook, count)
  lines = text.lines()
  row = lines.first_where(line => line.starts_with("r{cell.row} ")) else panic("no such row")
  ["{row.words().list()[cell.column]}"]
    + lines.filter(line => line.starts_with("  {cell} ")).map(line => "{line}")
}

test "a cell's recap is its support, and ends with the cell drawn the same" (
  moves: List<Move>,
  row: model.Row,
  column: model.Column,
) {
  set_time_limit(120s)
  host = host_after(moves)
  notebook = Notebook.read(host.notes())
  cell = Cell { row, column }
  for count, top in [Sheet {}] + host.top_after_each_line {
    text = recap_cell(notebook, cell, count)
    support = top.support_of_cell("r{row}c{column}")
    expect_recap(text, host, "Recap of r{row}c{column}", support)
    expect drawing_of(Notebook.read(text), cell, support.size) == drawing_of(notebook, cell, count)
  }
}
