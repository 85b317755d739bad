// Compares the checker, the grid and the recap with the model in host.tests, on generated notes.
import ./host as model { Move, Picks, at_least_one, host_at_finish }

// Returns the recap without its first line, which counts the steps.
fn recap_of(notes: Str) -> Text {
  notebook = Notebook.read(notes)
  text = recap_answer(notebook, notebook.answer() else panic("no answer"))
  text.cut('\n').1 else panic("no heading")
}

test "the recap is the answer's support, and is its own recap" (moves: List<Move>, picks: Picks) {
  var host = host_at_finish(moves, picks, is_lucky: each(true, false))
  (cited, support) = host.cite(at_least_one(picks))
  host.write("answer{cited}")

  expected = host.notes_with_only(support)
  expect recap_of(host.notes()) == expected
  expect recap_of(expected) == expected
}

fn final_values(notes: Str) -> List<List<Text>> {
  notebook = Notebook.read(notes)
  grid = notebook.grid_after(notebook.entries.size)
  grid.rows.flat_map(row => row.map(square => square.values.keys()))
}

test "a bare answer's recap is the grid's support, and ends on the same values" (
  moves: List<Move>,
  picks: Picks,
) {
  var host = host_at_finish(moves, picks, is_lucky: each(true, false))
  support = host.support_of_grid()
  host.write("answer")

  expected = host.notes_with_only(support)
  expect recap_of(host.notes()) == expected
  expect recap_of(expected) == expected
  expect final_values(expected) == final_values(host.notes())
}
