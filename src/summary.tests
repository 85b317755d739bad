// Compares what `check` says of an answer with the model in host.tests, and with the drawn grid.
import ./drawing { draw }
import ./host as model { Move, Picks, at_least_one, host_at_finish }

fn second_line(notes: Str) -> Text { summarize(Notebook.read(notes)).lines()[1] }

test "a bare answer leaves empty just the cells that the grid shows empty" (
  moves: List<Move>,
  picks: Picks,
) {
  var host = host_at_finish(moves, picks, is_lucky: each(true, false))
  filled = Set.of(host.top.marks().filter(mark => mark.fills).map(mark => mark.cell()))
  empty = 6 - filled.size
  host.write("answer")

  remark = match empty {
    0 => ""
    1 => " It leaves 1 cell empty."
    else => " It leaves {empty} cells empty."
  }

  notes = host.notes()
  expect second_line(notes)
    == "The answer is on line {host.last_line_number()}{host.top.assuming()}.{remark}"
  expect draw(Notebook.read(notes), host.lines.size).count(".") == empty
}

test "an answer that has `from` says nothing of empty cells" (moves: List<Move>, picks: Picks) {
  var host = host_at_finish(moves, picks, is_lucky: each(true, false))
  host.write("answer{host.cite(at_least_one(picks)).0}")
  expect second_line(host.notes())
    == "The answer is on line {host.last_line_number()}{host.top.assuming()}."
}

test "a full grid gets no remark, and a large count gets commas" {
  expect second_line("grid\n 1 .\na: r1c2 = 2\nanswer") == "The answer is on line 4."
  expect second_line("grid\n{"{" .".repeat(40)}\n".repeat(30)}answer")
    == "The answer is on line 32. It leaves 1,200 cells empty."
}
