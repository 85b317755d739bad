// What `check` prints. It's compared with the model in host.tests and with the drawn grid, and then
// with exact texts.
import server/scenarios { run_command, write_file }
import ./drawing { draw }
import ./host as model { Move, Picks, at_least_one, host_at_finish }
import ./main { printed, with_tool }
import ./samples { unfinished }

fn second_line(notes: Str) -> Text { summarize(Notebook.read(notes)).lines()[1] }

test "a bare answer leaves empty just the cells that the grid shows empty" (
  moves: List<Move>,
  picks: Picks,
) {
  var host = host_at_finish(moves, picks, is_lucky: each(true, false))
  filled = Set.of(host.top.marks().filter(mark => mark.fills).map(mark => mark.cell()))
  empty = 6 - filled.size
  host.write("answer")

  remark = match empty {
    0 => ""
    1 => " It leaves 1 cell empty."
    else => " It leaves {empty} cells empty."
  }

  notes = host.notes()
  expect second_line(notes)
    == "The answer is on line {host.last_line_number()}{host.top.assuming()}.{remark}"
  expect draw(Notebook.read(notes), host.lines.size).count(".") == empty
}

test "an answer that has `from` says nothing of empty cells" (moves: List<Move>, picks: Picks) {
  var host = host_at_finish(moves, picks, is_lucky: each(true, false))
  host.write("answer{host.cite(at_least_one(picks)).0}")
  expect second_line(host.notes())
    == "The answer is on line {host.last_line_number()}{host.top.assuming()}."
}

test "a full grid gets no remark, and a large count gets commas" {
  expect second_line("grid\n 1 .\na: r1c2 = 2\nanswer") == "The answer is on line 4."
  expect second_line("grid\n{"{" .".repeat(40)}\n".repeat(30)}answer")
    == "The answer is on line 32. It leaves 1,200 cells empty."
}

test "check sums up sound notes, finished or not" with scenarios {
  with_tool(() => {
    expect run_command("check sudoku")
      == printed(["OK: 13 steps, 2 guesses ruled out, 1 abandoned.", "The answer is on line 20."])
    expect run_command("check -", input: unfinished) == printed([
      "OK: 2 steps, 0 guesses ruled out, 0 abandoned.",
      "No answer yet. Still open: g, h.",
    ])
    expect run_command("check -", input: "{unfinished}  abandon") == printed([
      "OK: 3 steps, 0 guesses ruled out, 1 abandoned.",
      "No answer yet. Still open: g.",
    ])
    expect run_command("check -", input: "grid\n .")
      == printed(["OK: 0 steps, 0 guesses ruled out, 0 abandoned.", "No answer yet."])
  })
}

test "check names just the open guesses, in a file with tabs and CR LF" with scenarios {
  notes = "grid\r\n\t. . .\r\ng: guess r1c1 = 1\r\n\tt: guess r1c2 = 3\r\n\t\tabandon\r\n"
    + "\th: guess \"r1c2 is even\"\r\n"
  with_tool(() => {
    write_file("notes.txt", notes)
    expect run_command("check notes.txt") == printed([
      "OK: 4 steps, 0 guesses ruled out, 1 abandoned.",
      "No answer yet. Still open: g, h.",
    ])
  })
}

test "check says how many cells a bare answer leaves empty" with scenarios {
  abandoned = "grid\n  1 .\n  . .\na: r1c2 = 2, r2c2 != 2\ng: guess r2c1 = 2\n  abandon\nanswer\n"
  ruled_out = "grid\n  1 . .\ng: guess r1c2 != 2\n  b: r1c3 = 2 from g\n  contradiction from b\n"
  with_tool(() => {
    expect run_command("check -", input: abandoned) == printed([
      "OK: 4 steps, 0 guesses ruled out, 1 abandoned.",
      "The answer is on line 7. It leaves 2 cells empty.",
    ])
    expect run_command("check -", input: "{ruled_out}end: answer\n") == printed([
      "OK: 4 steps, 1 guess ruled out, 0 abandoned.",
      "The answer is on line 6. It leaves 1 cell empty.",
    ])
    expect run_command("check -", input: "grid\n  1 . .\na: r1c2 != 1\nanswer from a\n")
      == printed(["OK: 2 steps, 0 guesses ruled out, 0 abandoned.", "The answer is on line 4."])
  })
}
