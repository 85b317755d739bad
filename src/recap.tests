// Compares the checker, the grid and the recap with the model in host.tests, on generated notes.
import ./grid { Certainty }
import ./host as model { Move, Picks, at_least_one, heading, host_after, label_of }

fn marks_on(grid: Grid) -> Set<Text> {
  var marks = Set<Text>()
  for at, square in grid.rows[0] {
    for value, certainty in square.values { marks.add("r1c{at + 1} = {value}{doubt(certainty)}") }
    for value, certainty in square.crossed_out {
      marks.add("r1c{at + 1} != {value}{doubt(certainty)}")
    }
  }

  marks
}

fn doubt(certainty: Certainty) -> Str {
  if certainty == :tentative { "?" } else { "" }
}

fn is_accepted(notes: Str) -> Bool {
  _ = Notebook.read(notes) catch _ { return false }
  true
}

test "a step can cite just the facts on the top sheet" (moves: List<Move>, picks: Picks) {
  host = host_after(moves)
  lead = if picks.is_empty() { " from" } else { "{host.cite(picks).0}," }
  for step in 0..=host.lines.size {
    for name in [label_of(step), "not {label_of(step)}"] {
      var tried = copy host
      tried.write("{label_of(host.lines.size)}: \"next\"{lead} {name}")
      expect is_accepted(tried.notes()) == host.top.facts.any(fact => fact.name == name)
    }
  }
}

test "the grid at each step has just the marks on the top sheet" (moves: List<Move>) {
  host = host_after(moves)
  notebook = Notebook.read(host.notes())
  for step, marks in host.marks_after_each_line {
    expect marks_on(notebook.grid_after(step + 1)) == marks
  }
}

// Returns the recap without its first line, which counts the steps.
fn recap_of(notes: Str) -> Text {
  notebook = Notebook.read(notes)
  text = recap(notebook, notebook.answer() else panic("no answer"))
  text.cut('\n').1 else panic("no heading")
}

test "the recap is the answer's support, and is its own recap" (moves: List<Move>, picks: Picks) {
  var host = host_after(moves)
  while not host.below.is_empty() { host.make(Move { action: :contradict, column: 1, picks }) }
  (cited, support) = host.cite(at_least_one(picks))
  host.write("answer{cited}")

  expected = heading + support.keys().sorted().map(step => "{host.lines[step]}").join("")
  expect recap_of(host.notes()) == expected
  expect recap_of(expected) == expected
}
