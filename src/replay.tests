// Which marks are on the grid after a step, and which of those are settled.
import ./host as model { Move, host_after }

// Says what's in a grid of one cell after these steps: its values, and then what's crossed out.
fn only_cell(steps: [Str]) -> Text {
  grid = Notebook.read("grid\n .\n" + steps.join("\n")).grid_after(steps.size)
  square = grid.rows[0][0]
  marks = square.values.map((value, certainty) => "{certainty.name} {value}")
    + square.crossed_out.map((value, certainty) => "{certainty.name} not {value}")
  marks.join(", ")
}

test "a guess's marks are tentative, and vanish when it's abandoned" {
  expect only_cell(["a: r1c1 != 2", "g: guess r1c1 = 1, r1c1 != 2"]) == "tentative 1, settled not 2"
  expect only_cell(["g: guess r1c1 = 1", " a: r1c1 != 2", " abandon"]) == ""
}

test "a contradiction writes the opposite of a guess that has just one mark" {
  expect only_cell(["g: guess r1c1 = 1", " contradiction from g"]) == "settled not 1"
  expect only_cell(["g: guess r1c1 != 1", " contradiction from g"]) == "settled 1"
  expect only_cell(["g: guess r1c1 != 1, r1c1 != 2", " contradiction from g"]) == ""
  expect only_cell([`g: guess "odd"`, " h: guess r1c1 = 2", "  contradiction from g, h"])
    == "tentative not 2"
}

fn marks_on(grid: Grid) -> Set<Text> {
  var marks = Set<Text>()
  for row, squares in grid.rows {
    for column, square in squares {
      cell = "r{row + 1}c{column + 1}"
      for value, certainty in square.values { marks.add("{cell} = {value}{doubt(certainty)}") }
      for value, certainty in square.crossed_out {
        marks.add("{cell} != {value}{doubt(certainty)}")
      }
    }
  }

  marks
}

fn doubt(certainty: Certainty) -> Str {
  if certainty == :tentative { "?" } else { "" }
}

test "the grid at each step has just the marks on the top sheet" (moves: List<Move>) {
  host = host_after(moves)
  notebook = Notebook.read(host.notes())
  for step, top in host.top_after_each_line {
    marks = top.marks().map(mark => mark.typed() + if top.is_settled(mark) { "" } else { "?" })
    expect marks_on(notebook.grid_after(step + 1)) == Set.of(marks)
  }
}
