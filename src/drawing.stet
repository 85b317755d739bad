// What `grid` prints: where the host is, the cells, and the marks that don't fit in them.
import unicode
import ./grid { Certainty, Grid, Square }
import ./mark { Cell, Value }
import ./notebook { Notebook }

// Draws the grid as it was once the first `count` steps were made.
pub fn draw(notebook: Notebook, count: Size) -> Text {
  grid = notebook.grid_after(count)
  sections: List<Text> = [
    heading(notebook, count),
    cells(grid),
    listing(
      "Crossed out",
      grid,
      square => square.values.is_empty() and not square.crossed_out.is_empty(),
    ),
    listing("Clashes", grid, square => square.has_clash()),
  ]
  sections.filter(section => not section.is_empty()).join("\n")
}

fn heading(notebook: Notebook, count: Size) -> Text {
  latest = notebook.entries[..count].last() else return "Before the first step\n"
  var text = "After line {latest.line_number}: {latest.statement}\n"
  for guess in notebook.reasoning.open_guesses(count) {
    text += "Assuming {notebook.guess_label(guess)}: {notebook.entries[guess].statement.content()}\n"
  }

  text
}

fn cells(grid: Grid) -> Text {
  var rows: List<List<Text>> = [[""]]
  for column in 1..=grid.width() { rows[0].push("c{column}") }
  for index, squares in grid.rows {
    var row: List<Text> = ["r{index + 1}"]
    for square in squares { row.push(face(square)) }
    rows.push(row)
  }

  centered_columns(rows)
}

// Every column has room for "[1]", so that the grid holds still from one step to the next.
const min_column_width = 3

fn centered_columns(rows: [List<Text>]) -> Text {
  var widths: List<Int> = List.filled(rows[0].size, min_column_width)
  for row in rows {
    for at, cell in row { widths[at] = max(widths[at], unicode.display_width(cell)) }
  }

  var text = ""
  for row in rows {
    line = List.filled_by(row.size, at => unicode.center(row[at], widths[at])).join(" ")
    text += "{line.trim_end()}\n"
  }

  text
}

fn face(square: Square) -> Text {
  if square.has_clash() {
    "!"
  } else if square.values.is_empty() {
    "."
  } else {
    show(square.values)
  }
}

fn show(values: Map<Value, Certainty>) -> Text {
  values.map((value, certainty) => show_value(value, certainty)).join(", ")
}

fn show_value(value: Value, certainty: Certainty) -> Text {
  // Brackets always mean a guess.
  claim (result.starts_with("[") and result.ends_with("]")) == (certainty == :tentative)

  if certainty == :tentative { "[{value}]" } else { value }
}

// Spells out the marks of the chosen squares. It's empty if there are none.
fn listing(title: Str, grid: Grid, is_chosen: fn(Square) -> Bool) -> Text {
  var lines = ""
  for row, squares in grid.rows {
    for column, square in squares {
      if not is_chosen(square) { continue }
      cell = Cell { row: row + 1, column: column + 1 }
      if not square.values.is_empty() { lines += "  {cell} = {show(square.values)}\n" }
      if not square.crossed_out.is_empty() { lines += "  {cell} != {show(square.crossed_out)}\n" }
    }
  }

  if lines.is_empty() { "" } else { "{title}:\n{lines}" }
}
