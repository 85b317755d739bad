// Compares what `grid` prints with the model in host.tests. main.tests has the exact spacing.
import ./host as model { Move, Pencil, Sheet, content, host_after, line_number_of }

fn single_spaced(text: Str) -> List<Text> {
  text.lines().filter(line => not line.is_blank()).map(line => line.words().list().join(" "))
}

fn values_of(sheet: Sheet, marks: [Pencil]) -> Text {
  var values = List<Text>()
  for mark in marks {
    value = mark.value.typed
    values.push_unique(if sheet.is_settled(mark) { "{value}" } else { "[{value}]" })
  }

  values.join(", ")
}

fn lines_for(sheet: Sheet) -> List<Text> {
  var lines = sheet.guesses.map(guess => "Assuming {guess.name}: {content(guess.marks)}")
  var crossings = List<Text>(), clashes = List<Text>()
  lines.push("c1 c2 c3")
  for row in 1..=2 {
    var line = "r{row}"
    for column in 1..=3 {
      cell = "r{row}c{column}"
      marks = sheet.marks().filter(mark => mark.cell() == cell)
      filled = values_of(sheet, marks.filter(mark => mark.fills))
      crossed = values_of(sheet, marks.filter(mark => not mark.fills))
      if marks.any(mark => marks.any(other => mark.clashes_with(other))) {
        line += " !"
        clashes.push("{cell} = {filled}")
        if crossed != "" { clashes.push("{cell} != {crossed}") }
      } else if filled == "" {
        line += " ."
        if crossed != "" { crossings.push("{cell} != {crossed}") }
      } else {
        line += " {filled}"
      }
    }

    lines.push(line)
  }

  if not crossings.is_empty() { crossings.insert(0, "Crossed out:") }
  if not clashes.is_empty() { clashes.insert(0, "Clashes:") }
  lines + crossings + clashes
}

test "the drawing at each step shows the top sheet" (moves: List<Move>) {
  host = host_after(moves)
  notebook = Notebook.read(host.notes())
  for step, top in host.top_after_each_line {
    drawn = single_spaced(draw(notebook, step + 1))
    expect drawn[0] == "After line {line_number_of(step)}: {host.lines[step].trim()}"
    expect drawn[1..] == lines_for(top)
  }
}
