// What `recap` prints: the notes again, without the detours. A recap is itself valid notes.
import ./grid { Grid }
import ./notebook { Notebook }

const indent = "  "

pub fn recap(notebook: Notebook, answer: Size) -> Text {
  needed = notebook.reasoning.needed_for(answer)
  total = notebook.entries.size.with_noun("step", "steps")
  var text = "// Recap: {needed.size.with_commas()} of {total}\n{grid_block(notebook.givens)}\n"
  for step in needed {
    depth = notebook.reasoning.open_guesses(step).size
    text += "{indent.repeat(depth)}{notebook.entries[step].statement}\n"
  }

  text
}

fn grid_block(givens: Grid) -> Text {
  var text = "grid\n"
  for row in givens.rows {
    cells = row.map(square => if square.values.is_empty() { "." } else { square.values.keys()[0] })
    text += "{indent}{cells.join(" ")}\n"
  }

  text
}
