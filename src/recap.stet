// What `recap` prints: the notes again, without the detours. A recap is itself valid notes.
part recap_proofs

import ./grid { Grid }
import ./guess_names { assuming }
import ./mark { Cell }
import ./notebook { Notebook, has_label }
import ./reasoning {
  Reasoning, are_all_known, are_all_true, depends_on, guesses_keep_their_place, is_right_by_itself,
  is_true, is_usable, open_before, open_since_it_began, true_under_assumptions,
}

const indent = "  "

pub fn recap_answer(notebook: Notebook, answer: Size) -> Text {
  proved require notebook.answer() == answer

  recap(notebook, "Recap", [answer])
}

pub fn recap_step(notebook: Notebook, step: Size) -> Text {
  // An `abandon` has no fact to explain.
  proved require is_usable(notebook.reasoning.steps, step, step + 1)

  recap(notebook, "Recap of line {notebook.entries[step].line_number}", [step])
}

// Explains a cell as the grid shows it once the first `count` steps are made.
pub fn recap_cell(notebook: Notebook, cell: Cell, count: Size) -> Text {
  recap(notebook, "Recap of {cell}", notebook.steps_that_mark(cell, count))
}

fn recap(notebook: Notebook, title: Str, conclusions: [Size]) -> Text {
  // The proofs in recap_proofs.stet need conclusions that are known at the same time.
  proved require any count: Size { are_all_known(notebook.reasoning.steps, conclusions, count) }

  needed = notebook.reasoning.needed_for(conclusions)
  total = notebook.entries.size.with_noun("step", "steps")
  assumed = if needed.last() is some(last) { assuming(notebook, last) } else { "" }
  heading = "// {title}: {needed.size.with_commas()} of {total}{assumed}"
  var text = "{heading}\n{grid_block(notebook.givens)}\n"
  for step in needed {
    depth = notebook.reasoning.open_guesses(step).size
    text += "{indent.repeat(depth)}{notebook.entries[step].statement}\n"
  }

  text
}

fn grid_block(givens: Grid) -> Text {
  var text = "grid\n"
  for row in givens.rows {
    cells = row.map(square => if square.values.is_empty() { "." } else { square.values.keys()[0] })
    text += "{indent}{cells.join(" ")}\n"
  }

  text
}
