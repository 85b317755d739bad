// What `check` says about notes that have no mistakes.
import ./guess_names { assuming, guess_labels }
import ./notebook { Notebook }

pub fn summarize(notebook: Notebook) -> Text {
  steps = notebook.reasoning.steps
  ruled_out = steps.count(step => step.kind == :contradiction).with_noun("guess", "guesses")
  abandoned = steps.count(step => step.kind == :abandon).with_commas()
  counts = "{steps.size.with_noun("step", "steps")}, {ruled_out} ruled out, {abandoned} abandoned"
  "OK: {counts}.\n{progress(notebook)}\n"
}

fn progress(notebook: Notebook) -> Text {
  if notebook.answer() is some(answer) { return describe_answer(notebook, answer) }

  open = notebook.open_guesses()
  if open.is_empty() { return "No answer yet." }
  "No answer yet. Still open: {guess_labels(notebook, open)}."
}

// Some puzzles end with empty cells, so leaving them isn't a mistake.
fn describe_answer(notebook: Notebook, answer: Size) -> Text {
  entry = notebook.entries[answer]
  place = "The answer is on line {entry.line_number}{assuming(notebook, answer)}."
  if not entry.statement.is_bare_answer() { return place }
  empty = notebook.count_empty_cells(answer)
  if empty == 0 {
    place
  } else {
    "{place} It leaves {empty.with_noun("cell", "cells")} empty."
  }
}
