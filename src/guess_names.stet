// Names the open guesses, in the same words for `check` and for `recap`.
import ./notebook { Notebook }

// Returns the clause that names the guesses that are open after a step, or "" if there are none.
pub fn assuming(notebook: Notebook, step: Size) -> Text {
  open = notebook.reasoning.steps[step].assumptions
  if open.is_empty() { "" } else { ", assuming {guess_labels(notebook, open)}" }
}

pub fn guess_labels(notebook: Notebook, guesses: [Size]) -> Text {
  guesses.map(guess => notebook.guess_label(guess)).join(", ")
}
