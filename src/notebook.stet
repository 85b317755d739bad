// A host's notes, once they've been read and found to be free of mistakes.
part reader, indentation, citations, replay, final_checks, bare_answer, cell_history

import ./grid { Certainty, Grid }
import ./mark { Cell, Mark }
import ./mistake { Mistake, Rejected }
import ./reasoning {
  Kind, Reasoning, are_usable, ends_only_once, is_usable, only_an_ending_spoils, open_before,
}
import ./run { Run, covers }
import ./statement { Citation, Reference, Statement }
import ./tokens { SyntaxError, Token, blank, tokenize }
import ./words { parse_givens }

pub data Entry { line_number: Int, indent: Text, statement: Statement }

pub type Notebook {
  pub readonly givens: Grid = Grid(),
  pub readonly entries: List<Entry> = [],
  pub readonly reasoning: Reasoning = Reasoning(),
  step_by_label: Map<Text, Size> = Map(),
  ending_by_guess: Map<Size, Size> = Map(),
}
  // A step has the same position, and the same kind, in `entries` and in `reasoning`.
  claim @entries.size == @reasoning.steps.size
  claim every step, entry in @entries { entry.statement.kind == @reasoning.steps[step].kind }

  // Nothing follows the answer.
  claim every at, step in @reasoning.steps {
    if step.kind == :answer { at == @reasoning.steps.size - 1 }
  }

  // A label belongs to one step.
  claim every label, step in @step_by_label { has_label(@entries, step, label) }
  claim every step, entry in @entries {
    if entry.statement.label is some(label) { @step_by_label.get(label) == step }
  }

  // Each ending is listed under the guess that it closed.
  claim every guess, ending in @ending_by_guess {
    open_before(@reasoning.steps, ending).last() == guess
  }
  claim every ending, step in @reasoning.steps {
    if step.kind is :contradiction | :abandon {
      open_before(@reasoning.steps, ending).last() is some(guess)
        and @ending_by_guess.get(guess) == ending
    }
  }

pub spec fn has_label(entries: [Entry], step: Int, label: Str) -> Bool {
  entries.get(step) is some(entry) and entry.statement.label is some(typed) and typed == label
}

// This is the only function that changes the steps, so it has to keep the claims above.
fn Notebook.add(edit self, take entry: Entry, cites: [Run]) {
  proved require are_usable(@reasoning.steps, cites, @reasoning.steps.size)
  proved require if entry.statement.label is some(label) { @find(label) is none }
  proved require @answer() is none

  step = @reasoning.steps.size
  kind = entry.statement.kind
  @reasoning.add(kind, cites) catch reasoning.NoGuessToEnd(_) {
    fail Problem("there's no open guess for `{kind.name}` to end")
  }

  if entry.statement.label is some(label) { @step_by_label[label] = step }
  @entries.push(entry)
  if kind is :contradiction | :abandon and @reasoning.open_guesses(step).last() is some(guess) {
    proof ends_only_once(@reasoning, guess, step)
    @ending_by_guess[guess] = step
  }
}

pub fn Notebook.find(self, label: Str) -> Size? {
  claim every step: Size { (result == step) == has_label(@entries, step, label) }

  try @step_by_label.get(label)
}

pub fn Notebook.answer(self) -> Size? {
  claim every step: Size {
    (result == step) == (@entries.get(step) is some(entry) and entry.statement.kind == :answer)
  }

  last = try @reasoning.steps.last()
  if last.kind == :answer { @reasoning.steps.size - 1 } else { none }
}

pub fn Notebook.open_guesses(self) -> [Size] { @reasoning.open_guesses(@reasoning.steps.size) }

// Returns the guess that a contradiction or an `abandon` closed.
pub fn Notebook.guess_ended_by(self, ending: Size) -> Size {
  @reasoning.open_guesses(ending).last() else panic("an ending is inside a guess")
}

pub fn Notebook.guess_label(self, guess: Size) -> Str {
  @entries[guess].statement.label else panic("every guess has a label")
}
