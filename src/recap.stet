// What `recap` prints: the notes again, without the detours. A recap is itself valid notes.
import ./grid { Grid }
import ./guess_names { assuming }
import ./mark { Cell }
import ./notebook { Notebook, has_label }
import ./reasoning { are_all_known, depends_on, is_usable, open_before }

const indent = "  "

pub fn recap_answer(notebook: Notebook, answer: Size) -> Text {
  proved require notebook.answer() == answer

  recap(notebook, "Recap", [answer])
}

pub fn recap_step(notebook: Notebook, step: Size) -> Text {
  // An `abandon` has no fact to explain.
  proved require is_usable(notebook.reasoning.steps, step, step + 1)

  recap(notebook, "Recap of line {notebook.entries[step].line_number}", [step])
}

// Explains a cell as the grid shows it once the first `count` steps are made.
pub fn recap_cell(notebook: Notebook, cell: Cell, count: Size) -> Text {
  recap(notebook, "Recap of {cell}", notebook.steps_that_mark(cell, count))
}

fn recap(notebook: Notebook, title: Str, conclusions: [Size]) -> Text {
  // The proofs about recaps in soundness.stet need conclusions that are known at the same time.
  proved require any count: Size { are_all_known(notebook.reasoning.steps, conclusions, count) }

  needed = notebook.reasoning.needed_for(conclusions)
  total = notebook.entries.size.with_noun("step", "steps")
  assumed = if needed.last() is some(last) { assuming(notebook, last) } else { "" }
  heading = "// {title}: {needed.size.with_commas()} of {total}{assumed}"
  var text = "{heading}\n{grid_block(notebook.givens)}\n"
  for step in needed {
    depth = notebook.reasoning.open_guesses(step).size
    text += "{indent.repeat(depth)}{notebook.entries[step].statement}\n"
  }

  text
}

fn grid_block(givens: Grid) -> Text {
  var text = "grid\n"
  for row in givens.rows {
    cells = row.map(square => if square.values.is_empty() { "." } else { square.values.keys()[0] })
    text += "{indent}{cells.join(" ")}\n"
  }

  text
}

// Whoever reads a recap never meets a citation whose label it hasn't shown them.
pub proof fn no_citation_dangles(notebook: Notebook, conclusions: [Size], kept: Size, at: Size) {
  require notebook.cites_as_typed()
  require every conclusion in conclusions { conclusion < notebook.entries.size }
  require kept < notebook.entries.size
  require at < notebook.entries[kept].statement.citations.size

  spec needed = notebook.reasoning.needed_for(conclusions)
  spec citation = notebook.entries[kept].statement.citations[at]
  claim if needed.has(kept) {
    match citation {
      :single(reference) => shows_above(notebook, needed, kept, reference.label)
      :range(first, last) =>
        shows_above(notebook, needed, kept, first) and shows_above(notebook, needed, kept, last)
    }
  }

  steps = notebook.reasoning.steps
  run = steps[kept].cites[at]
  prove notebook.spans(citation, run)
  prove depends_on(steps, kept, run.first) and depends_on(steps, kept, run.last)
  if open_before(steps, run.first).last() is some(guess) {
    prove depends_on(steps, run.first, guess)
  }
}

pub spec fn shows_above(notebook: Notebook, shown: [Size], kept: Size, label: Str) -> Bool {
  any step in shown { step < kept and has_label(notebook.entries, step, label) }
}

// A recap that keeps a step has every line between the ends of its ranges. None of those is from a
// closed guess.
pub proof fn no_range_has_a_gap(notebook: Notebook, conclusions: [Size], kept: Size, at: Size) {
  require notebook.cites_as_typed()
  require every conclusion in conclusions { conclusion < notebook.entries.size }
  require kept < notebook.entries.size
  require at < notebook.entries[kept].statement.citations.size

  spec needed = notebook.reasoning.needed_for(conclusions)
  claim if needed.has(kept)
      and notebook.entries[kept].statement.citations[at] is :range(first_label, last_label) {
    notebook.find(first_label) is some(first)
      and notebook.find(last_label) is some(last)
      and first <= last
      and every step in first..=last {
        needed.has(step) and is_usable(notebook.reasoning.steps, step, kept)
      }
  }

  steps = notebook.reasoning.steps
  run = steps[kept].cites[at]
  prove notebook.spans(notebook.entries[kept].statement.citations[at], run)
}

// A cell that the notes end up filling is filled in the recap of a bare `answer` too.
pub proof fn no_cell_is_lost(notebook: Notebook, answer: Size, fact: Size, cell: Cell) {
  require notebook.cites_as_typed() and answer < notebook.entries.size
  require notebook.entries[answer].statement.is_bare_answer()
  require is_usable(notebook.reasoning.steps, fact, answer) and notebook.fills(fact, cell)
  require not notebook.givens.is_filled(cell)
  claim any kept in notebook.reasoning.needed_for([answer]) {
    is_usable(notebook.reasoning.steps, kept, answer) and notebook.fills(kept, cell)
  }

  decreases fact

  steps = notebook.reasoning.steps
  if range_list(0, fact)
        .first_where(step => is_usable(steps, step, answer) and notebook.fills(step, cell))
      is some(earlier) {
    no_cell_is_lost(notebook, answer, earlier, cell)
  } else {
    prove notebook.is_first_to_fill(fact, answer)
  }
}
