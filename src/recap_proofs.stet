// The harms that leaving steps out of a recap could do, and proofs that it doesn't. Nothing here
// runs.
part of recap

// If each step is right by itself, then a recap's conclusions are true whenever the guesses that
// are open after its last step are.
pub proof fn conclusions_are_true(
  reasoning: Reasoning,
  truth: [Bool],
  conclusions: [Size],
  count: Size,
) {
  require are_all_known(reasoning.steps, conclusions, count)
  require every at in 0..reasoning.steps.size { is_right_by_itself(reasoning.steps, truth, at) }
  claim if reasoning.needed_for(conclusions).last() is some(last)
      and are_all_true(reasoning.steps[last].assumptions, truth) {
    are_all_true(conclusions, truth)
  }

  if reasoning.needed_for(conclusions).last() is some(last)
      and are_all_true(reasoning.steps[last].assumptions, truth) {
    prove conclusions.has(last)
    prove every fact in conclusions { is_true(fact, truth) } by {
      prove every guess in reasoning.steps[fact].assumptions { is_true(guess, truth) } by {
        open_since_it_began(reasoning, guess, last, count - 1)
      }

      true_under_assumptions(reasoning, truth, fact)
    }
  }
}

// Leaving steps out opens and closes no guess: each step of a recap is inside just the guesses that
// the one above it left open.
pub proof fn no_block_is_broken(
  reasoning: Reasoning,
  conclusions: [Size],
  count: Size,
  at: Size,
  guess: Size,
) {
  require are_all_known(reasoning.steps, conclusions, count)

  spec needed = reasoning.needed_for(conclusions)
  claim if at < needed.size {
    open_before(reasoning.steps, needed[at]).has(guess)
      == (at > 0 and reasoning.steps[needed[at - 1]].assumptions.has(guess))
  }

  steps = reasoning.steps
  if at < needed.size {
    kept = needed[at]
    prove if open_before(steps, kept).has(guess) {
      depends_on(steps, kept, guess) and needed.has(guess)
    }

    if at > 0 {
      above = needed[at - 1]
      open_since_it_began(reasoning, guess, above, kept - 1)
      if needed.first_where(user => above < user and depends_on(steps, user, above)) is some(user) {
        guesses_keep_their_place(reasoning, user - 1)
        prove is_usable(steps, above, user)
        prove kept <= user
        open_since_it_began(reasoning, guess, kept - 1, user - 1)
      } else {
        prove conclusions.has(above)
        prove conclusions.has(needed[needed.size - 1])
        prove kept < count
        open_since_it_began(reasoning, guess, kept - 1, count - 1)
      }
    }
  }
}

// Whoever reads a recap never meets a citation whose label it hasn't shown them.
pub proof fn no_citation_dangles(notebook: Notebook, conclusions: [Size], kept: Size, at: Size) {
  require notebook.cites_as_typed()
  require every conclusion in conclusions { conclusion < notebook.entries.size }
  require kept < notebook.entries.size
  require at < notebook.entries[kept].statement.citations.size

  spec needed = notebook.reasoning.needed_for(conclusions)
  spec citation = notebook.entries[kept].statement.citations[at]
  claim if needed.has(kept) {
    match citation {
      :single(reference) => shows_above(notebook, needed, kept, reference.label)
      :range(first, last) =>
        shows_above(notebook, needed, kept, first) and shows_above(notebook, needed, kept, last)
    }
  }

  steps = notebook.reasoning.steps
  run = steps[kept].cites[at]
  prove notebook.spans(citation, run)
  prove depends_on(steps, kept, run.first) and depends_on(steps, kept, run.last)
  if open_before(steps, run.first).last() is some(guess) {
    prove depends_on(steps, run.first, guess)
  }
}

pub spec fn shows_above(notebook: Notebook, shown: [Size], kept: Size, label: Str) -> Bool {
  any step in shown { step < kept and has_label(notebook.entries, step, label) }
}

// A recap that keeps a step has every line between the ends of its ranges. None of those is from a
// closed guess.
pub proof fn no_range_has_a_gap(notebook: Notebook, conclusions: [Size], kept: Size, at: Size) {
  require notebook.cites_as_typed()
  require every conclusion in conclusions { conclusion < notebook.entries.size }
  require kept < notebook.entries.size
  require at < notebook.entries[kept].statement.citations.size

  spec needed = notebook.reasoning.needed_for(conclusions)
  claim if needed.has(kept)
      and notebook.entries[kept].statement.citations[at] is :range(first_label, last_label) {
    notebook.find(first_label) is some(first)
      and notebook.find(last_label) is some(last)
      and first <= last
      and every step in first..=last {
        needed.has(step) and is_usable(notebook.reasoning.steps, step, kept)
      }
  }

  steps = notebook.reasoning.steps
  run = steps[kept].cites[at]
  prove notebook.spans(notebook.entries[kept].statement.citations[at], run)
}

// A cell that the notes end up filling is filled in the recap of a bare `answer` too.
pub proof fn no_cell_is_lost(notebook: Notebook, answer: Size, fact: Size, cell: Cell) {
  require notebook.cites_as_typed() and answer < notebook.entries.size
  require notebook.entries[answer].statement.is_bare_answer()
  require is_usable(notebook.reasoning.steps, fact, answer) and notebook.fills(fact, cell)
  require not notebook.givens.is_filled(cell)
  claim any kept in notebook.reasoning.needed_for([answer]) {
    is_usable(notebook.reasoning.steps, kept, answer) and notebook.fills(kept, cell)
  }

  decreases fact

  steps = notebook.reasoning.steps
  if range_list(0, fact)
        .first_where(step => is_usable(steps, step, answer) and notebook.fills(step, cell))
      is some(earlier) {
    no_cell_is_lost(notebook, answer, earlier, cell)
  } else {
    prove notebook.is_first_to_fill(fact, answer)
  }
}
