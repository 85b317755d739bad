// Checks the answer against the guesses that were ruled out.
part of notebook

// `not g` could be cited once the first `count` steps are made.
pub spec fn Notebook.is_ruled_out(self, guess: Size, count: Int) -> Bool {
  any ending, step in @reasoning.steps {
    step.kind == :contradiction
      and open_before(@reasoning.steps, ending).last() == guess
      and is_usable(@reasoning.steps, ending, count)
  }
}

// A value needn't be crossed out of a cell that's filled with another.
pub spec fn Notebook.holds(self, mark: Mark, count: Int) -> Bool {
  @knows(mark, count)
    or (mark.relation == :differs and any other: Mark {
      other.fills(mark.cell) and other.value != mark.value and @knows(other, count)
    })
}

// The guess is ruled out at the answer, and yet all its marks hold there, counting the answer's
// own.
pub spec fn Notebook.answer_revives(self, guess: Size) -> Bool {
  @reasoning.steps.last() is some(last)
    and last.kind == :answer
    and @is_ruled_out(guess, @entries.size - 1)
    and @entries.get(guess) is some(entry)
    and entry.statement.marks.size > 0
    and every mark in entry.statement.marks { @holds(mark, @entries.size) }
}

fn Notebook.revival_at_answer(self) -> Mistake? {
  label = @guess_label(try @first_revived_guess())
  message = "guess {label} was ruled out, but all its marks hold on the grid at this answer"
  Mistake { line_number: @entries[@entries.size - 1].line_number, message }
}

// A guess of one mark is left to the search for clashes.
fn Notebook.first_revived_guess(self) -> Size? {
  claim if result is some(first) { @answer_revives(first) }
  claim every guess, entry in @entries {
    if entry.statement.marks.size >= 2 and @answer_revives(guess) {
      result is some(first) and first <= guess
    }
  }

  answer = try @answer()
  guesses = @ruled_out_combinations(answer)
  if guesses.is_empty() { return none }  // Most notes needn't be replayed again.
  grid = @grid_after(answer + 1)
  prove every mark: Mark { grid.implies(mark) == @holds(mark, @entries.size) }
  for guess in guesses {
    if grid.implies_all(@entries[guess].statement.marks) { return guess }
  }

  none
}

// Lists the guesses of several marks that are ruled out once the first `count` steps are made.
fn Notebook.ruled_out_combinations(self, count: Size) -> List<Size> {
  claim result.is_sorted()
  claim every guess: Size {
    result.has(guess)
      == (@is_ruled_out(guess, count)
        and @entries.get(guess) is some(entry)
        and entry.statement.marks.size >= 2)
  }

  var guesses = List<Size>()
  for guess, entry in @entries {
    if entry.statement.marks.size >= 2
        and @ending_by_guess.get(guess) is some(ending)
        and @reasoning.steps[ending].kind == :contradiction
        and @reasoning.is_known(ending, count) {
      guesses.push(guess)
    }
  }

  guesses
}

// Ruling out a guess of one mark writes its opposite, so an answer that revives it has a clash.
proof fn one_revived_mark_clashes(notebook: Notebook, guess: Size) {
  require notebook.answer_revives(guess) and notebook.entries[guess].statement.marks.size == 1
  claim notebook.has_broken_finish() or not notebook.is_consistent(notebook.entries.size)

  count = notebook.entries.size
  mark = notebook.entries[guess].statement.marks[0]
  prove notebook.holds(mark, count)
  prove notebook.knows(mark.negated(), count)
  if notebook.reasoning.steps[count - 1].assumptions.size == 0 {
    prove notebook.settles(mark.negated(), count)
    prove every other: Mark {
      if notebook.knows(other, count) {
        notebook.givens.shows(other) or notebook.settles(other, count)
      }
    }
  }
}
