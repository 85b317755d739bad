// Checks the answer against the guesses that were ruled out.
part of notebook

// `not g` could be cited once the first `count` steps are made.
pub spec fn Notebook.is_ruled_out(self, guess: Size, count: Int) -> Bool {
  any ending, step in @reasoning.steps {
    step.kind == :contradiction
      and open_before(@reasoning.steps, ending).last() == guess
      and is_usable(@reasoning.steps, ending, count)
  }
}

// A value needn't be crossed out of a cell that's filled with another.
pub spec fn Notebook.holds(self, mark: Mark, count: Int) -> Bool {
  @knows(mark, count)
    or (mark.relation == :differs and any other: Mark {
      other.fills(mark.cell) and other.value != mark.value and @knows(other, count)
    })
}

// The guess is ruled out at the answer, and yet all its marks hold there, counting the answer's
// own.
pub spec fn Notebook.answer_revives(self, guess: Size) -> Bool {
  @reasoning.steps.last() is some(last)
    and last.kind == :answer
    and @is_ruled_out(guess, @entries.size - 1)
    and @entries.get(guess) is some(entry)
    and entry.statement.marks.size > 0
    and every mark in entry.statement.marks { @holds(mark, @entries.size) }
}
