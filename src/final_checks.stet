// The three checks that are made once every line has been read. They look for:
// 1. a clash among the settled marks, which are those outside every guess
// 2. a clash at a lucky finish, which is an answer inside a guess
// 3. a guess that's ruled out at the answer, although all its marks hold there
part of notebook

// Only one mistake is reported, since the others may follow from it. A settled clash would also
// show at a lucky finish, but the first check gives the line that made it. A guess that's ruled out
// comes last, since it may hold only because a cell has a clash.
fn Notebook.first_failed_check(self) -> Mistake? {
  claim if result is none {
    every guess: Size { not @holds_though_ruled_out(guess) }
  }

  // The third check skips guesses of one mark. That's safe, since the first two catch those.
  prove every guess, entry in @entries {
    if entry.statement.marks.size == 1 and @holds_though_ruled_out(guess) {
      @has_clash_at_lucky_finish() or not @is_consistent(@entries.size)
    }
  } by {
    one_ruled_out_mark_clashes(self, guess)
  }

  @first_settled_clash() else @clash_at_lucky_finish() else @ruled_out_guess_at_answer()
}

// One of the first `count` steps states the mark, and rests on no guess.
pub spec fn Notebook.settles(self, mark: Mark, count: Int) -> Bool {
  any step, made in @reasoning.steps {
    step < count and made.assumptions.size == 0 and @states(step, mark)
  }
}

// No mark that those steps settle clashes with another, or with a given.
pub spec fn Notebook.is_consistent(self, count: Int) -> Bool {
  every mark: Mark {
    every other: Mark {
      if @settles(mark, count) and (@givens.shows(other) or @settles(other, count)) {
        not mark.clashes_with(other)
      }
    }
  }
}

// Inside a guess, a clash is how a contradiction shows. Outside them all, it's a slip. Only the
// first is reported, since the rest may follow from it.
fn Notebook.first_settled_clash(self) -> Mistake? {
  claim if result is none { @is_consistent(@entries.size) }

  var grid = copy @givens
  for step, entry in @entries {
    invariant every mark: Mark {
      grid.shows(mark) == (@givens.shows(mark) or @settles(mark, step))
    }

    invariant @is_consistent(step)

    if @certainty_of(step) == :tentative { continue }
    marks = @marks_of(step)
    for at, mark in marks {
      invariant every shown: Mark {
        grid.shows(shown)
          == (@givens.shows(shown) or @settles(shown, step) or marks[..at].has(shown))
      }

      invariant every made: Mark {
        every other: Mark {
          if (@settles(made, step) or marks[..at].has(made)) and grid.shows(other) {
            not made.clashes_with(other)
          }
        }
      }

      grid.write(mark, :settled)
      if grid.has_clash_at(mark.cell) {
        message = "{mark} clashes with what's already in that cell, and no guess is open"
        return Mistake { line_number: entry.line_number, message }
      }
    }
  }

  none
}

// The answer is inside a guess, and two marks that are known there clash, counting its own.
pub spec fn Notebook.has_clash_at_lucky_finish(self) -> Bool {
  @reasoning.steps.last() is some(last)
    and last.kind == :answer
    and last.assumptions.size > 0
    and any cell: Cell { @knows_clash_at(cell, @entries.size) }
}

// A grid with a clash is no solution. Outside every guess, first_settled_clash sees to that.
fn Notebook.clash_at_lucky_finish(self) -> Mistake? {
  claim (result is not none) == @has_clash_at_lucky_finish()

  answer = try @answer()
  if @certainty_of(answer) == :settled { return none }
  cell = try @grid_after(answer + 1).first_clash()
  message = "the marks in {cell} clash, so the grid at this answer is no solution"
  Mistake { line_number: @entries[answer].line_number, message }
}

// `not g` could be cited once the first `count` steps are made.
pub spec fn Notebook.is_ruled_out(self, guess: Size, count: Int) -> Bool {
  any ending, step in @reasoning.steps {
    step.kind == :contradiction
      and open_before(@reasoning.steps, ending).last() == guess
      and is_usable(@reasoning.steps, ending, count)
  }
}

// A value needn't be crossed out of a cell that's filled with another.
pub spec fn Notebook.holds(self, mark: Mark, count: Int) -> Bool {
  @knows(mark, count)
    or (mark.relation == :differs and any other: Mark {
      other.fills(mark.cell) and other.value != mark.value and @knows(other, count)
    })
}

// The guess is ruled out at the answer, and yet all its marks hold there, counting the answer's
// own.
pub spec fn Notebook.holds_though_ruled_out(self, guess: Size) -> Bool {
  @reasoning.steps.last() is some(last)
    and last.kind == :answer
    and @is_ruled_out(guess, @entries.size - 1)
    and @entries.get(guess) is some(entry)
    and entry.statement.marks.size > 0
    and every mark in entry.statement.marks { @holds(mark, @entries.size) }
}

fn Notebook.ruled_out_guess_at_answer(self) -> Mistake? {
  label = @guess_label(try @first_to_hold_though_ruled_out())
  message = "guess {label} was ruled out, but all its marks hold on the grid at this answer"
  Mistake { line_number: @entries[@entries.size - 1].line_number, message }
}

// A guess of one mark is left to the search for clashes.
fn Notebook.first_to_hold_though_ruled_out(self) -> Size? {
  claim if result is some(first) { @holds_though_ruled_out(first) }
  claim every guess, entry in @entries {
    if entry.statement.marks.size >= 2 and @holds_though_ruled_out(guess) {
      result is some(first) and first <= guess
    }
  }

  answer = try @answer()
  guesses = @ruled_out_with_several_marks(answer)
  if guesses.is_empty() { return none }  // Most notes needn't be replayed again.
  grid = @grid_after(answer + 1)
  prove every mark: Mark { grid.implies(mark) == @holds(mark, @entries.size) }
  for guess in guesses {
    if grid.implies_all(@entries[guess].statement.marks) { return guess }
  }

  none
}

// Lists the guesses of several marks that are ruled out once the first `count` steps are made.
fn Notebook.ruled_out_with_several_marks(self, count: Size) -> List<Size> {
  claim result.is_sorted()
  claim every guess: Size {
    result.has(guess)
      == (@is_ruled_out(guess, count)
        and @entries.get(guess) is some(entry)
        and entry.statement.marks.size >= 2)
  }

  var guesses = List<Size>()
  for guess, entry in @entries {
    if entry.statement.marks.size >= 2
        and @ending_by_guess.get(guess) is some(ending)
        and @reasoning.steps[ending].kind == :contradiction
        and @reasoning.is_known(ending, count) {
      guesses.push(guess)
    }
  }

  guesses
}

// Ruling out a guess of one mark writes its opposite, so if that mark holds too, there's a clash.
proof fn one_ruled_out_mark_clashes(notebook: Notebook, guess: Size) {
  require notebook.holds_though_ruled_out(guess)
    and notebook.entries[guess].statement.marks.size == 1
  claim notebook.has_clash_at_lucky_finish() or not notebook.is_consistent(notebook.entries.size)

  count = notebook.entries.size
  mark = notebook.entries[guess].statement.marks[0]
  prove notebook.holds(mark, count)
  prove notebook.knows(mark.negated(), count)
  if notebook.reasoning.steps[count - 1].assumptions.size == 0 {
    prove notebook.settles(mark.negated(), count)
    prove every other: Mark {
      if notebook.knows(other, count) {
        notebook.givens.shows(other) or notebook.settles(other, count)
      }
    }
  }
}
