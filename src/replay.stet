// Works out what the steps have written on the grid.
part of notebook

// A step states the marks that were typed on it. A contradiction states the opposite of its guess.
pub spec fn Notebook.states(self, step: Int, mark: Mark) -> Bool {
  entry = @entries.get(step) else return false
  if entry.statement.kind != :contradiction { return entry.statement.marks.has(mark) }
  open_before(@reasoning.steps, step).last() is some(innermost)
    and @entries.get(innermost) is some(guess)
    and guess.statement.marks is [guessed]
    and guessed.cell == mark.cell
    and guessed.value == mark.value
    and guessed.relation != mark.relation
}

// The mark is a given, or is stated by a fact that's known once the first `count` steps are made.
pub spec fn Notebook.knows(self, mark: Mark, count: Int) -> Bool {
  @givens.shows(mark) or any fact in 0..count {
    is_usable(@reasoning.steps, fact, count) and @states(fact, mark)
  }
}

pub spec fn Notebook.knows_clash_at(self, cell: Cell, count: Int) -> Bool {
  any mark: Mark {
    any other: Mark {
      mark.cell == cell
        and @knows(mark, count)
        and @knows(other, count)
        and mark.clashes_with(other)
    }
  }
}

// Returns the grid as the host knew it once the first `count` steps were made.
pub fn Notebook.grid_after(self, count: Size) -> Grid {
  spec steps = @reasoning.steps
  claim every mark: Mark { result.shows(mark) == @knows(mark, count) }

  // A mark passes for settled just if it rests on no guess.
  claim every mark: Mark {
    (result.certainty_of(mark) == :settled)
      == (@givens.certainty_of(mark) == :settled or any fact in 0..count {
        is_usable(steps, fact, count) and @states(fact, mark) and steps[fact].assumptions.size == 0
      })
  }

  var grid = copy @givens
  for fact in @reasoning.known_facts(count) { @write_step(edit grid, fact) }
  grid
}

fn Notebook.write_step(self, edit grid: Grid, step: Size) {
  claim every mark: Mark {
    grid.shows(mark) == ((old grid).shows(mark) or @states(step, mark))
  }

  claim every cell: Cell {
    grid.is_filled(cell) == ((old grid).is_filled(cell) or @fills(step, cell))
  }

  claim every mark: Mark {
    (grid.certainty_of(mark) == :settled)
      == ((old grid).certainty_of(mark) == :settled
        or (@states(step, mark) and @reasoning.steps[step].assumptions.size == 0))
  }

  for mark in @marks_of(step) { grid.write(mark, @certainty_of(step)) }
}

fn Notebook.certainty_of(self, step: Size) -> Certainty {
  if @reasoning.steps[step].assumptions.is_empty() { :settled } else { :tentative }
}

// A contradiction writes the opposite of its guess. If that guess had several marks, there's no
// telling which was wrong, so it writes nothing.
fn Notebook.marks_of(self, step: Size) -> List<Mark> {
  claim every mark: Mark { result.has(mark) == @states(step, mark) }

  statement = @entries[step].statement
  if statement.kind != :contradiction { return statement.marks }
  [guessed] = @entries[@guess_ended_by(step)].statement.marks else return []
  [guessed.negated()]
}
