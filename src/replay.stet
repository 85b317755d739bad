// Works out what the steps have written on the grid.
part of notebook

// Returns the grid as the host knew it once the first `count` steps were made.
pub fn Notebook.grid_after(self, count: Size) -> Grid {
  var grid = copy @givens
  for fact in @reasoning.known_facts(count) {
    for mark in @marks_of(fact) { grid.write(mark, @certainty_of(fact)) }
  }

  grid
}

fn Notebook.certainty_of(self, step: Size) -> Certainty {
  if @reasoning.steps[step].assumptions.is_empty() { :settled } else { :tentative }
}

// A contradiction writes the opposite of its guess. If that guess had several marks, there's no
// telling which was wrong, so it writes nothing.
fn Notebook.marks_of(self, step: Size) -> List<Mark> {
  statement = @entries[step].statement
  if statement.kind != :contradiction { return statement.marks }
  [guessed] = @entries[@guess_ended_by(step)].statement.marks else return []
  [guessed.negated()]
}

// Lists the known steps that were the first to fill some cell.
fn Notebook.steps_that_fill_cells(self) -> List<Size> {
  claim every step in result { is_usable(@reasoning.steps, step, @reasoning.steps.size) }

  var grid = copy @givens, fillers = List<Size>()
  for fact in @reasoning.known_facts(@reasoning.steps.size) {
    marks = @marks_of(fact)
    if marks.any(mark => mark.relation == :equals and grid.square(mark.cell).values.is_empty()) {
      fillers.push(fact)
    }

    for mark in marks { grid.write(mark, @certainty_of(fact)) }
  }

  fillers
}

// Inside a guess, a clash is how a contradiction shows. Outside them all, it's a slip. Only the
// first is reported, since the rest may follow from it.
fn Notebook.first_settled_clash(self) -> Mistake? {
  var grid = copy @givens
  for step, entry in @entries {
    if @certainty_of(step) == :tentative { continue }
    for mark in @marks_of(step) {
      grid.write(mark, :settled)
      if grid.square(mark.cell).has_clash() {
        message = "{mark} clashes with what's already in that cell, and no guess is open"
        return Mistake { line_number: entry.line_number, message }
      }
    }
  }

  none
}
