// Finds the steps that explain what the grid shows of one cell.
part of notebook

// `grid` leaves out what's crossed out in a cell that's filled and has no clash.
pub spec fn Notebook.is_drawn(self, mark: Mark, count: Int) -> Bool {
  mark.relation == :equals
    or not (any value: Mark { value.fills(mark.cell) and @knows(value, count) })
    or @knows_clash_at(mark.cell, count)
}

// Only the facts that are known count, and none is the first to state a given.
pub spec fn Notebook.is_first_to_state(self, fact: Int, mark: Mark, count: Int) -> Bool {
  is_usable(@reasoning.steps, fact, count)
    and @states(fact, mark)
    and not @is_stated_before(fact, mark, count)
}

pub spec fn Notebook.is_stated_before(self, step: Int, mark: Mark, count: Int) -> Bool {
  @givens.shows(mark) or any fact in 0..step {
    is_usable(@reasoning.steps, fact, count) and @states(fact, mark)
  }
}

pub spec fn Notebook.explains(self, fact: Int, cell: Cell, count: Int) -> Bool {
  any mark: Mark {
    mark.cell == cell and @is_drawn(mark, count) and @is_first_to_state(fact, mark, count)
  }
}

// Returns the first step to make each mark that's drawn for a cell after the first `count` steps.
pub fn Notebook.steps_that_mark(self, cell: Cell, count: Size) -> List<Size> {
  claim every fact: Size { result.has(fact) == @explains(fact, cell, count) }

  draws_crossings = @draws_crossings(cell, count)
  known = @reasoning.known_facts(count)
  var grid = copy @givens, markers = List<Size>()
  for at, fact in known {
    invariant every mark: Mark {
      grid.shows(mark) == @is_stated_before(known.get(at) else count, mark, count)
    }

    invariant every step: Size {
      markers.has(step) == (known[..at].has(step) and @explains(step, cell, count))
    }

    adds_mark = @marks_of(fact).any(mark => {
      mark.cell == cell and (mark.relation == :equals or draws_crossings) and grid.lacks(mark)
    })

    if adds_mark { markers.push(fact) }
    @write_step(edit grid, fact)
  }

  markers
}

fn Notebook.draws_crossings(self, cell: Cell, count: Size) -> Bool {
  claim every mark: Mark {
    if mark.cell == cell {
      @is_drawn(mark, count) == (mark.relation == :equals or result)
    }
  }

  grid = @grid_after(count)
  grid.is_empty_at(cell) or grid.has_clash_at(cell)
}
