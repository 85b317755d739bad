// Finds what a bare `answer` rests on, which is the first known step to fill each cell, and counts
// the cells that it leaves empty.
part of notebook

pub spec fn Notebook.fills(self, step: Int, cell: Cell) -> Bool {
  any mark: Mark { mark.fills(cell) and @states(step, mark) }
}

// Only the facts that are known at the answer count, so a cell that a closed guess filled is empty.
pub spec fn Notebook.is_filled_before(self, step: Int, cell: Cell, answer: Int) -> Bool {
  @givens.is_filled(cell) or any fact in 0..step {
    is_usable(@reasoning.steps, fact, answer) and @fills(fact, cell)
  }
}

pub spec fn Notebook.is_first_to_fill(self, fact: Int, answer: Int) -> Bool {
  is_usable(@reasoning.steps, fact, answer) and any cell: Cell {
    @fills(fact, cell) and not @is_filled_before(fact, cell, answer)
  }
}

fn Notebook.steps_that_fill_cells(self) -> List<Size> {
  spec answer = @reasoning.steps.size
  claim every fact: Size { result.has(fact) == @is_first_to_fill(fact, answer) }

  known = @reasoning.known_facts(@reasoning.steps.size)
  var grid = copy @givens, fillers = List<Size>()
  for at, fact in known {
    invariant every cell: Cell {
      grid.is_filled(cell) == @is_filled_before(known.get(at) else answer, cell, answer)
    }

    invariant every step: Size {
      fillers.has(step) == (known[..at].has(step) and @is_first_to_fill(step, answer))
    }

    prove is_usable(@reasoning.steps, fact, answer)

    if @fills_empty_cell(fact, grid) { fillers.push(fact) }
    @write_step(edit grid, fact)
  }

  fillers
}

fn Notebook.fills_empty_cell(self, step: Size, grid: Grid) -> Bool {
  claim result == any cell: Cell { @fills(step, cell) and not grid.is_filled(cell) }

  @marks_of(step).any(mark => mark.relation == :equals and grid.is_empty_at(mark.cell))
}

pub fn Notebook.count_empty_cells(self, answer: Size) -> Int {
  claim result == range_list(0, @givens.height()).sum(row => {
    range_list(0, @givens.width()).count(column => {
      not @is_filled_before(answer, Cell { row: row + 1, column: column + 1 }, answer)
    })
  })

  grid = @grid_after(answer)
  var count = 0
  for row in 0..@givens.height() {
    for column in 0..@givens.width() {
      if grid.is_empty_at(Cell { row: row + 1, column: column + 1 }) { count += 1 }
    }
  }

  count
}

// Adding steps doesn't change what an answer above them rests on.
proof fn fillers_stay(before: Notebook, after: Notebook) {
  require identical(before.givens, after.givens)
  require before.entries.is_prefix_of(after.entries)
  require before.reasoning.steps.is_prefix_of(after.reasoning.steps)
  claim every answer in 0..=before.entries.size {
    every fact: Size {
      after.is_first_to_fill(fact, answer) == before.is_first_to_fill(fact, answer)
    }
  } by {
    prove every step: Size {
      is_usable(after.reasoning.steps, step, answer)
        == is_usable(before.reasoning.steps, step, answer)
    }

    prove every step in 0..answer {
      every mark: Mark { after.states(step, mark) == before.states(step, mark) }
    }

    prove every step in 0..answer {
      every cell: Cell {
        after.is_filled_before(step, cell, answer) == before.is_filled_before(step, cell, answer)
      }
    }
  }
}
