// The puzzle's grid, and what's written in each of its cells.
import ./mark { Cell, Mark, Value }

// A tentative mark was made inside a guess.
pub type Certainty = settled | tentative

pub data Square {
  values: Map<Value, Certainty> = Map(),
  crossed_out: Map<Value, Certainty> = Map(),
}

pub fn Square.has_clash(self) -> Bool {
  @values.size > 1 or @values.any((value, _) => @crossed_out.has(value))
}

pub type Grid { pub readonly rows: List<List<Square>> = [] }

pub fn Grid.new() -> Grid { Grid {} }

pub fn Grid.height(self) -> Size { @rows.size }

pub fn Grid.width(self) -> Size {
  if @rows.is_empty() { 0 } else { @rows[0].size }
}

pub fn Grid.fits_row(self, width: Size) -> Bool { @rows.is_empty() or width == @width() }

// Adds a row of givens, with none for each empty cell.
pub fn Grid.add_row(edit self, givens: [Value?]) {
  require @fits_row(givens.size)

  @rows.push(givens.map(given => {
    var square = Square {}
    if given is some(value) { square.values[value] = :settled }
    square
  }))
}

pub fn Grid.has(self, cell: Cell) -> Bool {
  1 <= cell.row <= @height() and 1 <= cell.column <= @width()
}

fn Grid.square(self, cell: Cell) -> read Square { @rows[cell.row - 1][cell.column - 1] }

// This is none for a mark that isn't on the grid.
pub spec fn Grid.certainty_of(self, mark: Mark) -> Certainty? {
  row = try @rows.get(mark.cell.row - 1)
  square = try row.get(mark.cell.column - 1)
  match mark.relation {
    :equals => try square.values.get(mark.value)
    :differs => try square.crossed_out.get(mark.value)
  }
}

pub spec fn Grid.shows(self, mark: Mark) -> Bool { @certainty_of(mark) is not none }

pub fn Grid.lacks(self, mark: Mark) -> Bool {
  claim result == not @shows(mark)

  square = @square(mark.cell)
  match mark.relation {
    :equals => not square.values.has(mark.value)
    :differs => not square.crossed_out.has(mark.value)
  }
}

// A cell that's filled differs from every other value, whether or not that's crossed out.
pub spec fn Grid.implies(self, mark: Mark) -> Bool {
  @shows(mark)
    or (mark.relation == :differs and any other: Mark {
      other.fills(mark.cell) and other.value != mark.value and @shows(other)
    })
}

pub fn Grid.implies_all(self, marks: [Mark]) -> Bool {
  claim result == every mark in marks { @implies(mark) }

  for mark in marks {
    values = @square(mark.cell).values
    prove every value, _ in values { @shows(Mark { cell: mark.cell, relation: :equals, value }) }
    is_displaced = mark.relation == :differs and values.any((value, _) => value != mark.value)
    if @lacks(mark) and not is_displaced { return false }
  }

  true
}

pub spec fn Grid.is_filled(self, cell: Cell) -> Bool {
  any mark: Mark { mark.fills(cell) and @shows(mark) }
}

pub fn Grid.is_empty_at(self, cell: Cell) -> Bool {
  claim result == not @is_filled(cell)

  square = @square(cell)
  prove every value, _ in square.values { @shows(Mark { cell, relation: :equals, value }) }
  square.values.is_empty()
}

pub spec fn Grid.shows_clash_at(self, cell: Cell) -> Bool {
  any mark: Mark {
    any other: Mark {
      mark.cell == cell and @shows(mark) and @shows(other) and mark.clashes_with(other)
    }
  }
}

pub fn Grid.has_clash_at(self, cell: Cell) -> Bool {
  claim result == @shows_clash_at(cell)

  square = @square(cell)
  prove every value, _ in square.values { @shows(Mark { cell, relation: :equals, value }) }
  prove every value, _ in square.crossed_out { @shows(Mark { cell, relation: :differs, value }) }

  square.has_clash()
}

// Finds the first cell in reading order whose marks clash.
pub fn Grid.first_clash(self) -> Cell? {
  claim if result is some(first) { @shows_clash_at(first) }
  claim every cell: Cell {
    if @shows_clash_at(cell) {
      result is some(first) and (first.row, first.column) <= (cell.row, cell.column)
    }
  }

  for row, squares in @rows {
    for column in 0..squares.size {
      cell = Cell { row: row + 1, column: column + 1 }
      if @has_clash_at(cell) { return cell }
    }
  }

  none
}

// Repeating a settled mark inside a guess leaves it settled.
pub fn Grid.write(edit self, mark: Mark, certainty: Certainty) {
  claim every other: Mark {
    before = (old self).certainty_of(other)
    if other == mark and before != :settled {
      @certainty_of(other) == certainty
    } else {
      @certainty_of(other) == before
    }
  }

  edit square = @rows[mark.cell.row - 1][mark.cell.column - 1]
  edit written = if mark.relation == :equals { square.values } else { square.crossed_out }
  if written.get(mark.value) != :settled { written[mark.value] = certainty }
}
