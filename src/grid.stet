// The puzzle's grid, and what's written in each of its cells.
import ./mark { Cell }

// A square has more than one value only when marks clash.
type Square { values: Set<Text> = Set() }

pub type Grid { rows: List<List<Square>> = [] }

pub fn Grid.new() -> Grid { Grid {} }

pub fn Grid.height(self) -> Size { @rows.size }

pub fn Grid.width(self) -> Size {
  if @rows.is_empty() { 0 } else { @rows[0].size }
}

pub fn Grid.fits_row(self, width: Size) -> Bool { @rows.is_empty() or width == @width() }

// Adds a row of givens, in which "." is an empty cell.
pub fn Grid.add_row(edit self, givens: [Text]) {
  require @fits_row(givens.size)

  @rows.push(givens.map(given => if given == "." {
    Square {}
  } else {
    Square { values: Set.of([given]) }
  }))
}

pub fn Grid.has(self, cell: Cell) -> Bool {
  1 <= cell.row <= @height() and 1 <= cell.column <= @width()
}
