// What a step can write on the grid.

// Rows and columns count from 1, as the host writes them. A cell needn't be on the grid.
pub data Cell { row: Int, column: Int }

// The grid uses brackets to show what was written inside a guess, so no value has its own.
pub type Value = Text where not is_in_brackets(it)

pub fn is_in_brackets(text: Str) -> Bool { text.starts_with("[") and text.ends_with("]") }

// `r1c2 = 3` fills a cell, and `r1c2 != 3` crosses a value out.
pub data Mark { cell: Cell, relation: Relation, value: Value }

pub table Relation | symbol: Str {
  equals           | "="
  differs          | "!="
}

// Reads a name such as r4c12, in either case.
pub fn Cell.parse(name: Str) -> Cell? {
  lowered = name.lower_ascii()
  (row, column) = (try lowered.strip_prefix("r")).cut('c')
  Cell { row: try row.parse_digits(10), column: try (try column).parse_digits(10) }
}

pub fn Mark.negated(self) -> Mark {
  Mark { ..self, relation: if @relation == :equals { :differs } else { :equals } }
}

pub spec fn Mark.fills(self, cell: Cell) -> Bool { @cell == cell and @relation == :equals }

// No grid can make both marks true.
pub spec fn Mark.clashes_with(self, other: Mark) -> Bool {
  @cell == other.cell
    and if @value == other.value {
      @relation != other.relation
    } else {
      @relation == :equals and other.relation == :equals
    }
}

pub Cell is Shown {
  fn text(self) -> Text { "r{@row}c{@column}" }
}

pub Mark is Shown {
  fn text(self) -> Text { "{@cell} {@relation.symbol} {@value}" }
}

expect Cell.parse("R4C12") == Cell { row: 4, column: 12 }

test "other words aren't cells" {
  expect Cell.parse(each("", "r1", "rc", "r1c", "r-1c1", "r1c1c1", "r1c99999999999999999999"))
    is none
}
