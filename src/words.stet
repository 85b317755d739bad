// What a word may be: a label, a cell, a mark's value or a given. Each public function applies the
// whole rule for one of those. tokens.stet decides where a word ends, and which characters it can
// have.
import ./mark { Cell, Value }
import ./tokens { SyntaxError, Token }

const keywords: List<Text> = ["guess", "contradiction", "abandon", "answer", "from", "not"]
const empty_cell = "."

// Other formats draw boxes and empty cells with these, and they'd be misread as givens.
const grid_drawing = ascii_set("|_.")

pub fn parse_label(word: Str) -> Text {
  // Capitals don't excuse a keyword here, or `Guess: r1c1 = 1` would be a deduction.
  if keywords.any(keyword => word.equals_no_case_ascii(keyword)) {
    fail SyntaxError { message: "`{word}` can't be a label, since it spells a keyword" }
  }

  if word == empty_cell { fail SyntaxError { message: "`{word}` can't be a label" } }
  word
}

pub fn parse_cell(word: Str) -> Cell {
  if keywords.has(word) or word == empty_cell {
    fail SyntaxError { message: "`{word}` can't be a cell" }
  }

  Cell.parse(word) else fail SyntaxError { message: "`{word}` isn't a cell, such as r1c2" }
}

pub fn parse_mark_value(word: Str) -> Value {
  // Otherwise `r1c1 != 1/2` and `r1c1 != 1.` would seem to cross the 1 out.
  if word != "/" and (word.has('.') or word.has('/')) {
    fail SyntaxError {
      message: "`{word}` can't be a value: give each mark one value, with no `.` or `/` in it",
    }
  }

  if keywords.has(word) { fail SyntaxError { message: "`{word}` can't be a value" } }
  Value.of(word) else fail brackets_error(word)
}

// Reads a row of the grid. An empty cell has none for its given.
pub fn parse_givens(row: [Token]) -> List<Value?> {
  var words = List<Str>()
  for token in row {
    :word(word) = token
      else fail SyntaxError { message: "expected a row of the grid, such as `1 . . 4`" }
    words.push(word)
  }

  // A step with no label has nothing but its keywords to tell it from a row, so they come first.
  if words.first_where(word => keywords.has(word)) is some(keyword) {
    fail SyntaxError {
      message: "`{keyword}` is a keyword, so it can't be a given; is this an indented step?",
    }
  }

  words.map(word => given_of(word))
}

fn given_of(word: Str) -> Value? {
  if word == empty_cell { return none }
  if word.bytes.find_in(grid_drawing) is not none {
    advice = "write a row such as `1 . . 4`, with no `|` or `_`, and a lone `.` for each empty cell"
    fail SyntaxError { message: "`{word}` can't be a given: {advice}" }
  }

  Value.of(word) else fail brackets_error(word)
}

// Brackets are all that the type Value refuses.
fn brackets_error(word: Str) -> SyntaxError {
  SyntaxError {
    message: "`{word}` can't be a value: leave out the brackets, which `grid` adds inside a guess",
  }
}
