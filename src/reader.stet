// Reads the notes line by line: the word `grid`, its indented rows, and then the steps.
part of notebook

// A mistake that stops the reading, before it's been given its line.
type Problem { message: Text }

fn Problem.new(message: Str) -> Problem { Problem { message } }

const missing_grid = "the notes have to begin with `grid`, and its rows indented below it"

type Reader {
  notebook: Notebook = Notebook {},
  has_heading: Bool = false,
  mistakes: List<Mistake> = [],
}
  claim if @mistakes.is_empty() { @notebook.cites_as_typed() }

// Reading goes on after a bad citation, so that they're all reported at once. Any other mistake
// ends it, since the lines that follow would be judged on a misreading.
pub fn Notebook.read(text: Str) -> Notebook {
  claim if succeeds { result.cites_as_typed() }
  claim if succeeds { result.is_consistent(result.entries.size) }
  claim if succeeds { not result.has_clash_at_lucky_finish() }
  claim if succeeds {
    every guess: Size { not result.holds_though_ruled_out(guess) }
  }

  var reader = Reader {}
  for index, line in text.lines() {  // This drops one byte-order mark.
    line_number = index + 1
    reader.read_line(line_number, line) catch e {
      message = match e {
        SyntaxError(error) => error.message
        Problem(problem) => problem.message
      }

      fail Rejected { mistakes: reader.mistakes + [Mistake { line_number, message }] }
    }
  }

  if reader.notebook.givens.height() == 0 {
    reader.mistakes.push(Mistake { line_number: 1, message: missing_grid })
  }

  if reader.notebook.first_failed_check() is some(failure) {
    reader.mistakes.push(failure)
    reader.mistakes.sort_by(mistake => mistake.line_number)
  }

  if not reader.mistakes.is_empty() { fail Rejected { mistakes: reader.mistakes } }
  reader.notebook
}

fn Reader.read_line(edit self, line_number: Int, line: Str) {
  tokens = tokenize(line)
  if tokens.is_empty() { return }
  indent = line[..line.skip(0, blank)]
  if not @has_heading {
    if tokens != [:word("grid")] { fail Problem(missing_grid) }
    @has_heading = true
  } else if @notebook.entries.is_empty() and not indent.is_empty() {
    read_row(edit @notebook.givens, tokens)
  } else if @notebook.givens.height() == 0 {
    fail Problem(missing_grid)
  } else {
    @read_step(Entry { line_number, indent, statement: Statement.parse(tokens) })
  }
}

fn read_row(edit grid: Grid, tokens: [Token]) {
  givens = parse_givens(tokens)
  if not grid.fits_row(givens.size) {
    cells = givens.size.with_noun("cell", "cells")
    fail Problem("this row has {cells}, but the first has {grid.width()}")
  }

  grid.add_row(givens)
}

fn Reader.read_step(edit self, take entry: Entry) {
  claim if succeeds { @notebook.entries == old @notebook.entries + [old entry] }

  if @notebook.answer() is not none { fail Problem("no step can follow the answer") }
  @notebook.check_indent(entry.indent, entry.statement.kind)
  @notebook.check_names(entry.statement)
  cites = @grounds_of(entry)
  spec before = @notebook
  @notebook.add(entry, cites)
  proof fillers_stay(before, @notebook)
}

// Returns the steps that an entry rests on, and notes each citation that isn't allowed.
fn Reader.grounds_of(edit self, entry: Entry) -> List<Run> {
  claim identical(@notebook, old @notebook)
  claim @mistakes.size >= (old @mistakes).size
  claim if @mistakes.is_empty() {
    @notebook.are_grounds(entry.statement, @notebook.entries.size, result)
  }

  if entry.statement.is_bare_answer() {
    return @notebook.steps_that_fill_cells().map(step => Run.only(step))
  }

  var cites = List<Run>()
  for at, citation in entry.statement.citations {
    invariant if @mistakes.is_empty() {
      @notebook.span_one_each(entry.statement.citations[..at], cites)
    }

    cited = @notebook.resolve(citation) catch bad {
      for message in bad.messages {
        @mistakes.push(Mistake { line_number: entry.line_number, message })
      }

      continue
    }

    cites.push(cited)
  }

  cites
}

// The label has to be new, and the cells have to be on the grid.
fn Notebook.check_names(self, statement: Statement) {
  if statement.label is some(label) and @find(label) is some(earlier) {
    fail Problem("the label {label} is already used on line {@entries[earlier].line_number}")
  }

  if statement.marks.first_where(mark => not @givens.has(mark.cell)) is some(stray) {
    fail Problem(
      "{stray.cell} is outside the grid, which ends at r{@givens.height()}c{@givens.width()}"
    )
  }
}
