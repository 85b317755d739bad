// The command line. This is the only module that reads or writes anything.
import cli
import io
import printf
import system
import ./drawing { draw }
import ./encoding { decode }
import ./mark { Cell }
import ./mistake { Mistake }
import ./notebook { Notebook }
import ./recap { recap_answer, recap_cell, recap_step }
import ./summary { summarize }

const exit_bad_notes: u8 = 1
const exit_bad_request: u8 = 2
const exit_output_lost: u8 = 3

// Checks a puzzle solver's what-if notes. FILE may be - for standard input.
type Command =
  // check that no deduction escapes its guess
  | check(file: cli.FileOrDash)
  // show the grid after a step, by default the last
  | grid(file: cli.FileOrDash, GridOptions)
  // print only what the answer, a step or a cell needed
  | recap(file: cli.FileOrDash, RecapOptions)

// Each command declares --at and --line for itself, since a field's comment is its --help.

data GridOptions {
  at: Text?,          // stop after the step with this label
  line: LineNumber?,  // stop after this line of the file
}

data RecapOptions {
  cell: Text?,        // explain this cell, as grid shows it with the same --at or --line
  at: Text?,          // explain the step with this label
  line: LineNumber?,  // explain the last step at or above this line of the file
}

type LineNumber = Int where it >= 1

Command is cli.Cli
GridOptions is cli.Cli { at as "--at LABEL", line as "--line N" }

RecapOptions is cli.Cli {
  cell as "--cell CELL", at as "--at LABEL", line as "--line N"
}

// The notes are sound, but don't have what was asked for.
data NotInNotes { message: Text }

// What --at or --line asks for, in any command.
type StoppingPoint = label(Text) | line(LineNumber) | end_of_notes

fn Command.stopping_point(self) -> StoppingPoint {
  (at, line) = match self {
    :check(_) => return :end_of_notes
    :grid(_, options) => (options.at, options.line)
    :recap(_, options) => (options.at, options.line)
  }

  match (at, line) {
    (none, none) => :end_of_notes
    (some(label), none) => :label(label)
    (none, some(number)) => :line(number)
    (some(_), some(_)) => fail cli.invalid("whatif", "give --at or --line, but not both")
  }
}

fn StoppingPoint.step_count(self, notebook: Notebook) -> Size {
  match self {
    :label(label) => {
      step = notebook.find(label) else fail NotInNotes { message: "no step is labeled `{label}`" }
      step + 1
    }
    :line(number) => notebook.entries.count(entry => entry.line_number <= number)
    :end_of_notes => notebook.entries.size
  }
}

// Returns the step that --at or --line chooses, so long as it proves something.
fn StoppingPoint.conclusion(self, notebook: Notebook) -> Size {
  step = Size.of(@step_count(notebook) - 1)
    else fail NotInNotes { message: "there's no step at or above that line" }
  entry = notebook.entries[step]
  if entry.statement.kind == :abandon {
    fail NotInNotes { message: "the `abandon` on line {entry.line_number} proves nothing" }
  }

  step
}

fn find_cell(notebook: Notebook, name: Str) -> Cell {
  grid = notebook.givens
  if Cell.parse(name) is some(cell) and grid.has(cell) { return cell }
  fail NotInNotes {
    message: "`{name}` isn't a cell of the grid, which ends at r{grid.height()}c{grid.width()}",
  }
}

fn choose_recap(notebook: Notebook, cell: Text?, stop: StoppingPoint) -> Text {
  if cell is some(name) {
    return recap_cell(notebook, find_cell(notebook, name), stop.step_count(notebook))
  }

  if stop != :end_of_notes { return recap_step(notebook, stop.conclusion(notebook)) }

  answer = notebook.answer() else fail NotInNotes { message: "there's no `answer` to recap yet" }
  recap_answer(notebook, answer)
}

fn Command.path(self) -> Path? {
  match self {
    :check(file) | :grid(file, _) | :recap(file, _) => file.path()
  }
}

fn Command.output(self, notebook: Notebook, stop: StoppingPoint) -> Text {
  match self {
    :check(_) => summarize(notebook)
    :grid(_, _) => draw(notebook, stop.step_count(notebook))
    :recap(_, options) => choose_recap(notebook, options.cell, stop)
  }
}

data Source { name: Text, bytes: List<u8> }

fn read_source(path: Path?) -> Source {
  reader = io.reader_or_stdin(path)
  name = copy reader.name
  Source { name, bytes: reader.read_all() }
}

fn report_error(exit_code: u8, message: Str) -> u8 {
  io.report(exit_code, "whatif: {system.unquoted_line(message)}")
}

// Editors can jump to a message that begins with FILE:LINE.
fn report_mistakes(file_name: Str, mistakes: [Mistake]) -> u8 {
  name = printf.replace_control_chars(file_name)
  for mistake in mistakes {
    io.print_error("{name}:{mistake.line_number}: {mistake.message}")
  }

  exit_bad_notes
}

fn main() -> u8 {
  command = cli.read<Command>("whatif") catch e { return cli.report(e) }
  stop = command.stopping_point() catch e { return cli.report(e) }
  source = read_source(command.path()) catch e { return report_error(exit_bad_request, "{e}") }
  notebook = Notebook.read(decode(source.bytes)) catch e {
    return report_mistakes(source.name, e.mistakes)
  }

  output = command.output(notebook, stop) catch e {
    return report_error(exit_bad_request, e.message)
  }

  io.with_stdout(print => print(output)) catch e {
    return report_error(exit_output_lost, "the output is incomplete: {e}")
  }

  0
}
