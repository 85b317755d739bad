// Compares the checker, the grid and the recap with a plain model, on generated notes. The model
// is a host with a pile of sheets, who copies the top one for a guess and throws it away after.
import ./grid { Certainty }

type Column = Int where 1 <= it <= 3
type Action = deduce | guess | contradict | abandon

// Each pick chooses one of the facts that may be cited.
type Picks = List<u8> where it.size <= 6

data Move { action: Action, column: Column, picks: Picks, labels_ending: Bool = false }

// `support` has the positions of all the steps behind a fact, and its own.
data Fact { name: Text, support: Set<Int> }

data Sheet { guess: Int? = none, facts: List<Fact> = [], marks: List<Text> = [] }

data Host {
  top: Sheet = Sheet {},
  below: List<Sheet> = [],
  lines: List<Text> = [],
  marks_after_each_line: List<Set<Text>> = [],
}

const heading = "grid\n  . . .\n\n"

fn Host.notes(self) -> Text { heading + @lines.join("") }

fn Host.write(edit self, line: Str) { @lines.push("{"  ".repeat(@below.size)}{line}\n") }

// Each label differs from one of its neighbors only by case.
fn label_of(step: Int) -> Text { "{if step % 2 == 0 { "s" } else { "S" }}{step / 2}" }

// Returns the `from` as it's typed, and the support of the step that has it.
fn Host.cite(self, picks: [u8]) -> (Text, Set<Int>) {
  newest_first = @top.facts.reversed()
  var names = List<Text>(), support = Set.of([Int(@lines.size)])
  for pick in picks {
    fact = newest_first[pick % newest_first.size]
    names.push(fact.name)
    support.add_all(fact.support)
  }

  (if names.is_empty() { "" } else { " from {names.join(", ")}" }, support)
}

fn at_least_one(picks: [u8]) -> List<u8> {
  if picks.is_empty() { [0] } else { picks }
}

// Each step's value is its own position, so settled marks never clash.
fn Host.make(edit self, move: Move) {
  step = @lines.size
  label = label_of(step)
  ending_label = if move.labels_ending { "{label}: " } else { "" }
  match (move.action, @top.guess) {
    (:guess, _) => {
      @write("{label}: guess r1c{move.column} = {step}")
      @below.push(@top)
      @top.guess = step
      @top.facts.push(Fact { name: label, support: Set.of([Int(step)]) })
      @top.marks.push("r1c{move.column} = {step}")
    }
    (:contradict, some(guess)) => {
      (cited, support) = @cite(at_least_one(move.picks))
      @write("{ending_label}contradiction{cited}")
      discarded = @discard_sheet()
      name = "not {label_of(guess)}"
      @top.facts.push(Fact { name, support: support.union(Set.of([guess])) })
      @top.marks.push(discarded.marks[@top.marks.size].replace("=", "!="))
    }
    (:abandon, some(_)) => {
      @write("{ending_label}abandon")
      _ = @discard_sheet()
    }
    else => {
      (cited, support) = @cite(move.picks)
      @write("{label}: r1c{move.column} != {step}{cited}")
      @top.facts.push(Fact { name: label, support })
      @top.marks.push("r1c{move.column} != {step}")
    }
  }

  settled = (@below.first() else @top).marks
  @marks_after_each_line.push(Set.of(@top.marks.map(mark => if settled.has(mark) {
    "{mark}"
  } else {
    "{mark}?"
  })))
}

fn Host.discard_sheet(edit self) -> Sheet {
  under = @below.pop() else panic("a guess has a sheet below it")
  replace(edit @top, under)
}

fn host_after(moves: [Move]) -> Host {
  var host = Host { marks_after_each_line: [Set()] }
  host.write(`s0: "a clue"`)
  host.top.facts.push(Fact { name: "s0", support: Set.of([0]) })
  for move in moves { host.make(move) }
  host
}

fn marks_on(grid: Grid) -> Set<Text> {
  var marks = Set<Text>()
  for at, square in grid.rows[0] {
    for value, certainty in square.values { marks.add("r1c{at + 1} = {value}{doubt(certainty)}") }
    for value, certainty in square.crossed_out {
      marks.add("r1c{at + 1} != {value}{doubt(certainty)}")
    }
  }

  marks
}

fn doubt(certainty: Certainty) -> Str {
  if certainty == :tentative { "?" } else { "" }
}

fn is_accepted(notes: Str) -> Bool {
  _ = Notebook.read(notes) catch _ { return false }
  true
}

test "a step can cite just the facts on the top sheet" (moves: List<Move>, picks: Picks) {
  host = host_after(moves)
  lead = if picks.is_empty() { " from" } else { "{host.cite(picks).0}," }
  for step in 0..=host.lines.size {
    for name in [label_of(step), "not {label_of(step)}"] {
      var tried = copy host
      tried.write("{label_of(host.lines.size)}: \"next\"{lead} {name}")
      expect is_accepted(tried.notes()) == host.top.facts.any(fact => fact.name == name)
    }
  }
}

test "the grid at each step has just the marks on the top sheet" (moves: List<Move>) {
  host = host_after(moves)
  notebook = Notebook.read(host.notes())
  for step, marks in host.marks_after_each_line {
    expect marks_on(notebook.grid_after(step + 1)) == marks
  }
}

// Returns the recap without its first line, which counts the steps.
fn recap_of(notes: Str) -> Text {
  notebook = Notebook.read(notes)
  text = recap(notebook, notebook.answer() else panic("no answer"))
  text.cut('\n').1 else panic("no heading")
}

test "the recap is the answer's support, and is its own recap" (moves: List<Move>, picks: Picks) {
  var host = host_after(moves)
  while not host.below.is_empty() { host.make(Move { action: :contradict, column: 1, picks }) }
  (cited, support) = host.cite(at_least_one(picks))
  host.write("answer{cited}")

  expected = heading + support.keys().sorted().map(step => "{host.lines[step]}").join("")
  expect recap_of(host.notes()) == expected
  expect recap_of(expected) == expected
}
