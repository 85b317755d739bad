// A plain model of the notes, which shares no code with the program. It's a host with a pile of
// sheets, who copies the top one for a guess and throws it away after.

// There are few cells and values, so that marks often repeat and clash.
pub type Row = Int where 1 <= it <= 2
pub type Column = Int where 1 <= it <= 3

pub table Value | typed: Str {
  small_x       | "x"
  capital_x     | "X"
  seven         | "7"
}

pub data Pencil { row: Row, column: Column, fills: Bool, value: Value }

pub fn Pencil.cell(self) -> Text { "r{@row}c{@column}" }

pub fn Pencil.typed(self) -> Text { "{@cell()} {if @fills { "=" } else { "!=" }} {@value.typed}" }

pub fn Pencil.clashes_with(self, other: Pencil) -> Bool {
  if @cell() != other.cell() { return false }
  if @value == other.value { @fills != other.fills } else { @fills and other.fills }
}

pub type Marks = List<Pencil> where it.size <= 4
pub type Action = deduce | guess | contradict | abandon

// Each pick chooses one of the facts that may be cited, and perhaps a range that ends on it.
pub data Pick { fact: u8, range: u8? = none }
pub type Picks = List<Pick> where it.size <= 6

pub data Move { action: Action, marks: Marks = [], picks: Picks, labels_ending: Bool = false }

// `support` has the positions of all the steps behind a fact, and its own.
pub data Fact { name: Text, support: Set<Int>, marks: List<Pencil>, is_settled: Bool }

pub data Sheet { guesses: List<Fact> = [], facts: List<Fact> = [], ruled_out: List<Fact> = [] }

pub fn Sheet.marks(self) -> List<Pencil> { givens + @facts.flat_map(fact => copy fact.marks) }

pub fn Sheet.is_settled(self, mark: Pencil) -> Bool {
  givens.has(mark) or @facts.any(fact => fact.is_settled and fact.marks.has(mark))
}

pub fn Sheet.clashing_cells(self) -> List<Text> {
  marks = @marks()
  marks.filter(mark => marks.any(other => mark.clashes_with(other))).map(mark => mark.cell())
}

pub fn Sheet.holds(self, mark: Pencil) -> Bool {
  in_cell = @marks().filter(other => other.cell() == mark.cell())
  has_another_value = in_cell.any(other => other.fills and other.value != mark.value)
  in_cell.has(mark) or (not mark.fills and has_another_value)
}

// Names the guesses of several marks that are ruled out, and yet hold in full.
pub fn Sheet.ruled_out_guesses_that_hold(self) -> List<Text> {
  @ruled_out
    .filter(guess => guess.marks.size >= 2 and guess.marks.all(mark => @holds(mark)))
    .map(guess => "{guess.name}")
}

// A filled cell needs its value. An empty or clashing one needs all of its marks.
pub fn Sheet.support_of_cell(self, cell: Str) -> Set<Int> {
  var marks = @marks().filter(mark => mark.cell() == cell)
  if marks.any(mark => mark.fills) and not @clashing_cells().has(cell) {
    marks.retain(mark => mark.fills)
  }

  @support_of(marks)
}

// Each mark that isn't a given needs the first fact that made it.
fn Sheet.support_of(self, marks: [Pencil]) -> Set<Int> {
  var support = Set<Int>()
  for made in marks.filter(mark => not givens.has(mark)) {
    first = @facts.first_where(fact => fact.marks.has(made)) else panic("a fact made it")
    support.add_all(first.support)
  }

  support
}

pub fn Sheet.assuming(self) -> Text {
  if @guesses.is_empty() { return "" }
  ", assuming {@guesses.map(guess => "{guess.name}").join(", ")}"
}

pub data Host {
  top: Sheet = Sheet {},
  below: List<Sheet> = [],
  lines: List<Text> = [],
  top_after_each_line: List<Sheet> = [],
}

const heading = "grid\n  . . x\n  . . .\n\n"
const givens: List<Pencil> = [Pencil { row: 1, column: 3, fills: true, value: :small_x }]

pub fn Host.notes(self) -> Text { heading + @lines.join("") }

pub fn line_number_of(step: Int) -> Int { heading.lines().size + step + 1 }

pub fn Host.last_line_number(self) -> Int { line_number_of(@lines.size - 1) }

pub fn Host.write(edit self, line: Str) { @lines.push("{"  ".repeat(@below.size)}{line}\n") }

// Each label differs from one of its neighbors only by case.
pub fn label_of(step: Int) -> Text { "{if step % 2 == 0 { "s" } else { "S" }}{step / 2}" }

// Even a step that cites nothing needs itself, and the guesses around it.
fn Host.least_support(self) -> Set<Int> {
  var support = Set.of([Int(@lines.size)])
  for guess in @top.guesses { support.add_all(guess.support) }
  support
}

// Returns the `from` as it's typed, and the support of the step that has it.
pub fn Host.cite(self, picks: [Pick]) -> (Text, Set<Int>) {
  newest_first = @top.facts.reversed()
  var names = List<Text>(), support = @least_support()
  for pick in picks {
    fact = newest_first[pick.fact % newest_first.size]
    run = @run_ending_on(fact)
    if pick.range is some(range) and not run.is_empty() {
      cited = run[range % run.size..]
      names.push("{cited[0].name} to {fact.name}")
      for member in cited { support.add_all(member.support) }
    } else {
      names.push(fact.name)
      support.add_all(fact.support)
    }
  }

  (if names.is_empty() { "" } else { " from {names.join(", ")}" }, support)
}

// Returns the longest run of lines that ends on a fact, if each could be cited by its own label.
fn Host.run_ending_on(self, last: Fact) -> List<Fact> {
  var run = List<Fact>(), step = last.support.keys().max() else panic("a fact supports itself")
  while @top.facts.first_where(fact => fact.name == label_of(step)) is some(fact) {
    run.push(fact)
    if step == 0 { break }
    step -= 1
  }

  run.reversed()
}

pub fn at_least_one(picks: [Pick]) -> List<Pick> {
  if picks.is_empty() { [Pick { fact: 0 }] } else { picks }
}

pub fn content(marks: [Pencil]) -> Text {
  if marks.is_empty() { `"in words"` } else { marks.map(mark => mark.typed()).join(", ") }
}

// Marks may clash inside a guess. Outside them all, the host leaves out each one that would.
fn Sheet.fitting(self, marks: [Pencil]) -> List<Pencil> {
  if not @guesses.is_empty() { return marks }
  var kept = List<Pencil>()
  for mark in marks {
    if not (@marks() + kept).any(other => mark.clashes_with(other)) { kept.push(mark) }
  }

  kept
}

fn opposite_of(guess: Fact) -> List<Pencil> {
  [mark] = guess.marks else return []
  [Pencil { ..mark, fills: not mark.fills }]
}

fn Host.can_rule_out(self, guess: Fact) -> Bool {
  @below[@below.size - 1].fitting(opposite_of(guess)) == opposite_of(guess)
}

pub fn Host.make(edit self, move: Move) {
  label = label_of(@lines.size)
  ending_label = if move.labels_ending { "{label}: " } else { "" }
  match (move.action, @top.guesses.last()) {
    (:guess, _) => {
      (_, support) = @cite([])
      @write("{label}: guess {content(move.marks)}")
      @below.push(@top)
      guess = Fact { name: label, support, marks: move.marks, is_settled: false }
      @top.guesses.push(guess)
      @top.facts.push(guess)
    }
    (:contradict, some(guess)) if @can_rule_out(guess) => {
      (cited, support) = @cite(at_least_one(move.picks))
      @write("{ending_label}contradiction{cited}")
      @discard_sheet()
      @learn("not {guess.name}", support.union(guess.support), opposite_of(guess))
      @top.ruled_out.push(guess)
    }
    (:contradict | :abandon, some(_)) => {
      @write("{ending_label}abandon")
      @discard_sheet()
    }
    else => {
      (cited, support) = @cite(move.picks)
      marks = @top.fitting(move.marks)
      @write("{label}: {content(marks)}{cited}")
      @learn(label, support, marks)
    }
  }

  @top_after_each_line.push(@top)
}

fn Host.learn(edit self, name: Str, support: Set<Int>, marks: [Pencil]) {
  @top.facts.push(Fact { name, support, marks, is_settled: @below.is_empty() })
}

fn Host.discard_sheet(edit self) {
  @top = @below.pop() else panic("a guess has a sheet below it")
}

pub fn host_after(moves: [Move]) -> Host {
  var host = Host {}
  host.make(Move { action: :deduce, picks: [] })  // Now there's always a fact to cite.
  for move in moves { host.make(move) }
  host
}

// Closes every guess. An answer there may still be refused, so use host_at_finish to write one.
pub fn host_outside_guesses(moves: [Move], picks: Picks) -> Host {
  var host = host_after(moves)
  while not host.below.is_empty() { host.make(Move { action: :contradict, picks }) }
  host
}

// A lucky host closes guesses only until the grid has no clash. Any other closes them all. Either
// takes moves back for as long as the answer would have a guess that's ruled out.
pub fn host_at_finish(moves: [Move], picks: Picks, is_lucky: Bool) -> Host {
  var host = if is_lucky { host_after(moves) } else { host_outside_guesses(moves, picks) }
  while not host.top.clashing_cells().is_empty() { host.make(Move { action: :contradict, picks }) }
  if host.top.ruled_out_guesses_that_hold().is_empty() { return host }
  host_at_finish(moves[..moves.size - 1], picks, is_lucky)
}

pub fn Host.notes_with_only(self, steps: Set<Int>) -> Text {
  heading + steps.keys().sorted().map(step => "{@lines[step]}").join("")
}

// Returns the support of a bare `answer` on the next line.
pub fn Host.support_of_grid(self) -> Set<Int> {
  @least_support().union(@top.support_of(@top.marks().filter(mark => mark.fills)))
}
