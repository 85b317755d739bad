// A plain model of the notes, which shares no code with the program. It's a host with a pile of
// sheets, who copies the top one for a guess and throws it away after.

pub type Column = Int where 1 <= it <= 3
pub type Action = deduce | guess | contradict | abandon

// Each pick chooses one of the facts that may be cited.
pub type Picks = List<u8> where it.size <= 6

pub data Move { action: Action, column: Column, picks: Picks, labels_ending: Bool = false }

// `support` has the positions of all the steps behind a fact, and its own.
pub data Fact { name: Text, support: Set<Int> }

pub data Sheet { guess: Int? = none, facts: List<Fact> = [], marks: List<Text> = [] }

pub data Host {
  top: Sheet = Sheet {},
  below: List<Sheet> = [],
  lines: List<Text> = [],
  marks_after_each_line: List<Set<Text>> = [],
}

pub const heading = "grid\n  . . .\n\n"

pub fn Host.notes(self) -> Text { heading + @lines.join("") }

pub fn Host.write(edit self, line: Str) { @lines.push("{"  ".repeat(@below.size)}{line}\n") }

// Each label differs from one of its neighbors only by case.
pub fn label_of(step: Int) -> Text { "{if step % 2 == 0 { "s" } else { "S" }}{step / 2}" }

// Returns the `from` as it's typed, and the support of the step that has it.
pub fn Host.cite(self, picks: [u8]) -> (Text, Set<Int>) {
  newest_first = @top.facts.reversed()
  var names = List<Text>(), support = Set.of([Int(@lines.size)])
  for pick in picks {
    fact = newest_first[pick % newest_first.size]
    names.push(fact.name)
    support.add_all(fact.support)
  }

  (if names.is_empty() { "" } else { " from {names.join(", ")}" }, support)
}

pub fn at_least_one(picks: [u8]) -> List<u8> {
  if picks.is_empty() { [0] } else { picks }
}

// Each step's value is its own position, so settled marks never clash.
pub fn Host.make(edit self, move: Move) {
  step = @lines.size
  label = label_of(step)
  ending_label = if move.labels_ending { "{label}: " } else { "" }
  match (move.action, @top.guess) {
    (:guess, _) => {
      @write("{label}: guess r1c{move.column} = {step}")
      @below.push(@top)
      @top.guess = step
      @top.facts.push(Fact { name: label, support: Set.of([Int(step)]) })
      @top.marks.push("r1c{move.column} = {step}")
    }
    (:contradict, some(guess)) => {
      (cited, support) = @cite(at_least_one(move.picks))
      @write("{ending_label}contradiction{cited}")
      discarded = @discard_sheet()
      name = "not {label_of(guess)}"
      @top.facts.push(Fact { name, support: support.union(Set.of([guess])) })
      @top.marks.push(discarded.marks[@top.marks.size].replace("=", "!="))
    }
    (:abandon, some(_)) => {
      @write("{ending_label}abandon")
      _ = @discard_sheet()
    }
    else => {
      (cited, support) = @cite(move.picks)
      @write("{label}: r1c{move.column} != {step}{cited}")
      @top.facts.push(Fact { name: label, support })
      @top.marks.push("r1c{move.column} != {step}")
    }
  }

  settled = (@below.first() else @top).marks
  @marks_after_each_line.push(Set.of(@top.marks.map(mark => if settled.has(mark) {
    "{mark}"
  } else {
    "{mark}?"
  })))
}

fn Host.discard_sheet(edit self) -> Sheet {
  under = @below.pop() else panic("a guess has a sheet below it")
  replace(edit @top, under)
}

pub fn host_after(moves: [Move]) -> Host {
  var host = Host { marks_after_each_line: [Set()] }
  host.write(`s0: "a clue"`)
  host.top.facts.push(Fact { name: "s0", support: Set.of([0]) })
  for move in moves { host.make(move) }
  host
}
