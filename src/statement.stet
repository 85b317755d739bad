// One step as the host types it:
//
//     [LABEL:] [guess | contradiction | abandon | answer] [MARK, ...] ["WORDS"] [from CITATION, ...]
import ./mark { Mark, Relation }
import ./reasoning { Kind }
import ./tokens { SyntaxError, Token }
import ./words { parse_cell, parse_label, parse_mark_value }

// `not g`, which is negated, refers to the fact that the guess g was ruled out.
pub data Reference { label: Text, is_negated: Bool }

// A range, `b to f`, has the labels of its two ends.
pub type Citation = single(Reference) | range(first: Text, last: Text)

pub data Statement {
  label: Text?,
  kind: Kind,
  marks: List<Mark>,
  words: Text?,
  citations: List<Citation>,
}

pub fn Statement.parse(tokens: [Token]) -> Statement {
  var parser = Parser { rest: tokens }
  statement = Statement {
    label: parser.label(),
    kind: parser.kind(),
    marks: parser.marks(),
    words: parser.words(),
    citations: parser.citations(),
  }

  if not parser.rest.is_empty() {
    fail SyntaxError { message: `expected a step such as: c: r1c2 = 3 "a remark" from a, not b` }
  }

  if statement.shape_problem() is some(message) { fail SyntaxError { message } }
  statement
}

// A bare `answer` means the grid as it's filled in.
pub fn Statement.is_bare_answer(self) -> Bool { @kind == :answer and @citations.is_empty() }

fn Statement.says_something(self) -> Bool { not @marks.is_empty() or @words is not none }

// Says which part this kind of step lacks, or can't have.
fn Statement.shape_problem(self) -> Str? {
  cites = not @citations.is_empty()
  match @kind {
    :deduction | :guess if @label is none => "a deduction or a guess needs a label, such as `a:`"
    :deduction | :guess if not @says_something() =>
      "expected a mark such as `r1c2 = 3`, or some words in quotes"
    :contradiction | :abandon if not @marks.is_empty() => "the end of a guess can't mark the grid"
    :guess | :abandon if cites => "`guess` and `abandon` take no `from`"
    :contradiction if not cites => "a contradiction needs `from`, and the steps that clash"
    :answer if @says_something() and not cites => "a stated answer needs `from`, and its grounds"
    else => none
  }
}

// The marks and the words, without the label, the keyword or the citations.
pub fn Statement.content(self) -> Text {
  var parts = List<Text>()
  if not @marks.is_empty() { parts.push(@marks.map(mark => "{mark}").join(", ")) }
  if @words is some(words) { parts.push("\"{words}\"") }
  parts.join(" ")
}

pub Reference is Shown {
  fn text(self) -> Text {
    if @is_negated { "not {@label}" } else { @label }
  }
}

pub Citation is Shown {
  fn text(self) -> Text {
    match self {
      :single(reference) => "{reference}"
      :range(first, last) => "{first} to {last}"
    }
  }
}

pub Statement is Shown {
  fn text(self) -> Text {
    var parts = List<Text>()
    if @label is some(label) { parts.push("{label}:") }
    if @kind != :deduction { parts.push(@kind.name) }
    if @says_something() { parts.push(@content()) }
    if not @citations.is_empty() {
      parts.push("from {@citations.map(citation => "{citation}").join(", ")}")
    }

    parts.join(" ")
  }
}

type Parser { rest: [Token] }

fn Parser.eat(edit self, token: Token) -> Bool {
  if @rest.is_empty() or @rest[0] != token { return false }
  @rest = @rest[1..]
  true
}

// Takes any word. It's for words.stet to say whether that one can be what's expected.
fn Parser.next_word(edit self, expected: Str) -> Str {
  [:word(word), ..] = @rest else fail SyntaxError { message: "expected {expected}" }
  @rest = @rest[1..]
  word
}

fn Parser.label(edit self) -> Text? {
  if @rest is not [_, :colon, ..] { return none }
  label = parse_label(@next_word("a label"))
  @rest = @rest[1..]
  label
}

fn Parser.kind(edit self) -> Kind {
  for kind in Kind.all {
    if kind != :deduction and @eat(:word(kind.name)) { return kind }
  }

  :deduction
}

fn Parser.marks(edit self) -> List<Mark> {
  if @rest is not [_, :equals | :differs, ..] { return [] }
  var marks: List<Mark> = [@mark()]
  while @eat(:comma) { marks.push(@mark()) }
  marks
}

fn Parser.mark(edit self) -> Mark {
  name = @next_word("a cell")
  cell = parse_cell(name)
  relation: Relation = if @eat(:equals) {
    :equals
  } else if @eat(:differs) {
    :differs
  } else {
    fail SyntaxError { message: "expected `=` or `!=` after {name}" }
  }

  Mark { cell, relation, value: parse_mark_value(@next_word("a value")) }
}

fn Parser.words(edit self) -> Text? {
  [:quoted(words), ..] = @rest else return none
  @rest = @rest[1..]
  words
}

fn Parser.citations(edit self) -> List<Citation> {
  if not @eat(:word("from")) { return [] }
  var citations: List<Citation> = [@citation()]
  while @eat(:comma) { citations.push(@citation()) }
  citations
}

// Only a comma could otherwise follow a reference, so `to` needn't be a keyword.
fn Parser.citation(edit self) -> Citation {
  first = @reference()
  if not @eat(:word("to")) { return :single(first) }
  last = @reference()
  if first.is_negated or last.is_negated {
    fail SyntaxError { message: "`not` can't be on an end of a range; cite that guess by itself" }
  }

  :range(first.label, last.label)
}

fn Parser.reference(edit self) -> Reference {
  is_negated = @eat(:word("not"))
  Reference { label: parse_label(@next_word("a label")), is_negated }
}
