import ./mark { Cell }
import ./tokens { tokenize }

fn parse(line: Str) -> Statement { Statement.parse(tokenize(line)) }

pub fn problem(line: Str) -> Text {
  _ = parse(line) catch e { return e.message }
  "accepted"
}

test "each part of a step is read" {
  expect parse(`12:R1C2!=x"why"from a,not g,b  to f // a comment`) == Statement {
    label: "12",
    kind: :deduction,
    marks: [Mark { cell: Cell { row: 1, column: 2 }, relation: :differs, value: "x" }],
    words: "why",
    citations: [
      :single(Reference { label: "a", is_negated: false }),
      :single(Reference { label: "g", is_negated: true }),
      :range("b", "f"),
    ],
  }
}

test "a step prints as it's written" {
  line = each(
    `a: r1c2 = 3, r2c2 != ★ "a remark" from b, not g`,
    `pair: "1 and 2 share the top row"`,
    "g: guess r1c1 = 4",
    `contradiction "two 4s" from a, g`,
    `stop: abandon "too slow"`,
    "abandon",
    "answer r1c1 = 4 from a",
    "answer from not g, b to f, d, b to b",
    "to: r1c1 = to from to, not to, to to f, f to to, to to to",
    "answer",
  )
  expect "{parse(line)}" == line
}

// These are close to keywords, cells, comments or each other.
const names: List<Text> = [
  "a", "A", "1", "01", "★", "Guess2", "fromage", "r1c1", "/", "a/b", "..", "deduction", "to",
]

const values: List<Text> = [
  "a", "A", "1", "01", "★", "Not", "fromage", "r1c1", "/", "1-3", "|", "_", "deduction", "to",
]

fn name_for(pick: u8) -> Text { names[pick % names.size] }

fn value_for(pick: u8) -> Text { values[pick % values.size] }

test "every mark and citation is read as it's typed, and printed back" (
  label: u8,
  written: List<(u16, u16, Relation, u8)>,
  cited: List<(u8, Bool, u8?)>,
) {
  gap = each("", " ", " \t")
  var marks = List<Mark>(), typed_marks = List<Text>()
  for (row, column, relation, value) in written {
    marks.push(Mark { cell: Cell { row, column }, relation, value: value_for(value) })
    sign = if relation == :equals { "=" } else { "!=" }
    typed_marks.push("r{row}c{column}{gap}{sign}{gap}{value_for(value)}")
  }

  var citations = List<Citation>(), typed_citations = List<Text>()
  for (name, is_negated, through) in cited {
    if through is some(last) {
      citations.push(:range(name_for(name), name_for(last)))
      typed_citations.push("{name_for(name)} {gap}to{gap} {name_for(last)}")
    } else {
      citations.push(:single(Reference { label: name_for(name), is_negated }))
      typed_citations.push(if is_negated { "not {gap}{name_for(name)}" } else { name_for(name) })
    }
  }

  comma = "{gap},{gap}"
  words = " From a,\tnot b // "
  var line = "{name_for(label)}{gap}:{gap}{typed_marks.join(comma)}{gap}\"{words}\"{gap}"
  if not cited.is_empty() { line += "from {typed_citations.join(comma)}" }

  expected = Statement { label: name_for(label), kind: :deduction, marks, words, citations }
  expect parse(line) == expected
  expect parse("{expected}") == expected
}

test "a malformed step says what's wrong" {
  expect problem("a: r1 = 3") == "`r1` isn't a cell, such as r1c2"
  expect problem("a: r1c1 =") == "expected a value"
  expect problem(".: r1c1 = 1") == "`.` can't be a label"
  expect problem("a: r1c1 = from b") == "`from` can't be a value"
  expect problem("a: r1c1 = 1, r1c2") == "expected `=` or `!=` after r1c2"
  expect problem("a: r1c1 = 1 from b,") == "expected a label"
  expect problem("not: r1c1 = 1") == "`not` can't be a label, since it spells a keyword"
  expect problem("a: r1c1 = 1 from b c").starts_with("expected a step such as")
  expect problem("a: words without quotes").starts_with("expected a step such as")
}

test "a range has two ends, and each is a plain label" {
  expect problem("a: r1c1 = 1 from {each("not b to f", "b to not f", "not b to not b")}")
    == "`not` can't be on an end of a range; cite that guess by itself"
  expect problem("a: r1c1 = 1 from {each("b to", "b to, f", "to to")}") == "expected a label"
  expect problem("a: r1c1 = 1 from b to answer")
    == "`answer` can't be a label, since it spells a keyword"
  expect problem("a: r1c1 = 1 from {each("to f", "b TO f", "b to d to f")}")
    .starts_with("expected a step such as")
}

test "each kind of step has its own parts" {
  expect problem("guess r1c1 = 1") == "a deduction or a guess needs a label, such as `a:`"
  expect problem("a: from b") == "expected a mark such as `r1c2 = 3`, or some words in quotes"
  expect problem("abandon r1c1 != 1") == "the end of a guess can't mark the grid"
  expect problem("g: guess r1c1 = 1 from a") == "`guess` and `abandon` take no `from`"
  expect problem("r1c1 = 1") == "a deduction or a guess needs a label, such as `a:`"
  expect problem("g: guess") == "expected a mark such as `r1c2 = 3`, or some words in quotes"
  expect problem("contradiction r1c1 = 1 from a") == "the end of a guess can't mark the grid"
  expect problem("abandon from a") == "`guess` and `abandon` take no `from`"
  expect problem(`answer "done"`) == "a stated answer needs `from`, and its grounds"
  expect problem("contradiction") == "a contradiction needs `from`, and the steps that clash"
  expect problem("answer r1c1 = 1") == "a stated answer needs `from`, and its grounds"
}
