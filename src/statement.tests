import ./tokens { tokenize }

fn parse(line: Str) -> Statement { Statement.parse(tokenize(line)) }

fn problem(line: Str) -> Text {
  _ = parse(line) catch e { return e.message }
  "accepted"
}

test "each part of a step is read" {
  expect parse(`12:R1C2!=x"why"from a,not g // a comment`) == Statement {
    label: "12",
    kind: :deduction,
    marks: [Mark { cell: Cell { row: 1, column: 2 }, relation: :differs, value: "x" }],
    words: "why",
    citations: [
      Citation { label: "a", is_negated: false },
      Citation { label: "g", is_negated: true },
    ],
  }
}

test "a step prints as it's written" {
  line = each(
    `a: r1c2 = 3, r2c2 != ★ "a remark" from b, not g`,
    `pair: "1 and 2 share the top row"`,
    "g: guess r1c1 = 4",
    `contradiction "two 4s" from a, g`,
    `stop: abandon "too slow"`,
    "abandon",
    "answer r1c1 = 4 from a",
    "answer",
  )
  expect "{parse(line)}" == line
}

test "a malformed step says what's wrong" {
  expect problem("a: r1 = 3") == "`r1` isn't a cell, such as r1c2"
  expect problem("a: r1c1 =") == "expected a value"
  expect problem("a: r1c1 = .") == "`.` can't be a value"
  expect problem("a: r1c1 = from b") == "`from` can't be a value"
  expect problem("a: r1c1 = 1, r1c2") == "expected `=` or `!=` after r1c2"
  expect problem("a: r1c1 = 1 from b,") == "expected a label"
  expect problem("not: r1c1 = 1") == "`not` can't be a label"
  expect problem("a: r1c1 = 1 from b c").starts_with("expected a step such as")
  expect problem("a: words without quotes").starts_with("expected a step such as")
}

test "each kind of step has its own parts" {
  expect problem("guess r1c1 = 1") == "a deduction or a guess needs a label, such as `a:`"
  expect problem("a: from b") == "expected a mark such as `r1c2 = 3`, or some words in quotes"
  expect problem("abandon r1c1 != 1") == "the end of a guess can't mark the grid"
  expect problem("g: guess r1c1 = 1 from a") == "`guess` and `abandon` take no `from`"
  expect problem("contradiction") == "a contradiction needs `from`, and the steps that clash"
  expect problem("answer r1c1 = 1") == "a stated answer needs `from`, and its grounds"
}
