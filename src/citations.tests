// What a step may cite, alone or in a range, and what a bad citation is told.
import server/scenarios { run_command }
import ./helpers { is_accepted, mistakes, mistakes_in }
import ./host as model { Move, Picks, host_after, host_outside_guesses, label_of }
import ./main { printed, refused, with_tool }

test "a guess can cite what's around it, and its refutation can be cited afterward" {
  expect mistakes([
    "a: r1c1 != 3",
    "g: guess r1c1 = 1",
    "  h: guess r1c2 = 2",
    "     contradiction from a, g, h",
    "  contradiction from not h",
    "answer r1c1 = 2 from a, not g",
  ]) == []
}

test "nothing inside a closed guess can be cited" {
  expect mistakes([
    "g: guess r1c1 = 1",
    "  a: r1c2 = 2 from g",
    "  x: contradiction from a",
    "h: guess r1c1 = 2",
    "  b: r1c2 = 2 from a, g, x",
  ])
    == [
      "7: can't cite `a`: it holds only inside guess g, which closed on line 5",
      "7: can't cite `g`: it holds only inside guess g, which closed on line 5",
      "7: can't cite `x`: it's inside guess g, which closed on line 5; cite `not g`",
    ]
}

test "a contradiction rules out only the innermost guess, and only inside the outer one" {
  expect mistakes([
    "g: guess r1c1 = 1",
    "  h: guess r1c2 = 2",
    "    contradiction from g",
    "  a: r1c1 = 2 from not g",
    "  abandon",
    "b: r1c2 = 1 from not h",
  ])
    == [
      "6: can't cite `not g`: that guess is still open, and a contradiction rules out only the "
        + "innermost guess",
      "8: can't cite `not h`: it holds only inside guess g, which closed on line 7",
    ]
}

test "a lost fact is blamed on the innermost closed guess around it" {
  inner: List<Str> = ["g: guess r1c1 = 1", " h: guess r1c2 = 2", `  a: "inside"`, "  abandon"]
  blame = "can't cite `a`: it holds only inside guess h, which closed on line 6"
  expect mistakes(inner + [" contradiction from a"]) == ["7: {blame}"]
  expect mistakes(inner + [" abandon", "answer from a"]) == ["8: {blame}"]
}

test "`not h` isn't suggested once the guess around h has closed" {
  expect mistakes([
    "g: guess r1c1 = 1",
    "  h: guess r1c2 = 2",
    "    x: contradiction from h",
    "  abandon",
    "answer from x",
  ]) == ["7: can't cite `x`: it's inside guess h, which closed on line 5"]
}

test "a citation that a message suggests can be made" (moves: List<Move>) {
  set_time_limit(120s)
  var host = if each(true, false) { host_after(moves) } else { host_outside_guesses(moves, []) }
  every_name = List.filled_by(host.lines.size, step => "{label_of(step)}, not {label_of(step)}")
  host.write("next: \"next\" from {every_name.join(", ")}")
  for mistake in mistakes_in(host.notes()) {
    (_, some(advice)) = mistake.cut_text("; cite ") else continue
    expect host.top.facts.any(fact => advice == "`{fact.name}`")
  }
}

test "abandoning a guess proves nothing" {
  expect mistakes(["g: guess r1c1 = 1", "  x: abandon", "a: r1c1 = 2 from not g, x"]) == [
    "5: can't cite `not g`: that guess was abandoned on line 4, which proves nothing",
    "5: can't cite `x`: it's inside guess g, which closed on line 4",
  ]
}

test "a step can't cite itself or a later one, or negate a deduction" {
  expect mistakes(["a: r1c1 = 1 from a, b", "b: r1c2 = 2 from not a"]) == [
    "3: can't cite `a`: no earlier step has that label",
    "3: can't cite `b`: no earlier step has that label",
    "4: can't cite `not a`: only a guess can be ruled out",
  ]
}

test "labels are compared exactly as they're typed" {
  expect mistakes(["A: r1c1 = 1", "a: r1c2 = 2 from A", "answer from a, A"]) == []

  (label, other) = each(("A", "a"), ("a", "A"), ("É", "é"), ("01", "1"), ("ab", "a"))
  expect mistakes(["{label}: r1c1 = 1", "answer from {label}, {other}"])
    == ["4: can't cite `{other}`: no earlier step has that label"]
}

test "a step can cite just the facts on the top sheet" (moves: List<Move>, picks: Picks) {
  set_time_limit(480s)
  host = host_after(moves)
  lead = if picks.is_empty() { " from" } else { "{host.cite(picks).0}," }
  for step in 0..=host.lines.size {
    for name in [label_of(step), "not {label_of(step)}"] {
      var tried = copy host
      tried.write("{label_of(host.lines.size)}: \"next\"{lead} {name}")
      expect is_accepted(tried.notes()) == host.top.facts.any(fact => fact.name == name)
    }
  }
}

test "every command refuses a fact from a closed guess, or `not` on an abandoned one"
    with scenarios {
  guess = "grid\n  . .\ng: guess r1c1 = 1\n"
  (input, mistake) = each(
    (
      "{guess}  a: r1c2 = 2 from g\n  contradiction from a\nb: r1c1 = 2 from a\n",
      "6: can't cite `a`: it holds only inside guess g, which closed on line 5",
    ),
    (
      "{guess}  abandon\nanswer r1c1 = 2 from not g\n",
      "5: can't cite `not g`: that guess was abandoned on line 4, which proves nothing",
    ),
  )
  with_tool(() => {
    expect run_command("{each("check", "grid", "recap")} -", input: input)
      == refused(1, ["standard input:{mistake}"])
  })
}

test "a range may run into guesses that are still open" {
  expect mistakes([
    "a: r1c1 != 3",
    "g: guess r1c1 = 1",
    "  h: guess r1c2 = 2",
    "    contradiction from a to h",
    "  b: r1c2 = 1 from a to g, not h",
    "  answer from b to b",
  ]) == []
}

test "a range goes by the order of the lines, whatever the labels spell" with scenarios {
  grid = "grid\n  . . . .\n"
  (run, last) = ("9: r1c1 = 1\n20: r1c2 = 2\n1: r1c3 = 3", "6: r1c4 = 4 from 9 to 1")
  notes = "{grid}2: r1c1 != 4\n{run}\n5: r1c3 != 4\n{last}\n"
  with_tool(() => {
    expect run_command("recap - --cell r1c4", input: notes)
      == printed(["// Recap of r1c4: 4 of 6 steps", grid, run, last])
  })
}

test "a range can't reach across a closed guess, however that ended" {
  block: List<Str> = ["g: guess r1c1 = 1", " h: guess r1c2 = 2", "  abandon"]
  ending = each(" abandon", " contradiction from g", " x: contradiction from g")
  expect mistakes([`a: "above"`] + block + [ending, `b: "below"`, "answer from a to b, a, b, z"])
    == [
      "9: can't cite `a to b`: it includes guess g, which closed on line 7",
      "9: can't cite `z`: no earlier step has that label",
    ]
}

test "each end of a range is checked as a single citation is" {
  closed: List<Str> = [
    `a: "above"`,
    "g: guess r1c1 = 1",
    ` b: "inside"`,
    " x: contradiction from b",
  ]
  (first, last) = each(("a", "b"), ("g", "b"), ("a", "x"), ("b", "c"), ("z", "c"), ("y", "d"))
  found = mistakes(closed + [`c: "below"`, "d: r1c2 = 2 from {first} to {last}"])
  expect not found.is_empty()
  expect found == mistakes(closed + [`c: "below"`, "d: r1c2 = 2 from {first}, {last}"])
  expect mistakes(["answer from z to z"]) == ["3: can't cite `z`: no earlier step has that label"]
}

test "a backwards range is a bad citation, even if an end is bad too" {
  expect mistakes([
    "b: r1c1 != 1",
    "g: guess r1c1 = 2",
    "  a: r1c2 = 1 from g to b, b to g",
    "  abandon",
    "answer from a to b",
  ])
    == [
      "5: can't cite `g to b`: it runs backwards, since b was written above g",
      "7: can't cite `a`: it holds only inside guess g, which closed on line 6",
      "7: can't cite `a to b`: it runs backwards, since b was written above a",
    ]
}

test "a range is allowed just if each of its steps could be cited by its label" (
  moves: List<Move>,
  pick: u16,
) {
  var host = host_after(moves)
  count = host.lines.size
  end = Int(pick) % count
  can_cite = List.filled_by(count, step => host.top.facts.any(fact => fact.name == label_of(step)))

  // Reading goes on after a bad citation, so each range gets a line, and all are tried at once.
  var line_number = host.last_line_number(), expected = Set<Int>(), reported = Set<Int>()
  for other in 0..count {
    for (first, last) in [(end, other), (other, end)] {
      line_number += 1
      host.write("t{line_number}: \"next\" from {label_of(first)} to {label_of(last)}")
      if last < first or can_cite[first..last + 1].has(false) { expected.add(line_number) }
    }
  }

  _ = Notebook.read(host.notes()) catch e {
    for mistake in e.mistakes { reported.add(mistake.line_number) }
  }

  expect reported == expected
}

test "every command refuses a range across a closed guess" with scenarios {
  input = """
    grid
      . . .
    a: r1c3 = 3
    g: guess r1c1 = 1
      contradiction from g
    b: r1c1 = 2 from not g
    answer r1c2 = 1 from a to b
    """
  with_tool(() => {
    expect run_command("{each("check", "grid", "recap")} -", input: "{input}\n") == refused(1, [
      "standard input:7: can't cite `a to b`: it includes guess g, which closed on line 5",
    ])
  })
}

test "a backwards range is reported, and reading goes on after it" with scenarios {
  grid = "grid\n  . . . .\n"
  misspelled = "{grid}b: r1c1 = 1\na: r1c2 = 2\nc: r1c3 = 3 from a to b\n"
  early = "{grid}a: r1c1 = 1\nb: r1c2 = 2\nc: r1c3 = 3 from b to a\nd: r1c4 = 4 from a to later\n"
  with_tool(() => {
    expect run_command("check -", input: misspelled) == refused(1, [
      "standard input:5: can't cite `a to b`: it runs backwards, since b was written above a",
    ])
    expect run_command("check -", input: "{early}later: \"too late\"\n") == refused(1, [
      "standard input:5: can't cite `b to a`: it runs backwards, since a was written above b",
      "standard input:6: can't cite `later`: no earlier step has that label",
    ])
  })
}
