// Settled clashes, clashes at a lucky finish, and answers that were ruled out, in that order.
import server/scenarios { run_command }
import ./helpers { is_accepted, mistakes, mistakes_in }
import ./host as model { Move, Pencil, host_after, host_at_finish, host_outside_guesses }
import ./main { printed, refused, with_tool }

fn settled_clash(mark: Str) -> Text {
  "{mark} clashes with what's already in that cell, and no guess is open"
}

fn lucky_clash(cell: Str) -> Text {
  "the marks in {cell} clash, so the grid at this answer is no solution"
}

fn ruled_out_guess(guess: Str) -> Text {
  "guess {guess} was ruled out, but all its marks hold on the grid at this answer"
}

test "marks may clash only inside a guess" {
  expect mistakes(["g: guess r1c3 = 1", "  abandon", "a: r1c3 = 3, r1c3 != 1"]) == []
  expect mistakes(["a: r1c3 = 1"]) == ["3: {settled_clash("r1c3 = 1")}"]
  expect mistakes(["g: guess r1c3 = 3", "  contradiction from g"])
    == ["4: {settled_clash("r1c3 != 3")}"]
  expect mistakes(["a: r1c1 != 1", "b: r1c1 = 1", "answer from c"])
    == ["4: {settled_clash("r1c1 = 1")}", "5: can't cite `c`: no earlier step has that label"]
}

test "a settled clash is refused in the answer, and in notes that stop inside a guess" {
  expect mistakes(["a: r1c1 = 1", "answer r1c3 = 1 from a"]) == ["4: {settled_clash("r1c3 = 1")}"]
  expect mistakes(["a: r1c3 = 1", "g: guess r1c1 = 1"]) == ["3: {settled_clash("r1c3 = 1")}"]
}

test "only the first clash is reported, in its place among the bad citations" {
  expect mistakes(["a: r1c1 = 1 from z", "b: r1c2 = x, r1c2 = X", "c: r1c1 = 2"])
    == ["3: can't cite `z`: no earlier step has that label", "4: {settled_clash("r1c2 = X")}"]
}

test "a mark is refused just if it clashes outside every guess" (moves: List<Move>, mark: Pencil) {
  var host = if each(true, false) { host_after(moves) } else { host_outside_guesses(moves, []) }
  clashes = host.below.is_empty() and host.top.marks().any(other => mark.clashes_with(other))
  host.write("next: r1c3 = x, {mark.typed()}")
  expect is_accepted(host.notes()) == not clashes
}

test "joiners and variation selectors are allowed, and values that only look alike differ" {
  (value, look_alike) =
    each(("👩\u{200d}🚀", "👩🚀"), ("a\u{200c}b", "ab"), ("❤\u{fe0f}", "❤"), ("e\u{301}", "\u{e9}"))
  expect mistakes(["a: r1c1 = {value}", "b: r1c1 != {look_alike}"]) == []
  expect mistakes(["a: r1c1 = {value}", "b: r1c1 != {value}"])
    == ["4: {settled_clash("r1c1 != {value}")}"]
}

test "a clash at a lucky finish is a mistake" with scenarios {
  input = "grid\n  1 . .\na: r1c3 != 3\ng: guess r1c2 = 2\n  answer r1c3 = 3 from g\n"
  with_tool(() => {
    expect run_command("{each("check", "grid", "recap")} -", input: input)
      == refused(1, ["standard input:5: {lucky_clash("r1c3")}"])
  })
}

test "an answer inside a guess is refused for its grid's first clash" (
  moves: List<Move>,
  marks: model.Marks,
) {
  var host = host_after(moves + [Move { action: :guess, picks: [] }])
  var marked = copy host
  marked.make(Move { action: :deduce, marks, picks: [] })
  host.write(if marks.is_empty() { "answer" } else { "answer {model.content(marks)} from s0" })

  found = mistakes_in(host.notes())
  if marked.top.clashing_cells().min() is some(cell) {
    expect found == ["{host.last_line_number()}: {lucky_clash(cell)}"]
  } else if marked.top.ruled_out_guesses_that_hold().first() is some(guess) {
    expect found == ["{host.last_line_number()}: {ruled_out_guess(guess)}"]
  } else {
    expect found == []
  }
}

test "reading order goes by a cell's numbers, and not by its name or by when it was marked" {
  guess = "g: guess r2c1 = 2, r1c10 = 2, r1c9 != 1"
  expect mistakes_in("grid\n{"{" 1".repeat(10)}\n".repeat(2)}{guess}\n answer")
    == ["5: {lucky_clash("r1c9")}"]
}

test "a clash at the answer follows bad citations, and gives way to a settled clash" {
  expect mistakes(["g: guess r1c3 = 1", " answer from z"])
    == ["4: can't cite `z`: no earlier step has that label", "4: {lucky_clash("r1c3")}"]
  expect mistakes(["a: r1c3 = 1", "g: guess r1c1 = 1, r1c1 = 2", " answer"])
    == ["3: {settled_clash("r1c3 = 1")}"]
}

test "a clash inside a closed guess doesn't spoil the answer, but one that its ending makes does" {
  expect mistakes(["g: guess r1c1 = 1", " h: guess r1c1 = 2", "  abandon", " answer"]) == []
  expect mistakes(["g: guess r1c1 = 1", " h: guess r1c1 = 1", "  contradiction from h", " answer"])
    == ["6: {lucky_clash("r1c1")}"]
}

test "an answer that has every mark of a guess that was ruled out is a mistake" with scenarios {
  pair = "grid\n  . .\ng: guess r1c1 = 1, r1c2 = 2\n  contradiction from g\n"
  mixed = "grid\n  1 . . .\ng: guess r1c1 = 1, r1c2 != 2, r1c3 != 3\n  contradiction from g\n"
  (input, line_number) = each(
    ("{pair}h: guess r1c1 = 1, r1c2 = 2\n  answer\n", 6),
    ("{pair}a: r1c1 = 1\nanswer r1c2 = 2 from a\n", 6),
    ("{mixed}a: r1c2 = 4\nb: r1c3 != 3\nanswer from a\n", 7),
  )
  with_tool(() => {
    expect run_command("{each("check", "grid", "recap")} -", input: input)
      == refused(1, ["standard input:{line_number}: {ruled_out_guess("g")}"])
  })
}

test "a guess that's no longer ruled out, or that only partly holds, spoils no answer"
    with scenarios {
  input = """
    grid
      . . .
    t: guess r1c3 = 3
      g: guess r1c1 = 1, r1c2 = 2
        contradiction from g, t
      abandon
    h: guess r1c1 = 1, r1c3 != 4
      contradiction from h
    a: r1c1 = 1, r1c2 = 2
    answer
    """
  with_tool(() => {
    expect run_command("check -", input: input) == printed([
      "OK: 8 steps, 2 guesses ruled out, 1 abandoned.",
      "The answer is on line 10. It leaves 1 cell empty.",
    ])
  })
}

test "an answer that repeats old guesses is refused just if one is still ruled out" (
  moves: List<Move>,
) {
  var host = host_at_finish(moves, [], is_lucky: each(true, false))

  // The answer adds each mark that was ever guessed, unless it holds already or would clash.
  var sheet = copy host.top, marks = List<model.Pencil>()
  for mark in moves.filter(move => move.action == :guess).flat_map(move => copy move.marks) {
    if sheet.holds(mark) or sheet.marks().any(other => mark.clashes_with(other)) { continue }
    marks.push(mark)
    sheet.facts.push(model.Fact { name: "", support: Set(), marks: [mark], is_settled: false })
  }

  host.write("answer {model.content(marks)} from s0")
  first = sheet.ruled_out_guesses_that_hold().first()
  expect mistakes_in(host.notes())
    == if first is some(guess) {
      ["{host.last_line_number()}: {ruled_out_guess(guess)}"]
    } else {
      []
    }
}

fn mistakes_after_pair(steps: [Str]) -> List<Text> {
  mistakes(["g: guess r1c1 = 1, r1c2 = 2", " contradiction from g"] + steps)
}

test "only the first ruled-out guess that holds is named, after any bad citations" {
  expect mistakes_after_pair([
    "f: guess r1c1 = 1, r1c3 = 3",
    " contradiction from f",
    "answer r1c1 = 1, r1c2 = 2 from z",
  ]) == ["7: can't cite `z`: no earlier step has that label", "7: {ruled_out_guess("g")}"]
}

test "a ruled-out guess gives way to any clash, and to a mistake that stops the reading" {
  again = "r1c1 = 1, r1c2 = 2"
  expect mistakes_after_pair(["h: guess {again}, r1c3 = 4", " answer"])
    == ["6: {lucky_clash("r1c3")}"]
  expect mistakes_after_pair(["a: {again}, r1c3 = 4", "answer"])
    == ["5: {settled_clash("r1c3 = 4")}"]
  expect mistakes_after_pair(["a: {again}", "answer", "answer"])
    == ["7: no step can follow the answer"]
}

test "notes with no answer yet may repeat a guess that was ruled out" {
  expect mistakes_after_pair(["h: {each("", "guess ")}r1c1 = 1, r1c2 = 2"]) == []
}

test "a guess spoils an answer only by its marks, and only if a contradiction ended it" {
  (guessed, ending, is_refused) = each(
    (`r1c1 = 1, r1c3 != 1 "a remark"`, "contradiction from g", true),
    ("r1c1 = 1, r1c1 = 1", "contradiction from g", true),
    ("r1c1 = 1, r1c2 != 1", "contradiction from g", false),
    ("r1c1 = 1, r1c3 != 3", "contradiction from g", false),
    (`"in words"`, "contradiction from g", false),
    ("r1c1 = 1, r1c3 != 1", "abandon", false),
  )
  expect mistakes(["t: guess r1c1 = 1", " g: guess {guessed}", "  {ending}", " answer"])
    == if is_refused { ["6: {ruled_out_guess("g")}"] } else { [] }
}
