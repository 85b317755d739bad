// Each step has to be indented as a line of its block.
import server/scenarios
import ./helpers { mistakes, mistakes_in }
import ./host as model { Move, host_at_finish }
import ./main { expect_slip }

test "indentation has to match the guesses" {
  guess = "g: guess r1c1 = 1"
  expect mistakes([guess, "a: r1c2 = 2"])
    == ["4: guess g is still open: its block has to end with `contradiction` or `abandon`"]
  expect mistakes([guess, "  abandon", "  a: r1c2 = 2"])
    == ["5: this line is indented, but no guess is open"]
  expect mistakes([guess, "  a: r1c2 = 2", each(" abandon", "   abandon", "\t\tabandon")])
    == ["5: this line doesn't line up with the block of guess g"]
  expect mistakes([guess, "\th: guess r1c2 = 2", "    abandon"])
    == ["5: this line doesn't line up with the block of guess h"]
}

test "an answer in any form has to be a line of the innermost block" {
  open: List<Str> = ["g: guess r1c1 = 1", "  h: guess r1c2 = 2"]
  answer = each("answer", "end: answer from g", "answer r1c1 != 2 from h", `answer "so" from g`)
  expect mistakes(open + ["    {answer}"]) == []

  hint = "; you can indent the answer to finish inside the guess"
  expect mistakes(open + ["{each("", " ", "  ")}{answer}"])
    == ["5: guess h is still open: its block has to end with `contradiction` or `abandon`{hint}"]
  expect mistakes(open + [`    a: "first"`, "   {answer}"])
    == ["6: this line doesn't line up with the block of guess h{hint}"]
  expect mistakes(open + [`    a: "first"`, "{each("     ", "\t")}{answer}"])
    == ["6: this line doesn't line up with the block of guess h"]
}

// A slip of indentation must never make a hypothesis look like a fact, or a fact like a hypothesis.
test "a line that slips a level is refused" (moves: List<Move>) {
  set_time_limit(480s)
  var host = host_at_finish(moves, [], is_lucky: false)
  host.write("answer")
  for at, line in host.lines {
    var slipped = copy host
    if line.strip_prefix("  ") is some(outdented) {
      slipped.lines[at] = outdented
      expect mistakes_in(slipped.notes()).size == 1
    }

    is_ending = line.contains("abandon") or line.contains("contradiction")
    is_whole_block = is_ending and host.lines[at - 1].contains("guess")
    slipped.lines[at] = "  {line}"
    expect mistakes_in(slipped.notes()).size == if is_whole_block { 0 } else { 1 }
  }
}

test "an answer that's indented too little is told that it can finish inside the guess"
    with scenarios {
  notes = "grid\n  . . . .\ng: guess r1c1 = 1\n  a: r1c2 = 2 from g\nanswer\n"
  message = "guess g is still open: its block has to end with `contradiction` or `abandon`; "
    + "you can indent the answer to finish inside the guess"
  expect_slip(notes, 5, message)
}
