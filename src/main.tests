// The command line: its options, its exit codes, and what the commands have in common. The helpers
// run the real main on a simulated machine, here and in the tests of each other subject.
import server/scenarios { CommandResult, run_command, start_command, write_file }
import ./samples { lucky, lucky_finish, lucky_givens, steps_behind_x, sudoku, unfinished }

pub fn with_tool(scene: fn()) {
  scenarios.run(main, autostart: false, files: [("sudoku", sudoku)], scene)
}

pub fn printed(lines: [Str]) -> CommandResult { CommandResult { stdout: lines.join("\n") + "\n" } }

pub fn refused(exit_code: u8, lines: [Str]) -> CommandResult {
  CommandResult { exit_code, stderr: lines.join("\n") + "\n" }
}

// Every command has to stop at the slip, and so never reach the stray `abandon` below it.
pub fn expect_slip(notes: Str, line_number: Int, message: Str) {
  with_tool(() => {
    expect run_command("{each("check", "grid", "recap")} -", input: "{notes}abandon\n")
      == refused(1, ["standard input:{line_number}: {message}"])
  })
}

test "grid stops at the exact label, or at the last step on or above the line" with scenarios {
  input = "grid\n .\nA: \"upper\"\n\na: guess \"lower\"\n// aside\n x: abandon\n"
  (option, heading) = each(
    ("--at A", `After line 3: A: "upper"`),
    ("--at a", `After line 5: a: guess "lower"`),
    ("--at x", "After line 7: x: abandon"),
    ("--line 2", "Before the first step"),
    ("--line 3", `After line 3: A: "upper"`),
    ("--line 4", `After line 3: A: "upper"`),
    ("--line 6", `After line 5: a: guess "lower"`),
    ("--line 9223372036854775807", "After line 7: x: abandon"),
  )
  with_tool(() => {
    expect run_command("grid - {option}", input: input).stdout.starts_with("{heading}\n")
  })
}

test "grid refuses a step that isn't there" with scenarios {
  with_tool(() => {
    expect run_command("grid sudoku --at z") == refused(2, ["whatif: no step is labeled `z`"])
    expect run_command("grid sudoku --line 0").exit_code == 2
    expect run_command("grid sudoku --at a --line 8").stderr.contains("not both")
  })
}

test "an answer inside guesses assumes them, and leaves them open" with scenarios {
  with_tool(() => {
    expect run_command("check -", input: lucky_finish) == printed([
      "OK: 12 steps, 1 guess ruled out, 1 abandoned.",
      "The answer is on line 14, assuming g, h. It leaves 1 cell empty.",
    ])
    expect run_command("recap -", input: lucky_finish) == printed([
      "// Recap: 8 of 12 steps, assuming g, h",
      lucky_givens,
      steps_behind_x,
      `  h: guess "r1c4 is even"`,
      "    d: r1c4 = 4 from h",
      "    answer",
    ])
    expect run_command("grid -", input: "{lucky}\n    answer r1c5 = 5 from a") == printed([
      "After line 14: answer r1c5 = 5 from a",
      "Assuming g: r1c2 = 2",
      `Assuming h: "r1c4 is even"`,
      "",
      "    c1  c2  c3  c4  c5",
      "r1   1  [2] [3] [4] [5]",
    ])
  })
}

test "recap refuses an abandon, and a step that isn't there" with scenarios {
  with_tool(() => {
    expect run_command("recap - --line 5", input: lucky)
      == refused(2, ["whatif: the `abandon` on line 5 proves nothing"])
    expect run_command("recap - --at x", input: "{unfinished}  x: abandon")
      == refused(2, ["whatif: the `abandon` on line 5 proves nothing"])
    expect run_command("recap sudoku --line 7")
      == refused(2, ["whatif: there's no step at or above that line"])
    expect run_command("recap sudoku {each("", "--cell r1c1 ")}--at z")
      == refused(2, ["whatif: no step is labeled `z`"])
    expect run_command("recap sudoku --line 0").exit_code == 2
    expect run_command("recap sudoku --at a --line 8").stderr.contains("not both")
  })
}

test "recap refuses a name that's no cell of the grid" with scenarios {
  name = each("a", "r1", "r0c1", "r1c0", "r5c1", "r1c5", "r1c99999999999999999999")
  with_tool(() => {
    expect run_command("recap sudoku --cell {name}")
      == refused(2, ["whatif: `{name}` isn't a cell of the grid, which ends at r4c4"])
  })
}

test "recap needs an answer" with scenarios {
  with_tool(() => {
    expect run_command("recap -", input: each(unfinished, "grid\n  . .\na: r1c1 = 1\n"))
      == refused(2, ["whatif: there's no `answer` to recap yet"])
  })
}

test "notes with mistakes get only a list of them" with scenarios {
  with_tool(() => {
    write_file("bad", sudoku.replace("from a, not g", "from d, not t"))
    expect run_command(
      "{each("check", "grid", "recap", "recap --at a", "recap --cell r1c1", "recap --cell z")} bad"
    )
      == refused(1, [
        "bad:19: can't cite `d`: it holds only inside guess g, which closed on line 18",
        "bad:19: can't cite `not t`: that guess was abandoned on line 12, which proves nothing",
      ])
  })
}

test "a missing file and a wrong command line exit with 2, and --help gives the usage"
    with scenarios {
  with_tool(() => {
    expect run_command("check x") == refused(2, [`whatif: "x": no such file or folder`])
    expect run_command("check").exit_code == 2
    expect run_command("--help").stdout.contains("usage")
  })
}

test "--at with --line is refused before the file is read" with scenarios {
  with_tool(() => {
    expect run_command("{each("grid", "recap", "recap --cell r1c1")} missing --at a --line 8")
      == refused(2, ["whatif: give --at or --line, but not both (see --help)"])
  })
}

test "grid and recap each describe --at in their own words" with scenarios {
  with_tool(() => {
    expect run_command("grid --help").stdout.contains("stop after the step with this label")
    expect run_command("recap --help").stdout.contains("explain the step with this label")
  })
}

test "a reader that goes away ends the tool with 141" with scenarios {
  with_tool(() => {
    process = start_command("check sudoku")
    process.close_output()
    expect process.wait_for_exit(1m) == 141
  })
}
