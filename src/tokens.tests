// Special spaces and invisible characters, wherever they are in the notes.
import server/scenarios { run_command }
import ./helpers { meaning_of, mistakes, mistakes_in }
import ./host as model { Move, host_after }
import ./main { expect_slip, printed, with_tool }

test "a no-break or full-width space is refused, except in quotes and comments" {
  (space, code) = each(("\u{a0}", "00A0"), ("\u{3000}", "3000"))
  refusal = "this line has a special space, U+{code}; use a plain space or a tab"
  closed: List<Str> = ["g: guess r1c1 = 1", "  a: r1c2 = 2 from g", "  abandon"]
  escape = "b: r1c2 = 2{space}from{space}a"
  expect mistakes(closed + [escape]) == ["6: {refusal}"]
  expect mistakes(["a: r1c1 != 1{space}", "b: r1c1 = 1"]) == ["3: {refusal}"]
  expect mistakes(["{space}a: r1c1 = 1"]) == ["3: {refusal}"]
  expect mistakes_in("grid\n 1{space}.{space}.") == ["2: {refusal}"]
  expect mistakes(["a: \"in{space}words\" //{space}aside"]) == []
}

fn list_spaces() -> List<Char> {
  var spaces = List<Char>()
  for code in 0..=0xffff {
    if Char.of(u32(code)) is some(char) and char.is_space() and char != '\n' { spaces.push(char) }
  }

  spaces
}

const every_space = list_spaces()

test "no kind of space makes the notes mean something else" (moves: List<Move>, position: u16) {
  notes = host_after(moves).notes()
  at = Int(position) % notes.size
  plain = meaning_of("{notes[..at]} {notes[at..]}")
  for space in every_space {
    meaning = meaning_of("{notes[..at]}{space}{notes[at..]}")
    expect meaning is none or meaning == plain
  }
}

// At any place in the notes, an invisible character is either named on its line or means nothing.
fn try_invisible_characters(notes: Str, at: Size) {
  (before, after) = (notes[..at], notes[at..])
  line = before[(before.find_last('\n') else -1) + 1..]
  is_in_prose = line.count("\"") % 2 == 1 or line.contains("//")
  for (char, code) in [
    ("\u{ad}", "00AD"),
    ("\u{200b}", "200B"),
    ("\u{2060}", "2060"),
    ("\u{feff}", "FEFF"),
  ] {
    pasted = "{before}{char}{after}"
    if is_in_prose or (at == 0 and code == "FEFF") {
      expect meaning_of(pasted) is some(meaning) and meaning_of(notes) == meaning
    } else {
      expect mistakes_in(pasted)
        == ["{before.count("\n") + 1}: this line has an invisible character, U+{code}; delete it"]
    }
  }
}

test "no invisible character goes unnoticed in generated notes" (moves: List<Move>, position: u16) {
  notes = host_after(moves).notes()
  try_invisible_characters(notes, Int(position) % (notes.size + 1))
}

test "no invisible character goes unnoticed beside any kind of token" {
  notes = "grid // title\n 1 .\n\ng: guess r1c2 != 2 \"why\"\n contradiction from g, g\nanswer\n"
  for at in 0..=notes.size { try_invisible_characters(notes, at) }
}

test "an invisible character is refused, apart from one byte-order mark" with scenarios {
  (notes, line_number, code) = each(
    ("grid\n  . .\na: r1c1 = 1\u{200b}\nb: r1c1 != 1\n", 3, "200B"),
    ("grid\n  . .\na: r1c1 !\u{2060}= 1\n", 3, "2060"),
    ("grid\n  1\u{ad} .\n", 2, "00AD"),
    ("\u{feff}\u{feff}grid\n  . .\n", 1, "FEFF"),
  )
  expect_slip(notes, line_number, "this line has an invisible character, U+{code}; delete it")
}

test "brackets and invisible characters pass where they do no harm" with scenarios {
  grid = "grid\n  [ . .\n"
  first = "[1]: r1c2 = ] \"not [3],\u{200b} from chat\""
  rest = "b: r1c3 = Not from [1]\nanswer"
  with_tool(() => {
    expect run_command("recap -", input: "\u{feff}{grid}{first} // so\u{ad}ft\n{rest}\n")
      == printed(["// Recap: 3 of 3 steps", grid, first, rest])
  })
}
