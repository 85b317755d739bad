// Notes that aren't UTF-8.
import server/scenarios { run_command, write_file }
import ./main { refused, with_tool }
import ./samples { unfinished }

const not_utf8 = "this line isn't UTF-8 text; save the notes as UTF-8"

test "a Latin-1 letter is a mistake on its line, even in a comment" with scenarios {
  input = concat(["grid\n  . .\n// caf", [u8(0xe9)], "\n"])
  with_tool(() => {
    expect run_command("{each("check", "grid", "recap")} -", input: input)
      == refused(1, ["standard input:3: {not_utf8}"])
  })
}

// These are stray, cut short, overlong, a surrogate, too large, and the start of UTF-16.
const bad_bytes: List<List<u8>> = [
  [0x80],
  [0xe2, 0x98],
  [0xc0, 0x8a],
  [0xed, 0xa0, 0x80],
  [0xf4, 0x90, 0x80, 0x80],
  [0xff, 0xfe],
]

test "only the first line that isn't UTF-8 is reported, whatever is around it" (
  picks: List<u8>,
  bad: u8,
  below: List<u8>?,
) with scenarios {
  pieces: List<Str> = [
    "\n",
    "\r\n",
    "\r",
    "\u{feff}",
    "\u{fffd}",
    "★",
    "//",
    "\"",
    unfinished,
    "abandon\n",
  ]
  above = picks.map(pick => "{pieces[pick % pieces.size]}").join("")
  var input = concat([above, bad_bytes[bad % bad_bytes.size]])
  if below is some(rest) { input += concat(["\n", rest]) }
  with_tool(() => {
    write_file("notes", input)
    expect run_command("check notes") == refused(1, ["notes:{above.count("\n") + 1}: {not_utf8}"])
  })
}

test "a binary file is a mistake on its first line" with scenarios {
  with_tool(() => {
    write_file("binary", [u8(0xff)])
    expect run_command("check binary") == refused(1, ["binary:1: {not_utf8}"])
  })
}
