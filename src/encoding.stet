// Turns the bytes of the notes into text.
import ./mistake { Mistake, Rejected }

// Notes that aren't UTF-8 aren't read at all, so their first such line is their only mistake.
pub fn decode(bytes: [u8]) -> Str {
  if bytes.utf8() is some(text) { return text }
  index = bytes.split('\n').list().find_where(line => line.utf8() is none)
    else panic("lines that are each UTF-8 are UTF-8 together")
  message = "this line isn't UTF-8 text; save the notes as UTF-8"
  fail Rejected { mistakes: [Mistake { line_number: index + 1, message }] }
}
