// Splits one line of the notes into tokens.

pub type Token = word(Text) | quoted(Text) | colon | comma | equals | differs

pub data SyntaxError { message: Text }

pub const blank = ascii_set(" \t")
const word_ends = ascii_set(" \t:,=!\"")

// A blank line, or one with only a comment, has no tokens.
pub fn tokenize(line: Str) -> List<Token> {
  var tokens = List<Token>(), rest = line
  loop {
    rest = rest[rest.skip(0, blank)..]
    if rest.is_empty() or rest.starts_with("//") { return tokens }
    (token, size) = first_token(rest)

    // Tokens are printed again, so they mustn't be able to drive the terminal.
    if rest[..size].chars.any(char => char != '\t' and char.is_unsafe_to_print()) {
      fail SyntaxError { message: "this line has a control character" }
    }

    if token is :word(word) {
      for char in word.chars {
        refuse_special_space(char)
        refuse_invisible(char)
      }
    }

    tokens.push(token)
    rest = rest[size..]
  }
}

// A no-break space looks as if it ends a word, so one word could pass for `2 from a`.
fn refuse_special_space(char: Char) {
  if char.is_space() {
    fail SyntaxError {
      message: "this line has a special space, {code_point(char)}; use a plain space or a tab",
    }
  }
}

// These would make two words differ unseen. Joiners and variation selectors aren't among them,
// since emoji and some scripts need those.
fn refuse_invisible(char: Char) {
  if char is '\u{ad}' | '\u{200b}' | '\u{2060}' | '\u{feff}' {
    fail SyntaxError {
      message: "this line has an invisible character, {code_point(char)}; delete it",
    }
  }
}

fn code_point(char: Char) -> Text { "U+{Int(char).hex(4).upper_ascii()}" }

// Returns the token that the text begins with, and its size in bytes.
fn first_token(text: Str) -> (Token, Size) {
  match text[0] {
    ':' => (:colon, 1)
    ',' => (:comma, 1)
    '=' => (:equals, 1)
    '!' if text.starts_with("!=") => (:differs, 2)
    '!' => {
      // To the host, the `=` may seem to be there.
      if text[1..].chars.first() is some(next) { refuse_invisible(next) }
      fail SyntaxError { message: "expected `=` after `!`" }
    }
    '"' => {
      (words, some(_)) = text[1..].cut('"')
        else fail SyntaxError { message: "a quote isn't closed" }
      (:quoted(words), words.size + 2)
    }
    else => {
      var size = 1
      while size < text.size and not ends_word(text.bytes[size..]) { size += 1 }
      (:word(text[..size]), size)
    }
  }
}

fn ends_word(rest: [u8]) -> Bool { word_ends.has(rest[0]) or rest.starts_with("//") }

expect tokenize(" \t// nothing") == []

expect tokenize("a:r1c1!=★,/// slant")
  == [:word("a"), :colon, :word("r1c1"), :differs, :word("★"), :comma]

expect tokenize(`= / "a // b" c// d`) == [:equals, :word("/"), :quoted("a // b"), :word("c")]

test "a stray character is refused" {
  expect tokenize(each("a!", `"open`, "a\u{1b}[2J", "\"\u{7}\"")) fails SyntaxError { .. }
}
