// Checks that a step is indented as a line of the innermost open guess, or not at all if there's
// none.
part of notebook

fn Notebook.check_indent(self, indent: Str, kind: Kind) {
  guess = @open_guesses().last() else {
    if not indent.is_empty() { fail Problem("this line is indented, but no guess is open") }
    return
  }

  if not @lines_up(indent, guess) { fail Problem(@explain_indent(indent, guess, kind)) }
}

// A block's first line adds to the indentation of its guess, and the others match that line.
fn Notebook.lines_up(self, indent: Str, guess: Size) -> Bool {
  if @entries.get(guess + 1) is some(first) { return indent == first.indent }
  outer = @entries[guess].indent
  indent.starts_with(outer) and indent.size > outer.size
}

// Says what's wrong with a step that doesn't line up.
fn Notebook.explain_indent(self, indent: Str, guess: Size, kind: Kind) -> Text {
  label = @guess_label(guess)
  leaves_block = @entries[guess].indent.starts_with(indent)
  problem = if leaves_block {
    "guess {label} is still open: its block has to end with `contradiction` or `abandon`"
  } else {
    "this line doesn't line up with the block of guess {label}"
  }

  if kind != :answer or not @falls_short(indent, guess) { return problem }
  "{problem}; you can indent the answer to finish inside the guess"
}

// Says whether more indentation is all that such a step needs.
fn Notebook.falls_short(self, indent: Str, guess: Size) -> Bool {
  guide = @entries.get(guess + 1) else @entries[guess]
  guide.indent.starts_with(indent)
}
