# Notes

## Rules that must always hold
1. I can't cite a fact from inside a guess that's closed, or a step that I haven't written yet, whether by its label or within a range.
2. A contradiction rules out my innermost guess, and no other.
3. A guess that I abandon proves nothing.
4. If each of my steps is right by itself, an answer or a recap's conclusion is true whenever the guesses named after "assuming" are, however wrong my other guesses were.
5. Every recap is valid notes, with every step that its conclusion depends on, including each step of a cited range, in the order I wrote them, and no others.
6. The grid at a step shows what I knew then: nothing from later, and nothing from inside a closed guess. At a bare `answer`, `check` counts as empty just the cells that this grid shows empty.
7. A value that the grid draws in brackets was written inside an open guess, and is never a given or a settled value.
8. The grid at an accepted answer has no clash, even inside a guess, and never has every mark of a guess that's still known to be ruled out.

## Other rules that a user would notice

### Text and words
- Notes have no control characters or text-direction marks outside comments, apart from tabs. A line ends only at LF or CR LF, so a comment runs on past a lone CR.
- Outside quotes and comments, any space but a plain one or a tab, such as a no-break or full-width space, is a mistake. The message for that, or for an invisible character, gives the code point.
- One byte-order mark at the very start of the notes is ignored.
- Labels and values are compared exactly as they're typed, and only a cell's name ignores case. They can't contain spaces, `:`, `,`, `=`, `!`, `"` or `//`, and a label can't be `.`.
- A keyword in lower case can't be a value or a given, so an indented first step can't pass for a row of the grid. `to` isn't a keyword, and makes a range only when it follows a cited label.
- A given may have a `/` in it, as `12/7` does, although no mark can name it.

### Steps and blocks
- The lines of a block have the same indentation, which is their guess's followed by more spaces or tabs. Other steps have none. Leaving a block without `contradiction` or `abandon` is a mistake, since a slip of indentation would otherwise turn a hypothesis into a fact.
- A contradiction needs `from`, and so does an answer with marks or words. `guess` and `abandon` take none, and neither ending takes marks.
- A contradiction needn't cite its own guess.
- A contradiction writes the opposite of its guess on the grid, if that guess had exactly one mark. A mark that's typed twice counts as two.
- A label on `contradiction` or `abandon` is only for `--at`, and can't be cited.
- A range may run into guesses that are still open, and cites them too.

### Which mistakes are reported
- A mistake counts even if it's after the step that was asked for. Mistakes are reported before a label or a cell's name is looked up, so they exit with 1 even if that's wrong too.
- Every bad citation is reported, and so is one clash: the first outside every guess, or else the first in reading order on the grid at the answer.
- Any mistake but a bad citation, a clash or an answer that was ruled out stops the reading at its line, and the last two aren't looked for then. A keyword as a label, in any mix of ASCII capitals, stops it even in a citation, as in `from Guess`. So does `not` on an end of a range.
- Each bad end of a range is reported as a single citation would be. A backwards range is reported too, if both its labels are on earlier steps. If its ends are fine but it crosses closed guesses, it's one bad citation, which names the last of them to close.
- If an answer is indented less than the lines of the innermost open block, the message adds that it can be indented to finish there, though that isn't promised where their tabs and spaces differ.

### What's printed
- `--line N` chooses the last step at or above line N. If there's none, `grid` shows just the givens, and a recap of that step exits with 2.
- Crossed-out values are listed only for cells that are empty or that clash. In such a list each tentative value has its own brackets, so `[1, 3]` is the two settled values `[1` and `3]`.
- A recap keeps labels, ranges and quoted words, drops comments, and tidies the spacing.
- A recap of the answer that's asked for by `--at` or `--line` is headed as a step's is.
- The recap of a bare `answer` keeps the first step that filled a cell even if it also keeps a later one that fills the same cell.
- A recap of a cell has no step for its given even if a step repeats it or clashes with it. It assumes just the guesses that are open after its last step, which may be fewer than `grid` lists.
