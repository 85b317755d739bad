# Notes

## Rules that must always hold
1. I can't cite a fact from inside a guess that's closed, or a step that I haven't written yet, whether by its label or within a range.
2. A contradiction rules out my innermost guess, and no other.
3. A guess that I abandon proves nothing.
4. If each of my steps is right by itself, an answer or a recap's conclusion is true whenever the guesses named after "assuming" are, however wrong my other guesses were.
5. Every recap is valid notes, with every step that its conclusion depends on, in the order I wrote them, and no others.
6. The grid at a step shows what I knew then: nothing from later, and nothing from inside a closed guess.
7. A value that the grid draws in brackets was written inside an open guess, and is never a given or a settled value.
8. `check` counts as empty just the cells that the grid at a bare `answer` shows empty, whatever a closed guess wrote in them.
9. The grid at an answer has no clash, even inside a guess.
10. A recap keeps every step that a kept step's range cites.
11. An accepted answer never has every mark of a guess that's still known to be ruled out.

## Other rules that a user would notice
- `grid` and `recap` print nothing but the mistakes if the notes have any, even after the step that was asked for.
- Every bad citation is reported, and so is one clash: the first outside every guess, or else the first in reading order on the grid at the answer. If there's no clash, the first ruled-out guess whose marks all hold at the answer is reported in its place. Any other mistake stops the reading at its line, and neither of those is looked for then.
- A range's ends are checked as single citations are, and each bad one is reported. A backwards range is reported too, if both its labels are on earlier steps. `not` on an end stops the reading.
- A range may run into guesses that are still open, and cites them too. If its ends are fine but it crosses closed guesses, it's one bad citation, which names the last of them to close.
- Marks that clash outside every guess, with each other or with a given, are a mistake. Inside a guess they're allowed, unless they're still on the grid at the answer, whether or not it cites them.
- Leaving a block without `contradiction` or `abandon` is a mistake, since a slip of indentation would otherwise turn a hypothesis into a fact.
- An answer is a line of the innermost open block, if there is one. It closes nothing, and assumes every open guess, cited or not. If it's indented less than that block's lines, the message adds that it can be indented to finish there, though that isn't promised where their tabs and spaces differ.
- A bare `answer` needs the first step that filled a cell, with any guess behind it, even if the recap keeps a later step that fills the same cell.
- A contradiction needs `from`, and so does an answer with marks or words. `guess` and `abandon` take none, and neither ending takes marks.
- A contradiction needn't cite its own guess. It still rules out that one alone.
- A contradiction writes the opposite of its guess on the grid, if that guess had exactly one mark. A mark that's typed twice counts as two.
- A label on `contradiction` or `abandon` is only for `--at`, and can't be cited.
- The lines of a block have the same indentation, which is their guess's followed by more spaces or tabs. Other steps have none.
- Labels and values are compared exactly as they're typed, and only a cell's name ignores case. They can't contain spaces, `:`, `,`, `=`, `!`, `"` or `//`, and in a step they can't be `.`.
- The keywords `guess`, `contradiction`, `abandon`, `answer`, `from` and `not`, spelled exactly so, can't be values or givens. So an indented first step can't pass for a row of the grid. A keyword as a label, in any mix of ASCII capitals, stops the reading even in a citation. `to` isn't a keyword, and makes a range only when it follows a cited label.
- Notes are UTF-8, and have no control characters or text-direction marks outside comments, apart from tabs. A line ends only at LF or CR LF, so a comment runs on past a lone CR.
- Outside quotes and comments, any space but a plain one or a tab, such as a no-break or full-width space, is a mistake.
- Outside quotes and comments, U+00AD, U+200B, U+2060 and U+FEFF are mistakes, and the message gives the code point. One U+FEFF at the very start of the notes is ignored.
- `--line N` shows the grid after the last step at or above line N, or just the givens if there's none. `recap --line N` recaps that step, and exits with 2 if there's none or it's an `abandon`.
- A recap of the answer that's asked for by `--at` or `--line` is headed as a step's is.
- A recap of a cell has no step for a given, even if a step repeats it or clashes with it. It assumes just the guesses that are open after its last step, which may be fewer than `grid` lists.
- Mistakes in the notes are reported before a label or a cell's name is looked up, so they exit with 1 even if that's wrong too.
- Crossed-out values are listed only for cells that are empty or that clash. In such a list each tentative value has its own brackets, so `[1, 3]` is the two settled values `[1` and `3]`.
- A recap keeps labels, ranges and quoted words, drops comments, and tidies the spacing.
