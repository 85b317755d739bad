# Reviews

## 2027-01-08, at 3cc8531
No bug found.

### What I tried
- 10,000 generated notes, against a separate model of README.md and NOTES.md. They had nested guesses, good and bad ranges, clashes, both kinds of answer, tabs, CR LF, and labels such as `to`, `grid` and `-1`. About half were refused, each on the expected lines. For the rest, 13,000 grids and 29,000 recaps matched, and each recap kept the same steps when piped back in.
- 20,000 copies of those notes, cut short or damaged. None caused a panic.
- 2,000 notes without ranges, against the program from before ranges. Standard output and exit codes were the same.
- By hand: each kind of bad range end, an under-indented answer, control and invisible characters, emoji, the same notes twice in one file, links, pipes, and output to a full disk.
- 300,000 overlapping ranges, 300,000 backwards ones, 300,000 marks on one line, 5,000 nested guesses and a 1,000 by 1,000 grid. Each command took under a second, and under 400 MB.

### For the owner to decide
1. **Should more invisible characters be refused?** Beyond the four that you chose, some pass that aren't joiners or variation selectors. With U+2063 after its 1, `a: r1c1 = 1` doesn't clash with `b: r1c1 != 1`. U+2800 and U+3164 look like spaces, so with one on each side of `from`, `h: r1c3 = 3 from b` has one long value and no citation. It passes even if b is inside a closed guess.
2. **Should shorthand or punctuation in a value get a warning?** A value is any word, so `a: r1c1 != 1/2` crosses out neither 1 nor 2, and a later `b: r1c1 = 1` passes as OK. The same goes for `a: r1c1 != 1.` with a full stop.
3. **Should a lone CR in a comment be a mistake?** As NOTES.md says, the comment runs on. So `a: r1c1 = 1 // x`, a CR, and `b: r1c1 = 2 from zz` give "OK: 1 step", though an editor may show two lines.
4. **Should a range reach across a closed guess?** This is the open question in NOTES.md. In examples/sudoku.txt, `answer … from a to f` is refused with a clear message, so nothing is lost, but the host has to split a range at every detour.
5. **Should the hint to indent an answer be given when tabs and spaces are mixed?** If the block has two tabs and `answer` has one space, the message is only "this line doesn't line up with the block of guess g". That's true, and more spaces wouldn't help, but NOTES.md promises the hint whenever the answer is indented less.

These gaps can still mislead a host, but you've settled them, and they behave as README.md or NOTES.md says:
- A fact from a closed guess passes if it's typed again with no `from`.
- Ruling out `guess r1c1 = 1 "and r1c2 is odd"` crosses the 1 out.
- A contradiction that cites nothing from its own block still rules out that guess.
- The recap of a bare `answer` drops every uncited crossing-out.
- Values that only look alike don't clash, and the settled values `[1` and `3]` are listed as `[1, 3]`.

### What's called proved
README.md said that a bare `answer` counts as empty each cell that wasn't filled outside every guess. That's been wrong since the lucky finish: the claim and the program both count a cell that an open guess filled as filled. I corrected it. README.md now also says that handing the right step or cell to the proved code is only tested, and its list is in plainer words.

## 2027-01-08, at 0b7e7cd
No bug found. The code is the same as above, so I looked where that review didn't.

### What I tried
- 300 4x4 sudokus, with notes written by a backtracking solver, and judged against every solution of the puzzle instead of a model. Each mark on 17,000 grids was true under the guesses named, and each settled mark was true outright. 10,800 recaps read back, each with the same guesses as its step or the same marks in its cell. `grid --line N` always matched the notes cut off at line N.
- 28,000 copies of those notes with one line indented differently. Each was refused, or had the same recap. Of 4,400 with a guess or an ending left out or doubled, all were refused but 92, which are question 1 below.
- The command line: labels that look like options, odd line numbers and cell names, repeated options, and file names with control characters or bad UTF-8.
- Input that comes a byte at a time, non-blocking pipes, a terminal, closed streams, UTF-16, a file replaced while it's read, and a recap appended to its own notes.
- Grids pasted in other common formats, capitalized keywords, curly quotes, and wide characters.
- A 15 MB remark, a value with a million accents, grids of 300,000 by 1 and 1 by 300,000, 200,000 guesses ruled out and 200,000 values in one cell. Each command took under a second.
- The nine commands that README.md shows. Each prints what it says.

### For the owner to decide
None of these goes against README.md or NOTES.md, but each could mislead a host.

1. **Should a block that's indented twice as far as usual get a warning?** If I forget an inner `guess` line that would have been first in its block, and nothing cites it, its contradiction rules out the outer guess. So `g: guess r1c1 = 1`, followed by `a: r1c3 = 3` and `contradiction from a` at four spaces, settles `r1c1 != 1`.
2. **Should a keyword be refused as a label in any case?** Inside `g: guess r1c1 = 1`, the line `Contradiction: "two 1s" from g, a` is a deduction labeled Contradiction, so g stays open and an `answer` may finish inside it. `Guess: r1c1 = 1`, with nothing indented below it, is a settled fact.
3. **Should a grid that's pasted in another format get a warning?** With the rows `1 0 0 4` and `0 0 2 0`, or with `_` for an empty cell, every cell is a given, so a bare `answer` passes with no empty cells mentioned. The same goes for rows such as `1..4`, which make one column. In `1 . | . 4` the bar is a column, so `r1c4 = 3` fills the puzzle's third cell, and doesn't clash with the 4.
4. **Should a lucky finish be refused if it repeats a guess of several marks that was ruled out?** After `g: guess r1c1 = 1, r1c2 = 2` ends in a contradiction, the same guess under the label h, with `answer` inside it, passes as OK. Its recap drops the contradiction. With one mark, that's refused as a clash.
5. **Should notes that aren't UTF-8 be reported with a line number?** One Latin-1 `é`, even in a comment, gives only "it isn't UTF-8 text", so the host has to hunt for it. The exit code is 2, which README.md doesn't list for this.

The settled gap about words after a guess's mark can also fill a cell: ruling out `guess r1c1 != 1 "and r1c2 is odd"` settles `r1c1 = 1`. README.md shows only the crossing-out.
