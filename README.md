# whatif: a puzzle hypothesis notebook

`whatif` is for a host who solves grid puzzles on a livestream. As you solve, you type labeled deductions, and open an indented block for each guess. `whatif` checks that no deduction escapes its guess, shows the grid at any step, and prints a recap without the detours. It checks the structure of your reasoning, and trusts you on the puzzle's own rules.

## Checking notes and printing their recap
Build the program and put it on your PATH. Run these commands, and all the examples below, in the project's top folder.

    stet build -o tmp/whatif
    export PATH="$PWD/tmp:$PATH"

The notes in examples/sudoku.txt give the grid, and then one step on each line. `r1c2` is the cell in row 1 and column 2. A *mark* fills a cell with `=`, or crosses a value out with `!=`. After `from`, a step cites the earlier steps that it follows from, and `not g` cites the fact that the guess g was ruled out.

    // A 4x4 sudoku. What goes in the top right corner?
    grid
      1 . . .
      . . . 2
      . . 4 .
      . 3 . .

    a: r1c2 != 1, r1c2 != 3
    b: r4c4 = 1 "it sees 2, 3 and 4"
    t: guess r3c1 = 2
      c: r4c1 = 4 from t
      abandon "going nowhere"
    g: guess r1c2 = 4
      d: r1c4 = 3 from g
      e: r2c1 = 3 from g
      h: guess r1c3 = 3
        contradiction "two 3s in row 1" from d, h
      contradiction "nothing fits r1c3" from not h
    f: r1c2 = 2 from a, not g
    answer r1c4 = 4 "the last place for a 4 in row 1" from f

`check` sums up notes that have no mistakes. Notes may stop partway, even inside a guess, so you can check them as you solve.

    $ whatif check examples/sudoku.txt
    OK: 13 steps, 2 guesses ruled out, 1 abandoned.
    The answer is on line 20.

`recap` prints only the steps that the answer needed. A recap is itself valid notes, so you can check it, or step through it with `grid`.

    $ whatif recap examples/sudoku.txt
    // Recap: 8 of 13 steps
    grid
      1 . . .
      . . . 2
      . . 4 .
      . 3 . .

    a: r1c2 != 1, r1c2 != 3
    g: guess r1c2 = 4
      d: r1c4 = 3 from g
      h: guess r1c3 = 3
        contradiction "two 3s in row 1" from d, h
      contradiction "nothing fits r1c3" from not h
    f: r1c2 = 2 from a, not g
    answer r1c4 = 4 "the last place for a 4 in row 1" from f

If the notes have mistakes, each command prints only those. Here step f is changed to cite three things that it can't.

    $ sed 's/from a, not g/from d, not t, not h/' examples/sudoku.txt | whatif check -
    standard input:19: can't cite `d`: it holds only inside guess g, which closed on line 18
    standard input:19: can't cite `not t`: that guess was abandoned on line 12, which proves nothing
    standard input:19: can't cite `not h`: it holds only inside guess g, which closed on line 18

## All the commands

    whatif check FILE                           list the mistakes, or sum up the notes
    whatif grid FILE [--at LABEL | --line N]    show the grid after a step, by default the last
    whatif recap FILE                           print only the steps that the answer needed
    whatif recap FILE --at LABEL | --line N     print one step, and all that it depends on
    whatif recap FILE --cell CELL               explain a cell, at the end or at --at or --line

FILE may be `-` for standard input. The exit code says what went wrong, if anything did.

| Code | Meaning |
|-|-|
| 1 | The notes have mistakes. |
| 2 | The command line is wrong, the step to recap is an `abandon`, or the file, step, cell or answer that you asked for isn't there. |
| 3 | Some of the output was lost. |
| 141 | The pipe was closed, as it is by `| head`. There's no message. |

## Writing notes
The notes begin with `grid` and its indented rows. Put spaces between the cells, and write `.` for an empty one. The values in those rows are the *givens*. Each line after the grid is a step, and `//` begins a comment.

| Step | Meaning |
|-|-|
| `a: r1c2 = 3, r1c3 != 5 from b, c` | A deduction fills cells or crosses values out. With no `from`, it follows from the puzzle and the open guesses alone. |
| `a: "row 1 has a 2/4 pair" from b` | A deduction can be in words. Any step can have words in quotes, and after marks they're just a remark. |
| `h: r1c2 = 3 from not g, b to f` | Any `from` can have ranges. `b to f` cites the steps from b through f. |
| `g: guess r1c2 = 4` | A guess opens an indented block. It can be in words too. |
| `contradiction from a, b` | This ends the block, and rules out its guess and no other. Later steps cite that as `not g`. |
| `abandon` | This ends the block, and proves nothing. |
| `answer r1c4 = 4 from f` | The answer comes last. Inside guesses, it's a line of the innermost block, and assumes them all. |
| `answer` | A *bare* answer is the grid as it's filled in. It needs the first step that filled each cell, among those that are still known. |

A step is *known* from when it's written until a guess around it closes. A guess is known until it closes, and its contradiction is then known in the block outside it. An `abandon` is never known.

A label is any word or number, and is used once. It's optional on `contradiction`, `abandon` and `answer`. It can't be one of the keywords `guess`, `contradiction`, `abandon`, `answer`, `from` and `not`, in any mix of capitals, so `Guess: r1c1 = 1` is refused.

A value is a word, such as `7`, `B` or `★`. It can't both begin with `[` and end with `]`, so leave out the brackets when you copy one from the grid.

Two marks *clash* if they fill a cell with different values, or if one crosses out the value that the other fills in. A mark can clash with a given too. A clash outside every guess is a mistake.

Notes have to be UTF-8. If they aren't, the first line that isn't is reported as their only mistake.

### Citing a range
`d to h` cites the steps from d through h, both included. It goes by the order of the lines, whatever the labels spell, so this recap keeps e as well.

    $ sed 's/from d, h/from d to h/' examples/sudoku.txt | whatif recap - --line 17
    // Recap of line 17: 5 of 13 steps, assuming g
    grid
      1 . . .
      . . . 2
      . . 4 .
      . 3 . .

    g: guess r1c2 = 4
      d: r1c4 = 3 from g
      e: r2c1 = 3 from g
      h: guess r1c3 = 3
        contradiction "two 3s in row 1" from d to h

Ranges may overlap, and may be mixed with single citations. Each end is a label with no `not`. A range can't run backwards, or across a guess that's closed, so cite each side of such a guess separately, as in `from a to b, not g, f`.

    $ sed 's/from f$/from a to f, f to b/' examples/sudoku.txt | whatif check -
    standard input:20: can't cite `a to f`: it includes guess g, which closed on line 18
    standard input:20: can't cite `f to b`: it runs backwards, since b was written above f

### An answer that leaves cells empty
A bare `answer` may leave cells empty, since some puzzles end that way. `check` counts those that the grid shows as `.`, in case you missed one.

    $ sed 's/^answer.*/answer/' examples/sudoku.txt | whatif check -
    OK: 13 steps, 2 guesses ruled out, 1 abandoned.
    The answer is on line 20. It leaves 10 cells empty.

### A lucky finish
If the grid fills up inside a guess, write the answer there, as examples/lucky.txt does.

    // The end of a 4x4 sudoku. Either a 1 or a 2 fits the top left corner.
    grid
      . . 3 4
      3 4 1 2
      . . 4 3
      4 3 2 1

    a: r1c1 != 3, r1c1 != 4
    g: guess r1c1 = 1
      b: r1c2 = 2 from g
      c: r3c1 = 2 from g
      d: r3c2 = 1 from c
      answer

The answer assumes every open guess, cited or not, and `grid` still shows what was written inside them in brackets. A clash anywhere on the grid at that answer is a mistake.

    $ whatif check examples/lucky.txt
    OK: 6 steps, 0 guesses ruled out, 0 abandoned.
    The answer is on line 13, assuming g.

A lucky finish finds a solution without showing that it's the only one. This puzzle has another, with r1c1 = 2.

### An answer that you've ruled out
Ruling out a guess of several marks writes nothing on the grid, since any one of them may be the wrong one. But an answer, inside guesses or outside, is refused if `not g` could be cited there and all of g's marks hold. Givens and the answer's own marks count, and `r1c1 != 1` also holds if the cell is filled with another value. Only the first such guess is reported, and only if there's no clash.

    $ printf 'grid\n 1 .\ng: guess r1c1 != 2, r1c2 = 2\n contradiction from g\na: r1c2 = 2\nanswer\n' | whatif check -
    standard input:6: guess g was ruled out, but all its marks hold on the grid at this answer

## Looking back at a step or a cell
`grid` shows the grid after a step. Values in brackets were written inside an open guess, and `!` is a cell whose marks clash.

    $ whatif grid examples/sudoku.txt --line 17
    After line 17: contradiction "two 3s in row 1" from d, h
    Assuming g: r1c2 = 4

        c1  c2  c3  c4
    r1   1  [4]  .  [3]
    r2  [3]  .   .   2
    r3   .   .   4   .
    r4   .   3   .   1

    Crossed out:
      r1c3 != [3]

`recap` can explain one step or one cell. Neither needs an answer, so you can ask for them as you solve. `--at` and `--line` choose a step as they do for `grid`. If each step is right by itself, the conclusion is true whenever the guesses after "assuming" are.

    $ whatif recap examples/lucky.txt --at b
    // Recap of line 10: 2 of 6 steps, assuming g
    grid
      . . 3 4
      3 4 1 2
      . . 4 3
      4 3 2 1

    g: guess r1c1 = 1
      b: r1c2 = 2 from g

`--cell` explains a cell as `grid` shows it after the last step, or with the same `--at` or `--line`. A filled cell needs the first step that filled it, among those that are known there. An empty or clashing cell needs the first that made each mark that `grid` lists for it. A given needs no step.

    $ whatif recap examples/lucky.txt --cell r3c2
    // Recap of r3c2: 3 of 6 steps, assuming g
    grid
      . . 3 4
      3 4 1 2
      . . 4 3
      4 3 2 1

    g: guess r1c1 = 1
      c: r3c1 = 2 from g
      d: r3c2 = 1 from c

## What to take care with
- A deduction with no `from` is trusted, so a citation that you forget is neither checked nor kept in the recap. Even a fact from a closed guess passes if you type it again with no `from`.
- If you forget an inner `guess` line, its contradiction can rule out the outer guess. That passes when the forgotten line was the first of its block and nothing cites it, since the deeper lines then look like the outer guess's own.
- Words after a guess's mark are a remark, so ruling out `guess r1c1 = 1 "and r1c2 is odd"` crosses the 1 out. To guess both a mark and words, write two nested guesses.
- A bare `answer` needs no step that only crosses out, unless a step that it needs cites that one. For a puzzle that's solved by crossing out, write `answer from` and the steps that did it.
- A given can't contain `|`, `_` or `.`, so the pasted rows `1 . | . 4`, `1 _ _ 4` and `1..4` are refused. Any other value is a given, even `0`, which some puzzles need. If your grid has `0` for an empty cell, change it to `.`.
- A mark has one value, so write `r1c1 != 1, r1c1 != 2`. A value such as `1/2` or `1.` is refused there, as is any with `.` or `/` in it, apart from a lone `/`. Other shorthand, such as `12` or `1-3`, is one value, and doesn't cross out the 1.
- Values that only look alike are different, so `r1c1 = é` doesn't clash with `r1c1 != é` if the accent is encoded in two ways. Four invisible characters are refused outside quotes and comments: U+00AD, U+200B, U+2060 and U+FEFF. Joiners and variation selectors are part of a value, since emoji and some scripts need them.

## What's proved, and what's only tested
A rule that's proved holds for any notes that you could write. One that's only tested has held on the notes that were tried. The proofs begin once your lines have been read as steps, and stop before the result is printed. They don't rule out a crash.

These rules are proved of citations:
- A label finds the step that you typed it on, and only when it's spelled exactly that way.
- You can cite any step that's known, and no other, though a contradiction has to be cited as `not g`. So you can't cite a later step, a closed guess, a fact from inside one, or an `abandon`.
- A range stands for the steps from its first end through its second. It's allowed if its ends could be cited alone, they're in order, and every step between them is known. Otherwise it's refused.
- A contradiction closes only the innermost guess, and no guess is ended twice. You can cite `not g` when a contradiction closed g itself and the guesses around g are still open, and at no other time.

These are proved of notes that are accepted:
- A step rests on the citations that it lists, and on no others. A bare `answer` rests on the first known step to fill each cell that has no given, and on no others.
- No mark that's established outside every guess clashes with another such mark, or with a given. The grid at a lucky finish has no clash either.
- No guess that's still ruled out at the answer has all its marks hold there, whether it has one or several. A guess that's only in words isn't checked.
- If there's an answer, it's found, and no step follows it.
- Suppose that each step is right, given what it cites and the guesses around it. Then the answer is true whenever the guesses that are open at it are, however wrong the others were. So is a recap's conclusion, whenever the guesses that are open after its last step are.

These are proved of recaps:
- A recap keeps its conclusions and all that they depend on, in order, and nothing else. A step depends on the guesses around it and on what it rests on, including every step of a range.
- Each label that a recap cites is on an earlier step of that recap, and leaving steps out never opens or closes a guess.
- The recap of a bare `answer` fills every cell that the notes end up filling.
- A cell's recap concludes with the first known step to make each of its marks. A given needs no step, and crossed-out values count only if the cell is empty or has a clash.

These are proved of the grid:
- The grid at a step has the givens and the marks of the steps that are known then. It has nothing from later, and nothing from inside a closed guess.
- A value that isn't a given has no brackets if it was established outside every guess, and has them otherwise.
- The cells that are counted as empty at a bare `answer` are those that have no given, and that no known step filled. So an open guess can fill a cell, but what was written inside a closed one can't.

These jobs are only tested:
- The first line that isn't UTF-8 is found.
- Your text is read as the givens and the steps that you typed, with no line skipped, and no given is taken for part of a guess. Indentation that doesn't match the guesses is refused.
- These slips are refused: `not` on an end of a range, a cell that's off the grid, a value in brackets, a given with `|`, `_` or `.` in it, a mark's value with `.` or `/` in it, an invisible character, and a keyword as a label or a given.
- A whole file with no mistakes is accepted, and the right mistakes are reported for one that has some.
- The step or cell that's shown or explained is the one that you asked for, whether that's the answer or what `--at`, `--line` or `--cell` names.
- The exit codes are right, and so is all that's printed. That is, `grid` draws each mark in its place, a recap prints just the kept steps and reads back as valid notes, the right guesses are named after "assuming", and `check` mentions empty cells when it should.

The tests make up notes, and compare the results with those of a second, much simpler program. They compare what's accepted, the count of empty cells, the printed grid and the three kinds of recap. Those notes have up to six citations or ranges and four marks in a step, labels and values that differ only by case, clashes, answers that repeat old guesses, and both kinds of answer, inside guesses and outside them.

Each command is also run, within a time limit, on notes of 300,000 steps, with and without a long range in each, on 150,000 ruled-out guesses, and on guesses nested 2,000 deep. So is `grid`, on 100,000 citations inside 4,000 open guesses.
