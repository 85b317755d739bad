# whatif: a puzzle hypothesis notebook

`whatif` reads a solver's nested what-if notes, checks that no deduction escapes its guess, shows the grid at any step, and prints a recap without the detours. It checks the structure of the reasoning, and trusts you on the puzzle's own rules.

Build it with `stet build`, which writes tmp/main, and put that on your PATH as `whatif`.

    whatif check FILE                           list the mistakes, or sum up the notes
    whatif grid FILE [--at LABEL | --line N]    show the grid after a step, by default the last
    whatif recap FILE                           print only the steps that the answer needed
    whatif recap FILE --at LABEL | --line N     print one step, and all that it depends on
    whatif recap FILE --cell CELL               explain a cell, at the end or at --at or --line

FILE may be `-` for standard input. The exit code is 1 if the notes have mistakes, 2 if the file, step, cell or answer that you asked for isn't there, if the step to recap is an `abandon` or if the command line is wrong, and 3 if output was lost. A closed pipe, as with `| head`, ends it quietly with 141.

Notes have to be UTF-8. If they aren't, the first line that isn't is reported as their only mistake.

## Writing notes
This is examples/sudoku.txt:

    // A 4x4 sudoku. What goes in the top right corner?
    grid
      1 . . .
      . . . 2
      . . 4 .
      . 3 . .

    a: r1c2 != 1, r1c2 != 3
    b: r4c4 = 1 "it sees 2, 3 and 4"
    t: guess r3c1 = 2
      c: r4c1 = 4 from t
      abandon "going nowhere"
    g: guess r1c2 = 4
      d: r1c4 = 3 from g
      e: r2c1 = 3 from g
      h: guess r1c3 = 3
        contradiction "two 3s in row 1" from d, h
      contradiction "nothing fits r1c3" from not h
    f: r1c2 = 2 from a, not g
    answer r1c4 = 4 "the last place for a 4 in row 1" from f

The notes begin with `grid` and its indented rows, with spaces between the cells and `.` for an empty one. A value is a word, such as `7`, `B` or `★`. It can't both begin with `[` and end with `]`, so leave out the brackets when you copy one from the grid. Then each line is a step, and `//` begins a comment.

| Step | Meaning |
|-|-|
| `a: r1c2 = 3, r1c3 != 5 from b, c` | A deduction, which fills cells or crosses values out. With no `from`, it follows from the puzzle and the open guesses alone. |
| `a: "row 1 has a 2/4 pair" from b` | A deduction in words. Any step can have words in quotes, and after marks they're just a remark. |
| `h: r1c2 = 3 from not g, b to f` | Any `from` can have ranges. `b to f` cites the steps from b through f. |
| `g: guess r1c2 = 4` | Opens an indented block. A guess can be in words too. |
| `contradiction from a, b` | Ends the block, and rules out its guess and no other. Later steps cite that as `not g`. |
| `abandon` | Ends the block, and proves nothing. |
| `answer r1c4 = 4 from f` | The conclusion, which comes last. Inside guesses, it's a line of the innermost block, and assumes them all. |
| `answer` | The conclusion is the grid as it's filled in, so it needs the first step that filled each cell, among those that are still known. |

A label is any word or number, and is used once. It can't be one of the keywords `guess`, `contradiction`, `abandon`, `answer`, `from` and `not`, in any mix of capitals, so `Guess: r1c1 = 1` is refused. It's optional on `contradiction`, `abandon` and `answer`. Notes may stop partway, even inside a guess, so you can check them as you solve.

Take care with these:
- A deduction with no `from` is trusted, so a citation that you forget is neither checked nor kept in the recap. Even a fact from a closed guess passes if you type it again with no `from`.
- If you forget an inner `guess` line, its contradiction can rule out the outer guess. That passes when the forgotten line was the first of its block and nothing cites it, since the deeper lines then look like the outer guess's own.
- Words after a guess's mark are a remark, so ruling out `guess r1c1 = 1 "and r1c2 is odd"` crosses the 1 out. To guess both a mark and words, write two nested guesses.
- A bare `answer` needs no step that only crosses out, unless a step that it needs cites that one. For a puzzle that's solved by crossing out, write `answer from` and the steps that did it.
- A given can't contain `|`, `_` or `.`, so the pasted rows `1 . | . 4`, `1 _ _ 4` and `1..4` are refused. Any other value is a given, even `0`, which some puzzles need. If your grid has `0` for an empty cell, change it to `.`.
- A mark has one value, so write `r1c1 != 1, r1c1 != 2`. A value such as `1/2` or `1.` is refused there, as is any with `.` or `/` in it, apart from a lone `/`. Other shorthand, such as `12` or `1-3`, is one value, and doesn't cross out the 1.
- Values that only look alike are different, so `r1c1 = é` doesn't clash with `r1c1 != é` if the accent is encoded in two ways. Four invisible characters are refused outside quotes and comments: U+00AD, U+200B, U+2060 and U+FEFF. Joiners and variation selectors are part of a value, since emoji and some scripts need them.

## Using it
Values in brackets were written inside an open guess, and `!` is a cell whose marks clash.

    $ whatif grid examples/sudoku.txt --line 17
    After line 17: contradiction "two 3s in row 1" from d, h
    Assuming g: r1c2 = 4

        c1  c2  c3  c4
    r1   1  [4]  .  [3]
    r2  [3]  .   .   2
    r3   .   .   4   .
    r4   .   3   .   1

    Crossed out:
      r1c3 != [3]

A bare `answer` may leave cells empty, since some puzzles end that way. `check` counts those that the grid shows as `.`, in case you missed one.

    $ sed 's/^answer.*/answer/' examples/sudoku.txt | whatif check -
    OK: 13 steps, 2 guesses ruled out, 1 abandoned.
    The answer is on line 20. It leaves 10 cells empty.

Each bad citation is explained.

    $ sed 's/from a, not g/from d, not t, not h/' examples/sudoku.txt | whatif check -
    standard input:19: can't cite `d`: it holds only inside guess g, which closed on line 18
    standard input:19: can't cite `not t`: that guess was abandoned on line 12, which proves nothing
    standard input:19: can't cite `not h`: it holds only inside guess g, which closed on line 18

A recap is itself valid notes, so you can step through it with `grid`.

    $ whatif recap examples/sudoku.txt
    // Recap: 8 of 13 steps
    grid
      1 . . .
      . . . 2
      . . 4 .
      . 3 . .

    a: r1c2 != 1, r1c2 != 3
    g: guess r1c2 = 4
      d: r1c4 = 3 from g
      h: guess r1c3 = 3
        contradiction "two 3s in row 1" from d, h
      contradiction "nothing fits r1c3" from not h
    f: r1c2 = 2 from a, not g
    answer r1c4 = 4 "the last place for a 4 in row 1" from f

## Citing a range
`d to h` cites the steps from d through h, both included. It goes by the order of the lines, whatever the labels spell, so this recap keeps e as well.

    $ sed 's/from d, h/from d to h/' examples/sudoku.txt | whatif recap - --line 17
    // Recap of line 17: 5 of 13 steps, assuming g
    grid
      1 . . .
      . . . 2
      . . 4 .
      . 3 . .

    g: guess r1c2 = 4
      d: r1c4 = 3 from g
      e: r2c1 = 3 from g
      h: guess r1c3 = 3
        contradiction "two 3s in row 1" from d to h

Ranges may overlap, and may be mixed with single citations. Each end is a label with no `not`. A range can't run backwards, or across a guess that's closed, so cite each side of such a guess separately, as in `from a to b, not g, f`.

    $ sed 's/from f$/from a to f, f to b/' examples/sudoku.txt | whatif check -
    standard input:20: can't cite `a to f`: it includes guess g, which closed on line 18
    standard input:20: can't cite `f to b`: it runs backwards, since b was written above f

## A lucky finish
If the grid fills up inside a guess, write the answer there. This is examples/lucky.txt:

    // The end of a 4x4 sudoku. Either a 1 or a 2 fits the top left corner.
    grid
      . . 3 4
      3 4 1 2
      . . 4 3
      4 3 2 1

    a: r1c1 != 3, r1c1 != 4
    g: guess r1c1 = 1
      b: r1c2 = 2 from g
      c: r3c1 = 2 from g
      d: r3c2 = 1 from c
      answer

The answer assumes every open guess, cited or not, and `grid` keeps its brackets. A clash anywhere on the grid at that answer is a mistake.

    $ whatif check examples/lucky.txt
    OK: 6 steps, 0 guesses ruled out, 0 abandoned.
    The answer is on line 13, assuming g.

A lucky finish finds a solution without showing that it's the only one. This puzzle has another, with r1c1 = 2.

## An answer that you've ruled out
Ruling out a guess of several marks writes nothing on the grid, since any one of them may be the wrong one. But an answer, inside guesses or outside, is refused if `not g` could be cited there and all of g's marks hold. Givens and the answer's own marks count, and `r1c1 != 1` also holds if the cell is filled with another value. Only the first such guess is reported, and only if there's no clash.

    $ printf 'grid\n 1 .\ng: guess r1c1 != 2, r1c2 = 2\n contradiction from g\na: r1c2 = 2\nanswer\n' | whatif check -
    standard input:6: guess g was ruled out, but all its marks hold on the grid at this answer

## A recap of a step or a cell
Neither needs an answer, so you can use them as you solve. `--at` and `--line` choose a step as they do for `grid`. If each step is right by itself, the conclusion is true whenever the guesses after "assuming" are.

    $ whatif recap examples/lucky.txt --at b
    // Recap of line 10: 2 of 6 steps, assuming g
    grid
      . . 3 4
      3 4 1 2
      . . 4 3
      4 3 2 1

    g: guess r1c1 = 1
      b: r1c2 = 2 from g

`--cell` explains a cell as `grid` shows it after the last step, or with the same `--at` or `--line`. A filled cell needs the first step that filled it, among those that are known there. An empty or clashing cell needs the first that made each mark that `grid` lists for it. A given needs no step.

    $ whatif recap examples/lucky.txt --cell r3c2
    // Recap of r3c2: 3 of 6 steps, assuming g
    grid
      . . 3 4
      3 4 1 2
      . . 4 3
      4 3 2 1

    g: guess r1c1 = 1
      c: r3c1 = 2 from g
      d: r3c2 = 1 from c

## What's proved, and what's tested
The rules below are proved of the steps, once each line has been parsed. A step is *known* from when it's written until a guess around it closes. A guess is known until it closes, and its contradiction is then known in the block outside it. An `abandon` is never known.

Citations:
- A label finds just the step that it was typed on, spelled exactly that way.
- A citation is allowed just if its step is known, though a contradiction has to be cited as `not g`. So no step cites a later step, a closed guess, a fact from inside one, or an `abandon`.
- A range stands for the steps from its first end through its second. It's allowed just if its ends could be cited alone, they're in order, and every step between them is known.
- A contradiction closes only the innermost guess, and no guess is ended twice. `not g` is allowed just if a contradiction closed g itself, and the guesses around g are still open.

Notes that are accepted:
- A step rests on just the citations that it lists. A bare `answer` rests on just the first known step to fill each cell that has no given.
- No mark that's established outside every guess clashes with another such mark, or with a given. The grid at an answer inside guesses has no clash either.
- No guess that's still ruled out at the answer has all its marks hold there, whether it has one or several. A guess that's only in words isn't checked.
- If there's an answer, it's found, and no step follows it.
- Suppose that each step is right, given what it cites and the guesses around it. Then the answer is true whenever the guesses that are open at it are, however wrong the others were. So is a recap's conclusion, whenever the guesses that are open after its last step are.

Recaps:
- A recap keeps just its conclusions and all that they depend on, in order. A step depends on the guesses around it and on what it rests on, including every step of a range.
- Each label that a recap cites is on an earlier step of that recap, and leaving steps out never opens or closes a guess.
- The recap of a bare `answer` fills every cell that the notes end up filling.
- A cell's recap concludes with the first known step to make each of its marks. A given needs no step, and crossed-out values count only if the cell is empty or has a clash.

The grid:
- The grid at a step has just the givens and the marks of the steps known then: nothing from later, and nothing from inside a closed guess.
- A mark that isn't a given is *settled* just if it was established outside every guess. A value's text has brackets just if the value isn't settled.
- The count of empty cells at a bare `answer` is of those that have no given, and that no known step filled. So an open guess can fill a cell, but what was written inside a closed one can't.

The proofs start after the parser and stop before the printing. They don't rule out a crash, since indexes and sizes are checked at run time. These are only tested:
- finding the first line that isn't UTF-8
- turning text into settled givens and steps, with no line skipped, and checking that the indentation matches the guesses
- refusing `not` on an end of a range, a cell that's off the grid, a value in brackets, a given with `|`, `_` or `.` in it, a mark's value with `.` or `/` in it, an invisible character, or a keyword as a label or a given
- accepting a whole file that has no mistakes, and which mistakes are reported for one that has
- handing the right step or cell to the proved code, whether that's the answer or what `--at`, `--line` or `--cell` asks for
- the exit codes, and all that's printed: that `grid` draws each mark in its place, that a recap prints just the kept steps and reads back as valid notes, the guesses named after "assuming", and when `check` mentions empty cells

The checker, its count of empty cells, the printed grid and the three kinds of recap are compared with a plain model, src/host.tests, on generated notes. Those have up to six citations or ranges and four marks in a step, labels and values that differ only by case, clashes, answers that repeat old guesses, and both kinds of answer, inside guesses and outside them. Each command is also run on notes of 300,000 steps, with and without a long range in each, on 150,000 ruled-out guesses, and on guesses nested 2,000 deep, and `grid` on 100,000 citations inside 4,000 open guesses, each within a time limit.

To read the code, start with the rules in src/reasoning.stet, and then src/reader.stet, which applies them to the text.
