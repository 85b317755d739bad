# Notes

## Open questions
SPEC.md gives no notation, so README.md defines one. These choices could fairly go another way.

- Should a deduction have to cite something? Today one with no `from` is trusted to follow from the puzzle and the guesses that are open. So a citation that the host forgets is neither checked nor kept in the recap.
- Does a guess that fills the whole grid count as a solution? Today it doesn't: an answer inside a guess is refused.
- Is leaving a block without a word the same as abandoning it? Today it's a mistake, since a slip of indentation would otherwise turn a hypothesis into a fact.
- Is "a cell holds one value" one of the puzzle's own rules? Today it belongs to the notation: marks that clash outside every guess are a mistake. Inside a guess they're allowed.

## Rules that must always hold
1. I can't cite a fact from inside a guess that's closed, or a step that I haven't written yet.
2. A contradiction rules out my innermost guess, and no other.
3. A guess that I abandon proves nothing.
4. If each of my steps is right by itself, my answer is right, however wrong my guesses were.
5. The recap has every step that my answer depends on, in the order I wrote them, and no others.
6. The grid at a step shows what I knew then: nothing from later, and nothing from inside a closed guess.
