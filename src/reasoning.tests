fn reasoning_of(kinds: [Kind]) -> Reasoning {
  var reasoning = Reasoning()
  for kind in kinds { reasoning.add(kind, []) }
  reasoning
}

fn known_after(kinds: [Kind]) -> List<Size> { reasoning_of(kinds).known_facts(kinds.size) }

test "a guess can use the facts of the guesses around it" {
  expect known_after([:deduction, :guess, :deduction, :guess]) == [0, 1, 2, 3]
}

test "only its contradiction is left of a guess that was ruled out" {
  expect known_after([:deduction, :guess, :deduction, :contradiction]) == [0, 3]
}

test "nothing is left of an abandoned guess, even in the next guess" {
  expect known_after([:guess, :deduction, :abandon, :guess]) == [3]
}

test "an inner contradiction holds only while the outer guess is open" {
  expect known_after([:guess, :guess, :contradiction]) == [0, 2]
  expect known_after([:guess, :guess, :contradiction, :abandon]) == []
  expect known_after([:guess, :guess, :contradiction, :contradiction]) == [3]
}

test "an ending needs a guess" {
  expect reasoning_of([each(Kind.contradiction, Kind.abandon)]) fails NoGuessToEnd {}
}

test "an answer closes no guess, and needs each open one without citing it" {
  expect known_after([:guess, :guess, :answer]) == [0, 1, 2]
  expect reasoning_of([:guess, :deduction, :guess, :answer]).needed_for([3]) == [0, 2, 3]
}

test "a conclusion needs its citations and their guesses, and not the detours" {
  var reasoning = reasoning_of([:deduction, :deduction, :guess, :abandon, :guess, :deduction])
  reasoning.add(:deduction, [Run.only(1), Run.only(1)])
  reasoning.add(:contradiction, [Run.only(6)])
  reasoning.add(:answer, [Run.only(7)])
  expect reasoning.needed_for([8]) == [1, 4, 6, 7, 8]
  expect reasoning.needed_for([5, 0, 5]) == [0, 4, 5]
  expect reasoning.needed_for([]) == []
}

test "a conclusion needs each step of a run that it cites, and what those cite" {
  var reasoning = reasoning_of([:deduction, :deduction, :deduction])
  reasoning.add(:deduction, [Run.only(0)])
  reasoning.add(:deduction, [Run { first: 1, last: 3 }])
  reasoning.add(:answer, [Run { first: 2, last: 3 }, Run.only(3)])
  expect reasoning.needed_for([4]) == [0, 1, 2, 3, 4]
  expect reasoning.needed_for([5]) == [0, 2, 3, 5]
}
