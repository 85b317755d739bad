// The harms that the rules in reasoning.stet are there to prevent, and proofs that they do.
part of reasoning

// What we trust the host for: a step is right, given what it cites and the guesses around it.
// `truth` says of each step whether its fact holds in the puzzle's solution. Any guess may be
// false.
pub spec fn is_right_by_itself(steps: [Step], truth: [Bool], at: Int) -> Bool {
  step = steps.get(at) else return false
  open = open_before(steps, at)
  are_grounds_true = are_all_true(open, truth) and every cited: Size {
    if covers(step.cites, cited) { is_true(cited, truth) }
  }

  match step.kind {
    :guess | :abandon => true
    :deduction | :answer => if are_grounds_true { is_true(at, truth) }
    :contradiction => not are_grounds_true
      and open.last() is some(innermost)
      and is_true(at, truth) != is_true(innermost, truth)
  }
}

pub spec fn is_true(fact: Int, truth: [Bool]) -> Bool { truth.get(fact) == true }

pub spec fn are_all_true(facts: [Size], truth: [Bool]) -> Bool {
  every fact in facts { is_true(fact, truth) }
}

pub spec fn are_all_known(steps: [Step], facts: [Size], count: Int) -> Bool {
  every fact in facts { is_usable(steps, fact, count) }
}

// If each step is right by itself, then the answer is true whenever the guesses that are open at it
// are, however wrong the others were.
pub proof fn answer_is_true(reasoning: Reasoning, truth: [Bool], answer: Size) {
  require answer < reasoning.steps.size and reasoning.steps[answer].kind == :answer
  require every at in 0..reasoning.steps.size { is_right_by_itself(reasoning.steps, truth, at) }
  require are_all_true(reasoning.steps[answer].assumptions, truth)
  claim is_true(answer, truth)

  true_under_assumptions(reasoning, truth, answer)
}

pub proof fn true_under_assumptions(reasoning: Reasoning, truth: [Bool], fact: Size) {
  require fact < reasoning.steps.size and reasoning.steps[fact].kind != :abandon
  require every at in 0..reasoning.steps.size { is_right_by_itself(reasoning.steps, truth, at) }
  require are_all_true(reasoning.steps[fact].assumptions, truth)
  claim is_true(fact, truth)
  decreases fact

  steps = reasoning.steps
  if are_all_true(open_before(steps, fact), truth) {
    prove every cited in 0..fact {
      if covers(steps[fact].cites, cited) { is_true(cited, truth) }
    } by {
      if covers(steps[fact].cites, cited) { true_under_assumptions(reasoning, truth, cited) }
    }
  }
}

// Once a guess has ended, no later step cites it, or anything between it and its ending.
pub proof fn nothing_escapes(reasoning: Reasoning, guess: Size, ending: Size, later: Size) {
  require ending < later < reasoning.steps.size
  require reasoning.steps[ending].kind is :contradiction | :abandon
  require open_before(reasoning.steps, ending).last() == guess
  claim every cited in guess..ending { not covers(reasoning.steps[later].cites, cited) }

  steps = reasoning.steps
  guesses_are_in_order(reasoning, ending - 1)
  prove every cited in guess..ending { not covers(steps[later].cites, cited) } by {
    open_since_it_began(reasoning, guess, cited, ending - 1)
    open_since_it_began(reasoning, guess, ending, later - 1)
  }
}

// If a run's last step is usable, then all of it is just if no guess ends inside it.
pub proof fn only_an_ending_spoils(reasoning: Reasoning, run: Run) {
  spec steps = reasoning.steps

  require is_usable(steps, run.last, steps.size) and not is_ending(steps, run.first)

  claim are_usable(steps, [run], steps.size)
    == every at in run.first..=run.last { not is_ending(steps, at) }

  if reasoning.last_ending_in(run) is some(ending) {
    if open_before(steps, ending).last() is some(guess) {
      guesses_are_in_order(reasoning, ending - 1)
      open_since_it_began(reasoning, guess, ending, steps.size - 1)

      // The step above the ending is in the run, and inside the guess that closed.
      prove covers([run], ending - 1) and not is_usable(steps, ending - 1, steps.size)
    }
  } else {
    prove every step in run.first..=run.last { is_usable(steps, step, steps.size) } by {
      stays_open(reasoning, step, run.last)
    }
  }
}

proof fn stays_open(reasoning: Reasoning, earlier: Size, at: Size) {
  require earlier <= at < reasoning.steps.size
  require every between in earlier..=at { not is_ending(reasoning.steps, between) }
  claim every guess in reasoning.steps[earlier].assumptions {
    reasoning.steps[at].assumptions.has(guess)
  }

  if at > earlier { stays_open(reasoning, earlier, at - 1) }
}

// No guess is ended twice, so one that was abandoned can't be ruled out as well.
pub proof fn ends_only_once(reasoning: Reasoning, guess: Size, ending: Size) {
  require ending < reasoning.steps.size
  require open_before(reasoning.steps, ending).last() == guess
  claim every earlier in 0..ending {
    if reasoning.steps[earlier].kind is :contradiction | :abandon {
      open_before(reasoning.steps, earlier).last() != guess
    }
  } by {
    guesses_are_in_order(reasoning, earlier - 1)
    open_since_it_began(reasoning, guess, earlier, ending - 1)
  }
}

proof fn guesses_are_in_order(reasoning: Reasoning, at: Size) {
  require at < reasoning.steps.size

  spec open = reasoning.steps[at].assumptions
  claim every inner in 0..open.size {
    every outer in 0..inner { open[outer] < open[inner] }
  }

  if at > 0 { guesses_are_in_order(reasoning, at - 1) }
}

pub proof fn open_since_it_began(reasoning: Reasoning, guess: Size, earlier: Size, at: Size) {
  require at < reasoning.steps.size
  claim if guess <= earlier <= at and reasoning.steps[at].assumptions.has(guess) {
    reasoning.steps[earlier].assumptions.has(guess)
  }

  if at > earlier { open_since_it_began(reasoning, guess, earlier, at - 1) }
}

// For as long as a guess is open, it has the same guesses around it.
pub proof fn guesses_keep_their_place(reasoning: Reasoning, at: Size) {
  require at < reasoning.steps.size

  spec open = reasoning.steps[at].assumptions
  claim every depth, guess in open { reasoning.steps[guess].assumptions == open[..depth + 1] }

  if at > 0 { guesses_keep_their_place(reasoning, at - 1) }
}
