// Finds the steps that some conclusions need.
part of reasoning

// A step depends on what it cites, and on the guesses that it was written inside.
pub spec fn depends_on(steps: [Step], at: Int, ground: Size) -> Bool {
  0 <= at < steps.size and (covers(steps[at].cites, ground) or open_before(steps, at).has(ground))
}

pub fn Reasoning.needed_for(self, conclusions: [Size]) -> List<Size> {
  require every conclusion in conclusions { conclusion < @steps.size }
  claim every conclusion in conclusions { result.has(conclusion) }

  // Nothing is missing.
  claim every kept in result {
    every ground: Size {
      if depends_on(@steps, kept, ground) { result.has(ground) }
    }
  }

  // Nothing is spare: each step is needed by a later one, and that chain ends at a conclusion.
  claim every kept in result {
    conclusions.has(kept) or any user in result { kept < user and depends_on(@steps, user, kept) }
  }

  // The steps are in the order that they were written, and none is repeated.
  claim every at in 1..result.size { result[at - 1] < result[at] }

  is_needed = @flag_needed(conclusions)
  var needed = List<Size>()
  for at in 0..is_needed.size {
    invariant every step: Size { needed.has(step) == (step < at and is_needed[step]) }

    if is_needed[at] { needed.push(at) }
  }

  needed
}

// Every dependency points backward, so one pass from the end finds them all.
fn Reasoning.flag_needed(self, conclusions: [Size]) -> List<Bool> {
  require every conclusion in conclusions { conclusion < @steps.size }
  claim result.size == @steps.size
  claim every step in 0..result.size {
    result[step] == is_asked_for(@steps, result, conclusions, 0, step)
  }

  var is_needed = List.filled(@steps.size, false), wanted = RunSet(@steps.size)
  wanted.add_steps(conclusions)
  for at in reverse 0..@steps.size {
    invariant wanted.starts.size == at
    invariant every step in 0..at {
      wanted.has(step) == is_asked_for(@steps, is_needed, conclusions, at, step)
    }

    invariant every step in at..@steps.size {
      is_needed[step] == is_asked_for(@steps, is_needed, conclusions, at, step)
    }

    is_needed[at] = wanted.pop()
    if is_needed[at] {
      wanted.add_runs(@steps[at].cites)
      wanted.add_steps(@open_guesses(at))
    }
  }

  is_needed
}

// The step is a conclusion, or one of the flagged steps from `first` on depends on it.
spec fn is_asked_for(
  steps: [Step],
  flags: [Bool],
  conclusions: [Size],
  first: Size,
  step: Size,
) -> Bool {
  conclusions.has(step)
    or any user in first..flags.size { flags[user] and depends_on(steps, user, step) }
}
