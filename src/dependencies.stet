// Finds the steps that some conclusions need.
part of reasoning

// A step depends on what it cites, and on the guesses that it was written inside.
pub spec fn depends_on(steps: [Step], at: Int, ground: Size) -> Bool {
  0 <= at < steps.size and (steps[at].cites.has(ground) or open_before(steps, at).has(ground))
}

pub fn Reasoning.needed_for(self, conclusions: [Size]) -> List<Size> {
  require every conclusion in conclusions { conclusion < @steps.size }
  claim every conclusion in conclusions { result.has(conclusion) }

  // Nothing is missing.
  claim every kept in result {
    every ground: Size {
      if depends_on(@steps, kept, ground) { result.has(ground) }
    }
  }

  // Nothing is spare: each step is needed by a later one, and that chain ends at a conclusion.
  claim every kept in result {
    conclusions.has(kept) or any user in result { kept < user and depends_on(@steps, user, kept) }
  }

  // The steps are in the order that they were written, and none is repeated.
  claim every at in 1..result.size { result[at - 1] < result[at] }

  is_needed = @flag_needed(conclusions)
  var needed = List<Size>()
  for at in 0..is_needed.size {
    invariant every step: Size { needed.has(step) == (step < at and is_needed[step]) }

    if is_needed[at] { needed.push(at) }
  }

  needed
}

// Every dependency points backward, so one pass from the end finds them all.
fn Reasoning.flag_needed(self, conclusions: [Size]) -> List<Bool> {
  require every conclusion in conclusions { conclusion < @steps.size }
  claim is_traced_from(@steps, result, conclusions, 0)

  var is_needed = List.filled(@steps.size, false)
  flag_all(edit is_needed, conclusions)
  for at in reverse 0..@steps.size {
    invariant is_traced_from(@steps, is_needed, conclusions, at)

    if is_needed[at] {
      flag_all(edit is_needed, @steps[at].cites)
      flag_all(edit is_needed, @open_guesses(at))
    }
  }

  is_needed
}

// The flags are on the conclusions, and on just what the flagged steps from `first` on depend on.
spec fn is_traced_from(steps: [Step], flags: [Bool], conclusions: [Size], first: Size) -> Bool {
  flags.size == steps.size and every ground in 0..flags.size {
    flags[ground]
      == (conclusions.has(ground)
        or any user in first..flags.size { flags[user] and depends_on(steps, user, ground) })
  }
}

fn flag_all(edit flags: [Bool], chosen: [Size]) {
  claim every at in 0..flags.size { flags[at] == ((old flags)[at] or chosen.has(at)) }

  for step in chosen { flags[step] = true }
}
