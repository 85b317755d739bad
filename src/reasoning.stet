// The structure of an argument: which guesses each step assumes, and what it may cite. Steps are
// known by their positions. Labels, cells and text belong to other modules.
part dependencies, soundness

import ./run { Run, RunSet, covers }

pub type Kind = deduction | guess | contradiction | abandon | answer

// A contradiction's fact is that the guess which it ended is false.
pub data Step {
  kind: Kind,
  cites: List<Run>,
  // The guesses that are open after this step, outermost first. Its fact holds if they all do.
  assumptions: List<Size>,
  // The last contradiction or `abandon` so far, which may be this step.
  latest_ending: Size?,
}

pub type Reasoning { pub readonly steps: List<Step> = [] }
  claim every at in 0..@steps.size { is_nested(@steps, at) }
  claim every at in 0..@steps.size { are_usable(@steps, @steps[at].cites, at) }
  claim every at in 0..@steps.size {
    every guess in @steps[at].assumptions { guess <= at and @steps[guess].kind == :guess }
  }
  claim every at, step in @steps {
    if step.latest_ending is some(ending) { ending <= at and is_ending(@steps, ending) }
  }
  claim every at, step in @steps {
    every ending in 0..=at {
      if is_ending(@steps, ending) { step.latest_ending is some(latest) and ending <= latest }
    }
  }

pub data NoGuessToEnd {}

pub spec fn open_before(steps: [Step], at: Int) -> [Size] {
  if 0 < at <= steps.size { steps[at - 1].assumptions } else { [] }
}

pub spec fn is_ending(steps: [Step], at: Int) -> Bool {
  steps.get(at) is some(step) and step.kind is :contradiction | :abandon
}

// A guess opens, an ending closes the innermost guess alone, and an answer closes nothing.
pub spec fn is_nested(steps: [Step], at: Int) -> Bool {
  step = steps.get(at) else return false
  open = open_before(steps, at)
  match step.kind {
    :deduction | :answer => step.assumptions == open
    :guess => step.assumptions == open + [at]
    :contradiction | :abandon => open.size > 0 and step.assumptions == open[..open.size - 1]
  }
}

// The step at `at` may use an earlier fact if all the guesses behind that fact are still open.
pub spec fn is_usable(steps: [Step], cited: Int, at: Int) -> Bool {
  0 <= cited < at <= steps.size
    and steps[cited].kind != :abandon
    and every guess in steps[cited].assumptions { open_before(steps, at).has(guess) }
}

pub spec fn are_usable(steps: [Step], runs: [Run], at: Int) -> Bool {
  every cited: Size {
    if covers(runs, cited) { is_usable(steps, cited, at) }
  }
}

pub fn Reasoning.new() -> Reasoning { Reasoning {} }

// Returns the guesses that are open once the first `count` steps are made, outermost first.
pub fn Reasoning.open_guesses(self, count: Size) -> [Size] {
  require count <= @steps.size
  claim result == open_before(@steps, count)

  if count == 0 { [] } else { @steps[count - 1].assumptions }
}

// Says whether a step's fact is known once the first `count` steps are made. This is asked for each
// citation, so its work mustn't grow with the depth.
pub fn Reasoning.is_known(self, fact: Size, count: Size) -> Bool {
  require count <= @steps.size
  claim result == is_usable(@steps, fact, count)

  if fact >= count or @steps[fact].kind == :abandon { return false }

  // Guesses close from the inside out, so if the innermost is still open, they all are.
  assumptions = @steps[fact].assumptions
  innermost = assumptions.last() else return true
  proof guesses_keep_their_place(self, fact)
  proof guesses_keep_their_place(self, count - 1)
  @open_guesses(count).get(assumptions.size - 1) == innermost
}

// Lists the steps whose facts are known once the first `count` steps are made.
pub fn Reasoning.known_facts(self, count: Size) -> List<Size> {
  require count <= @steps.size
  claim every fact: Size { result.has(fact) == is_usable(@steps, fact, count) }
  claim every later in 0..result.size {
    every earlier in 0..later { result[earlier] < result[later] }
  }

  var known = List<Size>()
  for at in 0..count {
    invariant every fact: Size {
      known.has(fact) == (fact < at and is_usable(@steps, fact, count))
    }

    if @is_known(at, count) { known.push(at) }
  }

  known
}

// Finds the last step of a run that ends a guess. This is asked for each range, so its work mustn't
// grow with the run.
pub fn Reasoning.last_ending_in(self, run: Run) -> Size? {
  require run.last < @steps.size
  claim if result is some(ending) {
    run.first <= ending <= run.last and is_ending(@steps, ending)
  }

  claim every at in run.first..=run.last {
    if is_ending(@steps, at) { result is some(ending) and at <= ending }
  }

  ending = try @steps[run.last].latest_ending
  if ending >= run.first { ending } else { none }
}

pub fn Reasoning.add(edit self, kind: Kind, cites: [Run]) {
  proved require are_usable(@steps, cites, @steps.size)
  spec open = open_before(old @steps, (old @steps).size)
  claim fails == match kind {
    :deduction | :guess | :answer => false
    :contradiction | :abandon => open.size == 0
  }

  claim if fails { @steps == old @steps }
  claim if succeeds {
    @steps.last() is some(added)
      and @steps == old @steps + [added]
      and added.kind == kind
      and added.cites == cites
  }

  var assumptions = copy @open_guesses(@steps.size), latest_ending = @steps.last()?.latest_ending
  match kind {
    :deduction | :answer => {}
    :guess => assumptions.push(@steps.size)
    :contradiction | :abandon => {
      _ = assumptions.pop() else fail NoGuessToEnd {}
      latest_ending = @steps.size
    }
  }

  @steps.push(Step { kind, cites, assumptions, latest_ending })
}
