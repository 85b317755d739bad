// Steps that were written one after another. They're known by their positions.

// Both ends are included.
pub data Run { first: Size, last: Size } where first <= last

pub fn Run.only(step: Size) -> Run { Run { first: step, last: step } }

pub spec fn covers(runs: [Run], step: Int) -> Bool {
  any run in runs { run.first <= step <= run.last }
}

// A set of steps that's filled by runs, and emptied from the end. Runs may be long and may overlap,
// so adding one mustn't visit its steps.
pub type RunSet {
  // For each step, where the longest run that ends on it begins. It's past that step if none does.
  pub readonly starts: List<Size>,
}

// Makes an empty set, with room for the first `count` steps.
pub fn RunSet.new(count: Size) -> RunSet {
  claim result.starts.size == count
  claim every step: Size { not result.has(step) }

  RunSet { starts: List.filled(count, count) }
}

pub spec fn RunSet.has(self, step: Int) -> Bool {
  any last, first in @starts { first <= step <= last }
}

fn RunSet.add(edit self, run: Run) {
  claim @starts.size == (old @starts).size
  claim every step: Size {
    @has(step) == ((old self).has(step) or run.first <= step <= run.last)
  }

  @starts[run.last] = min(@starts[run.last], run.first)
}

pub fn RunSet.add_runs(edit self, runs: [Run]) {
  claim @starts.size == (old @starts).size
  claim every step: Size { @has(step) == ((old self).has(step) or covers(runs, step)) }

  for run in runs { @add(run) }
}

pub fn RunSet.add_steps(edit self, steps: [Size]) {
  claim @starts.size == (old @starts).size
  claim every step: Size { @has(step) == ((old self).has(step) or steps.has(step)) }

  for step in steps { @add(Run.only(step)) }
}

// Gives up the room for the last step, and says whether that step was in the set.
pub fn RunSet.pop(edit self) -> Bool {
  claim @starts.size == (old @starts).size - 1
  claim result == (old self).has(@starts.size)
  claim every step in 0..@starts.size { @has(step) == (old self).has(step) }

  first = @starts.pop() else panic("there's room for a step")
  last = @starts.size
  if first < last { @add(Run { first, last: last - 1 }) }
  first <= last
}

test "a set has just the steps of its runs, however they overlap" (ends: List<(u8, u8)>) {
  runs = ends.map(((one, other)) => Run { first: min(one, other), last: max(one, other) })
  var set = RunSet(256)
  set.add_runs(runs)
  for step in reverse 0..256 {
    expect set.pop() == runs.any(run => run.first <= step <= run.last)
  }
}
