// Finds the steps that a citation means, or says why they can't be cited.
part of notebook

// A range can be wrong in several ways at once.
type BadCitation { messages: List<Text> }

fn BadCitation.new(citation: Citation, reason: Str) -> BadCitation {
  BadCitation { messages: ["can't cite `{citation}`: {reason}"] }
}

// `a` means the step labeled a, unless that's an ending. `not g` means a contradiction whose
// innermost guess was g.
pub spec fn Notebook.means(self, reference: Reference, step: Int) -> Bool {
  meant = @reasoning.steps.get(step) else return false
  if reference.is_negated {
    meant.kind == :contradiction
      and open_before(@reasoning.steps, step).last() is some(guess)
      and has_label(@entries, guess, reference.label)
  } else {
    has_label(@entries, step, reference.label) and meant.kind is not :contradiction | :abandon
  }
}

// A range means the steps from its first end through its second, in the order of the lines.
pub spec fn Notebook.spans(self, citation: Citation, run: Run) -> Bool {
  match citation {
    :single(reference) => run.first == run.last and @means(reference, run.first)
    :range(first, last) => @means(Reference { label: first, is_negated: false }, run.first)
      and @means(Reference { label: last, is_negated: false }, run.last)
  }
}

pub spec fn Notebook.span_one_each(self, citations: [Citation], runs: [Run]) -> Bool {
  citations.size == runs.size and every at in 0..runs.size { @spans(citations[at], runs[at]) }
}

// The proofs in reasoning.stet follow each step's `cites`. This ties those to what the host typed.
pub spec fn Notebook.cites_as_typed(self) -> Bool {
  every step, entry in @entries {
    @are_grounds(entry.statement, step, @reasoning.steps[step].cites)
  }
}

pub spec fn Notebook.are_grounds(self, statement: Statement, step: Int, cites: [Run]) -> Bool {
  if statement.kind == :answer and statement.citations.size == 0 {
    every fact: Size { covers(cites, fact) == @is_first_to_fill(fact, step) }
  } else {
    @span_one_each(statement.citations, cites)
  }
}

fn Notebook.resolve(self, citation: Citation) -> Run {
  spec steps = @reasoning.steps
  claim if succeeds {
    @spans(citation, result) and are_usable(steps, [result], steps.size)
  }

  // A fair citation is never refused.
  claim every run: Run {
    if @spans(citation, run) and are_usable(steps, [run], steps.size) { succeeds and result == run }
  }

  match citation {
    :single(reference) => Run.only(@look_up(reference))
    :range(first, last) => @resolve_range(first, last)
  }
}

fn Notebook.resolve_range(self, first_label: Str, last_label: Str) -> Run {
  var messages = List<Text>()
  start = @look_up_end(first_label, edit messages)
  finish = if last_label == first_label { start } else { @look_up_end(last_label, edit messages) }
  (some(first), some(last)) = (start, finish) else fail BadCitation { messages }
  if last < first {
    reason = "it runs backwards, since {last_label} was written above {first_label}"
    messages += BadCitation(:range(first_label, last_label), reason).messages
  }

  if not messages.is_empty() { fail BadCitation { messages } }

  // Both ends can be fine while a whole guess lies between them.
  run = Run { first, last }
  proof only_an_ending_spoils(@reasoning, run)
  if @reasoning.last_ending_in(run) is some(ending) {
    reason = "it includes {@describe_closed(@guess_ended_by(ending))}"
    fail BadCitation(:range(first_label, last_label), reason)
  }

  run
}

// Notes what's wrong with one end of a range. Its step is returned even if it can't be cited, since
// the range may run backwards as well.
fn Notebook.look_up_end(self, label: Str, edit messages: List<Text>) -> Size? {
  reference = Reference { label, is_negated: false }
  step = @step_named_by(reference) catch bad {
    messages += bad.messages
    return none
  }

  @check_citable(reference, step) catch bad { messages += bad.messages }
  step
}

fn Notebook.look_up(self, reference: Reference) -> Size {
  claim if succeeds {
    @means(reference, result) and is_usable(@reasoning.steps, result, @reasoning.steps.size)
  }

  claim every fact in 0..@reasoning.steps.size {
    if @means(reference, fact) and is_usable(@reasoning.steps, fact, @reasoning.steps.size) {
      succeeds and result == fact
    }
  }

  named = @step_named_by(reference)
  fact = if reference.is_negated { @refutation_of(reference, named) } else { named }
  @check_citable(reference, fact)
  fact
}

fn Notebook.step_named_by(self, reference: Reference) -> Size {
  @find(reference.label) else fail BadCitation(:single(reference), "no earlier step has that label")
}

// Returns the contradiction that ruled out the guess which a reference names.
fn Notebook.refutation_of(self, reference: Reference, named: Size) -> Size {
  if @reasoning.steps[named].kind != :guess {
    fail BadCitation(:single(reference), "only a guess can be ruled out")
  }

  ending = @ending_by_guess.get(named) else {
    reason = "that guess is still open, and a contradiction rules out only the innermost guess"
    fail BadCitation(:single(reference), reason)
  }

  if @reasoning.steps[ending].kind != :contradiction {
    line_number = @entries[ending].line_number
    reason = "that guess was abandoned on line {line_number}, which proves nothing"
    fail BadCitation(:single(reference), reason)
  }

  ending
}

// The fact has to be known still, and an ending can't be cited by its own label.
fn Notebook.check_citable(self, reference: Reference, fact: Size) {
  is_known = @reasoning.is_known(fact, @reasoning.steps.size)
  if not reference.is_negated and @reasoning.steps[fact].kind is :contradiction | :abandon {
    guess = @guess_ended_by(fact)
    hint = if is_known { "; cite `not {@guess_label(guess)}`" } else { "" }
    fail BadCitation(:single(reference), "it's inside {@describe_closed(guess)}{hint}")
  }

  if not is_known {
    guess = @closed_guess_behind(fact)
    fail BadCitation(:single(reference), "it holds only inside {@describe_closed(guess)}")
  }
}

fn Notebook.closed_guess_behind(self, fact: Size) -> Size {
  @reasoning.steps[fact].assumptions.last_where(guess => @ending_by_guess.has(guess))
    else panic("a fact is lost only when one of its guesses closes")
}

fn Notebook.describe_closed(self, guess: Size) -> Text {
  ending = @ending_by_guess.get(guess) else panic("a closed guess has an ending")
  "guess {@guess_label(guess)}, which closed on line {@entries[ending].line_number}"
}
