// Finds the step that a citation means, or says why it can't be cited.
part of notebook

// `a` means the step labeled a, unless that's an ending. `not g` means a contradiction whose
// innermost guess was g.
pub spec fn Notebook.means(self, citation: Citation, step: Int) -> Bool {
  meant = @reasoning.steps.get(step) else return false
  if citation.is_negated {
    meant.kind == :contradiction
      and open_before(@reasoning.steps, step).last() is some(guess)
      and has_label(@entries, guess, citation.label)
  } else {
    has_label(@entries, step, citation.label) and meant.kind is not :contradiction | :abandon
  }
}

pub spec fn Notebook.mean_one_each(self, citations: [Citation], runs: [Run]) -> Bool {
  citations.size == runs.size
    and every at, run in runs { run.first == run.last and @means(citations[at], run.first) }
}

// The proofs in reasoning.stet follow each step's `cites`. This ties those to what the host typed.
pub spec fn Notebook.cites_as_typed(self) -> Bool {
  every step, entry in @entries {
    @are_grounds(entry.statement, step, @reasoning.steps[step].cites)
  }
}

pub spec fn Notebook.are_grounds(self, statement: Statement, step: Int, cites: [Run]) -> Bool {
  if statement.kind == :answer and statement.citations.size == 0 {
    every fact: Size { covers(cites, fact) == @is_first_to_fill(fact, step) }
  } else {
    @mean_one_each(statement.citations, cites)
  }
}

fn Notebook.resolve(self, citation: Citation) -> Size {
  claim if succeeds {
    @means(citation, result) and is_usable(@reasoning.steps, result, @reasoning.steps.size)
  }

  // A fair citation is never refused.
  claim every fact in 0..@reasoning.steps.size {
    if @means(citation, fact) and is_usable(@reasoning.steps, fact, @reasoning.steps.size) {
      succeeds and result == fact
    }
  }

  named = @find(citation.label) else fail Problem("no earlier step has that label")
  kind = @reasoning.steps[named].kind
  if citation.is_negated and kind != :guess { fail Problem("only a guess can be ruled out") }
  if kind is :contradiction | :abandon {
    guess = @guess_ended_by(named)
    is_ruled_out = @reasoning.is_known(named, @reasoning.steps.size)
    hint = if is_ruled_out { "; cite `not {@guess_label(guess)}`" } else { "" }
    fail Problem("it's inside {@describe_closed(guess)}{hint}")
  }

  fact = if citation.is_negated { @refutation_of(named) } else { named }
  if not @reasoning.is_known(fact, @reasoning.steps.size) {
    fail Problem("it holds only inside {@describe_closed(@closed_guess_behind(fact))}")
  }

  fact
}

// Returns the contradiction that ruled a guess out.
fn Notebook.refutation_of(self, guess: Size) -> Size {
  ending = @ending_by_guess.get(guess) else fail Problem(
    "that guess is still open, and a contradiction rules out only the innermost guess"
  )

  if @reasoning.steps[ending].kind != :contradiction {
    line_number = @entries[ending].line_number
    fail Problem("that guess was abandoned on line {line_number}, which proves nothing")
  }

  ending
}

fn Notebook.closed_guess_behind(self, fact: Size) -> Size {
  @reasoning.steps[fact].assumptions.last_where(guess => @ending_by_guess.has(guess))
    else panic("a fact is lost only when one of its guesses closes")
}

fn Notebook.describe_closed(self, guess: Size) -> Text {
  ending = @ending_by_guess.get(guess) else panic("a closed guess has an ending")
  "guess {@guess_label(guess)}, which closed on line {@entries[ending].line_number}"
}
