// Finds the step that a citation means, or says why it can't be cited.
part of notebook

fn Notebook.resolve(self, citation: Citation) -> Size {
  claim if succeeds { is_usable(@reasoning.steps, result, @reasoning.steps.size) }
  claim if succeeds and not citation.is_negated { @find(citation.label) == result }

  // `not g` always means a contradiction whose innermost guess was g.
  claim if succeeds and citation.is_negated {
    @reasoning.steps[result].kind == :contradiction
      and open_before(@reasoning.steps, result).last() == @find(citation.label)
  }

  named = @find(citation.label) else fail Problem("no earlier step has that label")
  kind = @reasoning.steps[named].kind
  if citation.is_negated and kind != :guess { fail Problem("only a guess can be ruled out") }
  if kind is :contradiction | :abandon {
    guess = @guess_ended_by(named)
    hint = if kind == :contradiction { "; cite `not {@guess_label(guess)}`" } else { "" }
    fail Problem("it's inside {@describe_closed(guess)}{hint}")
  }

  fact = if citation.is_negated { @refutation_of(named) } else { named }
  if not @reasoning.is_known(fact, @reasoning.steps.size) {
    fail Problem("it holds only inside {@describe_closed(@closed_guess_behind(fact))}")
  }

  fact
}

// Returns the contradiction that ruled a guess out.
fn Notebook.refutation_of(self, guess: Size) -> Size {
  ending = @ending_by_guess.get(guess) else fail Problem(
    "that guess is still open, and a contradiction rules out only the innermost guess"
  )

  if @reasoning.steps[ending].kind != :contradiction {
    line_number = @entries[ending].line_number
    fail Problem("that guess was abandoned on line {line_number}, which proves nothing")
  }

  ending
}

fn Notebook.closed_guess_behind(self, fact: Size) -> Size {
  @reasoning.steps[fact].assumptions.last_where(guess => @ending_by_guess.has(guess))
    else panic("a fact is lost only when one of its guesses closes")
}

fn Notebook.describe_closed(self, guess: Size) -> Text {
  ending = @ending_by_guess.get(guess) else panic("a closed guess has an ending")
  "guess {@guess_label(guess)}, which closed on line {@entries[ending].line_number}"
}
