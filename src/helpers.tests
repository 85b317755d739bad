// Helpers for tests that read notes. Those for tests that run a command are in main.tests.
import ./grid { Grid }
import ./notebook { Notebook }
import ./statement { Statement }

pub fn mistakes_in(text: Str) -> List<Text> {
  _ = Notebook.read(text) catch e {
    return e.mistakes.map(mistake => "{mistake.line_number}: {mistake.message}")
  }

  []
}

// The steps begin on line 3, below a grid of one row.
pub fn mistakes(steps: [Str]) -> List<Text> { mistakes_in("grid\n  . . 3\n" + steps.join("\n")) }

pub fn is_accepted(notes: Str) -> Bool {
  _ = Notebook.read(notes) catch _ { return false }
  true
}

// Returns what the notes say, apart from their quoted words, or none if they're refused.
pub fn meaning_of(notes: Str) -> (Grid, List<Statement>)? {
  notebook = Notebook.read(notes) catch _ { return none }
  (notebook.givens, notebook.entries.map(entry => Statement { ..entry.statement, words: none }))
}
