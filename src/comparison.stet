// Both strategies' attempts at one term, side by side.
import ./attempt { Attempt, Outcome, max_substitutions }
import ./strategy { Strategy }
import ./term { Term, max_parts }

pub type Comparison { pub readonly attempts: List<Attempt> }

pub fn Comparison.new(start: Term) -> Comparison {
  Comparison { attempts: Strategy.all.map(strategy => Attempt.new(strategy, start)) }
}

pub fn Comparison.is_running(self) -> Bool { @attempts.any(attempt => attempt.outcome is :running) }

pub fn Comparison.advance(edit self, budget: Int) {
  for edit attempt in @attempts { attempt.advance(budget) }
}

// Renamings are left out of this, since they depend on how the term happens to be spelled.
pub fn Comparison.verdict(self) -> Text {
  if @is_running() { return "still counting" }

  finished = @attempts
    .filter(attempt => attempt.outcome is :finished)
    .sorted_by(attempt => attempt.tally.substitutions)
  [best, ..] = finished else return "neither finished"
  [_, other] = finished else return "only {best.strategy.title} finished"
  saved = other.tally.substitutions - best.tally.substitutions
  if saved == 0 { return "both take as many substitutions" }
  "{best.strategy.title} saves {saved.with_noun("substitution", "substitutions")}"
}

pub fn outcome_text(outcome: Outcome) -> Text {
  match outcome {
    :running => "still going"
    :finished => "finished"
    :loops => "loops for ever"
    :too_large => "grew past {max_parts.with_commas()} parts"
    :gave_up => "gave up at {max_substitutions.with_commas()}"
  }
}
