// Every strategy's attempt at one term, side by side.
import ./attempt { Attempt, Outcome, max_substitutions }
import ./strategy { Strategy }
import ./term { Term, max_parts }

pub type Comparison { pub readonly attempts: List<Attempt> }

pub fn Comparison.new(start: Term) -> Comparison {
  Comparison { attempts: Strategy.all.map(strategy => Attempt.new(strategy, start)) }
}

pub fn Comparison.running_count(self) -> Size {
  @attempts.count(attempt => attempt.outcome is :running)
}

pub fn Comparison.is_running(self) -> Bool { @running_count() > 0 }

pub fn Comparison.advance(edit self, budget: Int) {
  for edit attempt in @attempts { attempt.advance(budget) }
}

// The strategies that finished in the fewest substitutions, or none while that could still change.
// Renamings are left out of this, since they depend on how the term happens to be spelled.
fn Comparison.quickest(self) -> List<Strategy>? {
  finished = @attempts.filter(attempt => attempt.outcome is :finished)
  fewest = finished.map(attempt => attempt.tally.substitutions).min() else {
    if @is_running() { return none }
    return []
  }

  if @attempts.any(attempt => attempt.may_yet_finish_within(fewest)) { return none }
  finished.filter(attempt => attempt.tally.substitutions == fewest).map(attempt => attempt.strategy)
}

pub fn Comparison.verdict(self) -> Text {
  quickest = @quickest() else return "still counting"
  if quickest.is_empty() { return "none finished" }
  if quickest.size == Strategy.all.size { return "all four tie" }
  "quickest: {quickest.map(strategy => strategy.title).join(", ")}"
}

pub fn outcome_text(outcome: Outcome) -> Text {
  match outcome {
    :running => "still going"
    :finished => "finished"
    :stopped => "stopped, not finished"
    :loops => "loops for ever"
    :too_large => "grew past {max_parts.with_commas()} parts"
    :gave_up => "gave up at {max_substitutions.with_commas()}"
  }
}
