// Every strategy's attempt at one term, side by side.
import ./attempt { Attempt }
import ./strategy { Strategy, is_finished }
import ./term { Term }

pub type Comparison { pub readonly attempts: List<Attempt> }

pub fn Comparison.new(start: Term) -> Comparison {
  Comparison { attempts: Strategy.all.map(strategy => Attempt.new(strategy, start)) }
}

pub fn Comparison.running_count(self) -> Size {
  @attempts.count(attempt => attempt.outcome is :running)
}

pub fn Comparison.is_running(self) -> Bool { @running_count() > 0 }

pub fn Comparison.advance(edit self, budget: Int) {
  for edit attempt in @attempts { attempt.advance(budget) }
}

// The strategies that finished in the fewest substitutions, or none while that could still change.
// Renamings are left out of this, since they depend on how the term happens to be spelled.
fn Comparison.quickest(self) -> List<Strategy>? {
  claim if not @is_running() { result is not none }
  claim if result is some([]) {
    every attempt in @attempts { attempt.outcome is not :finished | :running }
  }

  // Only a strategy that left no reduction is named, so never one that stopped.
  claim if result is some(named) {
    every strategy in named {
      any attempt in @attempts {
        attempt.strategy == strategy and is_finished(attempt.term()) and @is_best(attempt)
      }
    }
  }

  claim if result is some(named) {
    every attempt in @attempts {
      if @is_best(attempt) { named.has(attempt.strategy) }
    }
  }

  finished = @attempts.filter(attempt => attempt.outcome is :finished)
  fewest = finished.map(attempt => attempt.tally.substitutions).min() else {
    if @is_running() { return none }
    return []
  }

  if @attempts.any(attempt => attempt.may_yet_finish_within(fewest)) { return none }
  finished.filter(attempt => attempt.tally.substitutions == fewest).map(attempt => attempt.strategy)
}

// Whether it finished, and no other that has finished or is still going has a lower count.
spec fn Comparison.is_best(self, attempt: Attempt) -> Bool {
  attempt.outcome is :finished and every other in @attempts {
    if other.outcome is :finished | :running {
      attempt.tally.substitutions <= other.tally.substitutions
    }
  }
}

pub fn Comparison.verdict(self) -> Text {
  quickest = @quickest() else return "still counting"
  if quickest.is_empty() { return "none finished" }
  if quickest.size == Strategy.all.size { return "all four tie" }
  "quickest: {quickest.map(strategy => strategy.title).join(", ")}"
}
