// A strategy's attempt to finish a term. It works a little at a time, since it may never get there.
import ./same { is_same }
import ./step { Tally, step }
import ./strategy { Strategy, is_finished }
import ./term { Term, part_count }

pub const max_substitutions = 100_000

pub type Outcome =
  | running
  | finished
  | loops      // It came back to the same term, so it would go round for ever.
  | too_large  // The next term would have more than `max_parts`.
  | gave_up    // It reached its limit of substitutions.

pub type Attempt {
  pub readonly strategy: Strategy,
  pub readonly term: Term,
  pub readonly tally: Tally = Tally {},
  pub readonly outcome: Outcome = :running,
  limit: Int,
  // An earlier term, which is moved up each time the count of substitutions doubles. That finds a
  // loop of any length, as in Brent's algorithm.
  landmark: Term,
}
  claim if @outcome is :finished { is_finished(@term) }
  claim if @outcome is :too_large | :gave_up { not is_finished(@term) }

pub fn Attempt.new(strategy: Strategy, start: Term, limit: Int = max_substitutions) -> Attempt {
  Attempt { strategy, term: start, limit, landmark: start }
}

// Takes steps until the terms that it has made add up to `budget` parts, or it has an outcome.
pub fn Attempt.advance(edit self, budget: Int) {
  var spent = 0
  while @outcome is :running and spent < budget { spent += @take_step() }
}

// Returns the size of the new term, or 0 if there is none.
fn Attempt.take_step(edit self) -> Int {
  require @outcome is :running

  place = @strategy.choose(@term) else {
    @outcome = :finished
    return 0
  }

  if @tally.substitutions >= @limit {
    @outcome = :gave_up
    return 0
  }

  next = step(@term, place)
  parts = part_count(next.after) else {
    @outcome = :too_large
    return 0
  }

  @term = next.after
  @tally = @tally.plus(Tally.of(next.action))
  if next.action is :substitution {
    if is_same(@term, @landmark) { @outcome = :loops }
    if (@tally.substitutions & (@tally.substitutions - 1)) == 0 { @landmark = @term }
  }

  parts
}
