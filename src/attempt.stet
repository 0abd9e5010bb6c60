// A strategy's attempt to finish a term. It works a little at a time, since it may never get there.
import ./course { coming_back_never_ends, is_on_course, never_finishes, shape_after }
import ./cursor { Cursor }
import ./same { is_same }
import ./shape { same_shape_same_size, shape }
import ./step { Tally }
import ./strategy { Strategy, has_no_redex, is_finished, no_pick_means_no_redex }
import ./term { Term, max_parts, size_of }

pub const max_substitutions = 100_000

pub type Outcome =
  | running
  | finished
  | stopped    // It has no pick, though reductions remain.
  | loops      // It came back to the same term, so it would go round for ever.
  | too_large  // The next term would have more than `max_parts`.
  | gave_up    // It reached its limit of substitutions.

pub fn Outcome.description(self) -> Text {
  match self {
    :running => "still going"
    :finished => "finished"
    :stopped => "stopped, not finished"
    :loops => "loops for ever"
    :too_large => "grew past {max_parts.with_commas()} parts"
    :gave_up => "gave up at {max_substitutions.with_commas()}"
  }
}

pub type Attempt {
  pub readonly strategy: Strategy,
  pub readonly start: Term,
  cursor: Cursor,
  pub readonly tally: Tally = Tally {},
  pub readonly outcome: Outcome = :running,
  limit: Int,
  // An earlier term, which is moved up each time the count of substitutions doubles. That finds a
  // loop of any length, as in Brent's algorithm.
  landmark: Term,
  landmark_parts: Int,
  landmark_substitutions: ProofOnly<Int> = proof_only(0),
}
  claim @cursor.strategy == @strategy and @landmark_parts == size_of(@landmark)
  claim if @outcome is :finished { is_finished(@term()) }
  claim if @outcome is :stopped | :too_large | :gave_up { not is_finished(@term()) }
  claim if @outcome is :stopped { @strategy.reaches_no_redex(@term()) }
  claim if @strategy.reaches_no_redex(@start) { @tally == Tally {} and @term() == @start }
  // The term and the counts are what a student would get by hand, and what the textbook would.
  claim is_on_course(@strategy, @start, @term(), @tally)
  claim shape_after(@strategy, shape(@start), @tally.substitutions) == shape(@term())
  // A loop is reported only if no number of substitutions would finish the term.
  claim if @outcome is :loops { never_finishes(@strategy, shape(@start)) }
  // It's cut short only at one of its limits, and never goes past its limit of substitutions.
  claim if @outcome is :too_large {
    @strategy.next_step(@term()) is some(next) and size_of(next.after) > max_parts
  }
  claim if @outcome is :gave_up { @tally.substitutions >= @limit }
  claim @tally.substitutions <= max(@limit, 0)
  claim 0 <= @landmark_substitutions <= @tally.substitutions
  claim shape_after(@strategy, shape(@start), @landmark_substitutions) == shape(@landmark)
  claim every method {
    @strategy == old @strategy and @start == old @start and @limit == old @limit
  }

pub fn Attempt.new(strategy: Strategy, start: Term, limit: Int = max_substitutions) -> Attempt {
  claim result.strategy == strategy and result.start == start and result.outcome is :running
  claim result.limit == limit

  cursor = Cursor.new(strategy, start)
  Attempt { strategy, start, cursor, limit, landmark: start, landmark_parts: cursor.parts }
}

pub fn Attempt.term(self) -> Term { @cursor.term() }

// Whether it's still going, and hasn't ruled out finishing in that many substitutions in all.
pub fn Attempt.may_yet_finish_within(self, substitutions: Int) -> Bool {
  if @outcome is not :running { return false }
  @tally.substitutions < substitutions
    or (@tally.substitutions == substitutions and has_no_redex(@term()))
}

// Takes steps until it has looked at about `budget` parts, or it has an outcome.
pub fn Attempt.advance(edit self, budget: Int) {
  // It hands control back after a bounded number of steps, and it doesn't stall.
  claim @tally.steps() - (old @tally).steps() <= max(budget, 0)
  claim if budget > 0 and @outcome is :running { @tally.steps() > (old @tally).steps() }

  var spent = 0
  while @outcome is :running and spent < budget {
    invariant 0 <= @tally.steps() - (old @tally).steps() <= min(spent, max(budget, 0))

    spent += @take_step()
  }
}

// Returns about how many parts it had to look at, or 0 if it took no step.
fn Attempt.take_step(edit self) -> Int {
  require @outcome is :running

  claim result >= 0 and (result > 0 or @outcome is not :running)
  claim @tally.steps() - (old @tally).steps() == if result > 0 { 1 } else { 0 }

  // A return to the landmark is noticed at once.
  claim if @tally.substitutions > old @tally.substitutions {
    (@outcome is :loops) == (shape(@term()) == shape(old @landmark))
  }

  proof no_pick_means_no_redex(@strategy, @term())
  if not @cursor.find_pick() {
    @outcome = if has_no_redex(@term()) { :finished } else { :stopped }
    return 0
  }

  if @tally.substitutions >= @limit {
    @outcome = :gave_up
    return 0
  }

  taken = @cursor.take_step() else {
    @outcome = :too_large
    return 0
  }

  @tally = @tally.plus(Tally.of(taken.action))
  if taken.action is not :substitution { return taken.work }

  count = @tally.substitutions
  proof same_shape_same_size(@cursor.term(), @landmark)
  could_be_same = @cursor.parts == @landmark_parts
  if could_be_same and is_same(@term(), @landmark) {
    proof coming_back_never_ends(@strategy, shape(@start), @landmark_substitutions, count)
    @outcome = :loops
  }

  if (count & (count - 1)) == 0 {
    (@landmark, @landmark_parts) = (@term(), @cursor.parts)
    @landmark_substitutions = proof_only(count)
  }

  taken.work + if could_be_same { @cursor.parts } else { 0 }
}
