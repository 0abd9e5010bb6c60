// Where a strategy leads from a term, if it's followed for many steps. Only claims use this module.
import ./reduction { reduced_at }
import ./shape { Shape }
import ./step { Tally }
import ./strategy { Strategy }
import ./term { Term }

// Whether taking the strategy's steps one at a time from `start` gives this very term and tally.
pub spec fn is_on_course(strategy: Strategy, start: Term, term: Term, tally: Tally) -> Bool {
  progress_after(strategy, start, tally.steps())
    == Progress { term, substitutions: tally.substitutions }
}

spec data Progress { term: Term, substitutions: Int }

// This is none if the strategy finishes or stops in fewer steps.
spec fn progress_after(strategy: Strategy, start: Term, steps: Int) -> Progress? {
  if steps <= 0 { return Progress { term: start, substitutions: 0 } }
  before = try progress_after(strategy, start, steps - 1)
  next = try strategy.next_step(before.term)
  added = if next.action is :substitution { 1 } else { 0 }
  Progress { term: next.after, substitutions: before.substitutions + added }
}

// The shape after that many substitutions, or none if the strategy finishes or stops in fewer.
pub spec fn shape_after(strategy: Strategy, start: Shape, substitutions: Int) -> Shape? {
  if substitutions <= 0 { return start }
  whole = try shape_after(strategy, start, substitutions - 1)
  reduced_at(whole, try strategy.pick(whole))
}

// A number that, unlike an Int, can be of any size.
spec data Count { value: Int }

pub spec fn never_finishes(strategy: Strategy, start: Shape) -> Bool {
  every count: Count { shape_after(strategy, start, count.value) is not none }
}

pub proof fn coming_back_never_ends(strategy: Strategy, start: Shape, first: Int, again: Int) {
  require 0 <= first < again, shape_after(strategy, start, again) is not none
  require shape_after(strategy, start, first) == shape_after(strategy, start, again)
  claim never_finishes(strategy, start)

  prove every count: Count { shape_after(strategy, start, count.value) is not none } by {
    it_goes_round(strategy, start, first, again, count.value)
  }
}

proof fn it_goes_round(strategy: Strategy, start: Shape, first: Int, again: Int, count: Int) {
  require 0 <= first < again, shape_after(strategy, start, again) is not none
  require shape_after(strategy, start, first) == shape_after(strategy, start, again)
  claim shape_after(strategy, start, count) is not none
  decreases max(count, 0)

  // A count is either on the first way round, or gives what it would one round earlier.
  if count <= again {
    it_passes_every_count(strategy, start, count, again)
  } else {
    alike_goes_on_alike(strategy, start, first, again, count - again)
    it_goes_round(strategy, start, first, again, first + count - again)
  }
}

proof fn it_passes_every_count(strategy: Strategy, start: Shape, count: Int, later: Int) {
  require count <= later, shape_after(strategy, start, later) is not none
  claim shape_after(strategy, start, count) is not none
}

proof fn alike_goes_on_alike(strategy: Strategy, start: Shape, a: Int, b: Int, more: Int) {
  require a >= 0, b >= 0, more >= 0
  require shape_after(strategy, start, a) == shape_after(strategy, start, b)
  claim shape_after(strategy, start, a + more) == shape_after(strategy, start, b + more)
}
