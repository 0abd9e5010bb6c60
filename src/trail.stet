// The steps that the student has taken from a term, and the redex that she has selected next.
import ./attempt { Attempt, Outcome }
import ./place { Place }
import ./same { is_same }
import ./step { Step, Tally, step }
import ./strategy { Strategy, is_finished, is_redex_at, numbered_redex, redex_count, redex_number }
import ./term { Term, part_count }

// How a stage was reached. A `run` is all the steps of an Attempt at once.
pub type Move = start | substitution | renaming(from: Text, to: Text) | run(Strategy, Outcome)

pub type Stage {
  pub readonly term: Term,
  pub readonly selected: Place?,
  pub readonly move: Move,
  // All the steps since the start.
  pub readonly tally: Tally,
  // The number of an earlier step with the same term, if substitutions have led back to it.
  pub readonly repeats: Int?,
}
  // A redex is selected, unless no reduction remains anywhere.
  claim (@selected is none) == is_finished(@term)
  claim if @selected is some(place) { is_redex_at(@term, place) }

pub fn Stage.is_finished(self) -> Bool {
  claim result == is_finished(@term)

  @selected is none
}

pub fn Stage.next_step(self) -> Step? { step(@term, try @selected) }

pub type Trail {
  pub readonly now: Stage,
  earlier: List<Frozen<Stage>> = [],
  // This makes the selection after each substitution.
  pub readonly strategy: Strategy,
}

pub fn Trail.new(start: Term, strategy: Strategy) -> Trail {
  selected = strategy.choose(start)
  Trail {
    now: Stage { term: start, selected, move: :start, tally: Tally {}, repeats: none },
    strategy,
  }
}

pub fn Trail.stage_count(self) -> Size { @earlier.size + 1 }

pub fn Trail.stage(self, index: Size) -> read Stage {
  if index == @earlier.size { @now } else { @earlier[index].value }
}

pub fn Trail.follow(edit self, strategy: Strategy) {
  @strategy = strategy
  @now = Stage { ..@now, selected: strategy.choose(@now.term) }
}

// Moves the selection to the right by that many redexes, and round from the last to the first.
pub fn Trail.move_selection(edit self, by: Int) {
  place = @now.selected else return
  number = (redex_number(@now.term, place) + by).floor_mod(redex_count(@now.term))
  selected = numbered_redex(@now.term, number) else panic("a redex that was counted is missing")
  @now = Stage { ..@now, selected }
}

// Does nothing if the term is finished, or if the next one would be too large.
pub fn Trail.take_step(edit self) {
  next = @now.next_step() else return
  if part_count(next.after) is none { return }

  tally = @now.tally.plus(Tally.of(next.action))
  match next.action {
    :substitution => @arrive(next.after, :substitution, tally)

    // The selection stays, so that the substitution that needed this comes next.
    :renaming(_, from, to) =>
      @push(Stage { ..@now, term: next.after, move: :renaming(from, to), tally, repeats: none })
  }
}

// Adds the steps of an attempt that began at the current term.
pub fn Trail.take_run(edit self, attempt: Attempt) {
  if attempt.tally.steps() == 0 { return }
  @arrive(attempt.term, :run(attempt.strategy, attempt.outcome), @now.tally.plus(attempt.tally))
}

pub fn Trail.undo(edit self) {
  if @earlier.pop() is some(stage) { @now = stage.value }
}

pub fn Trail.restart(edit self) { self = Trail.new(@stage(0).term, @strategy) }

fn Trail.arrive(edit self, term: Term, move: Move, tally: Tally) {
  var repeats: Int? = none
  for index in 0..@stage_count() {
    stage = @stage(index)
    if stage.tally.substitutions < tally.substitutions and is_same(stage.term, term) {
      repeats = stage.tally.steps()
      break
    }
  }

  @push(Stage { term, selected: @strategy.choose(term), move, tally, repeats })
}

fn Trail.push(edit self, take stage: Stage) { @earlier.push(Frozen.of(replace(edit @now, stage))) }
