// The steps that the student has taken from a term, and the redex that she has selected next.
import ./attempt { Attempt, Outcome }
import ./clash { Clash, Objection, next_clash }
import ./course { is_on_course }
import ./place { Place }
import ./redexes { is_redex_at, numbered_redex, redex_count, redex_number }
import ./same { is_same }
import ./shape { shape }
import ./step { Step, Tally, step }
import ./strategy { Strategy, has_no_redex, is_finished }
import ./term { Term, max_parts, part_count, size_of }

// How a stage was reached. A `run` is all the steps of an Attempt at once.
pub type Move = start | substitution | renaming(from: Text, to: Text) | run(Strategy, Outcome)

pub type Stage {
  pub readonly term: Term,
  // This is none if the term is finished, or the strategy has stopped.
  pub readonly selected: Place?,
  // The student's own name for the renaming that comes next.
  pub readonly chosen_name: Text? = none,
  pub readonly move: Move,
  // All the steps since the start.
  pub readonly tally: Tally,
  // The number of an earlier step with the same term, if substitutions have led back to it.
  pub readonly repeats: Int?,
}
  claim if @selected is some(place) { is_redex_at(@term, place) }
  claim if @chosen_name is some(name) { @next_clash() is some(clash) and clash.allows(name) }

pub fn Stage.is_finished(self) -> Bool {
  claim result == is_finished(@term)

  @selected is none and has_no_redex(@term)
}

// This is both the step that's shown and the one that `Trail.take_step` takes.
pub fn Stage.next_step(self) -> Step? {
  claim if @selected is some(place) {
    result == step(@term, place, @chosen_name)
  } else {
    result is none
  }

  // A chosen name is used just as it is, and can't turn the term into another.
  claim if @chosen_name is some(name) {
    result is some(next)
      and next.action is :renaming(_, _, to)
      and to == name
      and shape(next.after) == shape(@term)
  }

  step(@term, try @selected, @chosen_name)
}

// This is none unless the next step is a renaming.
pub fn Stage.next_clash(self) -> Clash? { next_clash(@term, try @selected) }

// Whether this is the stage that `taken` leads to from `before`, and says so.
spec fn Stage.follows(self, before: Stage, taken: Step) -> Bool {
  substitutions = @tally.substitutions - before.tally.substitutions
  renamings = @tally.renamings - before.tally.renamings
  @term == taken.after and match taken.action {
    :substitution => @move is :substitution and substitutions == 1 and renamings == 0
    :renaming(_, from, to) => @move == :renaming(from, to) and substitutions == 0 and renamings == 1
  }
}

spec fn Stage.comes_back_to(self, earlier: Stage) -> Bool {
  earlier.tally.substitutions < @tally.substitutions and shape(earlier.term) == shape(@term)
}

// Whether the strategy's pick is selected, with the program's own name for any renaming.
spec fn Stage.is_led_by(self, strategy: Strategy) -> Bool {
  @selected == strategy.pick(shape(@term)) and @chosen_name is none
}

pub type Trail {
  pub readonly now: Stage,
  earlier: List<Frozen<Stage>> = [],
  // This makes the selection after each substitution.
  pub readonly strategy: Strategy,
}
  // A redex is selected unless the strategy's rule leaves it none, even after an undo.
  claim if @now.selected is none { @strategy.reaches_no_redex(@now.term) }
  claim every stage in @earlier { stage.selected is not none }

pub fn Trail.new(start: Term, strategy: Strategy) -> Trail {
  claim result.now.term == start and result.now.tally == Tally {} and result.earlier.is_empty()
  claim result.strategy == strategy and result.now.is_led_by(strategy)
  claim is_on_course(strategy, start, result.now.term, result.now.tally)

  selected = strategy.choose(start)
  Trail {
    now: Stage { term: start, selected, move: :start, tally: Tally {}, repeats: none },
    strategy,
  }
}

pub fn Trail.stage_count(self) -> Size { @earlier.size + 1 }

pub fn Trail.stage(self, index: Size) -> read Stage {
  if index == @earlier.size { @now } else { @earlier[index].value }
}

// Whether the two trails have the same steps, terms and counts, whatever is selected now.
spec fn Trail.has_the_steps_of(self, other: Trail) -> Bool {
  @earlier == other.earlier
    and @now.term == other.now.term
    and @now.move == other.now.move
    and @now.tally == other.now.tally
    and @now.repeats == other.now.repeats
}

// Whether this is `before` with one more stage.
spec fn Trail.extends(self, before: Trail) -> Bool {
  @strategy == before.strategy and @earlier == before.earlier + [Frozen.of(before.now)]
}

// Whether the current stage is said to repeat an earlier one just when it does, by that one's
// number.
spec fn Trail.tells_of_repeats(self) -> Bool {
  if @now.repeats is some(number) {
    any stage in @earlier { @now.comes_back_to(stage) and stage.tally.steps() == number }
  } else {
    every stage in @earlier { not @now.comes_back_to(stage) }
  }
}

pub fn Trail.follow(edit self, strategy: Strategy) {
  claim @strategy == strategy and @now.is_led_by(strategy)
  claim @has_the_steps_of(old self)

  @strategy = strategy
  @now = Stage { ..@now, selected: strategy.choose(@now.term), chosen_name: none }
}

// Moves the selection to the right by that many redexes, and round from the last to the first.
// From a stop, one to the right is the first redex, and one to the left is the last.
pub fn Trail.move_selection(edit self, by: Int) {
  claim @has_the_steps_of(old self) and @strategy == old @strategy
  claim if by != 0 { @now.chosen_name is none }

  if by == 0 or @now.is_finished() { return }
  from = match @now.selected {
    some(place) => redex_number(@now.term, place)
    none => if by > 0 { -1 } else { 0 }
  }

  number = (from + by).floor_mod(redex_count(@now.term))
  selected = numbered_redex(@now.term, number) else panic("a redex that was counted is missing")
  @now = Stage { ..@now, selected, chosen_name: none }
}

// Gives the renaming that comes next this name, or else returns why it can't have it.
pub fn Trail.choose_name(edit self, name: Text) -> Objection? {
  claim @has_the_steps_of(old self) and @strategy == old @strategy
  claim @now.selected == old @now.selected
  claim (old @now).next_clash() is some(clash) and (result is none) == clash.allows(name)
  claim if result is none { @now.chosen_name == name } else { self == old self }

  clash = @now.next_clash() else panic("there's no renaming to choose a name for")
  objection = clash.objection_to(name)
  if objection is none { @now = Stage { ..@now, chosen_name: name } }
  objection
}

pub fn Trail.forget_name(edit self) { @now = Stage { ..@now, chosen_name: none } }

// Does nothing if nothing is selected, or if the next term would be too large.
pub fn Trail.take_step(edit self) {
  spec before = old @now
  claim if before.next_step() is some(next) and size_of(next.after) <= max_parts {
    @extends(old self) and @now.follows(before, next) and @now.chosen_name is none
  } else {
    self == old self
  }

  claim if @now.tally.substitutions > before.tally.substitutions { @tells_of_repeats() }
  claim if @now.tally.renamings > before.tally.renamings { @now.repeats is none }

  // A renaming leaves its redex selected. A student who follows the strategy stays on its course.
  claim if @now.tally.renamings > before.tally.renamings { @now.selected == before.selected }
  claim if before.is_led_by(@strategy) or @now.tally.substitutions > before.tally.substitutions {
    @now.is_led_by(@strategy)
  }

  claim every start: Term {
    if before.is_led_by(@strategy) and is_on_course(@strategy, start, before.term, before.tally) {
      is_on_course(@strategy, start, @now.term, @now.tally)
    }
  }

  next = @now.next_step() else return
  if part_count(next.after) is none { return }

  tally = @now.tally.plus(Tally.of(next.action))
  match next.action {
    :substitution => @arrive(next.after, :substitution, tally)

    // The selection stays, so that the substitution that needed this comes next.
    :renaming(_, from, to) => {
      move = Move.renaming(from, to)
      @push(Stage { term: next.after, selected: @now.selected, move, tally, repeats: none })
    }
  }
}

// Adds the steps of an attempt that began at the current term, and selects the strategy's pick.
pub fn Trail.take_run(edit self, attempt: Attempt) {
  require attempt.start == @now.term, attempt.strategy == @strategy
  claim @now.is_led_by(@strategy)
  claim if attempt.tally.steps() == 0 {
    @has_the_steps_of(old self) and @strategy == old @strategy
  } else {
    @extends(old self)
      and @tells_of_repeats()
      and @now.term == attempt.term()
      and @now.move == :run(attempt.strategy, attempt.outcome)
      and @now.tally.substitutions == old @now.tally.substitutions + attempt.tally.substitutions
      and @now.tally.renamings == old @now.tally.renamings + attempt.tally.renamings
  }

  // A run that ends at the size limit leaves the student looking at the step that was refused.
  claim if attempt.outcome is :too_large {
    @now.next_step() is some(next) and size_of(next.after) > max_parts
  }

  if attempt.tally.steps() == 0 { return @follow(@strategy) }
  @arrive(attempt.term(), :run(attempt.strategy, attempt.outcome), @now.tally.plus(attempt.tally))
}

pub fn Trail.undo(edit self) {
  claim if (old @earlier).is_empty() { self == old self } else { (old self).extends(self) }

  if @earlier.pop() is some(stage) { @now = stage.value }
}

pub fn Trail.restart(edit self) {
  claim @now.term == if (old @earlier).is_empty() { old @now.term } else { (old @earlier)[0].term }
  claim @now.tally == Tally {} and @earlier.is_empty()
  claim @strategy == old @strategy and @now.is_led_by(@strategy)

  self = Trail.new(@stage(0).term, @strategy)
}

fn Trail.arrive(edit self, term: Term, move: Move, tally: Tally) {
  proved require @now.selected is not none
  claim @extends(old self) and @now.term == term and @now.move == move and @now.tally == tally
  claim @now.is_led_by(@strategy) and @tells_of_repeats()

  var repeats: Int? = none
  for index in 0..@stage_count() {
    stage = @stage(index)
    if stage.tally.substitutions < tally.substitutions and is_same(stage.term, term) {
      repeats = stage.tally.steps()
      break
    }
  }

  @push(Stage { term, selected: @strategy.choose(term), move, tally, repeats })
}

fn Trail.push(edit self, take stage: Stage) {
  proved require @now.selected is not none
  proved require if stage.selected is none { @strategy.reaches_no_redex(stage.term) }

  @earlier.push(Frozen.of(replace(edit @now, stage)))
}
