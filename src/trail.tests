import ./library { Library }
import ./samples { read_with, written }

fn trail_of(text: Str, strategy: Strategy = :outermost) -> Trail {
  Trail.new(read_with(Library.standard(), text), strategy)
}

test "the student picks a redex, and the strategy selects again afterward" {
  var trail = trail_of("f (I a) (I b) (I c)")
  trail.move_selection(-1)
  trail.take_step()
  expect written(trail.now.term) == "f ((λx.x) a) ((λx.x) b) c"
  trail.take_step()
  expect written(trail.now.term) == "f a ((λx.x) b) c"
}

test "the selection stays on a redex through its renaming" {
  var trail = trail_of("f (I a) (K y)")
  trail.move_selection(1)
  trail.take_step()
  expect trail.now.move == Move.renaming("y", "y1") and trail.now.repeats is none
  trail.take_step()
  expect written(trail.now.term) == "f ((λx.x) a) (λy1.y)"
  expect trail.now.tally == Tally { substitutions: 1, renamings: 1 }
}

test "a chosen name is for one renaming, and comes back when that's undone" {
  var trail = trail_of("(λx y z. x y z) (y z)")
  expect trail.choose_name("a") is none and trail.stage_count() == 1
  chosen = copy trail
  trail.take_step()
  expect trail.now.move == Move.renaming("y", "a")
  trail.take_step()
  expect trail.now.move == Move.renaming("z", "z1")
  for _ in 0..2 { trail.undo() }
  expect trail == chosen
}

test "a name that's refused leaves the one that was chosen before" {
  var trail = trail_of("(λx y. x y) (y z)")
  _ = trail.choose_name("a")
  chosen = copy trail
  expect trail.choose_name("z") == :still_clashes and trail == chosen
}

test "a name is forgotten at a new pick, even of the same redex" {
  start = trail_of("(λx y. x y) y")
  var trail = copy start
  _ = trail.choose_name("a")
  match each(0..3) {
    0 => trail.move_selection(1)
    1 => trail.follow(:outermost)
    else => trail.restart()
  }

  expect trail == start
}

test "undo brings back the term, the count and the selection" {
  var trail = trail_of("f (I a) (I b)")
  trail.move_selection(1)
  before = copy trail
  trail.take_step()
  trail.undo()
  expect trail == before
  trail.undo()
  expect trail == before
}

test "a term that comes back under other names is noticed" {
  var trail = trail_of("I ((λa. a a) (λb. b b))")
  trail.take_step()
  expect trail.now.repeats is none
  trail.take_step()
  expect trail.now.repeats == 1 and not trail.now.is_finished()
}

test "a step that would pass the limit isn't taken, and the term isn't called finished" {
  var trail = trail_of("(λx. x x) 5000")
  trail.take_step()
  expect trail.stage_count() == 1 and not trail.now.is_finished()
}

test "stepping by hand takes as many steps as the strategy's own attempt" {
  strategy = each(Strategy.all)
  for exercise in Library.standard().exercises {
    var attempt = Attempt.new(strategy, exercise.term, limit: 60)
    attempt.advance(Int.max_value())
    var by_hand = Trail.new(exercise.term, strategy), at_once = copy by_hand
    for _ in 0..attempt.tally.steps() { by_hand.take_step() }
    at_once.take_run(attempt)
    for trail in [by_hand, at_once] {
      expect trail.now.term == attempt.term() and trail.now.tally == attempt.tally
      expect trail.now.is_finished() == (attempt.outcome is :finished)
    }
  }
}
