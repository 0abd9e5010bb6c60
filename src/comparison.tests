import ./library { Library }
import ./samples { Sketch, read_with }

fn verdict_on(text: Str) -> Text {
  var comparison = Comparison.new(read_with(Library.standard(), text))
  expect comparison.verdict() == "still counting"
  while comparison.is_running() { comparison.advance(1000) }
  comparison.verdict()
}

test "the verdict names the strategies that finished soonest" {
  expect verdict_on("(λx. f x x x) (I a)") == "quickest: innermost-first, call-by-value"
  expect verdict_on("(λx. b) (I a)") == "quickest: outermost-first, call-by-name"
  expect verdict_on("I (I a)") == "all four tie"
  expect verdict_on("K I omega") == "quickest: outermost-first, call-by-name"
  expect verdict_on("omega") == "none finished"
}

test "a strategy that stopped isn't quickest, with fewer substitutions or as many" {
  expect verdict_on("plus 2 3") == "quickest: outermost-first, innermost-first"
  expect verdict_on("g ((λx. λz. x z z) (λu. u)) ((λx. b) (I a))") == "quickest: outermost-first"
  expect verdict_on("λz. omega") == "none finished"
}

fn standard_comparison(note: Str) -> Comparison {
  library = Library.standard()
  exercise = library.exercises.first_where(exercise => exercise.source.note.starts_with(note))
    else panic("no standard term says {note}")
  var comparison = Comparison.new(exercise.term)
  comparison.advance(Int.max_value())
  comparison
}

test "the standard terms show what their notes say" {
  expect standard_comparison("Innermost-first saves").verdict() == "quickest: innermost-first"
  expect standard_comparison("Outermost-first saves").verdict()
    == "quickest: outermost-first, call-by-name"
  expect standard_comparison("Only two").verdict() == "quickest: outermost-first, call-by-name"
  expect standard_comparison("No strategy").verdict() == "none finished"
  expect standard_comparison(each("A name has", "A clash")).attempts
    .all(attempt => (attempt.tally.renamings > 0) == (attempt.outcome is not :stopped))
}

test "renamings don't decide which is quickest" {
  expect verdict_on("(λx. f x x) (K y)") == "quickest: innermost-first, call-by-value"

  // Innermost-first takes two steps more here, since it renames three λs that are thrown away.
  expect verdict_on("(λx. f x x x) (I a) ((λx. b) ((λx p q r. x) (p q r)))")
    == "quickest: innermost-first, call-by-value"
}

test "the verdict waits for a strategy that could still win or tie, and no longer" {
  // Each turn is one step. Outermost-first takes one, and finds in the next that it has finished.
  var comparison = Comparison.new(read_with(Library.standard(), "(λx. b) (I (K y))"))
  comparison.advance(1)
  expect comparison.verdict() == "still counting"

  // Innermost-first is level, after a renaming, but its term needs at least one more substitution.
  comparison.advance(1)
  expect comparison.attempts[1].tally.substitutions == 1 and comparison.is_running()
  expect comparison.verdict() == "quickest: outermost-first, call-by-name"
}

test "a verdict that's given early is never taken back" (body: Sketch, argument: Sketch) {
  var comparison = Comparison.new(Sketch.redex(:x, body, argument).term())
  for _ in 0..30 {
    before = comparison.verdict()
    comparison.advance(1)
    if before != "still counting" { expect comparison.verdict() == before }
  }

  expect comparison.is_running() or comparison.verdict() != "still counting"
}
