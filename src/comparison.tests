import ./library { Library }
import ./samples { read_with }

fn verdict_on(text: Str) -> Text {
  var comparison = Comparison.new(read_with(Library.standard(), text))
  expect comparison.verdict() == "still counting"
  while comparison.is_running() { comparison.advance(1000) }
  comparison.verdict()
}

test "the verdict names the strategy that does better" {
  expect verdict_on("(λx. f x x x) (I a)") == "innermost-first saves 2 substitutions"
  expect verdict_on("(λx. b) (I a)") == "outermost-first saves 1 substitution"
  expect verdict_on("I (I a)") == "both take as many substitutions"
  expect verdict_on("K I omega") == "only outermost-first finished"
  expect verdict_on("omega") == "neither finished"
}

fn standard_comparison(note: Str) -> Comparison {
  library = Library.standard()
  exercise = library.exercises.first_where(exercise => exercise.source.note.starts_with(note))
    else panic("no standard term says {note}")
  var comparison = Comparison.new(exercise.term)
  comparison.advance(Int.max_value())
  comparison
}

test "the standard terms show what their notes say" {
  expect standard_comparison("Innermost-first saves").verdict().starts_with("innermost-first saves")
  expect standard_comparison("Outermost-first saves").verdict().starts_with("outermost-first saves")
  expect standard_comparison("Only outermost").verdict() == "only outermost-first finished"
  expect standard_comparison("Neither").verdict() == "neither finished"
  expect standard_comparison(each("A name has", "A clash")).attempts
    .all(attempt => attempt.tally.renamings > 0)
}

test "renamings don't decide which is better, or by how much" {
  expect verdict_on("(λx. f x x) (K y)") == "innermost-first saves 1 substitution"

  // Innermost-first takes two steps more here, since it renames three λs that are thrown away.
  expect verdict_on("(λx. f x x x) (I a) ((λx. b) ((λx p q r. x) (p q r)))")
    == "innermost-first saves 1 substitution"
}
