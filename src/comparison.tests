import ./library { Library }
import ./samples { read_with }

fn verdict_on(text: Str) -> Text {
  var comparison = Comparison.new(read_with(Library.standard(), text))
  expect comparison.verdict() == "still counting"
  while comparison.is_running() { comparison.advance(1000) }
  comparison.verdict()
}

test "the verdict names the strategy that does better" {
  expect verdict_on("(λx. f x x x) (I a)") == "innermost-first saves 2 substitutions"
  expect verdict_on("(λx. b) (I a)") == "outermost-first saves 1 substitution"
  expect verdict_on("I (I a)") == "both take as many substitutions"
  expect verdict_on("K I omega") == "only outermost-first finished"
  expect verdict_on("omega") == "neither finished"
}
