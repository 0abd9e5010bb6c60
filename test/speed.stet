// Times the built program on short terms that keep growing.
import /src/library { Library }
import ./student { Student }

const too_large = "0 renamings grew past 20,000 parts"

fn check_known_counts() {
  for (term, count) in [("Y succ", "39,907"), ("Y K", "39,961")] {
    var student = Student.new(term)
    student.run(10s)
    student.expect_to_see([
      "The run ended: outermost-first grew past 20,000 parts.",
      "your steps {count} substitutions 0 renamings",
    ])
  }

  var student = Student.new("Y f")
  student.wait_for_rows(10s)
  student.expect_to_see([
    "none finished",
    "outermost-first 9,994 substitutions {too_large}",
    "innermost-first 9,992 substitutions {too_large}",
    "call-by-name 2 substitutions 0 renamings stopped",
    "call-by-value 9,994 substitutions {too_large}",
  ])
}

// Terms that grow under λs, to the left, to the right and by turns.
const light_terms: List<Text> = [
  "Y 3",
  "Y (pair 1)",
  "Y (plus 1)",
  `(λx. x x x) (λx. x x x)`,
  `Y (λr x. x r)`,
  `Y (λr x. r x x)`,
  "factorial 3",
]

// README.md names these kinds as slower, since the redex grows too, or a λ is renamed each time.
// Each has a time limit of its own.
const heavy_terms: Map<Text, Duration> = Map.of_pairs([
  ("Y pred", 30s),
  (`Y (λr n. r (succ n)) 0`, 30s),
  (`Y (λr x. r (f x)) a`, 30s),
  ("Y times", 90s),
])

// The rows take every strategy to its end, as a run does.
fn check_rows(term: Str, limit: Duration) {
  var student = Student.new(term)
  student.wait_for_rows(limit)
  student.expect_to_see(["grew past 20,000 parts"])
}

fn main() {
  check_known_counts()
  standard_terms = Library.standard().definitions.keys().map(name => "Y {name}")
  for term in standard_terms + light_terms {
    if not heavy_terms.has(term) { check_rows(term, 10s) }
  }

  for term, limit in heavy_terms { check_rows(term, limit) }
}
