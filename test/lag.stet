// Times the built program with a large term under Now.
import ./student { Student, up }

fn check_long_list() {
  var student = Student.new("Y (pair 1)")
  student.run(10s)
  student.wait_for_rows(10s)
  student.expect_to_see([
    "your steps 6,652 substitutions",
    "outermost-first 6,652 substitutions",
    "innermost-first 9,985 substitutions",
    "call-by-name 4 substitutions",
    "call-by-value 1,665 substitutions",
  ])
  student.hold(up, 100, 5s)
}

// A term of some 12,000 parts in each shape, around one that takes the limit of substitutions.
fn large_terms() -> List<Text> {
  long_run = "(17 2 I a)"
  [
    "{"(λs. s 1 ".repeat(1300)}{long_run}{")".repeat(1300)}",
    "{"(λs. s ".repeat(1300)}{long_run}{" 1)".repeat(1300)}",
    "λ{"y ".repeat(12_000)}. {long_run}",
    "g {long_run}{" y".repeat(6000)}",
    "g 6000 {long_run}",
  ]
}

// Whatever is under Now, it holds up neither the rows, nor a run, nor the keys.
fn check_large_term(term: Str) {
  var student = Student.new(term)
  student.hold("\r", 2, 5s)
  student.run(40s)
  student.wait_for_rows(40s)
  student.expect_to_see(["The run ended: outermost-first gave up at 100,000"])

  // The screen is drawn as often for ↑ as for a slice of work, and n writes the terms out afresh.
  student.hold(up, 300, 5s)
  student.hold("n", 50, 5s)
}

fn main() {
  check_long_list()
  for term in large_terms() { check_large_term(term) }
}
