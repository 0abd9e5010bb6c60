// Times the built program, PROGRAM, on short terms that keep growing, and on the large terms that
// they leave under Now.
import error
import exec
import io
import settings
import tasks
import extra/tui
import /src/library { Library }

// The program, on a terminal of its own.
type Student { child: exec.Child, screen: tui.Pane, term: Text }

fn Student.new(term: Str) -> Student {
  program = settings.program("PROGRAM") else panic("PROGRAM isn't set")
  io.save("term.lam", term)
  options = exec.Start {
    input: :terminal,
    output: :terminal,
    rows: 24,
    columns: 80,
    input_permit: exec.any_input(),
  }

  :started(child) = exec.start("{program} term.lam", options) else panic("it didn't start")
  var student = Student { child, screen: tui.Pane.new(80, 24, 0), term }
  student.wait_for("the first screen", 10s, shown => shown.contains("q quit"))
  student
}

fn Student.press(self, keys: Str) {
  terminal = Exec.stream(@child, :input) else panic("it has no terminal")
  terminal.add(keys.bytes)
}

// The words on the screen, with one space between each.
fn Student.shown(self) -> Text { @screen.frame(0).text().words().list().join(" ") }

// Waits for the screen to be as `is_ready` wants it, and prints how long that took.
fn Student.wait_for(edit self, what: Str, limit: Duration, is_ready: fn(Str) -> Bool) {
  terminal = Exec.stream(@child, :input) else panic("it has no terminal")
  start = Clock.monotonic()
  while @screen.is_updating() or not is_ready(@shown()) {
    left = limit - (Clock.monotonic() - start)
    output = if left > 0s {
      tasks.limit_waits(left, () => terminal.next()) catch _ { none }
    } else {
      none
    }

    _ = @screen.push(output else fail @failure("{what} took over {limit}"))
  }

  taken = Clock.monotonic() - start
  Console.print("On {@term}, {what} took {taken.ms()} ms")
}

fn Student.run(edit self, limit: Duration) {
  @press("f")
  @wait_for("the run", limit, shown => shown.contains("⋯") and not shown.contains("Finishing"))
}

fn Student.count(edit self, limit: Duration) {
  @wait_for("counting", limit, shown => not shown.contains("still"))
}

// Holds ↑ down, and then asks for the help.
fn Student.scroll(edit self, limit: Duration) {
  @press("\x1b[A".repeat(100) + "?")
  @wait_for("100 keys", limit, shown => shown.contains("Lambda Terms One Step Apart"))
}

fn Student.expect_to_see(self, texts: [Text]) {
  for text in texts {
    if not @shown().contains(text) { fail @failure("it didn't show {text}") }
  }
}

fn Student.failure(self, problem: Str) -> error.Error {
  Console.print(@screen.frame(0).text())
  error.other("On {@term}, {problem}")
}

const too_large = "0 renamings grew past 20,000 parts"

fn check_known_counts() {
  for (term, count) in [("Y succ", "39,907"), ("Y K", "39,961")] {
    var student = Student.new(term)
    student.run(10s)
    student.expect_to_see([
      "The run ended: outermost-first grew past 20,000 parts.",
      "your steps {count} substitutions 0 renamings",
    ])
  }

  var student = Student.new("Y f")
  student.count(10s)
  student.expect_to_see([
    "none finished",
    "outermost-first 9,994 substitutions {too_large}",
    "innermost-first 9,992 substitutions {too_large}",
    "call-by-name 2 substitutions 0 renamings stopped",
    "call-by-value 9,994 substitutions {too_large}",
  ])
}

// Terms that grow under λs, to the left, to the right and by turns.
const light_terms: List<Text> = [
  "Y 3",
  "Y (pair 1)",
  "Y (plus 1)",
  `(λx. x x x) (λx. x x x)`,
  `Y (λr x. x r)`,
  `Y (λr x. r x x)`,
  "factorial 3",
]

// README.md names these kinds as slower, since the redex grows too, or a λ is renamed each time.
const heavy_terms: List<Text> = [
  "Y pred",
  `Y (λr n. r (succ n)) 0`,
  `Y (λr x. r (f x)) a`,
  "Y times",
]

// The rows take every strategy to its end, as a run does.
fn check_rows(term: Str, limit: Duration) {
  var student = Student.new(term)
  student.count(limit)
  student.expect_to_see(["grew past 20,000 parts"])
}

fn check_long_list() {
  var student = Student.new("Y (pair 1)")
  student.run(10s)
  student.count(10s)
  student.expect_to_see([
    "your steps 6,652 substitutions",
    "outermost-first 6,652 substitutions",
    "innermost-first 9,985 substitutions",
    "call-by-name 4 substitutions",
    "call-by-value 1,665 substitutions",
  ])
  student.scroll(5s)
}

fn main() {
  check_known_counts()
  check_long_list()
  standard_terms = Library.standard().definitions.keys().map(name => "Y {name}")
  for term in standard_terms + light_terms {
    if not heavy_terms.has(term) { check_rows(term, 10s) }
  }

  for term in heavy_terms {
    check_rows(term, if term == "Y times" { 90s } else { 30s })
  }
}
