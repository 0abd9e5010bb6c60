// Times the built program, PROGRAM, on short terms that keep growing.
import error
import exec
import io
import settings
import tasks
import extra/tui

// The program, on a terminal of its own.
type Student { child: exec.Child, screen: tui.Pane, term: Text }

fn Student.new(term: Str) -> Student {
  program = settings.program("PROGRAM") else panic("PROGRAM isn't set")
  io.save("term.lam", term)
  options = exec.Start {
    input: :terminal,
    output: :terminal,
    rows: 24,
    columns: 80,
    input_permit: exec.any_input(),
  }

  :started(child) = exec.start("{program} term.lam", options) else panic("it didn't start")
  var student = Student { child, screen: tui.Pane.new(80, 24, 0), term }
  _ = student.wait_for("the first screen", 10s, shown => shown.contains("q quit"))
  student
}

fn Student.press(self, keys: Str) {
  terminal = Exec.stream(@child, :input) else panic("it has no terminal")
  terminal.add(keys.bytes)
}

// The words on the screen, with one space between each.
fn Student.shown(self) -> Text { @screen.frame(0).text().words().list().join(" ") }

// Returns how long it took for the screen to be as `is_ready` wants it.
fn Student.wait_for(edit self, what: Str, limit: Duration, is_ready: fn(Str) -> Bool) -> Duration {
  terminal = Exec.stream(@child, :input) else panic("it has no terminal")
  start = Clock.monotonic()
  while @screen.is_updating() or not is_ready(@shown()) {
    left = limit - (Clock.monotonic() - start)
    output = if left > 0s {
      tasks.limit_waits(left, () => terminal.next()) catch _ { none }
    } else {
      none
    }

    _ = @screen.push(output else fail @failure("{what} took over {limit}"))
  }

  taken = Clock.monotonic() - start
  Console.print("On {@term}, {what} took {taken.ms()} ms")
  taken
}

fn Student.run(edit self, limit: Duration) -> Duration {
  @press("f")
  @wait_for("the run", limit, shown => shown.contains("⋯") and not shown.contains("Finishing"))
}

fn Student.count(edit self, limit: Duration) -> Duration {
  @wait_for("counting", limit, shown => not shown.contains("still"))
}

fn Student.expect_to_see(self, texts: [Text]) {
  for text in texts {
    if not @shown().contains(text) { fail @failure("it didn't show {text}") }
  }
}

fn Student.failure(self, problem: Str) -> error.Error {
  Console.print(@screen.frame(0).text())
  error.other("On {@term}, {problem}")
}

const too_large = "0 renamings grew past 20,000 parts"

fn main() {
  for (term, count) in [("Y succ", "39,907"), ("Y K", "39,961")] {
    var student = Student.new(term)
    _ = student.run(10s)
    student.expect_to_see([
      "The run ended: outermost-first grew past 20,000 parts.",
      "your steps {count} substitutions 0 renamings",
    ])
  }

  var student = Student.new("Y f")
  _ = student.count(10s)
  student.expect_to_see([
    "none finished",
    "outermost-first 9,994 substitutions {too_large}",
    "innermost-first 9,992 substitutions {too_large}",
    "call-by-name 2 substitutions 0 renamings stopped",
    "call-by-value 9,994 substitutions {too_large}",
  ])
}
