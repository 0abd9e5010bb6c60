// Presses keys in the built program, PROGRAM, and times its answers.
import error
import exec
import io
import settings
import tasks
import extra/tui

// The program, on a terminal of its own.
pub type Student { child: exec.Child, screen: tui.Pane, title: Text }

pub fn Student.new(term: Str) -> Student {
  program = settings.program("PROGRAM") else panic("PROGRAM isn't set")
  io.save("term.lam", term)
  options = exec.Start {
    input: :terminal,
    output: :terminal,
    rows: 24,
    columns: 80,
    input_permit: exec.any_input(),
  }

  :started(child) = exec.start("{program} term.lam", options) else panic("it didn't start")
  var student = Student { child, screen: tui.Pane.new(80, 24, 0), title: term.first_bytes(30) }
  student.wait_for("the first screen", 10s, shown => shown.contains("q quit"))
  student
}

fn Student.press(self, keys: Str) {
  terminal = Exec.stream(@child, :input) else panic("it has no terminal")
  terminal.add(keys.bytes)
}

// The words on the screen, with one space between each.
fn Student.shown(self) -> Text { @screen.frame(0).text().words().list().join(" ") }

// Waits for the screen to be as `is_ready` wants it, and prints how long that took.
fn Student.wait_for(edit self, what: Str, limit: Duration, is_ready: fn(Str) -> Bool) {
  terminal = Exec.stream(@child, :input) else panic("it has no terminal")
  start = Clock.monotonic()
  while @screen.is_updating() or not is_ready(@shown()) {
    left = limit - (Clock.monotonic() - start)
    output = if left > 0s {
      tasks.limit_waits(left, () => terminal.next()) catch _ { none }
    } else {
      none
    }

    _ = @screen.push(output else fail @failure("{what} took over {limit}"))
  }

  taken = Clock.monotonic() - start
  Console.print("On {@title}, {what} took {taken.ms()} ms")
}

pub fn Student.run(edit self, limit: Duration) {
  @press("f")
  @wait_for("the run", limit, shown => shown.contains("⋯") and not shown.contains("Finishing"))
}

pub fn Student.count(edit self, limit: Duration) {
  @wait_for("counting", limit, shown => not shown.contains("still"))
}

// Presses the keys at once, and then opens the help and closes it.
pub fn Student.hold(edit self, key: Str, presses: Size, limit: Duration) {
  @press(key.repeat(presses) + "?")
  @wait_for("{presses} keys", limit, shown => shown.contains("One Step Apart"))
  @press("\x1b")
  @wait_for("closing the help", limit, shown => not shown.contains("One Step Apart"))
}

pub fn Student.expect_to_see(self, texts: [Text]) {
  for text in texts {
    if not @shown().contains(text) { fail @failure("it didn't show {text}") }
  }
}

fn Student.failure(self, problem: Str) -> error.Error {
  Console.print(@screen.frame(0).text())
  error.other("On {@title}, {problem}")
}
