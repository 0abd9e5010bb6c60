// Presses keys in the built program, PROGRAM, and times its answers. Every script drives it this
// way.
import error
import exec
import io
import settings
import tasks
import extra/tui

pub const left = "\x1b[D"
pub const right = "\x1b[C"
pub const up = "\x1b[A"
pub const page_up = "\x1b[5~"
pub const page_down = "\x1b[6~"
pub const clear_line = "\x15"

pub fn pasted(text: Str) -> Text { "\x1b[200~{text}\x1b[201~" }

// The program, on a terminal of its own. `output` is all that it has written there.
pub type Student { child: exec.Child, screen: tui.Pane, title: Text, output: List<u8> = [] }

// Starts the program on a file that holds `text`, or with no arguments, and waits for its screen.
pub fn Student.new(
  text: Str?,
  size: (tui.Dimension, tui.Dimension) = (80, 24),
  limit: Duration = 10s,
) -> Student {
  (columns, rows) = size
  program = settings.program("PROGRAM") else panic("PROGRAM isn't set")
  if text is some(contents) { io.save("terms.lam", contents) }
  command: Command = if text is none { program } else { "{program} terms.lam" }
  options = exec.Start {
    input: :terminal,
    output: :terminal,
    error: :terminal,
    rows,
    columns,
    settings: [exec.EnvVar { name: "TERM", value: "xterm-256color" }],
    input_permit: exec.any_input(),
  }

  :started(child) = exec.start(command, options) else panic("it didn't start")
  title = text?.first_bytes(30) else "the first example"
  var student = Student { child, screen: tui.Pane.new(columns, rows, 0), title }
  student.wait_for("the first screen", limit, shown => shown.contains("q quit"))
  student
}

pub fn Student.press(self, keys: Str) {
  terminal = Exec.stream(@child, :input) else panic("it has no terminal")
  terminal.add(keys.bytes)
}

// Plays the next piece of output on the screen, or returns false if the program has closed it.
fn Student.take_output(edit self, what: Str, start: MonotonicTime, limit: Duration) -> Bool {
  remaining = limit - (Clock.monotonic() - start)
  if remaining <= 0s { fail @failure("{what} took over {limit}") }
  terminal = Exec.stream(@child, :input) else panic("it has no terminal")
  piece = tasks.limit_waits(remaining, () => terminal.next()) catch e {
    fail @failure("{what} didn't come within {limit}: {e}")
  }

  bytes = piece else return false
  _ = @screen.push(bytes)
  @output.extend(bytes)
  true
}

// The words on the screen, with one space between each.
fn Student.shown(self) -> Text { @screen.frame(0).text().words().list().join(" ") }

// Waits for the screen to be as `is_ready` wants it, and prints how long that took.
fn Student.wait_for(edit self, what: Str, limit: Duration, is_ready: fn(Str) -> Bool) {
  start = Clock.monotonic()
  while @screen.is_updating() or not is_ready(@shown()) {
    if not @take_output(what, start, limit) { fail @failure("it ended before {what}") }
  }

  taken = Clock.monotonic() - start
  Console.print("On {@title}, {what} took {taken.ms()} ms")
}

pub fn Student.wait_to_see(edit self, text: Str, limit: Duration) {
  @wait_for("showing {text}", limit, shown => shown.contains(text))
}

pub fn Student.run(edit self, limit: Duration) {
  @press("f")
  @wait_for("the run", limit, shown => shown.contains("⋯") and not shown.contains("Finishing"))
}

pub fn Student.wait_for_rows(edit self, limit: Duration) {
  @wait_for("the rows", limit, shown => not shown.contains("still"))
}

// Presses the keys at once, and then opens the help and closes it.
pub fn Student.hold(edit self, key: Str, presses: Size, limit: Duration) {
  @press(key.repeat(presses) + "?")
  @wait_for("{presses} keys", limit, shown => shown.contains("One Step Apart"))
  @press("\x1b")
  @wait_for("closing the help", limit, shown => not shown.contains("One Step Apart"))
}

// Presses q, and checks that the program ends cleanly.
pub fn Student.quit(edit self, limit: Duration) {
  @press("q")

  // It can't end while the terminal's buffer is full.
  start = Clock.monotonic()
  while @take_output("quitting", start, limit) {}

  // The interface survives a panic, and reports it this way once the screen has closed.
  if @output.cut_bytes("task stopped").1 is some(report) {
    fail @failure("it panicked{report.first_items(1000).utf8_lossy()}")
  }

  if exec.wait_for_end(@child) is not :exited(0) { fail @failure("it didn't end cleanly") }
}

pub fn Student.expect_to_see(self, texts: [Text]) {
  for text in texts {
    if not @shown().contains(text) { fail @failure("it didn't show {text}") }
  }
}

pub fn Student.expect_never_shown(self, texts: [Text]) {
  for text in texts {
    if @output.contains(text) { fail @failure("it showed {text}") }
  }
}

fn Student.failure(self, problem: Str) -> error.Error {
  Console.print(@screen.frame(0).text())
  error.other("On {@title}, {problem}")
}
