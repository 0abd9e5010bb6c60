// These tests run the real main on a fake terminal. Time is simulated, so waiting takes no time.
import sockets { FakeSignals }
import system { FakeDisk, FakeEnv, FakeLog, FakeStdin, FakeStdout }
import unix { FakeTerminal }
import ./view/screen { Screen, stopped }

with Env = FakeEnv.new(),
  Fs, Disk, FileInfo, FileControl = FakeDisk.new(),
  Log = FakeLog.new(),
  Signals = FakeSignals.new(),
  Stdin = FakeStdin { input: [], stays_open: true },
  Stdout, Console = FakeStdout.new(),
  Terminal = FakeTerminal.new()

test "q quits, and the terminal is put back" {
  // If the q were lost, the program would rightly keep running.
  run_as_written()
  Stdin.after(2s, "q")
  expect main() == 0 and Terminal.mode is :normal
  expect Stdout.out.contains("Now")
}

test "Ctrl-C isn't a success" {
  run_as_written()
  Stdin.after(1s, "\x03")
  expect main() == 130
}

test "the terminal is put back after SIGTERM" {
  run_as_written()  // If the signal were lost, the program would rightly keep running.
  Signals.after(1s, :term)
  _ = main()
  expect Terminal.mode is :normal and Signals.exit_signal == :term
}

test "it says so if there's no terminal" {
  Terminal.attached = false
  expect main() == 1 and Log.lines.any(line => line.contains("can't use the terminal"))
}

// Runs the program until it has drawn its first screen, and returns its exit code.
fn run_with(arguments: List<Text>) -> u8 {
  run_as_written()
  Env.arguments = arguments
  Stdin.after(1s, "q")
  main()
}

test "it starts with the file's first term" {
  Fs.files["own.lam"] = copy "self = λx. x x\nself apple\nself pear".bytes
  expect run_with(["own.lam"]) == 0 and Stdout.out.contains("apple")
}

test "--term can use the file's definitions" {
  Fs.files["own.lam"] = copy "self = λmine. mine mine\nself apple".bytes
  expect run_with(["own.lam", "--term", "self"]) == 0
  expect Stdout.out.contains("λmine.") and not Stdout.out.contains("apple")
}

// The first screen that the program would draw.
fn screen_with(arguments: List<Text>) -> Screen {
  Env.arguments = arguments
  Screen.of(load(cli.read<Options>("lambda")))
}

test "-t starts on its term, as --term does" {
  var screen = screen_with([each("-t", "--term"), "K a b"])
  expect screen.press("").contains("\n 0 start        K a b\n")
}

test "a file with no term starts on a standard one, and its definitions can be used" {
  Fs.files["own.lam"] = copy `twice = \f x. f (f x)`.bytes
  var screen = screen_with(["own.lam"])
  expect screen.press("").starts_with(" (λx y. x y x) (y z) ")
  expect screen.press("ttwice succ 0\rf").contains("\n λf.λx.f (f x)\n = 2 = twice\n")
  expect screen.counts("your steps").starts_with("8 substitutions")
}

const mine = """
  twice = \\f x. f (f x)
  square = λn.
    times n n        # An indented line continues the one above.

  twice square 2     # A line with no = is a term to reduce.
  twice (\\y. x) z
  """

test "a file's first term has its comment in the title, and is finished and compared" {
  Fs.files["mine.lam"] = copy mine.bytes
  var screen = screen_with(["mine.lam"])
  expect screen.press("").starts_with(" twice square 2  A line with no = is a term to reduce.\n")
  _ = screen.press("f")
  shown = screen.settle()
  expect shown.contains("\n = 16\n") and shown.contains("· quickest: innermost-first\n")
  expect screen.outcomes() == ["54 finished", "18 finished", stopped(5), stopped(8)]
  expect screen.counts("innermost-first") == "18 substitutions 1 renaming finished"
}

test "what can't be loaded is reported, and the screen isn't opened" {
  Fs.files["own.lam"] = copy "# Mine\nself = λx. x y".bytes
  expect run_with(["own.lam"]) == 1
  expect run_with(["missing.lam"]) == 1
  expect run_with(["--term", "(a"]) == 1
  expect run_with(["--term", "a\n (b"]) == 1
  expect run_with(["--term", "a = 1"]) == 1
  expect Stdout.out.is_empty()
  expect Log.lines == [
    "lambda: own.lam:2:14: y isn't a parameter or an earlier definition",
    "lambda: missing.lam: no such file or folder",
    "lambda: --term: column 3: expected a )",
    "lambda: --term: line 2, column 4: expected a )",
    "lambda: --term: expected a term, not a definition",
  ]
}

test "a file or a --term that mixes tabs and spaces is refused, at that line" {
  text = "\tplus 2 3\n  times 2 3"
  Fs.files["own.lam"] = copy text.bytes
  expect run_with(["own.lam"]) == 1 and run_with(["--term", text]) == 1
  expect Log.lines[0].starts_with("lambda: own.lam:2:1: tabs and spaces are mixed")
  expect Log.lines[1].starts_with("lambda: --term: line 2, column 1: tabs and spaces are mixed")
}
