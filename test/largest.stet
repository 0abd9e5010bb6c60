// Steps through the largest terms and files in the built program.
//
// Each must be drawn, take keys while the strategies are counted, and end without a panic. A run
// that needs more substitutions than the limit must give up, and say so.
import tasks
import ./student { Student, clear_line, left, page_down, page_up, pasted, right }

const patience = 30s

fn start(title: Str, text: Str) -> Student {
  Console.print(title)
  Student.new(text, size: (160, 50), limit: patience)
}

fn names(count: Size) -> Text { List.filled_by(count, n => "v{n}").join(" ") }

fn most_names_to_rename() -> Text { "(λx {names(6600)}. x) ({names(6600)})" }

fn largest_files() -> List<(Text, Text)> {
  definitions = List.filled_by(5000, n => "d{n} = λa. a {n % 20}\n").join("")
  pairs = List.filled_by(2199, n => "p{n + 1} = λs. s 1 p{n}\n").join("")
  [
    ("a large number", "succ 9990"),
    ("the deepest term", "(λx {names(19_990)}. x) v19989"),
    ("the longest row", "(λx. {"x ".repeat(9990)}) y"),
    ("the most clashes", "(λx {"y ".repeat(19_990)}. x) y"),
    ("the most names to rename", most_names_to_rename()),
    ("a step that's too large", "(λx {"y ".repeat(9990)}. x x) (λ{"z ".repeat(9990)}. z)"),
    ("the most parentheses", "{"(".repeat(4090)}I a{")".repeat(4090)}"),
    ("many definitions", definitions + "I ".repeat(6600)),
    ("a long list of pairs", "p0 = 0\n{pairs}p2199"),
  ]
}

fn check_keys(title: Str, text: Str) {
  var student = start(title, text)
  _ = tasks.sleep(200ms)  // This gives the strategies a turn.
  student.press("\r\r{left}\rin\r{page_up}{page_down}ub\r{left}\rrv\r{right}\r")
  student.quit(patience)
}

// The term begins with a renaming of λv0, for which the name `refused` won't do.
fn check_long_name(title: Str, text: Str, refused: Str) {
  var student = start("a long name among {title}", text)
  student.press("c{refused}\r{clear_line}{pasted("mine".repeat(250))}\r\r")
  student.wait_to_see("v0→mine", patience)
  student.press("\ruu")
  student.quit(patience)
}

// The strategy would take over 250,000 substitutions on the term, with no loop and no large term.
fn check_longest_run(key: Str, strategy: Str, text: Str) {
  var student = start("the longest run by {strategy}", text)
  student.press("{key}f")
  student.wait_to_see("The run ended: {strategy} gave up at 100,000.", 120s)
  student.expect_never_shown(["Finished", "stops here"])
  student.quit(patience)
}

fn main() {
  for (title, text) in largest_files() { check_keys(title, text) }

  check_long_name("the most λs", "(λx {names(19_990)}. x v0) v0", "v19989")
  check_long_name("the most uses", "(λx v0. x {"v0 ".repeat(9990)}) v0", "x")
  check_long_name("the most clashes", most_names_to_rename(), "v6599")

  check_longest_run("o", "outermost-first", "17 2 I a")
  check_longest_run("b", "call-by-name", "17 2 I a")
  check_longest_run("v", "call-by-value", "17 (λn x. 2 n x) I a")
}
