// The keys as a whole, and the help that names them.
import /src/model { nameless, successors }
import ./help_keys { HelpKey, check_key }
import ./screen { FullColumns, FullRows, Screen, Start, escape }

type Columns = Int where 1 <= it <= 100
type Rows = Int where 1 <= it <= 40

type StepCount = Int where 0 <= it <= 40

test "the definitions and the help open and close" {
  var screen = Screen.new("x")
  expect screen.press("d").contains("K = λx y. x")
  expect not screen.press(escape).contains("K = λx y. x")
  expect screen.press("?").contains("an argument that's thrown away")
}

test "the help explains call-by-name, call-by-value and stopping, and all of it fits" {
  var screen = Screen.new("x")
  shown = screen.press("?")
  expect shown.contains("b, v          follow call-by-name or call-by-value")
  expect shown.contains("Call-by-name takes") and shown.contains("Call-by-value is")
  expect shown.contains("is finished only when none remains. From a stop, ← →, o or i go on.")
  expect shown.contains("close") and not shown.contains("…")
}

test "the help names c" {
  var screen = Screen.new("x")
  expect screen.press("?").contains("c             choose the new name")
}

test "at 80 by 24, the rows and the keys fit below any term, with a line of Steps" {
  var screen = Screen.new(each(Start.all).text())
  shown = screen.press(each("", "\r", "nf", "b\r", "bf", "nvf"))
  expect shown.trim_end().lines().last_items(7).map(line => line.words().first()?.trim_prefix("▸"))
    == ["outermost-first", "innermost-first", "call-by-name", "call-by-value", "your", "Enter", "r"]
  expect shown.contains("""
     Enter step  ←→ pick  o outermost  i innermost  b by name  v by value  f finish
     r restart  u undo  t type a term  l list terms  d definitions  ? help  q quit
    """)
  expect screen.steps_after("").last() == screen.app.trail.now.tally.steps()
}

test "Backspace undoes, as u does" {
  var screen = Screen.new("plus 2 3")
  shown = screen.press("\r")
  expect screen.press("\r\x7f") == shown
}

test "an undo doesn't take back a restart" {
  var screen = Screen.new("plus 2 3")
  expect screen.steps_after("\r\rru") == [0]
  expect screen.counts("your steps") == "0 substitutions 0 renamings so far"
}

test "any keys on any screen leave it truthful about finishing" (
  choices: List<u8>,
  columns: Columns,
  rows: Rows,
) {
  var screen = Screen.new("(λx y. x (x y)) (K y) (S K omega)", (columns, rows))
  for choice in choices.first_items(25) {
    events = screen.session.active_events()
    screen.session.send_event(events[choice % events.size])
    if screen.press("").contains("Finished:") {
      expect successors(nameless(screen.app.trail.now.term)).is_empty()
    }
  }
}

test "every key does what the help says, and every step can be brought into view" (
  start: Start,
  taken: StepCount,
  keys: List<HelpKey>,
  columns: FullColumns,
  rows: FullRows,
) {
  set_time_limit(120s)
  var screen = Screen.new(start.text(), (columns, rows))
  _ = screen.press("\r".repeat(taken))
  for key in keys.first_items(12) { check_key(edit screen, key) }

  // A press moves by no more lines than are showing, so this passes every one.
  while screen.steps_after("").first() != 0 { check_key(edit screen, :page_up) }
  newest = screen.app.trail.now.tally.steps()
  while screen.steps_after("").last() != newest { check_key(edit screen, :page_down) }
}

test "every key does what the help says after the steps were scrolled back" {
  set_time_limit(120s)
  var screen = Screen.new(each(Start.all).text())
  _ = screen.press("\r".repeat(each(20, 31)))
  check_key(edit screen, :page_up)
  check_key(edit screen, each(HelpKey.all))
}
