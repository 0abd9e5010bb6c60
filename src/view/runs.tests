// Running a strategy with f.
import /src/strategy { Strategy }
import ./help_keys { HelpKey }
import ./screen { Screen, escape, right, stopped }

test "f finishes the term, and one undo takes that back" {
  var screen = Screen.new("factorial 3")
  _ = screen.press("\rf")
  screen.wait_for_run()
  shown = screen.press("")
  expect shown.contains(" = 6\n Finished") and shown.contains(" 694 ⋯ outermost")
  expect shown.contains("your steps          694 substitutions")
  expect screen.press("u").contains("your steps            1 substitution ")
}

test "f says why a strategy didn't finish" {
  var screen = Screen.new("K I omega")
  shown = screen.press("if")
  expect shown.contains("The run ended: innermost-first loops for ever.")
  expect not shown.contains("Finished")
  expect screen.press("of").contains(" = I\n Finished")
}

test "a run that loops or meets a limit is said to have ended, and not to have stopped" {
  var screen = Screen.new("omega")
  expect screen.press("f").contains("\n The run ended: outermost-first loops for ever.\n")

  screen = Screen.new("factorial 3")
  _ = screen.press("vf")
  screen.wait_for_run()
  expect screen.press("").contains("\n The run ended: call-by-value grew past 20,000 parts.\n")
}

test "a term that outgrows the limit is reported as such, and never as finished" {
  var screen = Screen.new("(λx. x x x) (λx. x x x 1000)")
  _ = screen.press("f")
  shown = screen.settle()
  expect shown.contains("The run ended: outermost-first grew past 20,000 parts.")
  expect shown.contains("Strategies · none finished") and not shown.contains("Finished")
  for strategy in Strategy.all {
    expect screen.counts(strategy.title).ends_with("grew past 20,000 parts")
  }

  expect screen.counts("your steps").ends_with("so far")
}

test "f says so if its first step is too large, though another reduction was picked" {
  var screen = Screen.new("(λx. x x) (I 5000)")
  expect not screen.press(right).contains("can't be taken")
  expect screen.press("f").contains("can't be taken: the term would have over 20,000 parts")
}

test "Esc ends a long run, and keeps its steps" {
  var screen = Screen.new("Y g")
  expect screen.press("f").contains("substitutions so far")
  expect screen.press("\ru").contains("substitutions so far")
    and screen.app.trail.stage_count() == 1
  expect not screen.press(escape).contains("substitutions so far")
  expect screen.app.trail.now.tally.substitutions > 100 and not screen.app.trail.now.is_finished()
}

test "no key but Esc touches my work during a run" {
  var screen = Screen.new("Y g")
  _ = screen.press("\r\rf")
  trail = copy screen.app.trail
  for key in HelpKey.all {
    expect screen.press(key.typed).contains("substitutions so far")
    expect screen.app.trail == trail and screen.app.dialog is none
  }
}

test "a strategy that runs on keeps no other row waiting, and Esc ends its run" {
  var screen = Screen.new("Y g")
  screen.tick()
  expect screen.counts("outermost-first").ends_with("still going")
  expect screen.outcomes()[2] == stopped(2)

  expect screen.press("vf").contains("Finishing call-by-value")
  shown = screen.press(escape)
  expect shown.contains(" Next · substitution") and not shown.contains("stops here")
}

test "a long run doesn't keep the rows waiting either" {
  var screen = Screen.new("Y succ")
  _ = screen.press("f")
  screen.tick()
  expect screen.app.run is not none and screen.outcomes()[2] == stopped(3)
}
