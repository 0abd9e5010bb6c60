// Scrolling the list of steps.
import ./screen { Screen, down, escape, numbers, page_down, page_up }

test "PgUp goes back through a finished term's steps, and PgDn returns" {
  var screen = Screen.new("minus 3 3")
  expect screen.steps_after("\r".repeat(31)) == numbers(22, 31)
  earlier = screen.steps_after(page_up)
  expect earlier.has(21) and not earlier.has(31)

  shown = screen.press(page_up.repeat(20))
  expect shown.contains(" Steps\n  0 start        minus 3 3")
  expect shown.contains(" λf.λx.x\n = 0 = false\n Finished")
  expect shown.contains("your steps           31 substitutions       0 renamings")
  expect screen.press(page_up) == shown
  expect screen.steps_after(page_down.repeat(20)) == numbers(22, 31)
}

test "under a tall term, PgUp and PgDn move just the steps, and the arrows just the terms" {
  var screen = Screen.new("factorial 3")
  expect screen.steps_after("\r".repeat(60)) == [58, 59, 60]
  terms = screen.terms()
  expect screen.steps_after(page_down) == [58, 59, 60] and screen.terms() == terms

  var seen = Set.of(screen.steps_after(page_up))
  expect seen.has(57)
  for _ in 0..57 {
    seen.extend(screen.steps_after(page_up))
    expect screen.terms() == terms
  }

  expect numbers(0, 57).all(number => seen.has(number))
  now = screen.section("Now", "Next")
  next = screen.section("Next", "Steps")
  expect screen.steps_after(down) == [0, 1, 2]
  expect screen.section("Now", "Next") != now and screen.section("Next", "Steps") != next
}

test "a step or an undo brings the newest step back into view" {
  var screen = Screen.new("omega")
  expect screen.steps_after("\r".repeat(30) + page_up.repeat(30)).has(0)
  expect screen.steps_after("\r").last() == 31
  expect screen.steps_after(page_up.repeat(30)).has(0)
  expect screen.steps_after("u").last() == 30
}

test "PgUp and PgDn change nothing when all the steps fit" {
  var screen = Screen.new("plus 2 3")
  expect screen.steps_after("\r".repeat(6)) == numbers(0, 6)
  shown = screen.press("")
  expect screen.press(page_up) == shown and screen.press(page_down) == shown
}

test "PgUp and PgDn scroll the definitions, and not the steps behind them" {
  var screen = Screen.new("minus 3 3")
  expect not screen.press("\r".repeat(31) + "d").contains("factorial = ")
  shown = screen.press(page_down)
  expect shown.contains("factorial = ") and not shown.contains("I = λx. x")
  expect screen.press(page_up).contains("I = λx. x")
  expect screen.steps_after(escape) == numbers(22, 31)
}

test "the steps of a term that's opened after scrolling back are followed again" {
  var screen = Screen.new("minus 3 3")
  expect screen.steps_after("\r".repeat(31) + page_up.repeat(3)).has(0)
  expect screen.steps_after(each("l\r", "tminus 3 3\r", "r")) == [0]
  expect screen.steps_after("\r".repeat(31)) == numbers(22, 31)
}

test "the steps stay where they are during a long run, and its end is brought into view" {
  var screen = Screen.new("Y K")
  before = screen.steps_after("\r".repeat(30) + page_up)
  expect screen.press("f").contains("substitutions so far")
  screen.tick()
  last_line = before.last() else panic("no step is in view")
  for key in [page_up, page_down] { expect screen.press(key).contains(" {last_line} substitute") }
  expect screen.steps_after(escape).last() == screen.app.trail.now.tally.steps()
}

test "the newest step stays in view as the screen shrinks, once it has been paged back to" {
  var screen = Screen.new("minus 3 3", (80, each(30, 60)))
  _ = screen.press("\r".repeat(31) + page_up + page_down)
  screen.session.resize((80, 24))
  expect screen.steps_after("") == numbers(22, 31)
}

test "a PgUp that's typed ahead of the screen isn't lost" {
  var screen = Screen.new("minus 3 3")
  expect screen.steps_after("\r".repeat(31) + page_up) == numbers(12, 21)
}
