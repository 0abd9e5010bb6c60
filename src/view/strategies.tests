// The strategies' rows and their verdict, and what happens where a strategy stops.
import /src/samples { Sketch, written }
import /src/strategy { Strategy }
import ./help_keys { Choice, HelpKey }
import ./screen { Screen, left, right, stopped }

test "the strategies' counts are shown beside the student's" {
  var screen = Screen.new("(λx y. x x) (I y)")
  _ = screen.press("\r\r")
  expect screen.settle().contains("""
     Strategies · quickest: innermost-first, call-by-value
    ▸outermost-first       3 substitutions       1 renaming   finished
     innermost-first       2 substitutions       1 renaming   finished
     call-by-name          1 substitution        1 renaming   stopped, not finished
     call-by-value         2 substitutions       1 renaming   finished
     your steps            1 substitution        1 renaming   so far
    """)
}

test "keys work while a strategy is still going" {
  var screen = Screen.new("Y g")
  screen.session.advance(10ms)
  shown = screen.press("\r")
  expect shown.contains("still going") and shown.contains(" 1 substitute")
}

test "the verdict doesn't wait for a strategy that has already lost" {
  var screen = Screen.new("factorial 3")

  // Call-by-value could win until it outgrows the limit, which takes fewer than 694 substitutions.
  while ["outermost-first", "call-by-value"].any(title => screen.counts(title).ends_with("going")) {
    expect screen.press("").contains("Strategies · still counting\n")
    screen.tick()
  }

  expect screen.press("").contains("Strategies · quickest: outermost-first\n")
  expect screen.counts("outermost-first").starts_with("694 substitutions")
  expect screen.counts("call-by-name") == "15 substitutions 0 renamings stopped, not finished"

  screen = Screen.new("K I (Y g)")
  screen.tick()
  expect screen.press("").contains("Strategies · quickest: outermost-first, call-by-name\n")
  expect screen.counts("innermost-first").ends_with("still going")
}

test "a strategy's row is what I get with Enter or with f, whatever I did before restarting" (
  body: Sketch,
  argument: Sketch,
  strategy: Strategy,
  detour: List<Choice>,
) {
  var screen = Screen.new(written(Sketch.redex(:x, body, argument).term()))
  if not screen.has_small_step() { return }
  for choice in detour.first_items(2) { _ = screen.press("{choice.typed}\r") }
  _ = screen.press("{HelpKey.of(strategy).typed}r")

  var substitutions = 0, renamings = 0
  while screen.press("").contains(" Next · ") {
    if substitutions == 12 or not screen.has_small_step() { return }
    if screen.press("").contains("Next · renaming") { renamings += 1 } else { substitutions += 1 }
    _ = screen.press("\r")
  }

  is_finished = screen.press("").contains("Finished:")
  expect screen.press("").contains("{strategy.title} stops here") == not is_finished
  by_hand = "{substitutions.with_noun("substitution", "substitutions")} "
    + "{renamings.with_noun("renaming", "renamings")}"
  mine = "{by_hand} {if is_finished { "finished" } else { "so far" }}"
  expect screen.counts("your steps") == mine
  screen.tick()
  expect screen.counts(strategy.title) == mine.replace("so far", "stopped, not finished")
  _ = screen.press("rf")
  expect screen.counts("your steps") == mine
}

test "call-by-value loops on an unused argument, unless a λ holds it back" {
  var screen = Screen.new("K I omega")
  _ = screen.settle()
  expect screen.outcomes() == ["2 finished", "2 loops for ever", "2 finished", "2 loops for ever"]
  expect screen.press("vf").contains("The run ended: call-by-value loops for ever.")

  screen = Screen.new("K I (λz. omega)")
  expect screen.settle().contains("· quickest: outermost-first, call-by-name, call-by-value\n")
  expect screen.outcomes() == ["2 finished", "2 loops for ever", "2 finished", "2 finished"]
}

test "call-by-value renames, and passes an argument such as y z as it is" {
  var screen = Screen.new("(λx y. x y x) (y z)")
  expect screen.press("v\r").contains(" 1 rename y→y1")
  expect screen.press("\r").contains(" Now · finished\n λy1.y z y1 (y z)\n Finished")
  _ = screen.settle()
  expect screen.counts(each(Strategy.all).title) == "1 substitution 1 renaming finished"
}

test "a loop inside a λ is a stop for two strategies, and none finishes" {
  var screen = Screen.new("λz. omega")
  expect screen.settle().contains("Strategies · none finished\n")
  expect screen.outcomes() == ["1 loops for ever", "1 loops for ever", stopped(0), stopped(0)]
}

test "call-by-value stops short of a sum, and outermost-first goes on from there" {
  var screen = Screen.new("plus 2 3")
  expect screen.settle().contains("Strategies · quickest: outermost-first, innermost-first\n")
  expect screen.outcomes() == ["6 finished", "6 finished", stopped(2), stopped(2)]

  expect screen.press("v{"\r".repeat(5)} f").contains("""
     Now · stopped
     λf.λx.2 f (3 f x)
     call-by-value stops here, but 2 reductions remain. ← →, o or i go on.
     Steps
    """)
  expect screen.counts("your steps") == "2 substitutions 0 renamings so far"
  expect screen.press("of").contains(" = 5\n Finished")
  expect screen.counts("your steps") == "6 substitutions 0 renamings finished"
}

test "I can go on from a stop with my own pick, and a restart brings the stop back" {
  var screen = Screen.new("x (I y)")
  expect screen.settle().contains("· quickest: outermost-first, innermost-first, call-by-value\n")
  expect screen.outcomes() == ["1 finished", "1 finished", stopped(0), "1 finished"]

  stop = screen.press("b")
  expect stop.contains("call-by-name stops here, but 1 reduction remains.")
  expect screen.press(each("\r", " ", "f", "{right}f", "{left}b")) == stop
  expect screen.press("{right}\r").contains(" Now · finished\n x y\n Finished")
  expect screen.press("r") == stop
}

test "call-by-value ends a recursion that's written for it" {
  var screen = Screen.new("x")
  _ = screen.press("tZ = λf. (λx. f (λv. x x v)) (λx. f (λv. x x v))\r")
  _ = screen.press("fact = Z (λself n. iszero n (λu. 1) (λu. times n (self (pred n))) I)\r")
  shown = screen.press("fact 2\rvf")
  expect shown.contains("call-by-value stops here, but 5 reductions remain.")
  expect shown.contains(" 61 ⋯ by value   λ") and not shown.contains("The run ended:")
  screen.tick()
  expect screen.outcomes()[2..] == [stopped(13), stopped(61)]

  expect screen.press("of").contains(" = 2\n Finished")
  expect screen.counts("your steps").starts_with("88 substitutions")
  _ = screen.press("u")
  expect screen.counts("your steps") == "61 substitutions 0 renamings so far"
}

test "from a stop, the arrows select either end, and my pick lasts until its substitution" {
  var screen = Screen.new("λz. g (I a) (I b) (K y)")
  key = each("b", "v")
  expect screen.press(key + right).contains("reduction 1 of 3, outermost-first's pick")
  expect screen.press(key + left).contains("reduction 3 of 3, your own pick")
  expect screen.press("\r").contains("reduction 3 of 3, your own pick")
  expect screen.press("\r\r\r").contains("stops here, but 2 reductions remain.")
  expect screen.counts("your steps") == "1 substitution 1 renaming so far"
  expect screen.press("u").contains("reduction 3 of 3, your own pick")
}

test "an undo brings back the old pick, and keeps a strategy that would stop there" {
  var screen = Screen.new("g (I a) (I b)")
  shown = screen.press("\rbu")
  expect shown.contains("1 of 2, outermost-first's pick") and shown.contains("▸call-by-name")
}

test "a stop shows the term's labels and remarks, and a term can open on one" {
  var screen = Screen.new("x")
  expect screen.press("btheld = λz. omega\rheld\r").contains(" = held\n call-by-name stops here")
  expect screen.press("{right}\r")
    .contains(" = held\n This is the same term as at step 0.\n call-by-name stops here")
}
