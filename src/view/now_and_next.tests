// What Now and Next show of a term and its step, and which reduction is selected.
import extra/tui
import /src/library { Library }
import /src/samples { Sketch, written }
import ./help_keys { Choice, no_choice }
import ./reading { check_step }
import ./screen { Screen, escape, large, left, right }

test "a clash is shown, then renamed, and only then substituted" {
  var screen = Screen.new("(λx y. x y x) (y z)")
  expect screen.press("").contains("""
     Now · the only reduction
     (λx.λy.x y x) (y z)
     ─▲▲▲!!!▲─!─▲─ ═!═══
     Next · renaming, c chooses the name
     λy (!) would capture the argument's free y, so it's renamed y1 first.
     (λx.λy1.x y1 x) (y z)
     ─▲▲▲++++▲─++─▲─ ═════
    """)
  expect screen.press("\r").contains("""
     Next · substitution
     The argument (═) is copied to the 2 places where x (▲) is used.
     λy1.y z y1 (y z)
     ────═══────═════
    """)
  expect screen.press(" ").contains(" Now · finished\n λy1.y z y1 (y z)\n Finished")
}

test "a variable is drawn in its binder's color" {
  var screen = Screen.new("λa b. c b a"), colors = Map<Text, tui.Color>()
  for run in screen.frame().runs()[2] { colors[run.text] = run.style.color }
  expect colors["λa."] == colors["a"] and colors["λb."] == colors["b"]
  expect colors["a"] != colors["b"] and colors["c"] == :usual
}

test "a result is labeled, and n spells names out" {
  var screen = Screen.new("succ 1")
  expect screen.press("n").contains("(λn.λf.λx.f (n f x)) (λf.λx.f x)")
  expect screen.press("\r\r\r").contains(" λf.λx.f (f x)\n = 2\n Finished")
}

test "a familiar term that can still be reduced isn't called finished" {
  var screen = Screen.new("omega")
  shown = screen.press("\r")
  expect shown.contains("= omega\n This is the same term as at step 0.")
  expect not shown.contains("Finished") and not shown.contains("finished")
}

test "a step that's too large is refused, with the reason" {
  var screen = Screen.new("(λx. x x) 5000")
  expect screen.press("\r").contains("can't be taken: the term would have over 20,000 parts")
}

test "the steps so far are listed, and a renaming is one of them" {
  var screen = Screen.new("K y 2")
  expect screen.press("\r\r\r").contains("""
     0 start        K y 2
     1 rename y→y1  (λx.λy1.x) y 2
     2 substitute   (λy1.y) 2
     3 substitute   y
    """)
}

test "the terms are written afresh when the width, the names or the definitions change" {
  text = "g I (K 1) {"filler ".repeat(20)}"
  var screen = Screen.new(text)
  screen.session.resize((120, 24))
  expect screen.terms() == Screen.new(text, (120, 24)).terms()
  expect screen.press("n").contains("\n g (λx.x) ((λx.λy.x) (λf.λx.f x)) filler")

  screen = Screen.new("λa. a a a")
  _ = screen.press("tthrice = λx. x x x\r")
  expect screen.press(escape).contains("\n = thrice\n")
}

test "the arrows and the strategies move the selection" {
  var screen = Screen.new("I (I a) (I b)")
  expect screen.press("").contains("reduction 1 of 3, outermost-first's pick")
  expect screen.press("i").contains("reduction 2 of 3, innermost-first's pick")
  expect screen.press(right).contains("reduction 3 of 3, your own pick")
  expect screen.press("\r").contains("2 of 2, innermost-first's pick\n I ((λx.x) a) b")
  expect screen.press("u{left}{left}{left}").contains("reduction 3 of 3")
  expect screen.press("\r\rro").contains("reduction 1 of 3")
}

test "a pick that strategies share is named for the one that I follow" {
  var screen = Screen.new("g (I a) (I b)")
  expect screen.press("").contains("reduction 1 of 2, outermost-first's pick")
  expect screen.press("i").contains("reduction 1 of 2, innermost-first's pick")
}

test "a pick is named for my strategy, or else for the first that picks it" {
  var screen = Screen.new("(λx. I x) (I y)")
  expect screen.press("b").contains("reduction 1 of 3, call-by-name's pick")
  expect screen.press("v").contains("reduction 3 of 3, call-by-value's pick")
  expect screen.press(left).contains("reduction 2 of 3, innermost-first's pick")
  expect screen.press(left).contains("reduction 1 of 3, outermost-first's pick")
  expect screen.settle().contains("Strategies · all four tie\n")
  expect screen.outcomes().all(outcome => outcome == "3 finished")
}

test "the term under Next becomes the term under Now, in its colors and with its marks" (
  body: Sketch,
  argument: Sketch,
  spells_out: Bool,
  choices: List<Choice>,
) {
  text = written(Sketch.redex(:x, body, argument).term())
  var screen = Screen.new("{text} (K y 2)", large)
  if spells_out { _ = screen.press("n") }
  for choice in [no_choice] + choices.first_items(5) {
    _ = screen.press(choice.typed)
    if not screen.has_small_step() { return }
    check_step(edit screen)
  }
}

test "it does on the way through the standard terms, nested clashes and a late loop" {
  keys = each("", "n", "in", "b", "vn", right)
  standard = Library.standard().exercises.map(exercise => exercise.source.text)
  for text in standard + ["λy. (λx y z. x (λy. x y) z) (y z)", "K omega y"] {
    var screen = Screen.new(text, large)
    _ = screen.press(keys)
    for _ in 0..8 {
      if screen.has_small_step() { check_step(edit screen) }
    }
  }
}
