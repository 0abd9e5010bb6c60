// Choosing the new name for a renaming, with c.
import /src/samples { Sketch, written }
import ./help_keys { HelpKey, check_key }
import ./reading { check_step, read_term }
import ./screen { Screen, escape, large, pasted }

const asking = "Choose a new name for λ"

// The name that Next's text gives to the λ, if it shows a renaming.
fn Screen.offered_name(edit self) -> Text? {
  shown = @press("")
  try (try shown.cut_text("so it's renamed ").1).words().first()
}

// Answers the prompt, and checks that this changed the name under Next or else nothing.
fn Screen.check_answer(edit self, name: Str) {
  (before, steps, rows) = (@press(""), @section("Steps", "Strategies"), @rows())
  if @choose(name).contains(asking) {
    expect @press(escape) == before
  } else {
    expect @offered_name() == name
  }

  expect @section("Steps", "Strategies") == steps and @rows() == rows
}

// The names that a Sketch has, the parameter's, and one that's nowhere in the term.
type Answer = x | y | y1 | v | a

test "a name that I choose is shown under Next, and taken like any other renaming" {
  var screen = Screen.new("(λx y. x y x) (y z)")
  old_color = read_term(edit screen, "Now").glyphs[4].color
  expect screen.choose("y'").contains("""
     Next · renaming, c chooses the name
     λy (!) would capture the argument's free y, so it's renamed y' first.
     (λx.λy'.x y' x) (y z)
     ─▲▲▲++++▲─++─▲─ ═════
    """)
  marked = read_term(edit screen, "Next").glyphs.filter(glyph => glyph.sign == '+')
  expect marked.size == 6 and marked.all(glyph => glyph.color == old_color)
  expect screen.counts("your steps") == "0 substitutions 0 renamings so far"

  expect screen.press(each("\r", " ")).contains(" 1 rename y→y'  (λx.λy'.x y' x) (y z)")
  expect screen.press("\r").contains(" Now · finished\n λy'.y z y' (y z)\n Finished")
  expect screen.counts("your steps") == "1 substitution 1 renaming finished"
}

test "an answer that isn't accepted leaves the prompt open with a reason, and changes nothing" {
  (answer, reason) = each(
    ("2", "A name begins with a letter or _."),
    ("a b", "A name is one word."),
    (pasted("a\nb"), "A name is one word."),
    ("λa", "Type just the name, without a λ."),
    ("", "A λ needs a name."),
    ("  ", "A λ needs a name."),
    ("y", "The argument has a free y, which λy would capture."),
    ("z", "The argument has a free z, which λz would capture."),
    ("x", "The body of λy already uses x, which λx would capture."),
  )
  var screen = Screen.new("(λx y. x y x) (y z)")
  before = screen.press("")
  shown = screen.choose(answer)
  expect shown.contains("{asking}y ") and shown.contains(reason)
  expect screen.press(escape) == before and before.contains("(λx.λy1.x y1 x) (y z)")
}

test "a name that an inner λ would capture is refused, and the answer can be corrected" {
  var screen = Screen.new("(λx y w. x y w) y")
  expect screen.choose("w").contains("A λw inside λy would capture a renamed y.")
  expect screen.press("'\r").contains("\n (λx.λw'.λw.x w' w) y\n")
}

test "the prompt takes every letter, drops spaces around a name, and opens empty each time" {
  var screen = Screen.new("(λx y. x y x) (y z)")
  empty = screen.press("c")
  _ = screen.press("2\r")
  _ = screen.press(escape)
  chosen = screen.choose(" quo ")
  expect chosen.contains("\n (λx.λquo.x quo x) (y z)\n") and not screen.session.has_quit()
  expect screen.press("c").cut_text(asking).1 == empty.cut_text(asking).1
  expect screen.press(escape) == chosen
  expect screen.choose("b").contains("\n (λx.λb.x b x) (y z)\n")
}

test "c does nothing without a renaming, whether the term is going, stopped or finished" {
  var screen = Screen.new(each("2 2", "λz. K y", "x"))
  shown = screen.press("b")
  expect screen.press("c") == shown and not shown.contains("c chooses")
}

test "the prompt for a name leaves alone what I'd typed at t's" {
  var screen = Screen.new("K y")
  _ = screen.press("t(half\r")
  _ = screen.press(escape)
  shown = screen.press("c")
  expect not shown.contains("half") and not shown.contains("expected")
  expect screen.press("a\rt").contains("│ (half ")
}

test "I can choose a name that's used elsewhere in the term" {
  var screen = Screen.new("(λx y. x y) y (λw. w)")
  _ = screen.choose("w")
  for expected in ["(λx.λw.x w) y (λw.w)", "(λw.y w) (λw.w)", "y (λw.w)"] {
    _ = screen.press("\r")
    expect screen.section("Now", "Steps")[0].trim() == expected
  }
}

test "a name that will clash at a later substitution is accepted, and renamed again then" {
  var screen = Screen.new("(λx z y. x z y) y w")
  _ = screen.choose("w")
  expect screen.press("\r\r\r\r").contains(" Now · finished\n λw1.y w w1\n")
  expect screen.counts("your steps") == "2 substitutions 2 renamings finished"
}

test "a definition is spelled out inside a λ that I give its name" {
  var screen = Screen.new("(λx y. x y I) y I")
  expect screen.choose("I").contains("\n (λx.λI.x I (λx.x)) y I\n")
}

test "a name of any length is kept whole, and leaves room for the rows and a line of Steps" {
  name = "n".repeat(each(70, 2000))
  var screen = Screen.new("(λx y. x y x) (y z)")
  expect screen.choose(pasted(name)).contains("\n 0 start ")
  expect screen.counts("your steps") == "0 substitutions 0 renamings so far"
  _ = screen.press("\r")
  expect screen.app.trail.now.move == :renaming("y", name)
}

test "an undo brings my name back, and a strategy's key or a run drops it" {
  var screen = Screen.new("(λx y. x y x) (y z)")
  chosen = screen.choose("a")
  expect screen.press("\ru") == chosen and screen.offered_name() == "a"
  _ = screen.press("o")
  expect screen.offered_name() == "y1"

  _ = screen.choose("a")
  expect screen.press("f").contains(" Now · finished\n λy1.y z y1 (y z)\n")
  _ = screen.press("u")
  expect screen.offered_name() == "y1"
}

test "a name that I haven't used is forgotten at just the keys that pick, run or restart" {
  key = each(HelpKey.all.filter(key => key is not :enter | :space))
  var screen = Screen.new("(λx y. x y x) (y z)")
  _ = screen.choose("a")
  check_key(edit screen, key)
  if key == :finish { _ = screen.press("u") }
  forgets =
    key is :left | :right | :outermost | :innermost | :by_name | :by_value | :finish | :restart
  expect screen.offered_name() == if forgets { "y1" } else { "a" }
}

test "it's forgotten if I open a term or undo the step before, but not at a definition" {
  var screen = Screen.new("I K y")
  _ = screen.press("\r")
  _ = screen.choose("a")
  _ = screen.press("tid = I\r")
  _ = screen.press(escape)
  expect screen.offered_name() == "a"
  _ = screen.press(each("u\r", "l\r\r", "tK y\r"))
  expect screen.offered_name() == "y1"
}

test "my name is for one step, and the next renaming offers the program's own" {
  var screen = Screen.new("(λx y z. x y z) (y z)")
  _ = screen.choose("a")
  _ = screen.press("\r")
  expect screen.offered_name() == "z1"
  _ = screen.choose("b")
  expect screen.press("\r\r").contains(" Now · finished\n λa.λb.y z a b\n")
  expect screen.counts("your steps") == "1 substitution 2 renamings finished"
}

test "a run goes on from my name, and the strategies' rows don't change" {
  var screen = Screen.new("2 2")
  _ = screen.settle()
  rows = screen.rows()
  _ = screen.press("c\r")
  _ = screen.choose("n")
  expect screen.press("\rf").contains(" λx.λn.x (x (x (x n)))\n = 4\n Finished")
  expect screen.counts("your steps") == "6 substitutions 3 renamings finished"
  _ = screen.settle()
  expect screen.rows() == rows
}

test "whatever names I try, the step that I take is the one that Next showed" (
  body: Sketch,
  argument: Sketch,
  spells_out: Bool,
  answers: List<(Answer, Answer)>,
) {
  var screen =
    Screen.new("(λv y. v ({written(body.term())})) (y ({written(argument.term())}))", large)
  if spells_out { _ = screen.press("n") }
  for (first, second) in answers.first_items(5) {
    if not screen.has_small_step() { return }
    if screen.offered_name() is not none {
      for answer in [first, second] { screen.check_answer(answer.name) }
    }

    (before, offered) = (screen.terms(), screen.offered_name())
    check_step(edit screen)
    if offered is some(name) {
      expect screen.app.trail.now.move is :renaming(_, to) and to == name
    }

    _ = screen.press("u")
    expect screen.terms() == before
    _ = screen.press("\r")
  }
}
