// A Session runs the view with no terminal.
import ./model { nameless }
import ./samples { Sketch, written }
import ./term { Term }
import ./view/help_keys { HelpKey, check_key }
import ./view/reading { check_step, read_term }
import ./view/screen { Screen, down, escape, large, pasted }

test "a typed definition can be used in a typed term, and labels results" {
  var screen = Screen.new("x")
  expect screen.press("tquad = \\n. times 4 n\r").contains("Defined quad.")
  expect screen.press("eight = 8\rquad 2\r").contains(" 0 start        quad 2")
  expect screen.press("f").contains(" = 8 = eight\n")
  expect not screen.session.has_quit()
}

test "a mistake is explained, and stays there to be corrected" {
  var screen = Screen.new("x")
  expect screen.press("t(a b\r").contains("Column 5: expected a )")
  expect screen.press(") c\r").contains(" Now · finished\n a b c")
}

test "a name that's defined again no longer stands for its old term" {
  var screen = Screen.new("g I")
  _ = screen.press("tI = K\r")
  expect screen.press(escape).contains(" Now · finished\n g (λx.x)")
}

test "a term is opened from the list, with the same strategy" {
  var screen = Screen.new("x")
  expect screen.press("il").contains("Adding numbers")
  shown = screen.press("\x1b[H{down}{down}\r")
  expect shown.contains(" 0 start        plus 2 3") and shown.contains("▸innermost-first")
}

test "lines that are pasted together aren't run into one entry" {
  var screen = Screen.new("x")
  first = each("twice = λf x. f (f x)", "times 1 2")
  shown = screen.press("t{pasted("{first}\nplus 2 3\n")}\r")
  expect shown.contains("Line 2, column 1: give one term or definition at a time")
  expect not screen.app.library.definitions.has("twice") and screen.app.source.text == "x"
}

test "a pasted entry can go on over indented lines, and a mistake is reported at its line" {
  var screen = Screen.new("x")
  expect screen.press("t{pasted("g a\n  (b")}\r").contains("Line 2, column 5: expected a )")
  expect screen.press(")\r").contains(" Now · finished\n g a b")
}

test "a pasted entry ends at a blank line" {
  var screen = Screen.new("x")
  shown = screen.press("t{pasted("g a\n\n  b")}\r")
  expect shown.contains("Line 3, column 1: give one term or definition at a time")
  expect shown.contains("blank line") and screen.app.source.text == "x"
}

test "pasted lines that mix tabs and spaces leave the prompt open, with that reason" {
  var screen = Screen.new("x")
  shown = screen.press("t{pasted("\tplus 2 3\n  times 2 3")}\r")
  expect shown.contains("Line 2, column 1: tabs and spaces are mixed")
  expect screen.app.dialog == :prompt and screen.app.source.text == "x"
}

test "the title and the lists say when a name in them has been defined again" {
  var screen = Screen.new("not true")
  _ = screen.press("ttrue = λa b. b\r")
  expect screen.press(escape).starts_with(" [old true] not true")
  expect screen.press("l").contains("[old true] and true (not false)")
  _ = screen.press(escape)
  expect screen.press("d").contains("[old true] not = λp. p false true")
}

// I is a standard definition, and the others are free until they're defined.
table Word | text: Str {
  a        | "a"
  b        | "b"
  identity | "I"
}

type Typing = number(Word, is_one: Bool) | alias(Word, Word) | term(hidden: Word, Word, Word)

// A line that was accepted, and what each of its names meant then.
data Typed { text: Text, meanings: Map<Text, Term> }

fn Screen.typed(self, take text: Text, words: [Word]) -> Typed {
  Typed { text, meanings: Map.of(words, word => ("{word.text}", @term_of(word.text))) }
}

fn Screen.expected_line(self, typed: Typed) -> Text {
  var changes = List<Text>()
  for name, meaning in typed.meanings {
    if nameless(meaning) != nameless(@term_of(name)) {
      changes.push("{if meaning is :variable(_) { "free" } else { "old" }} {name}")
    }
  }

  if changes.is_empty() { typed.text } else { "[{changes.join(", ")}] {typed.text}" }
}

test "a name in the title or a list is flagged just when it would now be read as another term" (
  typings: List<Typing>,
) {
  var screen = Screen.new("a I", large)
  var terms: List<Typed> = [screen.typed("a I", [:a, :identity])], definitions = Map<Word, Typed>()
  for typing in typings.first_items(8) {
    typed = match typing {
      :number(name, is_one) => screen.typed("{name.text} = {if is_one { 1 } else { 0 }}", [])
      :alias(name, other) => screen.typed("{name.text} = {other.text}", [other])
      :term(hidden, first, second) => screen.typed(
        "λ{hidden.text}. {first.text} {second.text}",
        [first, second].filter(word => word != hidden),
      )
    }

    // Ctrl-U clears a line that was refused.
    is_defined = screen.press("t\x15{typed.text}\r").contains("Defined ")
    match typing {
      :number(name, _) | :alias(name, _) => if is_defined { definitions[name] = typed }
      :term(_, _, _) => terms.push(typed)
    }

    expect screen.press(escape).starts_with(" {screen.expected_line(terms[terms.size - 1])}\n")
  }

  listed = screen.press("l")
  for typed in terms { expect listed.contains("│ {screen.expected_line(typed)} ") }
  _ = screen.press(escape)
  defined = screen.press("d")
  for _, typed in definitions { expect defined.contains("│ {screen.expected_line(typed)} ") }
}

const asking = "Choose a new name for λ"

test "a name that I choose is shown under Next, and taken like any other renaming" {
  var screen = Screen.new("(λx y. x y x) (y z)")
  old_color = read_term(edit screen, "Now").glyphs[4].color
  expect screen.choose("y'").contains("""
     Next · renaming, c chooses the name
     λy (!) would capture the argument's free y, so it's renamed y' first.
     (λx.λy'.x y' x) (y z)
     ─▲▲▲++++▲─++─▲─ ═════
    """)
  marked = read_term(edit screen, "Next").glyphs.filter(glyph => glyph.sign == '+')
  expect marked.size == 6 and marked.all(glyph => glyph.color == old_color)
  expect screen.counts("your steps") == "0 substitutions 0 renamings so far"

  expect screen.press(each("\r", " ")).contains(" 1 rename y→y'  (λx.λy'.x y' x) (y z)")
  expect screen.press("\r").contains(" Now · finished\n λy'.y z y' (y z)\n Finished")
  expect screen.counts("your steps") == "1 substitution 1 renaming finished"
}

test "an answer that isn't accepted leaves the prompt open with a reason, and changes nothing" {
  (answer, reason) = each(
    ("2", "A name begins with a letter or _."),
    ("a b", "A name is one word."),
    (pasted("a\nb"), "A name is one word."),
    ("λa", "Type just the name, without a λ."),
    ("", "A λ needs a name."),
    ("  ", "A λ needs a name."),
    ("y", "The argument has a free y, which λy would capture."),
    ("z", "The argument has a free z, which λz would capture."),
    ("x", "The body of λy already uses x, which λx would capture."),
  )
  var screen = Screen.new("(λx y. x y x) (y z)")
  before = screen.press("")
  shown = screen.choose(answer)
  expect shown.contains("{asking}y ") and shown.contains(reason)
  expect screen.press(escape) == before and before.contains("(λx.λy1.x y1 x) (y z)")
}

test "a name that an inner λ would capture is refused, and the answer can be corrected" {
  var screen = Screen.new("(λx y w. x y w) y")
  expect screen.choose("w").contains("A λw inside λy would capture a renamed y.")
  expect screen.press("'\r").contains("\n (λx.λw'.λw.x w' w) y\n")
}

test "the prompt takes every letter, drops spaces around a name, and opens empty each time" {
  var screen = Screen.new("(λx y. x y x) (y z)")
  empty = screen.press("c")
  _ = screen.press("2\r")
  _ = screen.press(escape)
  chosen = screen.choose(" quo ")
  expect chosen.contains("\n (λx.λquo.x quo x) (y z)\n") and not screen.session.has_quit()
  expect screen.press("c").cut_text(asking).1 == empty.cut_text(asking).1
  expect screen.press(escape) == chosen
  expect screen.choose("b").contains("\n (λx.λb.x b x) (y z)\n")
}

test "c does nothing without a renaming, whether the term is going, stopped or finished" {
  var screen = Screen.new(each("2 2", "λz. K y", "x"))
  shown = screen.press("b")
  expect screen.press("c") == shown and not shown.contains("c chooses")
}

test "the prompt for a name leaves alone what I'd typed at t's" {
  var screen = Screen.new("K y")
  _ = screen.press("t(half\r")
  _ = screen.press(escape)
  shown = screen.press("c")
  expect not shown.contains("half") and not shown.contains("expected")
  expect screen.press("a\rt").contains("│ (half ")
}

// The name that Next's text gives to the λ, if it shows a renaming.
fn Screen.offered_name(edit self) -> Text? {
  shown = @press("")
  try (try shown.cut_text("so it's renamed ").1).words().first()
}

test "an undo brings my name back, and a strategy's key or a run drops it" {
  var screen = Screen.new("(λx y. x y x) (y z)")
  chosen = screen.choose("a")
  expect screen.press("\ru") == chosen and screen.offered_name() == "a"
  _ = screen.press("o")
  expect screen.offered_name() == "y1"

  _ = screen.choose("a")
  expect screen.press("f").contains(" Now · finished\n λy1.y z y1 (y z)\n")
  _ = screen.press("u")
  expect screen.offered_name() == "y1"
}

test "a name that I haven't used is forgotten at just the keys that pick, run or restart" {
  key = each(HelpKey.all.filter(key => key is not :enter | :space))
  var screen = Screen.new("(λx y. x y x) (y z)")
  _ = screen.choose("a")
  check_key(edit screen, key)
  if key == :finish { _ = screen.press("u") }
  forgets =
    key is :left | :right | :outermost | :innermost | :by_name | :by_value | :finish | :restart
  expect screen.offered_name() == if forgets { "y1" } else { "a" }
}

test "it's forgotten if I open a term or undo the step before, but not at a definition" {
  var screen = Screen.new("I K y")
  _ = screen.press("\r")
  _ = screen.choose("a")
  _ = screen.press("tid = I\r")
  _ = screen.press(escape)
  expect screen.offered_name() == "a"
  _ = screen.press(each("u\r", "l\r\r", "tK y\r"))
  expect screen.offered_name() == "y1"
}

test "my name is for one step, and the next renaming offers the program's own" {
  var screen = Screen.new("(λx y z. x y z) (y z)")
  _ = screen.choose("a")
  _ = screen.press("\r")
  expect screen.offered_name() == "z1"
  _ = screen.choose("b")
  expect screen.press("\r\r").contains(" Now · finished\n λa.λb.y z a b\n")
  expect screen.counts("your steps") == "1 substitution 2 renamings finished"
}

test "I can choose a name that's used elsewhere in the term" {
  var screen = Screen.new("(λx y. x y) y (λw. w)")
  _ = screen.choose("w")
  for expected in ["(λx.λw.x w) y (λw.w)", "(λw.y w) (λw.w)", "y (λw.w)"] {
    _ = screen.press("\r")
    expect screen.section("Now", "Steps")[0].trim() == expected
  }
}

test "a name that will clash at a later substitution is accepted, and renamed again then" {
  var screen = Screen.new("(λx z y. x z y) y w")
  _ = screen.choose("w")
  expect screen.press("\r\r\r\r").contains(" Now · finished\n λw1.y w w1\n")
  expect screen.counts("your steps") == "2 substitutions 2 renamings finished"
}

test "a definition is spelled out inside a λ that I give its name" {
  var screen = Screen.new("(λx y. x y I) y I")
  expect screen.choose("I").contains("\n (λx.λI.x I (λx.x)) y I\n")
}

test "a run goes on from my name, and the strategies' rows don't change" {
  var screen = Screen.new("2 2")
  _ = screen.settle()
  rows = screen.rows()
  _ = screen.press("c\r")
  _ = screen.choose("n")
  expect screen.press("\rf").contains(" λx.λn.x (x (x (x n)))\n = 4\n Finished")
  expect screen.counts("your steps") == "6 substitutions 3 renamings finished"
  _ = screen.settle()
  expect screen.rows() == rows
}

// Answers the prompt, and checks that this changed the name under Next or else nothing.
fn Screen.check_answer(edit self, name: Str) {
  (before, steps, rows) = (@press(""), @section("Steps", "Strategies"), @rows())
  if @choose(name).contains(asking) {
    expect @press(escape) == before
  } else {
    expect @offered_name() == name
  }

  expect @section("Steps", "Strategies") == steps and @rows() == rows
}

// The names that a Sketch has, the parameter's, and one that's nowhere in the term.
type Answer = x | y | y1 | v | a

test "whatever names I try, the step that I take is the one that Next showed" (
  body: Sketch,
  argument: Sketch,
  spells_out: Bool,
  answers: List<(Answer, Answer)>,
) {
  var screen =
    Screen.new("(λv y. v ({written(body.term())})) (y ({written(argument.term())}))", large)
  if spells_out { _ = screen.press("n") }
  for (first, second) in answers.first_items(5) {
    if not screen.has_small_step() { return }
    if screen.offered_name() is not none {
      for answer in [first, second] { screen.check_answer(answer.name) }
    }

    (before, offered) = (screen.terms(), screen.offered_name())
    check_step(edit screen)
    if offered is some(name) {
      expect screen.app.trail.now.move is :renaming(_, to) and to == name
    }

    _ = screen.press("u")
    expect screen.terms() == before
    _ = screen.press("\r")
  }
}

test "a name of any length is kept whole, and leaves room for the rows and a line of Steps" {
  name = "n".repeat(each(70, 2000))
  var screen = Screen.new("(λx y. x y x) (y z)")
  expect screen.choose(pasted(name)).contains("\n 0 start ")
  expect screen.counts("your steps") == "0 substitutions 0 renamings so far"
  _ = screen.press("\r")
  expect screen.app.trail.now.move == :renaming("y", name)
}
