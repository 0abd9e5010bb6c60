// Typing terms and definitions at t, and the lists that they end up in.
import /src/model { nameless }
import /src/term { Term }
import ./screen { Screen, down, escape, large, pasted }

// I is a standard definition, and the others are free until they're defined.
table Word | text: Str {
  a        | "a"
  b        | "b"
  identity | "I"
}

type Typing = number(Word, is_one: Bool) | alias(Word, Word) | term(hidden: Word, Word, Word)

// A line that was accepted, and what each of its names meant then.
data Typed { text: Text, meanings: Map<Text, Term> }

fn Screen.typed(self, take text: Text, words: [Word]) -> Typed {
  Typed { text, meanings: Map.of(words, word => ("{word.text}", @term_of(word.text))) }
}

fn Screen.expected_line(self, typed: Typed) -> Text {
  var changes = List<Text>()
  for name, meaning in typed.meanings {
    if nameless(meaning) != nameless(@term_of(name)) {
      changes.push("{if meaning is :variable(_) { "free" } else { "old" }} {name}")
    }
  }

  if changes.is_empty() { typed.text } else { "[{changes.join(", ")}] {typed.text}" }
}

test "a typed definition can be used in a typed term, and labels results" {
  var screen = Screen.new("x")
  expect screen.press("tquad = \\n. times 4 n\r").contains("Defined quad.")
  expect screen.press("eight = 8\rquad 2\r").contains(" 0 start        quad 2")
  expect screen.press("f").contains(" = 8 = eight\n")
  expect not screen.session.has_quit()
}

test "a mistake is explained, and stays there to be corrected" {
  var screen = Screen.new("x")
  expect screen.press("t(a b\r").contains("Column 5: expected a )")
  expect screen.press(") c\r").contains(" Now · finished\n a b c")
}

test "a prompt with no entry in it stays open, and says what it expected" {
  var screen = Screen.new("x")
  shown = screen.press("t{each("", "# hi")}\r")
  expect shown.contains("Column 1: expected a term or a definition")
    and screen.app.dialog == :prompt
}

test "what I've typed lasts through Esc, but not through opening a term" {
  var screen = Screen.new("x")
  _ = screen.press("t(half")
  _ = screen.press(escape)
  expect screen.press("t").contains("│ (half ")
  _ = screen.press(escape)
  expect not screen.press("l\rt").contains("half") and screen.app.dialog == :prompt
}

test "lines that are pasted together aren't run into one entry" {
  var screen = Screen.new("x")
  first = each("twice = λf x. f (f x)", "times 1 2")
  shown = screen.press("t{pasted("{first}\nplus 2 3\n")}\r")
  expect shown.contains("Line 2, column 1: give one term or definition at a time")
  expect not screen.app.library.definitions.has("twice") and screen.app.source.text == "x"
}

test "a pasted entry can go on over indented lines, and a mistake is reported at its line" {
  var screen = Screen.new("x")
  expect screen.press("t{pasted("g a\n  (b")}\r").contains("Line 2, column 5: expected a )")
  expect screen.press(")\r").contains(" Now · finished\n g a b")
}

test "a pasted entry ends at a blank line" {
  var screen = Screen.new("x")
  shown = screen.press("t{pasted("g a\n\n  b")}\r")
  expect shown.contains("Line 3, column 1: give one term or definition at a time")
  expect shown.contains("blank line") and screen.app.source.text == "x"
}

test "pasted lines that mix tabs and spaces leave the prompt open, with that reason" {
  var screen = Screen.new("x")
  shown = screen.press("t{pasted("\tplus 2 3\n  times 2 3")}\r")
  expect shown.contains("Line 2, column 1: tabs and spaces are mixed")
  expect screen.app.dialog == :prompt and screen.app.source.text == "x"
}

test "a term is opened from the list, with the same strategy" {
  var screen = Screen.new("x")
  expect screen.press("il").contains("Adding numbers")
  shown = screen.press("\x1b[H{down}{down}\r")
  expect shown.contains(" 0 start        plus 2 3") and shown.contains("▸innermost-first")
}

test "names stay spelled out in a term that's typed, or opened from the list" {
  var screen = Screen.new("plus 1 1")
  _ = screen.press("ntsucc 0\r")
  expect screen.section("Now", "Next")[0].trim() == "(λn.λf.λx.f (n f x)) (λf.λx.x)"
  expect screen.press("l\x1b[H{down}{down}\r").starts_with(" plus 2 3 ")
  expect screen.section("Now", "Next")[0]
    .starts_with(" (λm.λn.λf.λx.m f (n f x)) (λf.λx.f (f x)) (λf.")
}

test "a name that's defined again no longer stands for its old term" {
  var screen = Screen.new("g I")
  _ = screen.press("tI = K\r")
  expect screen.press(escape).contains(" Now · finished\n g (λx.x)")
}

test "the title and the lists say when a name in them has been defined again" {
  var screen = Screen.new("not true")
  _ = screen.press("ttrue = λa b. b\r")
  expect screen.press(escape).starts_with(" [old true] not true")
  expect screen.press("l").contains("[old true] and true (not false)")
  _ = screen.press(escape)
  expect screen.press("d").contains("[old true] not = λp. p false true")
}

test "a name in the title or a list is flagged just when it would now be read as another term" (
  typings: List<Typing>,
) {
  var screen = Screen.new("a I", large)
  var terms: List<Typed> = [screen.typed("a I", [:a, :identity])], definitions = Map<Word, Typed>()
  for typing in typings.first_items(8) {
    typed = match typing {
      :number(name, is_one) => screen.typed("{name.text} = {if is_one { 1 } else { 0 }}", [])
      :alias(name, other) => screen.typed("{name.text} = {other.text}", [other])
      :term(hidden, first, second) => screen.typed(
        "λ{hidden.text}. {first.text} {second.text}",
        [first, second].filter(word => word != hidden),
      )
    }

    // Ctrl-U clears a line that was refused.
    is_defined = screen.press("t\x15{typed.text}\r").contains("Defined ")
    match typing {
      :number(name, _) | :alias(name, _) => if is_defined { definitions[name] = typed }
      :term(_, _, _) => terms.push(typed)
    }

    expect screen.press(escape).starts_with(" {screen.expected_line(terms[terms.size - 1])}\n")
  }

  listed = screen.press("l")
  for typed in terms { expect listed.contains("│ {screen.expected_line(typed)} ") }
  _ = screen.press(escape)
  defined = screen.press("d")
  for _, typed in definitions { expect defined.contains("│ {screen.expected_line(typed)} ") }
}
