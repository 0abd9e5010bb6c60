import ./samples { Sketch, parse_term, written }

fn problem(text: Str) -> Text {
  _ = parse_term(text) catch e { return "{e.column}: {e.message}" }
  "accepted"
}

test "application groups to the left, and a body reaches as far as it can" {
  expect written(parse_term("((a b) c)")) == "a b c"
  expect written(parse_term("a (b c)")) == "a (b c)"
  expect written(parse_term(`\x y. x \z. z y  # a comment`)) == "λx.λy.x (λz.z y)"
  expect written(parse_term("(λx'.x')(long_name2)")) == "(λx'.x') long_name2"
}

test "a mistake is reported where it is" {
  expect problem("") == "1: expected a name, a λ or a ("
  expect problem("a ()") == "4: expected a name, a λ or a ("
  expect problem("a + b") == "3: expected a name, a λ or a ("
  expect problem("(a b") == "5: expected a )"
  expect problem("a) b") == "2: this ) has no ( to match it"
  expect problem("λ.x") == "2: expected a parameter's name"
  expect problem("λx (x)") == "4: expected a dot"
}

test "a term may have 20,000 parts and no more" {
  expect problem("λx." + "x ".repeat(10_000)) == "accepted"
  expect problem("λx y." + "x ".repeat(10_000)).ends_with("this term has more than 20,000 parts")
  expect problem("(".repeat(30_000)).ends_with("this is nested too deeply")
}

test "a term reads back as it was written" (sketch: Sketch) {
  expect parse_term(written(sketch.term())) == sketch.term()
}

test "any text is read or refused" (text: Text) { _ = problem(text) }

test "a new name that isn't one name is refused, with the reason" {
  expect mistake_in_name(each("y'", "_", "Quo_2")) is none
  expect mistake_in_name("")?.starts_with("A λ needs a name.") == true
  expect mistake_in_name(each("λa", `\a`)) == "Type just the name, without a λ."
  expect mistake_in_name("a b")?.starts_with("A name is one word.") == true
  expect mistake_in_name(each("a.", "a#b", "(a)", "é", "y′"))?.contains("only the letters") == true
  expect mistake_in_name(each("2", "2a", "'a"))?.contains("begins with a letter") == true
}

fn is_read_as_parameter(text: Str) -> Bool {
  term = parse_term("λ{text}.{text}") catch _ { return false }
  term == function(Binder { name: text, serial: 0 }, :variable(text))
}

test "a new name is accepted just when a λ that's written with it reads back" {
  chars = ["", "a", "Z", "2", "_", "'", " ", "\t", ".", "#", "=", "(", "λ", "\\", "é"]
  first = each(chars)
  for text in chars.flat_map(second => chars.map(third => "{first}{second}{third}")) {
    expect (mistake_in_name(text) is none) == is_read_as_parameter(text)
  }
}

fn with_identity(text: Str) -> Entry {
  identity = parse_entry("id = λx.x", Map(), 0)
  parse_entry(text, Map.of_pairs([("id", identity.parsed)]), identity.next_serial)
}

test "names and numbers are spelled out, and their parts count" {
  entry = with_identity("both = id 1")
  expect entry.name == "both" and written(entry.parsed.term) == "(λx.x) (λf.λx.f x)"
  expect entry.parsed.parts == 8
  expect problem("9998") == "accepted"
  expect problem(each("9999", "5000 5000", "99999999999999999999"))
    .ends_with("more than 20,000 parts")
}

test "a parameter hides a definition, in its own body only" {
  expect written(with_identity("(λid. id) id").parsed.term) == "(λid.id) (λx.x)"
}

test "a definition has no free variable that could be captured" {
  expect problem("k = λx. y") == "9: y isn't a parameter or an earlier definition"
  expect problem("k = (λx. x) x") == "13: x isn't a parameter or an earlier definition"
  expect with_identity("id = λx. id x") fails ParseError { column: 10, .. }
  expect problem("2 = λx.x") == "1: a definition's name has to begin with a letter"
}
