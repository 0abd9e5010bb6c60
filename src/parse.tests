import ./samples { Sketch, written }

fn problem(text: Str) -> Text {
  _ = parse_term(text) catch e { return "{e.column}: {e.message}" }
  "accepted"
}

test "application groups to the left, and a body reaches as far as it can" {
  expect written(parse_term("((a b) c)")) == "a b c"
  expect written(parse_term("a (b c)")) == "a (b c)"
  expect written(parse_term(`\x y. x \z. z y  # a comment`)) == "λx.λy.x (λz.z y)"
  expect written(parse_term("(λx'.x')(long_name2)")) == "(λx'.x') long_name2"
}

test "a mistake is reported where it is" {
  expect problem("") == "1: expected a name, a λ or a ("
  expect problem("a ()") == "4: expected a name, a λ or a ("
  expect problem("a + b") == "3: expected a name, a λ or a ("
  expect problem("(a b") == "5: expected a )"
  expect problem("a) b") == "2: this ) has no ( to match it"
  expect problem("λ.x") == "2: expected a parameter's name"
  expect problem("λx (x)") == "4: expected a dot"
}

test "a term may have 20,000 parts and no more" {
  expect problem("λx." + "x ".repeat(10_000)) == "accepted"
  expect problem("λx y." + "x ".repeat(10_000)).ends_with("this term has more than 20,000 parts")
  expect problem("(".repeat(30_000)).ends_with("this is nested too deeply")
}

test "a term reads back as it was written" (sketch: Sketch) {
  expect parse_term(written(sketch.term())) == sketch.term()
}

test "any text is read or refused" (text: Text) { _ = problem(text) }
