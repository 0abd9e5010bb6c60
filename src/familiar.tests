import ./samples { parse_term }

fn labels_of(text: Str) -> Text { labels(parse_term(text), Library.standard()).join(" ") }

test "a number or a definition is known under any bound names" {
  expect labels_of("λs z. s (s (s z))") == "3"
  expect labels_of("λq. q") == "I"
  expect labels_of("(λa. a a) (λb. b b)") == "omega"
}

test "a term with several meanings gets them all" {
  expect labels_of("λp q. q") == "0 false"
  expect labels_of("λp q. p") == "K true"
}

test "a pair is labeled if both of its parts are" {
  expect labels_of("λp. p 1 (λq. q 2 (λx.x))") == "⟨1, ⟨2, I⟩⟩"
  expect labels_of("λp. p (λa b. a) (λa b. b)") == "⟨true, 0⟩"
  expect labels_of(each("λp. p 1 y", "λp. q 1 2", "λp. p 1 (λx.p)")) == ""
}

test "a term that would only reduce to a number has no label" { expect labels_of("(λx.x) 2") == "" }

test "every standard definition is labeled with its own name" {
  library = Library.standard()
  for name, definition in library.definitions { expect labels(definition.term, library).has(name) }
}
