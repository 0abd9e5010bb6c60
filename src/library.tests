import ./samples { written }

pub fn loaded(text: Str) -> Library {
  var library = Library {}
  library.load(text)
  library
}

test "a file has definitions and terms, and an indented line continues the one above" {
  library = loaded(
    "\u{feff}# Heading\r\n\r\nk = \\x y.  # keeps\r\n   x\r\n  i = λx.x\r\nk i  # Try\r\nk\r\n"
  )
  source = library.definitions["k"].source
  expect source.text == "k = λx y. x" and source.note == "keeps"
  expect library.definitions.keys() == ["k", "i"]
  expect library.exercises.map(exercise => written(exercise.term))
    == ["(λx.λy.x) (λx.x)", "λx.λy.x"]
  expect library.exercises[0].source.text == "k i" and library.exercises[0].source.note == "Try"
}

test "a name that's defined again changes only what comes later" {
  library = loaded("a = λx.x\nb = a\na = λy.y y\nb a")
  expect written(library.exercises[0].term) == "(λx.x) (λy.y y)"
}

test "a mistake is reported at its line in the file" {
  expect loaded("a = λx.x\n\nb = λx.\n  x y\n") fails ParseError { line: 4, column: 5, .. }
  expect loaded("a = (λx.x\n\n# More\nb = a") fails ParseError { line: 1, column: 10, .. }
}

test "definitions that double each time are stopped at the limit" {
  var text = "d0 = λx.x\n"
  for n in 1..60 { text.add("d{n} = d{n - 1} d{n - 1}\n") }
  expect loaded(text) fails ParseError { line: 14, .. }
}

test "the standard library loads" { expect Library.standard().exercises.size == 13 }

test "any file is read or refused" (text: Text) {
  _ = loaded(text) catch _ { return }
}
