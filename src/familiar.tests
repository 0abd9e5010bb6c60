import ./model { Nameless, nameless }
import ./samples { Letter, Sketch, parse_term, read_with, small_terms, written }

fn labels_of(text: Str) -> Text { labels(parse_term(text), Library.standard()).join(" ") }

test "a number or a definition is known under any bound names" {
  expect labels_of("λs z. s (s (s z))") == "3"
  expect labels_of("λq. q") == "I"
  expect labels_of("(λa. a a) (λb. b b)") == "omega"
}

test "a term with several meanings gets them all" {
  expect labels_of("λp q. q") == "0 false"
  expect labels_of("λp q. p") == "K true"
}

test "a pair is labeled if both of its parts are" {
  expect labels_of("λp. p 1 (λq. q 2 (λx.x))") == "⟨1, ⟨2, I⟩⟩"
  expect labels_of("λp. p (λa b. a) (λa b. b)") == "⟨true, 0⟩"
  expect labels_of(each("λp. p 1 y", "λp. q 1 2", "λp. p 1 (λx.p)")) == ""
}

test "a term that would only reduce to a number has no label" { expect labels_of("(λx.x) 2") == "" }

test "every standard definition is labeled with its own name" {
  library = Library.standard()
  for name, definition in library.definitions { expect labels(definition.term, library).has(name) }
}

fn model_number(term: Nameless) -> Int? {
  :function(:function(body)) = term else return none
  model_count(body)
}

fn model_count(body: Nameless) -> Int? {
  match body {
    :bound(0) => 0
    :call(:bound(1), rest) => 1 + (try model_count(rest))
    else => none
  }
}

fn model_names(term: Nameless, library: Library) -> List<Text> {
  library.definitions.keys().filter(name => nameless(library.definitions[name].term) == term)
}

fn is_known(term: Nameless, library: Library) -> Bool {
  model_number(term) is not none
    or is_known_pair(term, library)
    or not model_names(term, library).is_empty()
}

fn is_known_pair(term: Nameless, library: Library) -> Bool {
  term is :function(:call(:call(:bound(0), first), second))
    and is_known(first, library)
    and is_known(second, library)
}

// Each label reads back as just this term, and none that fits is left out.
fn check_labels(term: Term, library: Library) {
  (found, meaning) = (labels(term, library), nameless(term))
  for label in found {
    text = label.replace("⟨", "(λs. s ").replace(",", "").replace("⟩", ")")
    expect nameless(read_with(library, text)) == meaning
  }

  expect found.filter_map(label => label.to_int())
    == if model_number(meaning) is some(n) { [n] } else { [] }
  expect found.filter(label => label[0].is_letter()) == model_names(meaning, library)
  expect found.count(label => label.starts_with("⟨"))
    == if is_known_pair(meaning, library) { 1 } else { 0 }
}

type Digit = Int where 0 <= it <= 3
type Known = first | second | succ | omega

// Numbers and pairs under any bound names, and terms that only look like them.
type Value =
  | number(outer: Letter, inner: Letter, times: Digit)
  | name(Known)
  | pair(Letter, Value, Value)
  | lookalike(binder: Letter, head: Letter, Value, Value)
  | variable(Letter)

fn Value.text(self) -> Text {
  match self {
    :number(outer, inner, times) => "(λ{outer.name} {inner.name}. {"{outer.name} (".repeat(times)}{inner.name}{")".repeat(times)})"
    :name(known) => known.name
    :pair(binder, first, second) => Value.lookalike(binder, binder, first, second).text()
    :lookalike(binder, head, first, second) =>
      "(λ{binder.name}. {head.name} {first.text()} {second.text()})"
    :variable(letter) => letter.name
  }
}

test "a pair's label stands for just that pair, even after a name is defined again" (
  value: Value,
  again: Known?,
) {
  var library = Library.standard()
  term = read_with(library, value.text())
  if again is some(known) { _ = library.add("{known.name} = λs. s 1 true") }
  check_labels(term, library)
}

test "every small term has just the labels that fit it, alone and on either side of a pair" {
  standard = Library.standard()
  for term in small_terms(4) {
    text = written(term)
    for whole in [text, "λx. x ({text}) 2", "λx. x 2 ({text})", "λx. x (λy. y 3 ({text})) 1"] {
      check_labels(parse_term(whole), standard)
    }
  }
}

test "so has a larger one" (sketch: Sketch) { check_labels(sketch.term(), Library.standard()) }

test "a pair that has only its name for a label is known inside another" {
  var library = Library.standard()
  _ = library.add("odd = λs. s (λs. s 1 (λa. a a a)) 2")
  expect labels(read_with(library, "λs. s 3 (λs. s odd odd)"), library) == ["⟨3, ⟨odd, odd⟩⟩"]
}
