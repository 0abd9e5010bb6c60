// Recognizes terms that a student knows: numbers, definitions, and pairs of those.
import ./library { Library }
import ./numeral { number_of }
import ./same { is_same }
import ./term { Term }

// Every label that fits the term, such as "0" and "false". Bound names make no difference.
pub fn labels(term: Term, library: Library) -> List<Text> {
  var found = List<Text>()
  if number_of(term) is some(number) { found.push("{number}") }
  for name, definition in library.definitions {
    if is_same(term, definition.term) { found.push(name) }
  }

  if pair_label(term, library) is some(label) { found.push(label) }
  found
}

// A pair is λs. s a b. Whatever has a label has no free variable, so a and b don't use s.
fn pair_label(term: Term, library: Library) -> Text? {
  :function(binder, :call(:call(:variable(head), first), second)) = term else return none
  if head != binder.name { return none }
  first_label = try labels(first, library).first()
  second_label = try labels(second, library).first()
  "⟨{first_label}, {second_label}⟩"
}
