// Recognizes terms that a student knows: numbers, definitions, and pairs of those.
import ./library { Library }
import ./numeral { number_of }
import ./same { is_same }
import ./shape { shape }
import ./term { Term, part_count }

// Every label that fits the term, such as "0" and "false". Bound names make no difference.
pub fn labels(term: Term, library: Library) -> List<Text> {
  var found = List<Text>()
  if number_of(term) is some(number) { found.push("{number}") }
  found.append(names_of(term, library))
  if pair_label(term, library) is some(label) { found.push(label) }
  found
}

fn names_of(term: Term, library: Library) -> List<Text> {
  claim every name in result {
    library.definitions.get(name) is some(definition) and shape(definition.term) == shape(term)
  }

  // Comparing the sizes first keeps this quick when there are many large definitions.
  parts = part_count(term)
  library.definitions.filter_map(
    (name, definition) => if parts == definition.parts and is_same(term, definition.term) {
      name
    } else {
      none
    }
  )
}

// A pair is λs. s a b. Whatever has a label has no free variable, so a and b don't use s.
fn pair_label(term: Term, library: Library) -> Text? {
  :function(binder, :call(:call(:variable(head), first), second)) = term else return none
  if head != binder.name { return none }
  first_label = try part_label(first, library)
  second_label = try part_label(second, library)
  "⟨{first_label}, {second_label}⟩"
}

fn part_label(term: Term, library: Library) -> Text? {
  if number_of(term) is some(number) { return "{number}" }
  if pair_label(term, library) is some(label) { return label }
  names = names_of(term, library)
  names.last()
}
