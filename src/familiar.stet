// Recognizes terms that a student knows: numbers, definitions, and pairs of those.
import ./library { Library }
import ./numeral { number_of }
import ./same { is_same }
import ./shape { shape }
import ./term { Term, parts_of }

// Every label that fits the term, such as "0" and "false". Bound names make no difference.
pub fn labels(term: Term, library: Library) -> List<Text> {
  var found = List<Text>()
  if number_of(term) is some(number) { found.push("{number}") }
  pair = as_pair(term, library)
  found.append(names_of(term, pair.parts, library))
  if pair.label is some(label) { found.push(label) }
  found
}

fn names_of(term: Term, parts: Int, library: Library) -> List<Text> {
  claim every name in result {
    library.definitions.get(name) is some(definition) and shape(definition.term) == shape(term)
  }

  // Comparing the sizes first keeps this quick when there are many large definitions.
  library.definitions.filter_map(
    (name, definition) => if parts == definition.parts and is_same(term, definition.term) {
      name
    } else {
      none
    }
  )
}

// A term's size comes up with its label, so that a long list isn't counted again at every pair.
data Reading { label: Text?, parts: Int }

// A pair is λs. s a b. Whatever has a label has no free variable, so a and b don't use s.
fn as_pair(term: Term, library: Library) -> Reading {
  if term is :function(binder, :call(:call(:variable(head), a), b)) and head == binder.name {
    (first, second) = (as_part(a, library), as_part(b, library))
    parts = 4 + first.parts + second.parts
    (some(first_label), some(second_label)) = (first.label, second.label)
      else return Reading { label: none, parts }
    return Reading { label: "⟨{first_label}, {second_label}⟩", parts }
  }

  Reading { label: none, parts: parts_of(term) }
}

fn as_part(term: Term, library: Library) -> Reading {
  var reading = as_pair(term, library)
  if number_of(term) is some(number) { reading.label = "{number}" }
  if reading.label is none {
    reading.label = names_of(term, reading.parts, library).last()
  }

  reading
}
