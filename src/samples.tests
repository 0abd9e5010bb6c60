// Terms for tests.
import ./layout { Notation }
import ./library { Library }
import ./parse { parse_entry }
import ./term { Binder, Term, call, function }

// With so few names, generated terms are full of shadowing and clashes.
pub type Letter = x | y | y1

pub type Sketch =
  | variable(Letter)
  | function(Letter, Sketch)
  | call(Sketch, Sketch)
  | redex(Letter, Sketch, Sketch)

pub fn Sketch.term(self) -> Term {
  var serial = 0
  @numbered(edit serial)
}

fn Sketch.numbered(self, edit serial: Int) -> Term {
  match self {
    :variable(letter) => :variable(letter.name)
    :function(letter, body) => {
      binder = Binder { name: letter.name, serial }
      serial += 1
      function(binder, body.numbered(edit serial))
    }
    :call(left, right) => {
      first = left.numbered(edit serial)
      call(first, right.numbered(edit serial))
    }
    :redex(letter, body, argument) =>
      Sketch.call(:function(letter, body), argument).numbered(edit serial)
  }
}

// The term spelled out in full.
pub fn written(term: Term) -> Text {
  notation = Notation.new(term, Library.new(), uses_names: false)
  notation.pieces(term).map(piece => piece.text).join("")
}

// Every term of at most `max_parts` parts that can be made from the Letters.
pub fn small_terms(max_parts: Int) -> List<Term> {
  var by_parts: List<List<Sketch>> = [[], Letter.all.map(letter => Sketch.variable(letter))]
  for parts in 2..=max_parts {
    var sketches = List<Sketch>()
    for letter in Letter.all {
      for body in by_parts[parts - 1] { sketches.push(:function(letter, body)) }
    }

    for left_parts in 1..parts - 1 {
      for left in by_parts[left_parts] {
        for right in by_parts[parts - 1 - left_parts] { sketches.push(:call(left, right)) }
      }
    }

    by_parts.push(sketches)
  }

  by_parts.flat_map(sketches => sketches.map(sketch => sketch.term()))
}

// Reads a term that uses no definitions.
pub fn parse_term(text: Str) -> Term { parse_entry(text, Map(), 0).parsed.term }

pub fn read_with(library: Library, text: Str) -> Term {
  var extended = copy library
  _ = extended.add(text)
  extended.exercises[library.exercises.size].term
}
