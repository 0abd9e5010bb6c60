// Terms for tests.
import ./layout
import ./term { Binder, Term, call, function }

// With so few names, generated terms are full of shadowing and clashes.
pub type Letter = x | y | y1

pub type Sketch =
  | variable(Letter)
  | function(Letter, Sketch)
  | call(Sketch, Sketch)
  | redex(Letter, Sketch, Sketch)

pub fn Sketch.term(self) -> Term {
  var serial = 0
  @numbered(edit serial)
}

fn Sketch.numbered(self, edit serial: Int) -> Term {
  match self {
    :variable(letter) => :variable(letter.name)
    :function(letter, body) => {
      binder = Binder { name: letter.name, serial }
      serial += 1
      function(binder, body.numbered(edit serial))
    }
    :call(left, right) => {
      first = left.numbered(edit serial)
      call(first, right.numbered(edit serial))
    }
    :redex(letter, body, argument) =>
      Sketch.call(:function(letter, body), argument).numbered(edit serial)
  }
}

pub fn written(term: Term) -> Text { layout.pieces(term).map(piece => piece.text).join("") }
