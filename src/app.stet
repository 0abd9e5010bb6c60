// The state of the interface. This module knows nothing about the screen.
import ./layout { Notation }
import ./library { Library }
import ./term { Term }

pub type App { pub readonly term: Term, pub readonly notation: Notation }

// Starts on the library's exercise at `start`.
pub fn App.new(library: Library, start: Size) -> App {
  term = library.exercises[start].term
  App { term, notation: Notation.new(term, Frozen.of(library)) }
}
