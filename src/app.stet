// The state of the interface. This module knows nothing about the screen.
import ./layout { Notation }
import ./library { Library, Source }
import ./trail { Trail }

pub type App {
  pub readonly library: Frozen<Library>,
  pub readonly source: Source,
  pub notation: Notation,
  pub trail: Trail,
}

// Starts on the library's exercise at `start`.
pub fn App.new(take library: Library, start: Size) -> App {
  shared_library = Frozen.of(library)
  exercise = shared_library.exercises[start]
  App {
    library: shared_library,
    source: exercise.source,
    notation: Notation.new(exercise.term, shared_library),
    trail: Trail.new(exercise.term, :outermost),
  }
}
