// The state of the interface. This module knows nothing about the screen.
import ./comparison { Comparison }
import ./layout { Notation }
import ./library { Library, Source }
import ./trail { Trail }

pub type App {
  pub readonly library: Frozen<Library>,
  pub readonly source: Source,
  pub notation: Notation,
  pub trail: Trail,
  pub readonly comparison: Comparison,
}

// How many parts of terms a strategy may make between two looks at the keyboard.
const work_budget = 100_000

// Starts on the library's exercise at `start`.
pub fn App.new(take library: Library, start: Size) -> App {
  shared_library = Frozen.of(library)
  exercise = shared_library.exercises[start]
  App {
    library: shared_library,
    source: exercise.source,
    notation: Notation.new(exercise.term, shared_library),
    trail: Trail.new(exercise.term, :outermost),
    comparison: Comparison.new(exercise.term),
  }
}

pub fn App.has_work(self) -> Bool { @comparison.is_running() }

// Does a little of the work that goes on in the background.
pub fn App.work(edit self) { @comparison.advance(work_budget) }
