// The state of the interface. This module knows nothing about the screen.
import ./attempt { Attempt }
import ./comparison { Comparison }
import ./layout { Notation }
import ./library { Library, Source }
import ./trail { Trail }

pub type App {
  pub readonly library: Frozen<Library>,
  pub readonly source: Source,
  pub notation: Notation,
  pub trail: Trail,
  pub readonly comparison: Comparison,
  // A strategy that's taking the current term to its end. The trail gets its steps when it stops.
  pub readonly run: Attempt? = none,
}

// How many parts of terms a strategy may make between two looks at the keyboard.
const work_budget = 100_000

// Starts on the library's exercise at `start`.
pub fn App.new(take library: Library, start: Size) -> App {
  shared_library = Frozen.of(library)
  exercise = shared_library.exercises[start]
  App {
    library: shared_library,
    source: exercise.source,
    notation: Notation.new(exercise.term, shared_library),
    trail: Trail.new(exercise.term, :outermost),
    comparison: Comparison.new(exercise.term),
  }
}

pub fn App.start_run(edit self) {
  @run = Attempt.new(@trail.strategy, @trail.now.term)
  @work()
}

pub fn App.stop_run(edit self) {
  if @run.take() is some(attempt) { @trail.take_run(attempt) }
}

pub fn App.has_work(self) -> Bool { @run is not none or @comparison.is_running() }

// Does a little of the work that goes on in the background. A run comes first, since the student is
// waiting for it.
pub fn App.work(edit self) {
  if edit @run is some(attempt) {
    attempt.advance(work_budget)
    if attempt.outcome is not :running { @stop_run() }
  } else {
    @comparison.advance(work_budget)
  }
}
