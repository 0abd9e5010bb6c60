// The state of the interface. This module knows nothing about the screen.
import ./attempt { Attempt }
import ./comparison { Comparison }
import ./layout { Notation }
import ./library { Library }
import ./parse { explain_mistake, mistake_in_name }
import ./scene { Scene }
import ./source { Source }
import ./spotlight { Spotlight }
import ./strategy { Strategy }
import ./trail { Trail }

pub type Dialog = prompt | new_name | exercises | definitions | help

// What came of the last thing that was typed.
pub type Reply = defined(Text) | problem(Text)

pub type App {
  pub readonly library: Frozen<Library>,
  pub readonly source: Source,
  pub notation: Notation,
  pub trail: Trail,
  pub readonly comparison: Comparison,
  // A strategy that's taking the current term to its end. The trail gets its steps when it ends.
  pub readonly run: Attempt? = none,
  pub dialog: Dialog? = none,
  // The exercise that's highlighted in the list.
  pub listed: Size,
  pub draft: Text = "",
  pub name_draft: Text = "",
  pub spotlight: Spotlight = Spotlight.new(),
  pub reply: Reply? = none,
  last_scene: Frozen<Scene>? = none,
}

// How many parts of terms a strategy may go through between two looks at the keyboard.
const work_budget = 100_000

// Starts on the library's exercise at `start`.
pub fn App.new(library: Frozen<Library>, start: Size, strategy: Strategy = :outermost) -> App {
  exercise = library.exercises[start]
  App {
    library,
    source: exercise.source,
    notation: Notation.new(exercise.term, library),
    trail: Trail.new(exercise.term, strategy),
    comparison: Comparison.new(exercise.term),
    listed: start,
  }
}

// Changes to another exercise, and keeps the student's settings.
pub fn App.open(edit self, index: Size) {
  uses_names = @notation.uses_names
  self = App { ..App.new(@library, index, @trail.strategy), spotlight: @spotlight }
  @notation.uses_names = uses_names
  @spotlight.return_to_renaming()
}

// Returns what Now and Next show, with terms that are wrapped at that width.
pub fn App.scene(edit self, columns: Size) -> Frozen<Scene> {
  if @last_scene is some(scene) and scene.is_of(@trail.now, @notation, @library, columns) {
    return scene
  }

  scene = Frozen.of(Scene.new(@trail.now, @notation, @library, columns))
  @last_scene = scene
  scene
}

// Opens the draft if it's a term. After a definition or a mistake, the prompt stays open.
pub fn App.submit_draft(edit self) {
  defined = @library.edit_value(library => library.add(@draft)) catch e {
    @reply = :problem(capitalized(explain_mistake(e, @draft)))
    return
  }

  name = defined else return @open(@library.exercises.size - 1)
  @notation = Notation.new(@trail.stage(0).term, @library, @notation.uses_names)
  @draft.clear()
  @reply = :defined(name)
}

fn capitalized(sentence: Str) -> Text { sentence[..1].upper_ascii() + sentence[1..] }

// Does nothing unless the next step is a renaming.
pub fn App.ask_for_name(edit self) {
  if @trail.now.next_clash() is none { return }
  (@dialog, @name_draft, @reply) = (:new_name, "", none)
}

// Closes the prompt if the name will do, and otherwise says why it won't.
pub fn App.submit_name(edit self) {
  name: Text = @name_draft.trim()
  if mistake_in_name(name) is some(mistake) {
    @reply = :problem(mistake)
  } else if @trail.choose_name(name) is some(objection) {
    clash = @trail.now.next_clash() else panic("a name was refused for no renaming")
    @reply = :problem(clash.explain(objection, name))
  } else {
    @dialog = none
    @spotlight.return_to_renaming()
  }
}

pub fn App.start_run(edit self) {
  @trail.forget_name()
  @run = Attempt.new(@trail.strategy, @trail.now.term)
  @work()
}

pub fn App.end_run(edit self) {
  if @run.take() is some(attempt) { @trail.take_run(attempt) }
}

pub fn App.has_work(self) -> Bool { @run is not none or @comparison.is_running() }

// Does a little of the work that goes on in the background. A run gets most of it, since the
// student is waiting for it, but the rows don't have to wait for its end.
pub fn App.work(edit self) {
  if edit @run is some(attempt) {
    attempt.advance(work_budget)
    if attempt.outcome is :running { @comparison.advance(work_budget / 10) } else { @end_run() }
  } else {
    // Keys wait for no more than two budgets, however many strategies are going.
    @comparison.advance(2 * work_budget / max(@comparison.running_count(), 2))
  }
}
