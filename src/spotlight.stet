// When a term that's too tall for its box scrolls back to the row at which it opens.
//
// It stays wherever the student has scrolled it until the spotlight moves, or that row does.
import ./scene { Drawing, Scene }
import ./source { Source }
import ./trail { Trail }

// What Now and Next are about. The spotlight moves whenever this changes.
data Subject { exercise: Text, stage_count: Size, next: NextStep }

type NextStep = no_step | substitution(pick: Int) | renaming(pick: Int, has_chosen_name: Bool)

pub type Spotlight { subject: Subject? = none, moves: Int = 0 }

pub fn Spotlight.new() -> Spotlight { Spotlight {} }

// Doing this again changes nothing, so the view can do it each time that it runs.
pub fn Spotlight.aim(edit self, source: Source, trail: Trail, scene: Scene) {
  next: NextStep = match scene.pick {
    none => :no_step
    some(pick) if pick.is_renaming => :renaming(pick.number, trail.now.chosen_name is not none)
    some(pick) => :substitution(pick.number)
  }

  subject = Subject { exercise: source.text, stage_count: trail.stage_count(), next }
  if @subject != subject { (@subject, @moves) = (subject, @moves + 1) }
}

// Choosing a name or opening a term may leave the subject as it was. A renaming is then brought
// back into view all the same, but anything else stays where it is.
pub fn Spotlight.return_to_renaming(edit self) {
  if @subject?.next is some(:renaming(_, _)) { @subject = none }
}

// The drawing scrolls back to its `top` whenever this changes.
pub fn Spotlight.cue(self, drawing: Drawing) -> Text { "{@moves} {drawing.top}" }
