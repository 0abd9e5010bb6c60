// Which new names will do for a λ that has to be renamed.
import ./names { use_count }
import ./place { Place, part_at }
import ./shape { free_count, shape }
import ./substitute { clash_count, first_clash }
import ./term { Term }

// `λname. scope` would capture a free variable of `argument`.
pub data Clash { name: Text, scope: Term, argument: Term }

// Returns the clash that the next step of the redex at `place` removes, or none if that step is its
// substitution.
pub fn next_clash(term: Term, place: Place) -> Clash? {
  some(:call(:function(parameter, body), argument)) =
    part_at(term, place) else panic("there's no redex there")
  found = try first_clash(body, parameter.name, argument)
  some(:function(binder, scope)) = part_at(body, found) else panic("a clash is always at a λ")
  Clash { name: binder.name, scope, argument }
}

pub type Objection =
  | still_clashes  // The new name is free in the argument, as the old one is.
  | captures       // The λ would bind a variable that has the new name already.
  | is_captured    // A λ further in has the new name, and would bind a renamed variable.

// The new name needn't be fresh, so long as it gets in nothing's way.
pub spec fn Clash.allows(self, new_name: Text) -> Bool {
  free_count(shape(@argument), new_name) == 0
    and free_count(shape(@scope), new_name) == 0
    and clash_count(@scope, @name, :free(new_name)) == 0
}

pub fn Clash.objection_to(self, new_name: Text) -> Objection? {
  claim (result is none) == @allows(new_name)

  if use_count(@argument, new_name) > 0 { return :still_clashes }
  if use_count(@scope, new_name) > 0 { return :captures }
  if first_clash(@scope, @name, :variable(new_name)) is not none { return :is_captured }
  none
}

pub fn Clash.explain(self, objection: Objection, new_name: Str) -> Text {
  match objection {
    :still_clashes => "The argument has a free {new_name}, which λ{new_name} would capture."
    :captures => "The body of λ{@name} already uses {new_name}, which λ{new_name} would capture. "
      + "That would change the term."
    :is_captured => "A λ{new_name} inside λ{@name} would capture a renamed {@name}. "
      + "That would change the term."
  }
}
