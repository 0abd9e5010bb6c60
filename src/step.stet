// One step of a reduction: a substitution, or a renaming that makes way for one.
import ./clash { next_clash }
import ./names { fresh_name, mentions }
import ./place { Place, differs_only_at, part_at, part_of, with_part }
import ./reduction { plugging_reduces, reduced_at }
import ./shape { free_count, plug, shape }
import ./substitute {
  a_fresh_name_never_clashes, clash_count, first_clash, is_clash_at, is_filled_in, is_renamed_at,
  parts_mention_no_more, remove_clash, substitute,
}
import ./term { Binder, Term, call, function }

// A function that's applied to an argument: `(λparameter. body) argument`.
pub data Redex { parameter: Binder, body: Term, argument: Term }

pub type Action =
  | substitution
  // `binder` is the place of the λ within the redex's body.
  | renaming(binder: Place, from: Text, to: Text)

pub data Step { redex: Redex, action: Action, after: Term }

// Takes the next step for the redex at `place`. A renaming makes up a name unless one is chosen.
pub fn step(term: Term, place: Place, chosen_name: Text? = none) -> Step {
  proved require if chosen_name is some(chosen) {
    next_clash(term, place) is some(clash) and clash.allows(chosen)
  }

  spec redex = result.redex
  spec name = redex.parameter.name
  spec argument = shape(redex.argument)

  // The step is about that redex, and changes nothing outside it.
  claim part_of(term, place) is some(:call(:function(parameter, body), given))
    and redex == Redex { parameter, body, argument: given }
  claim differs_only_at(term, result.after, place)

  // It's a renaming just when a name would clash.
  claim (result.action is :substitution) == (clash_count(redex.body, name, argument) == 0)

  // A renaming leaves the term the same term, with one clash fewer.
  claim if result.action is not :substitution {
    shape(result.after) == shape(term)
      and part_of(result.after, place) is some(:call(:function(parameter, body), given))
      and parameter == redex.parameter
      and given == redex.argument
      and clash_count(body, name, argument) == clash_count(redex.body, name, argument) - 1
  }

  // It changes just the λ that it reports, which did clash, from the old name that it reports to
  // the new one. That's the chosen name, or else one that was nowhere in the term.
  claim if result.action is :renaming(binder, from, to) {
    is_clash_at(redex.body, binder, name, argument)
      and (if chosen_name is some(chosen) { to == chosen } else { not mentions(term, to) })
      and part_of(result.after, place) is some(:call(:function(_, body), _))
      and is_renamed_at(redex.body, body, binder, from, to)
  }

  // A substitution renames nothing, in the body or in any copy of the argument.
  claim if result.action is :substitution {
    part_of(result.after, place) is some(reduced)
      and is_filled_in(redex.body, reduced, name, redex.argument)
  }

  // A substitution gives what it would if there were no bound names to get in the way.
  claim if result.action is :substitution {
    part_of(result.after, place) is some(reduced)
      and shape(reduced) == plug(shape(redex.body), name, argument)
  }

  // So the whole term is reduced as in the textbook, and the λs around the redex keep their
  // variables.
  claim if result.action is :substitution { shape(result.after) == reduced_at(shape(term), place) }

  // Nothing is captured: what was free in the argument is free in every copy of it, and what was
  // free in the function still is.
  claim if result.action is :substitution and part_of(result.after, place) is some(reduced) {
    every free: Text {
      free_count(shape(reduced), free)
        == free_count(shape(redex.body), name) * free_count(argument, free)
          + if free == name { 0 } else { free_count(shape(redex.body), free) }
    }
  }

  some(:call(:function(parameter, body), given)) =
    part_at(term, place) else panic("there's no redex there")
  found = Redex { parameter, body, argument: given }

  clash = first_clash(body, parameter.name, given) else {
    after = with_part(term, place, substitute(body, parameter.name, given))
    proof plugging_reduces(term, after, place)
    return Step { redex: found, action: :substitution, after }
  }

  some(:function(binder, scope)) = part_at(body, clash) else panic("a clash is always at a λ")
  new_name = chosen_name else fresh_name(term, binder.name)
  proof parts_mention_no_more(term, place, new_name)
  proof parts_mention_no_more(body, clash, new_name)
  proof a_fresh_name_never_clashes(scope, binder.name, new_name)
  renamed = remove_clash(body, clash, parameter.name, given, new_name)
  after = with_part(term, place, call(function(parameter, renamed), given))
  Step { redex: found, action: :renaming(clash, binder.name, new_name), after }
}

// How many steps of each kind have been taken.
pub data Tally { substitutions: Size = 0, renamings: Size = 0 }

pub fn Tally.of(action: Action) -> Tally {
  if action is :substitution { Tally { substitutions: 1 } } else { Tally { renamings: 1 } }
}

pub fn Tally.plus(self, other: Tally) -> Tally {
  Tally {
    substitutions: @substitutions + other.substitutions,
    renamings: @renamings + other.renamings,
  }
}

pub fn Tally.steps(self) -> Int { @substitutions + @renamings }
