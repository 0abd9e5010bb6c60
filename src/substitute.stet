// Substitution, and the renaming that has to come first if a name would clash.
import ./clash { Clash }
import ./names { free_names, mentions, use_count }
import ./place { Place, differs_only_at, part_at, part_of, with_part }
import ./shape { Shape, bind, free_count, plug, shape }
import ./term { Binder, Term, call, function }

part proofs/substitute

// How many λs in the term would capture a free variable of `argument`, if that were simply written
// in place of `name`.
pub spec fn clash_count(term: Term, name: Text, argument: Shape) -> Int {
  claim result >= 0
  claim if free_count(shape(term), name) == 0 { result == 0 }

  match term {
    :variable(_) => 0
    :function(binder, body) => {
      if binder.name == name { return 0 }
      captures = free_count(argument, binder.name) > 0 and free_count(shape(body), name) > 0
      clash_count(body, name, argument) + if captures { 1 } else { 0 }
    }
    :call(left, right) => clash_count(left, name, argument) + clash_count(right, name, argument)
  }
}

// Returns the place of the leftmost of those λs.
pub fn first_clash(term: Term, name: Text, argument: Term) -> Place? {
  claim (result is none) == (clash_count(term, name, shape(argument)) == 0)
  claim if result is some(found) { is_clash_at(term, found, name, shape(argument)) }

  // An argument can be large, and most land under no λ.
  if not is_used_in_lambda(term, name) { return none }
  first_clash_with(term, name, free_names(argument), proof_only(shape(argument)))
}

fn is_used_in_lambda(term: Term, name: Text) -> Bool {
  claim every argument: Shape { result or clash_count(term, name, argument) == 0 }

  match term {
    :variable(_) => false
    :function(_, _) => use_count(term, name) > 0
    :call(left, right) => is_used_in_lambda(left, name) or is_used_in_lambda(right, name)
  }
}

fn first_clash_with(term: Term, name: Text, free: Set<Text>, argument: ProofOnly<Shape>) -> Place? {
  proved require every other: Text { free.has(other) == (free_count(argument, other) > 0) }
  claim (result is none) == (clash_count(term, name, argument) == 0)
  claim if result is some(found) { is_clash_at(term, found, name, argument) }

  match term {
    :variable(_) => none
    :function(binder, _) if binder.name == name => none
    :function(binder, body) if free.has(binder.name) => if use_count(body, name) > 0 {
      :here
    } else {
      none
    }
    :function(_, body) => :body(try first_clash_with(body, name, free, argument))
    :call(left, right) => {
      if first_clash_with(left, name, free, argument) is some(found) { return :left(found) }
      :right(try first_clash_with(right, name, free, argument))
    }
  }
}

pub spec fn is_clash_at(term: Term, place: Place, name: Text, argument: Shape) -> Bool {
  match (term, place) {
    (:function(binder, body), :here) => binder.name != name
      and free_count(argument, binder.name) > 0
      and free_count(shape(body), name) > 0
    (:function(binder, body), :body(rest)) =>
      binder.name != name and is_clash_at(body, rest, name, argument)
    (:call(left, _), :left(rest)) => is_clash_at(left, rest, name, argument)
    (:call(_, right), :right(rest)) => is_clash_at(right, rest, name, argument)
    else => false
  }
}

// Whether `after` is `before`, letter for letter, but with `argument` for each free `name`. Shapes
// can't say this, since they forget what the λs are called.
pub spec fn is_filled_in(before: Term, after: Term, name: Text, argument: Term) -> Bool {
  match (before, after) {
    (:variable(other), _) => after == if other == name { argument } else { before }
    (:function(binder, body), :function(new_binder, new_body)) => new_binder == binder
      and if binder.name == name {
        new_body == body
      } else {
        is_filled_in(body, new_body, name, argument)
      }
    (:call(left, right), :call(new_left, new_right)) => is_filled_in(left, new_left, name, argument)
      and is_filled_in(right, new_right, name, argument)
    else => false
  }
}

// Whether the λ at `place` and its own variables went from `from` to `to`, and nothing else
// changed.
pub spec fn is_renamed_at(before: Term, after: Term, place: Place, from: Text, to: Text) -> Bool {
  differs_only_at(before, after, place)
    and part_of(before, place) is some(:function(binder, body))
    and part_of(after, place) is some(:function(new_binder, new_body))
    and binder.name == from
    and new_binder.name == to
    and new_binder.serial == binder.serial
    and is_filled_in(body, new_body, from, :variable(to))
}

// Writes `argument` in place of each free `name`. It never renames, so the caller has to rule out
// a clash.
pub fn substitute(term: Term, name: Text, argument: Term) -> Term {
  proved require clash_count(term, name, shape(argument)) == 0
  claim shape(result) == plug(shape(term), name, shape(argument))
  claim is_filled_in(term, result, name, argument)

  substitute_if_used(term, name, argument) else term
}

// Returns none if nothing changes, so that such a part is shared and not built again.
fn substitute_if_used(term: Term, name: Text, argument: Term) -> Term? {
  proved require clash_count(term, name, shape(argument)) == 0
  spec after = result else term
  claim shape(after) == plug(shape(term), name, shape(argument))
  claim is_filled_in(term, after, name, argument)

  match term {
    :variable(other) => if other == name { argument } else { none }
    :function(binder, _) if binder.name == name => {
      proof plugging_nothing(shape(term), name, shape(argument))
      none
    }
    :function(binder, body) => {
      proof plugging_passes_a_binder(shape(body), name, shape(argument), binder.name, 0)
      function(binder, try substitute_if_used(body, name, argument))
    }
    :call(left, right) => {
      new_left = substitute_if_used(left, name, argument)
      new_right = substitute_if_used(right, name, argument)
      if new_left is none and new_right is none { return none }
      call(new_left else left.value, new_right else right.value)
    }
  }
}

// Gives the λ at `clash`, and the variables that it binds, the name `to`.
pub fn remove_clash(term: Term, clash: Place, name: Text, argument: Term, to: Text) -> Term {
  proved require is_clash_at(term, clash, name, shape(argument))
  proved require part_of(term, clash) is some(:function(binder, scope))
    and Clash { name: binder.name, scope, argument }.allows(to)
  claim shape(result) == shape(term)
  claim clash_count(result, name, shape(argument)) == clash_count(term, name, shape(argument)) - 1
  claim part_of(term, clash) is some(:function(binder, _))
    and is_renamed_at(term, result, clash, binder.name, to)

  some(:function(binder, body)) = part_at(term, clash) else panic("there's no λ to rename there")
  proof renaming_keeps_the_shape(shape(body), binder.name, to, 0)
  renamed_body = substitute(body, binder.name, :variable(to))
  proof a_clash_is_a_function(term, clash, name, shape(argument))
  proof respelling_keeps_clashes(body, renamed_body, binder.name, to, name, shape(argument))
  renamed = function(Binder { ..binder, name: to }, renamed_body)
  after = with_part(term, clash, renamed)
  proof one_clash_fewer(term, after, clash, name, shape(argument))
  after
}
