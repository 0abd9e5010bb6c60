// A term that's held open where a strategy is working. The next redex is usually near the last, so
// a substitution costs about as much as its redex, however large the term around it has grown.
import ./context { Context, parts_stay_in_place }
import ./names { fresh_name, use_count }
import ./place { Place, differs_only_at, part_at, part_of }
import ./reduction { plugging_reduces, reduced_at }
import ./shape { free_count, same_shape_same_size, shape }
import ./step { Action, step }
import ./strategy { Strategy }
import ./substitute {
  a_fresh_name_never_clashes, first_clash, is_filled_in, parts_mention_no_more, remove_clash,
  substitute,
}
import ./term { Term, call, function, max_parts, parts_of, size_of }

part proofs/cursor

pub type Cursor {
  pub readonly strategy: Strategy,
  context: Context,
  focus: Term,
  pub readonly parts: Int,
}
  claim @parts == size_of(@context.around(@focus)) and @parts <= max_parts
  claim looks_into(@strategy, @context, false)

// Whether the strategy would take a redex in the hole sooner than any outside it. That can depend
// on whether the hole has a λ in it, which may be half of a redex.
spec fn looks_into(strategy: Strategy, context: Context, is_function: Bool) -> Bool {
  goes_from_outside = strategy is :outermost | :by_name
  match context {
    :top => true
    :body(_, outer) => strategy is :outermost | :innermost and looks_into(strategy, outer, true)
    :left(_, outer) =>
      not (goes_from_outside and is_function) and looks_into(strategy, outer, false)
    :right(left, outer) => strategy is not :by_name
      and strategy.pick(shape(left)) is none
      and not (goes_from_outside and left is :function(_, _))
      and looks_into(strategy, outer, false)
  }
}

pub spec fn Cursor.place(self) -> Place { @context.place_of(:here) }

pub spec fn Cursor.is_at_pick(self) -> Bool {
  @focus is :call(:function(_, _), _) and @strategy.pick(shape(@term())) == @place()
}

pub fn Cursor.new(strategy: Strategy, term: Term) -> Cursor {
  claim result.strategy == strategy and result.term() == term

  Cursor { strategy, context: :top, focus: term, parts: parts_of(term) }
}

// Puts the term together, which takes as long as the focus is deep.
pub fn Cursor.term(self) -> Term {
  claim result == @context.around(@focus)

  @context.fill(@focus)
}

// Moves to the strategy's pick, or returns false if it has none.
pub fn Cursor.find_pick(edit self) -> Bool {
  claim @strategy == old @strategy and @term() == (old self).term()
  claim if result { @is_at_pick() } else { @strategy.pick(shape(@term())) is none }

  // The last substitution may have left a λ just where it's applied.
  if @strategy is :outermost | :by_name and @focus is :function(_, _) and @context is :left(_, _) {
    (@context, @focus) = @context.go_out(@focus)
  }

  var found = @strategy.choose(@focus)
  while found is none and @context is not :top {
    invariant found == @strategy.pick(shape(@focus))
    invariant looks_into(@strategy, @context, @focus is :function(_, _))
    invariant @context.around(@focus) == (old self).term()

    // Nothing is left to do in the focus, so that isn't searched again.
    if @context is :left(right, _)
        and @strategy is not :by_name
        and @strategy.choose(right) is some(place) {
      found = :right(place)
    }

    (@context, @focus) = @context.go_out(@focus)
    if found is none and @focus is :call(:function(_, _), _) { found = :here }
  }

  place = found else return false
  (@context, @focus) = go_in(proof_only(@strategy), @context, @focus, place)
  proof the_pick_is_in_the_hole(@strategy, @context, @focus, :here)
  true
}

// Narrows the hole to the strategy's pick in `part`.
fn go_in(
  strategy: ProofOnly<Strategy>,
  take context: Context,
  part: Term,
  place: Place,
) -> (Context, Term) {
  proved require strategy.pick(shape(part)) == place
  proved require looks_into(strategy, context, part is :function(_, _))
  claim result.0.around(result.1) == (old context).around(part)
  claim looks_into(strategy, result.0, false) and strategy.pick(shape(result.1)) == Place.here

  match (part, place) {
    (_, :here) => (context, part)
    (:function(binder, body), :body(rest)) =>
      go_in(strategy, :body(binder, Frozen.of(context)), body, rest)
    (:call(left, right), :left(rest)) =>
      go_in(strategy, :left(right, Frozen.of(context)), left, rest)
    (:call(left, right), :right(rest)) =>
      go_in(strategy, :right(left, Frozen.of(context)), right, rest)
    else => panic("the place isn't in the term")
  }
}

// `work` is about how many parts the step had to look at.
pub data Taken { action: Action, work: Int }

// Takes the very step that the strategy would in the whole term, unless that makes it too large.
pub fn Cursor.take_step(edit self) -> Taken? {
  proved require @is_at_pick()
  spec before = (old self).term()
  spec place = (old self).place()
  claim @strategy == old @strategy
  claim if result is none { self == old self }

  // The plain step returns too, so this stands in for it with no condition.
  claim step(before, place) returns _
  claim if step(before, place) returns next {
    match result {
      some(taken) => taken.action == next.action and @term() == next.after
      none => size_of(next.after) > max_parts
    }
  }

  claim if result is some(taken) {
    taken.work > 0
      and shape(@term())
        == if taken.action is :substitution {
          reduced_at(shape(before), place)
        } else {
          shape(before)
        }
  }

  :call(:function(parameter, body), argument) = copy @focus else panic("there's no redex there")
  spec redex = @focus
  proof parts_stay_in_place(@context, redex, redex, :here)
  if first_clash(body, parameter.name, argument) is some(clash) {
    some(:function(binder, scope)) = part_at(body, clash) else panic("a clash is always at a λ")
    new_name = fresh_name(@term(), binder.name)
    proof parts_mention_no_more(before, place, new_name)
    proof parts_mention_no_more(body, clash, new_name)
    proof a_fresh_name_never_clashes(scope, binder.name, new_name)
    renamed = remove_clash(body, clash, parameter.name, argument, new_name)
    proof same_shape_same_size(body, renamed)
    @focus = call(function(parameter, renamed), argument)
    proof one_way_to_replace(@context, redex, @focus)
    return Taken { action: :renaming(clash, binder.name, new_name), work: @parts }
  }

  // The call, its λ and its argument go, and each use of the parameter gives way to a copy of the
  // argument. So the new size is known without counting a term that may be huge.
  copies = use_count(body, parameter.name)
  argument_parts = parts_of(argument)
  (removed, added) = (2 + argument_parts + copies, copies * argument_parts)
  parts = @parts - removed + added
  reduced = substitute(body, parameter.name, argument)
  proof filling_in_adds_up(body, reduced, parameter.name, argument)
  proof one_way_to_replace(@context, redex, reduced)
  proof plugging_reduces(before, @context.around(reduced), place)
  if parts > max_parts { return none }

  (@focus, @parts) = (reduced, parts)
  Taken { action: :substitution, work: parts_of(body) + max(copies, 1) * argument_parts }
}
