// What a substitution does to the shape of a whole term, as textbooks give it with de Bruijn's
// indexes. Only claims use this module.
import ./place { Place, differs_only_at, part_of }
import ./shape { Shape, bind, plug, shape }
import ./term { Term }

// The shape after the redex at `place` is reduced. It's unchanged if there's no redex there.
pub spec fn reduced_at(whole: Shape, place: Place) -> Shape {
  match (whole, place) {
    (:call(:function(body), argument), :here) => opened(body, argument, 0)
    (:function(body), :body(rest)) => :function(reduced_at(body, rest))
    (:call(left, right), :left(rest)) => :call(reduced_at(left, rest), right)
    (:call(left, right), :right(rest)) => :call(left, reduced_at(right, rest))
    else => whole
  }
}

// Takes away the λ that's `depth` λs further out, and puts `argument` in place of its variables.
spec fn opened(whole: Shape, argument: Shape, depth: Int) -> Shape {
  match whole {
    :bound(index) if index == depth => shifted(argument, depth, 0)
    :bound(index) if index > depth => :bound(index - 1)
    :free(_) | :bound(_) => whole
    :function(body) => :function(opened(body, argument, depth + 1))
    :call(left, right) => :call(opened(left, argument, depth), opened(right, argument, depth))
  }
}

// Adds `by` to each index that points past the nearest `depth` λs outside the shape.
spec fn shifted(whole: Shape, by: Int, depth: Int) -> Shape {
  match whole {
    :bound(index) if index >= depth => :bound(index + by)
    :free(_) | :bound(_) => whole
    :function(body) => :function(shifted(body, by, depth + 1))
    :call(left, right) => :call(shifted(left, by, depth), shifted(right, by, depth))
  }
}

// Plugging the argument into one redex reduces the whole term there, whatever λs are around it.
pub proof fn plugging_reduces(before: Term, after: Term, place: Place) {
  require differs_only_at(before, after, place)
  require part_of(before, place) is some(:call(:function(parameter, body), argument))
    and part_of(after, place) is some(reduced)
    and shape(reduced) == plug(shape(body), parameter.name, shape(argument))
  claim shape(after) == reduced_at(shape(before), place)

  match (before, after, place) {
    (:call(:function(parameter, body), argument), _, :here) => {
      a_term_points_nowhere(body)
      opening_plugs(shape(body), parameter.name, shape(argument), 0)
    }
    (:function(binder, body), :function(_, new_body), :body(rest)) => {
      plugging_reduces(body, new_body, rest)
      binding_passes_a_reduction(shape(body), rest, binder.name, 0)
    }
    (:call(left, _), :call(new_left, _), :left(rest)) => plugging_reduces(left, new_left, rest)
    (:call(_, right), :call(_, new_right), :right(rest)) => plugging_reduces(right, new_right, rest)
    else => {}
  }
}

// Whether no index points past the nearest `depth` λs outside the shape.
spec fn stays_within(whole: Shape, depth: Int) -> Bool {
  match whole {
    :free(_) => true
    :bound(index) => index < depth
    :function(body) => stays_within(body, depth + 1)
    :call(left, right) => stays_within(left, depth) and stays_within(right, depth)
  }
}

proof fn binding_reaches_one_more(whole: Shape, name: Text, depth: Int) {
  claim if stays_within(whole, depth) { stays_within(bind(whole, name, depth), depth + 1) }
}

proof fn a_term_points_nowhere(term: Term) {
  claim stays_within(shape(term), 0)

  match term {
    :variable(_) => {}
    :function(binder, body) => {
      a_term_points_nowhere(body)
      binding_reaches_one_more(shape(body), binder.name, 0)
    }
    :call(left, right) => {
      a_term_points_nowhere(left)
      a_term_points_nowhere(right)
    }
  }
}

proof fn shifting_nothing(whole: Shape, by: Int, depth: Int) {
  about shifted(whole, by, depth)
  claim if stays_within(whole, depth) { shifted(whole, by, depth) == whole }
}

proof fn opening_plugs(whole: Shape, name: Text, argument: Shape, depth: Int) {
  require stays_within(whole, depth), stays_within(argument, 0)
  claim opened(bind(whole, name, depth), argument, depth) == plug(whole, name, argument)
}

proof fn binding_passes_a_shift(whole: Shape, by: Int, inner: Int, name: Text, depth: Int) {
  require inner <= depth
  claim bind(shifted(whole, by, inner), name, depth + by)
    == shifted(bind(whole, name, depth), by, inner)
}

proof fn binding_passes_an_opening(
  whole: Shape,
  argument: Shape,
  inner: Int,
  name: Text,
  depth: Int,
) {
  require depth >= 0
  claim bind(opened(whole, argument, inner), name, depth + inner)
    == opened(bind(whole, name, depth + inner + 1), bind(argument, name, depth), inner)

  match whole {
    :free(_) | :bound(_) => binding_passes_a_shift(argument, inner, 0, name, depth)
    :function(body) => binding_passes_an_opening(body, argument, inner + 1, name, depth)
    :call(left, right) => {
      binding_passes_an_opening(left, argument, inner, name, depth)
      binding_passes_an_opening(right, argument, inner, name, depth)
    }
  }
}

proof fn binding_passes_a_reduction(whole: Shape, place: Place, name: Text, depth: Int) {
  require depth >= 0
  claim bind(reduced_at(whole, place), name, depth) == reduced_at(bind(whole, name, depth), place)

  match (whole, place) {
    (:call(:function(body), argument), :here) =>
      binding_passes_an_opening(body, argument, 0, name, depth)
    (:function(body), :body(rest)) => binding_passes_a_reduction(body, rest, name, depth + 1)
    (:call(left, _), :left(rest)) => binding_passes_a_reduction(left, rest, name, depth)
    (:call(_, right), :right(rest)) => binding_passes_a_reduction(right, rest, name, depth)
    else => {}
  }
}
