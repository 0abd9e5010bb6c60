// Pointing at a part of a term.
import ./shape { shape }
import ./term { Term, call, function }

// The way from the top of a term down to one of its parts.
pub type Place = here | body(Place) | left(Place) | right(Place)

pub fn part_at(term: Term, place: Place) -> Term? {
  claim result == part_of(term, place)

  match (term, place) {
    (_, :here) => term
    (:function(_, body), :body(rest)) => part_at(body, rest)
    (:call(left, _), :left(rest)) => part_at(left, rest)
    (:call(_, right), :right(rest)) => part_at(right, rest)
    else => none
  }
}

pub spec fn part_of(term: Term, place: Place) -> Term? {
  match place {
    :here => term
    :body(rest) => if term is :function(_, body) { part_of(body, rest) } else { none }
    :left(rest) => if term is :call(left, _) { part_of(left, rest) } else { none }
    :right(rest) => if term is :call(_, right) { part_of(right, rest) } else { none }
  }
}

// Returns the term with `part` in place of what was there.
pub fn with_part(term: Term, place: Place, take part: Term) -> Term {
  // This rules out the panic, so a proof can tell that `step` returns wherever the cursor's does.
  proved require part_of(term, place) is not none
  claim never panics except ["deep recursion"]
  claim part_of(result, place) == old part
  claim differs_only_at(term, result, place)
  claim if part_of(term, place) is some(former) and shape(former) == shape(old part) {
    shape(result) == shape(term)
  }

  match (term, place) {
    (_, :here) => part
    (:function(binder, body), :body(rest)) => function(binder, with_part(body, rest, part))
    (:call(left, right), :left(rest)) => :call(Frozen.of(with_part(left, rest, part)), right)
    (:call(left, right), :right(rest)) => :call(left, Frozen.of(with_part(right, rest, part)))
    else => panic("the place isn't in the term")
  }
}

pub spec fn differs_only_at(a: Term, b: Term, place: Place) -> Bool {
  match (a, b, place) {
    (_, _, :here) => true
    (:function(a_binder, a_body), :function(b_binder, b_body), :body(rest)) =>
      a_binder == b_binder and differs_only_at(a_body, b_body, rest)
    (:call(a_left, a_right), :call(b_left, b_right), :left(rest)) =>
      a_right == b_right and differs_only_at(a_left, b_left, rest)
    (:call(a_left, a_right), :call(b_left, b_right), :right(rest)) =>
      a_left == b_left and differs_only_at(a_right, b_right, rest)
    else => false
  }
}

// Whether the part at `inner` is inside the part at `outer`, and isn't all of it.
pub spec fn is_inside(inner: Place, outer: Place) -> Bool {
  match (inner, outer) {
    (:here, _) => false
    (_, :here) => true
    (:body(a), :body(b)) | (:left(a), :left(b)) | (:right(a), :right(b)) => is_inside(a, b)
    else => false
  }
}

// Whether the part at `first` ends before the part at `second` begins.
pub spec fn is_left_of(first: Place, second: Place) -> Bool {
  match (first, second) {
    (:left(_), :right(_)) => true
    (:body(a), :body(b)) | (:left(a), :left(b)) | (:right(a), :right(b)) => is_left_of(a, b)
    else => false
  }
}

pub spec fn is_in_lambda(place: Place) -> Bool {
  match place {
    :here => false
    :body(_) => true
    :left(rest) | :right(rest) => is_in_lambda(rest)
  }
}

pub spec fn is_in_argument(place: Place) -> Bool {
  match place {
    :here => false
    :right(_) => true
    :body(rest) | :left(rest) => is_in_argument(rest)
  }
}
