// Tells whether two terms differ only in their bound names.
import ./shape { Shape, bind, shape }
import ./term { Term }

pub fn is_same(a: Term, b: Term) -> Bool {
  claim result == (shape(a) == shape(b))

  // At the top, neither term is under any λ.
  proof empty_scope_binds_nothing(shape(a), 0)
  proof empty_scope_binds_nothing(shape(b), 0)
  is_same_within(a, :empty, b, :empty)
}

// The names that are bound around a part of a term, the nearest first.
type Scope = empty | inner(Text, Frozen<Scope>)

fn is_same_within(a: Term, a_scope: Scope, b: Term, b_scope: Scope) -> Bool {
  claim result == (bind_all(shape(a), a_scope, 0) == bind_all(shape(b), b_scope, 0))

  match (a, b) {
    (:variable(a_name), :variable(b_name)) => {
      found = distance(a_scope, a_name)
      found == distance(b_scope, b_name) and (found is not none or a_name == b_name)
    }
    (:function(a_binder, a_body), :function(b_binder, b_body)) => {
      a_inner = Scope.inner(a_binder.name, Frozen.of(a_scope))
      b_inner = Scope.inner(b_binder.name, Frozen.of(b_scope))
      proof binds_one_more(shape(a_body), a_binder.name, a_scope, a_inner, 0)
      proof binds_one_more(shape(b_body), b_binder.name, b_scope, b_inner, 0)
      is_same_within(a_body, a_inner, b_body, b_inner)
    }
    (:call(a_left, a_right), :call(b_left, b_right)) => is_same_within(
      a_left, a_scope, b_left, b_scope,
    ) and is_same_within(a_right, a_scope, b_right, b_scope)
    else => false
  }
}

// How many λs lie between a variable and its binder, or none if it's free.
fn distance(scope: Scope, name: Text) -> Int? {
  claim result == exact_distance(scope, name)

  :inner(nearest, outer) = scope else return none
  if nearest == name { 0 } else { (try distance(outer, name)) + 1 }
}

spec fn exact_distance(scope: Scope, name: Text) -> Int? {
  claim if result is some(found) { found >= 0 }

  :inner(nearest, outer) = scope else return none
  if nearest == name { 0 } else { (try exact_distance(outer, name)) + 1 }
}

// Ties each free variable to its binder in `scope`, which begins `depth` λs further out.
spec fn bind_all(whole: Shape, scope: Scope, depth: Int) -> Shape {
  match whole {
    :free(name) => if exact_distance(scope, name) is some(found) {
      :bound(depth + found)
    } else {
      whole
    }
    :bound(_) => whole
    :function(body) => :function(bind_all(body, scope, depth + 1))
    :call(left, right) => :call(bind_all(left, scope, depth), bind_all(right, scope, depth))
  }
}

proof fn empty_scope_binds_nothing(whole: Shape, depth: Int) {
  claim bind_all(whole, :empty, depth) == whole
}

proof fn binds_one_more(whole: Shape, name: Text, outer: Scope, inner: Scope, depth: Int) {
  require inner == :inner(name, Frozen.of(outer))
  claim bind_all(bind(whole, name, depth), outer, depth + 1) == bind_all(whole, inner, depth)
}
