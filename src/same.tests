import ./model { nameless }
import ./samples { Sketch, parse_term, small_terms }

fn reads_same(a: Str, b: Str) -> Bool { is_same(parse_term(a), parse_term(b)) }

test "bound names don't matter" {
  expect reads_same("λx.x", "λy.y")
  expect reads_same("λx y. x y z", "λy x. y x z")
  expect reads_same("λx.λx.x", "λa.λb.b")
}

test "free names and the choice of binder do" {
  expect not reads_same("x", "y")
  expect not reads_same("λx.y", "λy.y")
  expect not reads_same("λx.λx.x", "λa.λb.a")
  expect not reads_same("λx.f x", "f")
}

test "every pair of small terms is judged as the model judges it" {
  terms = small_terms(4)
  shapes = terms.map(term => nameless(term))
  for i, a in terms {
    for j, b in terms { expect is_same(a, b) == (shapes[i] == shapes[j]) }
  }
}

test "a term is the same as itself" (sketch: Sketch) {
  expect is_same(sketch.term(), sketch.term())
}
