import ./samples { parse_term, written }

fn clash(body: Str, argument: Str) -> Place? {
  first_clash(parse_term(body), "x", parse_term(argument))
}

test "a λ clashes if the argument would land under it with its name free" {
  expect clash("λy.x", "y") == Place.here
  expect clash("(λy.y) (λz.λy.x) (λy.x)", "f y") == Place.left(:right(:body(:here)))
}

test "a λ doesn't clash just by having the name" {
  expect clash("x (λy.y)", "y") is none
  expect clash("λy.x", "λy.y") is none
  expect clash("λx.λy.x", "y") is none
  expect clash("λx.x", "x") is none
}

test "substitution stops at a λ of the same name" {
  expect written(substitute(parse_term("x (λx.x) (λz.x z)"), "x", parse_term("f y")))
    == "f y (λx.x) (λz.f y z)"
}

test "renaming changes one λ and only its own variables" {
  renamed = remove_clash(parse_term("y (λy.x y (λy.y))"), :right(:here), "x", :variable("y"), "y1")
  expect written(renamed) == "y (λy1.x y1 (λy.y))"
}
