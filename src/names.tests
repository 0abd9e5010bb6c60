import ./samples { parse_term }

test "a variable is free only outside the λs of its name" {
  sample = parse_term("x (λx. x (λx.x) x y) x (λz.z) z")
  expect use_count(sample, "x") == 2 and use_count(sample, "w") == 0
  expect free_names(sample) == Set.of(["x", "y", "z"])
  expect free_names(parse_term("λx. (λx.x) x")).is_empty()
}

test "a fresh name is like the old one, and isn't written anywhere" {
  expect fresh_name(parse_term("λy.x"), "y") == "y1"
  expect fresh_name(parse_term("λy1. y2 (λy3.y)"), "y1") == "y4"
}
