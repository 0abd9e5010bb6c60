import ./samples { parse_term, written }

test "a part is found and replaced by its place" {
  sample = parse_term("λx. a b c")
  expect part_at(sample, :body(:left(:right(:here)))) == Term.variable("b")
  expect part_at(sample, :left(:here)) is none
  expect written(with_part(sample, :body(:left(:here)), :variable("d"))) == "λx.d c"
}
