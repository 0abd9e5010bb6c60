import ./samples { parse_term, written }

test "a number applies f that many times" {
  expect written(numeral(0)) == "λf.λx.x" and written(numeral(3)) == "λf.λx.f (f (f x))"
  number = each(0..20)
  expect number_of(numeral(number)) == number
}

test "a number is known under other names" {
  expect number_of(parse_term("λs z. s (s z)")) == 2
  expect number_of(parse_term("λx x. x")) == 0
}

test "a term that only looks like a number isn't one" {
  expect number_of(
    parse_term(each("λx x. x x", "λf x. g x", "λf x. f f", "λf x. f y", "λf. f", "λf x. f x x"))
  ) is none
}
