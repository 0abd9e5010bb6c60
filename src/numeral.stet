// Church's numerals: the number n is the function that applies f to x n times.
import ./same { is_same }
import ./term { Binder, Term, call, function }

pub fn numeral(number: Size) -> Term {
  var body = Term.variable("x")
  for _ in 0..number { body = call(:variable("f"), body) }

  // A parser's serials are never negative, so these binders belong to this number alone.
  inner = function(Binder { name: "x", serial: -2 * number - 2 }, body)
  function(Binder { name: "f", serial: -2 * number - 1 }, inner)
}

pub fn numeral_parts(number: Size) -> Int { 2 * number + 3 }

// The number that a term stands for, whatever its bound names are.
pub fn number_of(term: Term) -> Size? {
  :function(_, :function(_, body)) = term else return none
  number = calls_to_the_right(body)
  if is_same(term, numeral(number)) { number } else { none }
}

fn calls_to_the_right(term: Term) -> Size {
  if term is :call(_, right) { 1 + calls_to_the_right(right) } else { 0 }
}
