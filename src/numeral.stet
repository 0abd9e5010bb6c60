// Church's numerals: the number n is the function that applies f to x n times.
import ./same { is_same }
import ./shape { Shape, bind, shape }
import ./term { Binder, Term, call, function }

pub spec fn numeral_shape(number: Int) -> Shape {
  :function(:function(applied(:bound(1), number, :bound(0))))
}

spec fn applied(f: Shape, times: Int, x: Shape) -> Shape {
  if times <= 0 { x } else { :call(f, applied(f, times - 1, x)) }
}

pub fn numeral(number: Size) -> Term {
  claim shape(result) == numeral_shape(number)

  var body = Term.variable("x")
  for done in 0..number {
    invariant shape(body) == applied(:free("f"), done, :free("x"))

    body = call(:variable("f"), body)
  }

  // A parser's serials are never negative, so these binders belong to this number alone.
  inner = function(Binder { name: "x", serial: -2 * number - 2 }, body)
  function(Binder { name: "f", serial: -2 * number - 1 }, inner)
}

// The number whose outer λ `numeral` gives this serial.
pub fn number_with_serial(serial: Int) -> Size? {
  if serial < 0 and serial % 2 != 0 { (-serial - 1) / 2 } else { none }
}

pub fn numeral_parts(number: Size) -> Int { 2 * number + 3 }

// The number that a term stands for, whatever its bound names are.
pub fn number_of(term: Term) -> Size? {
  claim every number: Size { (result == number) == (shape(term) == numeral_shape(number)) }

  :function(_, :function(_, body)) = term else return none
  number = calls_to_the_right(body)
  if is_same(term, numeral(number)) { number } else { none }
}

fn calls_to_the_right(term: Term) -> Size {
  claim result == depth_to_the_right(shape(term))

  if term is :call(_, right) { 1 + calls_to_the_right(right) } else { 0 }
}

spec fn depth_to_the_right(whole: Shape) -> Int {
  if whole is :call(_, right) { 1 + depth_to_the_right(right) } else { 0 }
}

proof fn binding_keeps_the_depth(whole: Shape, name: Text, depth: Int) {
  about depth_to_the_right(bind(whole, name, depth))
  claim depth_to_the_right(bind(whole, name, depth)) == depth_to_the_right(whole)
}

proof fn each_call_is_counted(f: Shape, times: Int, x: Shape) {
  about applied(f, times, x)
  claim depth_to_the_right(applied(f, times, x)) == max(times, 0) + depth_to_the_right(x)
}

proof fn binding_each_call(f: Shape, times: Int, x: Shape, name: Text, depth: Int) {
  about bind(applied(f, times, x), name, depth)
  claim bind(applied(f, times, x), name, depth)
    == applied(bind(f, name, depth), times, bind(x, name, depth))
}
