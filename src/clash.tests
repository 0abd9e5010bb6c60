import ./model { nameless }
import ./samples { Letter, Sketch, parse_term, small_terms }
import ./term { Binder, call, function }

fn objection(text: Str, new_name: Text) -> Objection? {
  clash = next_clash(parse_term(text), :here) else panic("nothing clashes")
  clash.objection_to(new_name)
}

test "the leftmost clash is next, if there is one" {
  expect next_clash(parse_term("(λx w z y. x) (y z)"), :here)?.name == "z"
  expect next_clash(parse_term("(λx y. y) y"), :here) is none
}

test "a name is refused if the clash would remain, or a variable would change its binder" {
  expect objection("(λx y. x y) (y z)", each("y", "z")) == :still_clashes
  expect objection("(λx v y. x y v w) y", each("x", "v", "w")) == :captures
  expect objection("(λx y w. x y) y", "w") == :is_captured
}

test "a name isn't refused just for being in the term" {
  expect objection("(λx y. x y) (y (λw. w))", "w") is none
  expect objection("(λx w y. x y) y", "w") is none
  expect objection("(λx y. y (λw. x w (λy. y))) y", "w") is none
  expect objection("(λx. w (λy. x y)) y", "w") is none
}

// Writes `to` for each free y, with no thought for clashes.
fn respelled(term: Term, to: Text) -> Term {
  match term {
    :variable(name) => if name == "y" { :variable(to) } else { term }
    :function(binder, _) if binder.name == "y" => term
    :function(binder, body) => function(binder, respelled(body, to))
    :call(left, right) => call(respelled(left, to), respelled(right, to))
  }
}

fn check_against_model(scope: Term, letter: Letter) {
  before = function(Binder { name: "y", serial: 0 }, scope)
  after = function(Binder { name: letter.name, serial: 0 }, respelled(scope, letter.name))
  clash = Clash { name: "y", scope, argument: :variable("y") }
  expect (clash.objection_to(letter.name) is none)
    == (letter != :y and nameless(after) == nameless(before))
}

test "in every small λ, a name that ends the clash is refused just when it would change the term" {
  letter = each(Letter.all)
  for scope in small_terms(6) { check_against_model(scope, letter) }
}

test "so it is in larger ones" (scope: Sketch, letter: Letter) {
  check_against_model(scope.term(), letter)
}
