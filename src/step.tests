import ./model { nameless, successors }
import ./samples { Letter, Sketch, parse_term, small_terms, written }

// The terms on the way to substituting the redex at the top.
fn steps_of(text: Str) -> List<Text> {
  var current = parse_term(text), seen = List<Text>()
  loop {
    next = step(current, :here)
    seen.push(written(next.after))
    if next.action is :substitution { return seen }
    current = next.after
  }
}

test "an argument is copied, moved or thrown away" {
  expect steps_of("(λx.x x) (f y)") == ["f y (f y)"]
  expect steps_of("(λx.g x) y") == ["g y"]
  expect steps_of("(λx.λy.y) y") == ["λy.y"]
}

test "each clash is renamed in a step of its own" {
  expect steps_of("(λx y.x y) y") == ["(λx.λy1.x y1) y", "λy1.y y1"]
  expect steps_of("(λx y z.x) (y z)")
    == ["(λx.λy1.λz.x) (y z)", "(λx.λy1.λz1.x) (y z)", "λy1.λz1.y z"]
}

test "a new name doesn't clash in its turn" {
  expect steps_of("(λx y.x y y1) (y y2)").last() == "λy3.y y2 y3 y1"
  expect steps_of("(λy1 y.y1 y) y").last() == "λy2.y y2"
}

test "a renaming gives the chosen name to one λ and its own variables" {
  next = step(parse_term("(λx y.x y (λy.y) (λw.w)) y"), :here, "w")
  expect next.action == Action.renaming(:here, "y", "w")
  expect written(next.after) == "(λx.λw.x w (λy.y) (λw.w)) y"
}

// Substitution with no thought for clashes.
fn careless(term: Term, name: Text, argument: Term) -> Term {
  match term {
    :variable(other) => if other == name { argument } else { term }
    :function(binder, _) if binder.name == name => term
    :function(binder, body) => function(binder, careless(body, name, argument))
    :call(left, right) => call(careless(left, name, argument), careless(right, name, argument))
  }
}

fn check_against_model(body: Term, argument: Term) {
  var current = call(function(Binder { name: "x", serial: 0 }, body), argument)
  expected = successors(nameless(current))[0]
  loop {
    next = step(current, :here)
    is_needed = nameless(careless(next.redex.body, "x", argument)) != expected
    expect (next.action is not :substitution) == is_needed
    expect nameless(next.after) == if is_needed { nameless(current) } else { expected }
    expect (next_clash(current, :here) is not none) == is_needed
    clash = next_clash(current, :here) else return
    for letter in Letter.all.filter(letter => clash.objection_to(letter.name) is none) {
      expect nameless(step(current, :here, letter.name).after) == nameless(current)
    }

    current = next.after
  }
}

test "every small redex reduces as in the model, and is renamed only if it would go wrong" {
  arguments = small_terms(3)
  for body in small_terms(4) {
    for argument in arguments { check_against_model(body, argument) }
  }
}

test "so do larger ones" (body: Sketch, argument: Sketch) {
  check_against_model(body.term(), argument.term())
}
