import ./model {
  Nameless, by_name_number, by_value_number, innermost_successor, nameless, successors,
}
import ./redexes { numbered_redex, redex_count, redex_number }
import ./samples { Sketch, parse_term, small_terms }
import ./step { step }

// The term after the redex at `place` is substituted, with any renaming that that needs.
fn reduced(term: Term, place: Place) -> Nameless {
  next = step(term, place)
  if next.action is :substitution { nameless(next.after) } else { reduced(next.after, place) }
}

fn check_against_model(term: Term) {
  all = successors(nameless(term))
  expect redex_count(term) == all.size and numbered_redex(term, all.size) is none
  for number, expected in all {
    place = numbered_redex(term, number) else panic("redex {number} is missing")
    expect reduced(term, place) == expected and redex_number(term, place) == number
  }

  expect Strategy.outermost.choose(term) == numbered_redex(term, 0)
  expect Strategy.innermost.choose(term).map(place => reduced(term, place))
    == innermost_successor(nameless(term))
  expect Strategy.by_name.choose(term).map(place => redex_number(term, place))
    == by_name_number(nameless(term))
  expect Strategy.by_value.choose(term).map(place => redex_number(term, place))
    == by_value_number(nameless(term))
}

test "the strategies start at opposite ends of a nest, and at the left of a row" {
  nest = parse_term("(λx.x) ((λy.y) z)")
  expect Strategy.outermost.choose(nest) == Place.here
  expect Strategy.innermost.choose(nest) == Place.right(:here)
  expect each(Strategy.outermost, :innermost, :by_value)
      .choose(parse_term("f ((λx.x) a) ((λx.x) b)"))
    == Place.left(:right(:here))
}

test "a redex is found under a λ and inside an argument" {
  strategy = each(Strategy.outermost, :innermost)
  expect strategy.choose(parse_term("λa. a (λb. (λc.c) b)")) == Place.body(:right(:body(:here)))
  expect strategy.choose(parse_term("λa. a (λb.b) (λc.c)")) is none
}

test "call-by-name looks inside no λ and no argument" {
  expect Strategy.by_name.choose(parse_term("(λx.x) ((λy.y) z) w")) == Place.left(:here)
  expect Strategy.by_name.choose(parse_term("f ((λx.x) a) ((λx.x) b)")) is none
  expect Strategy.by_name.choose(parse_term("λa. (λx.x) a")) is none
}

test "call-by-value takes the function, the argument and then the call, and looks inside no λ" {
  expect Strategy.by_value.choose(parse_term("(λx.x) (λx.x) ((λy.y) z)")) == Place.left(:here)
  expect Strategy.by_value.choose(parse_term("(λx.x) ((λy.y) z)")) == Place.right(:here)
  expect Strategy.by_value.choose(parse_term("(λx.x) (y z)")) == Place.here
  expect Strategy.by_value.choose(parse_term("(λx. (λy.y) x) (λa. (λy.y) a)")) == Place.here
  expect Strategy.by_value.choose(parse_term("λa. (λx.x) a")) is none
}

test "every small term has the redexes that the model finds" {
  for term in small_terms(7) { check_against_model(term) }
}

test "so do larger ones" (sketch: Sketch) { check_against_model(sketch.term()) }
