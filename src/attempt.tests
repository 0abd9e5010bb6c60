import ./familiar { labels }
import ./library { Library }
import ./model {
  Nameless, by_name_number, by_value_number, innermost_successor, nameless, successors,
}
import ./numeral { numeral }
import ./samples { Sketch, read_with }
import ./term { call, part_count }

fn completed(strategy: Strategy, start: Term, limit: Int = max_substitutions) -> Attempt {
  var attempt = Attempt.new(strategy, start, limit)
  while attempt.outcome is :running { attempt.advance(50) }
  attempt
}

fn attempted(strategy: Strategy, text: Str, limit: Int = max_substitutions) -> Attempt {
  completed(strategy, read_with(Library.standard(), text), limit)
}

// Where the strategy stops, outermost-first goes on.
fn answer(strategy: Strategy, text: Str) -> List<Text> {
  var attempt = attempted(strategy, text)
  if attempt.outcome is :stopped { attempt = completed(:outermost, attempt.term()) }
  labels(attempt.term(), Library.standard())
}

test "the standard arithmetic is right under every strategy" {
  strategy = each(Strategy.all)
  for a in 0..4 {
    for b in 0..4 {
      expect answer(strategy, "plus {a} {b}")[0] == "{a + b}"
      expect answer(strategy, "times {a} {b}")[0] == "{a * b}"
      expect answer(strategy, "power {a} {b}")[0] == "{a.pow(b)}"
      expect answer(strategy, "minus {a} {b}")[0] == "{max(a - b, 0)}"
      expect answer(strategy, "iszero {a}").has("{a == 0}")
    }
  }

  expect answer(:outermost, "factorial 3") == ["6"]
}

test "so are the standard logic and pairs" {
  (strategy, p, q) = (each(Strategy.all), each(false, true), each(false, true))
  expect answer(strategy, "and {p} {q}").has("{p and q}")
  expect answer(strategy, "or {p} (not {q})").has("{p or not q}")
  expect answer(strategy, "if {p} (first (pair 1 2)) (second (pair 1 2))")
    == [if p { "1" } else { "2" }]
}

test "substitutions and renamings are counted apart" {
  expect attempted(:outermost, "(λx y. x x) (I y)").tally
    == Tally { substitutions: 3, renamings: 1 }
  expect attempted(:innermost, "(λx y. x x) (I y)").tally
    == Tally { substitutions: 2, renamings: 1 }
  expect attempted(each(Strategy.all), "λx.x").tally == Tally {}
}

test "a loop is noticed, even if its names change or it starts late" {
  expect attempted(:outermost, "K I omega").outcome == :finished
  expect attempted(:innermost, "K I omega").outcome == :loops
  expect attempted(each(Strategy.all), "(λa. a a) (λb. b b)").outcome == :loops
  expect attempted(:outermost, "5 I (Y (7 I))").outcome == :loops
}

test "an attempt ends before its term outgrows the limit" {
  attempt = attempted(each(Strategy.all), "(λx. x x x) (λx. x x x 1000)")
  expect attempt.outcome == :too_large and part_count(attempt.term()) is not none
}

test "a strategy gives up only if it needs more than its limit" {
  expect attempted(:outermost, "plus 2 3", limit: 6).outcome == :finished
  expect attempted(:outermost, "plus 2 3", limit: 5).outcome == :gave_up

  stopper = each(Strategy.by_name, :by_value)
  expect attempted(stopper, "plus 2 3", limit: 2).outcome == :stopped
  expect attempted(stopper, "plus 2 3", limit: 1).outcome == :gave_up
}

fn model_step(strategy: Strategy, term: Nameless) -> Nameless? {
  match strategy {
    :outermost => successors(term).first()
    :innermost => innermost_successor(term)
    :by_name => successors(term)[try by_name_number(term)]
    :by_value => successors(term)[try by_value_number(term)]
  }
}

fn check_against_model(strategy: Strategy, start: Term, limit: Int) {
  attempt = completed(strategy, start, limit)
  var current = nameless(start), earlier = List<Nameless>()
  for _ in 0..attempt.tally.substitutions {
    earlier.push(current)
    current = model_step(strategy, current) else panic("it took too many steps")
  }

  expect nameless(attempt.term()) == current
  expect (attempt.outcome is :finished) == successors(current).is_empty()
  expect (attempt.outcome is :finished | :stopped) == (model_step(strategy, current) is none)
  if attempt.outcome is :loops { expect earlier.has(current) }
}

test "an attempt's count and outcome are the model's" (strategy: Strategy, sketch: Sketch) {
  check_against_model(strategy, sketch.term(), 8)
}

test "they are for the standard terms too, some of which loop" {
  strategy = each(Strategy.all)
  for exercise in Library.standard().exercises { check_against_model(strategy, exercise.term, 40) }
}

// An attempt that looks at the whole term for every step.
fn plain_attempt(strategy: Strategy, start: Term, limit: Int) -> (Term, Tally, Outcome) {
  var term = start, landmark = start, tally = Tally {}, next_landmark = 1
  while strategy.next_step(term) is some(next) {
    if tally.substitutions >= limit { return (term, tally, :gave_up) }
    if part_count(next.after) is none { return (term, tally, :too_large) }
    (term, tally) = (next.after, tally.plus(Tally.of(next.action)))
    if next.action is not :substitution { continue }
    if is_same(term, landmark) { return (term, tally, :loops) }
    if tally.substitutions == next_landmark {
      (landmark, next_landmark) = (term, 2 * next_landmark)
    }
  }

  (term, tally, if has_no_redex(term) { :finished } else { :stopped })
}

fn check_against_plain(strategy: Strategy, start: Term, limit: Int) {
  attempt = completed(strategy, start, limit)
  expect (attempt.term(), attempt.tally, attempt.outcome) == plain_attempt(strategy, start, limit)
}

test "an attempt ends as a plain one does, letter for letter" (
  strategy: Strategy,
  head: Sketch,
  body: Sketch,
  argument: Sketch,
) {
  check_against_plain(strategy, Sketch.call(head, :redex(:x, body, argument)).term(), 12)
}

test "it does for Y of each standard definition" {
  strategy = each(Strategy.all)
  library = Library.standard()
  for name in library.definitions.keys() {
    check_against_plain(strategy, read_with(library, "Y {name}"), 60)
  }
}

test "it does within a part of the size limit" {
  start = read_with(Library.standard(), each("Y succ", "Y times", "Y not"))
  padding = (max_parts - (part_count(start) else panic("it's short")) - 4) / 2
  strategy = each(Strategy.all)
  for room in 0..12 {
    check_against_plain(strategy, call(start, numeral(padding - room)), 20)
  }
}
