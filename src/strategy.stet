// Which redex each strategy takes, and when a term has none left.
import ./place { Place, is_in_argument, is_in_lambda, is_inside, is_left_of }
import ./redexes { is_redex, is_redex_at }
import ./shape { Shape, bind, shape }
import ./step { Step, step }
import ./term { Term }

// Of the redexes that a strategy `reaches`, it takes the one that it `prefers`.
pub table Strategy | title: Str        | short_title: Str {
  outermost        | "outermost-first" | "outermost"
  innermost        | "innermost-first" | "innermost"
  by_name          | "call-by-name"    | "by name"
  by_value         | "call-by-value"   | "by value"
}

// Whether the strategy may take a redex there at all.
pub spec fn Strategy.reaches(self, place: Place) -> Bool {
  match self {
    :outermost | :innermost => true
    :by_name => not is_in_lambda(place) and not is_in_argument(place)
    :by_value => not is_in_lambda(place)
  }
}

// No reduction remains anywhere inside the term.
pub spec fn is_finished(term: Term) -> Bool {
  every place: Place { not is_redex_at(term, place) }
}

pub spec fn Strategy.reaches_no_redex(self, term: Term) -> Bool {
  every place: Place { not (is_redex_at(term, place) and @reaches(place)) }
}

// Whether the strategy takes a redex at `first` sooner than one at `second`.
pub spec fn Strategy.prefers(self, first: Place, second: Place) -> Bool {
  is_left_of(first, second) or match self {
    :outermost | :by_name => is_inside(second, first)
    :innermost | :by_value => is_inside(first, second)
  }
}

// The redex that the strategy takes in any term of this shape.
pub spec fn Strategy.pick(self, whole: Shape) -> Place? {
  match whole {
    :free(_) | :bound(_) => none
    :function(body) => if self is :by_name | :by_value { none } else { :body(try @pick(body)) }
    :call(left, right) => {
      if self is :outermost | :by_name and left is :function(_) { return :here }
      if @pick(left) is some(place) { return :left(place) }
      if self is not :by_name and @pick(right) is some(place) { return :right(place) }
      if left is :function(_) { :here } else { none }
    }
  }
}

// Returns the redex to reduce next, or none if the term is finished or the strategy has stopped.
pub fn Strategy.choose(self, term: Term) -> Place? {
  claim (result is none) == @reaches_no_redex(term)
  claim if self is :outermost | :innermost { (result is none) == is_finished(term) }
  claim if result is some(place) { is_redex_at(term, place) and @reaches(place) }

  // It's preferred to every other redex in reach, and bound names have no say in it.
  claim every other: Place {
    if result is some(place) and is_redex_at(term, other) and @reaches(other) {
      other == place or @prefers(place, other)
    }
  }

  claim result == @pick(shape(term))

  prove every place: Place {
    if is_redex_at(term, place) and @reaches(place) { @pick(shape(term)) is not none }
  } by {
    the_pick_is_preferred(self, term, place)
  }

  match self {
    :outermost => outermost(term)
    :innermost => innermost(term)
    :by_name => by_name(term)
    :by_value => by_value(term)
  }
}

pub fn Strategy.next_step(self, term: Term) -> Step? { step(term, try @choose(term)) }

fn outermost(term: Term) -> Place? {
  claim if result is some(place) { is_redex_at(term, place) }
  claim result == Strategy.outermost.pick(shape(term))

  match term {
    :variable(_) => none
    :function(_, body) => :body(try outermost(body))
    :call(:function(_, _), _) => :here
    :call(left, right) => {
      if outermost(left) is some(place) { return :left(place) }
      :right(try outermost(right))
    }
  }
}

fn innermost(term: Term) -> Place? {
  claim if result is some(place) { is_redex_at(term, place) }
  claim result == Strategy.innermost.pick(shape(term))

  match term {
    :variable(_) => none
    :function(_, body) => :body(try innermost(body))
    :call(left, right) => {
      if innermost(left) is some(place) { return :left(place) }
      if innermost(right) is some(place) { return :right(place) }
      if is_redex(term) { :here } else { none }
    }
  }
}

fn by_name(term: Term) -> Place? {
  claim if result is some(place) { is_redex_at(term, place) and Strategy.by_name.reaches(place) }
  claim result == Strategy.by_name.pick(shape(term))

  match term {
    :variable(_) | :function(_, _) => none
    :call(:function(_, _), _) => :here
    :call(left, _) => :left(try by_name(left))
  }
}

fn by_value(term: Term) -> Place? {
  claim if result is some(place) {
    is_redex_at(term, place) and Strategy.by_value.reaches(place)
  }

  claim result == Strategy.by_value.pick(shape(term))

  :call(left, right) = term else return none
  if by_value(left) is some(place) { return :left(place) }
  if by_value(right) is some(place) { return :right(place) }
  if is_redex(term) { :here } else { none }
}

pub fn has_no_redex(term: Term) -> Bool {
  claim result == is_finished(term)

  Strategy.outermost.choose(term) is none
}

proof fn binding_moves_no_pick(strategy: Strategy, whole: Shape, name: Text, depth: Int) {
  about strategy.pick(bind(whole, name, depth))
  claim strategy.pick(bind(whole, name, depth)) == strategy.pick(whole)
}

proof fn the_pick_is_preferred(strategy: Strategy, term: Term, other: Place) {
  claim if is_redex_at(term, other) and strategy.reaches(other) {
    strategy.pick(shape(term)) is some(place) and (other == place or strategy.prefers(place, other))
  }

  match (term, other) {
    (:function(_, body), :body(rest)) => the_pick_is_preferred(strategy, body, rest)
    (:call(left, _), :left(rest)) => the_pick_is_preferred(strategy, left, rest)
    (:call(_, right), :right(rest)) => the_pick_is_preferred(strategy, right, rest)
    else => {}
  }
}

pub proof fn no_pick_means_no_redex(strategy: Strategy, term: Term) {
  claim (strategy.pick(shape(term)) is none) == strategy.reaches_no_redex(term)
  claim if strategy.pick(shape(term)) is not none { not is_finished(term) }

  the_pick_is_a_redex(strategy, term)
}

proof fn the_pick_is_a_redex(strategy: Strategy, term: Term) {
  claim if strategy.pick(shape(term)) is some(place) {
    is_redex_at(term, place) and strategy.reaches(place)
  }
}
