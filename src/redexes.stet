// Recognizes the redexes in a term, and counts and numbers them.
import ./place { Place, part_of }
import ./term { Term }

pub spec fn is_redex_at(term: Term, place: Place) -> Bool {
  part_of(term, place) is some(:call(:function(_, _), _))
}

pub fn is_redex(term: Term) -> Bool { term is :call(:function(_, _), _) }

pub fn redex_count(term: Term) -> Int {
  match term {
    :variable(_) => 0
    :function(_, body) => redex_count(body)
    :call(left, right) => own_count(term) + redex_count(left) + redex_count(right)
  }
}

// Redexes are numbered from 0, in the order in which they begin when the term is written out.
pub fn redex_number(term: Term, place: Place) -> Int {
  match (term, place) {
    (_, :here) => 0
    (:function(_, body), :body(rest)) => redex_number(body, rest)
    (:call(left, _), :left(rest)) => own_count(term) + redex_number(left, rest)
    (:call(left, right), :right(rest)) =>
      own_count(term) + redex_count(left) + redex_number(right, rest)
    else => panic("the place isn't in the term")
  }
}

pub fn numbered_redex(term: Term, number: Int) -> Place? {
  claim if result is some(place) { is_redex_at(term, place) }

  var to_skip = number
  skip_redexes(term, edit to_skip)
}

fn skip_redexes(term: Term, edit to_skip: Int) -> Place? {
  claim if result is some(place) { is_redex_at(term, place) }

  match term {
    :variable(_) => none
    :function(_, body) => :body(try skip_redexes(body, edit to_skip))
    :call(left, right) => {
      if is_redex(term) and to_skip == 0 { return :here }
      to_skip -= own_count(term)
      if skip_redexes(left, edit to_skip) is some(place) { return :left(place) }
      :right(try skip_redexes(right, edit to_skip))
    }
  }
}

fn own_count(term: Term) -> Int {
  if is_redex(term) { 1 } else { 0 }
}
