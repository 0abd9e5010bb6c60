// Terms of the lambda calculus. They keep their names, since renaming is something to be shown.

// The parameter of a function. `serial` tells apart the λs that were written in the source, and
// stays with a binder when it's copied or renamed. It has no effect on what a term means.
pub data Binder { name: Text, serial: Int }

pub type Term = variable(Text) | function(Binder, Frozen<Term>) | call(Frozen<Term>, Frozen<Term>)

// The most parts that a term may have. It keeps a growing term from using up the memory or the
// stack.
pub const max_parts = 20_000

pub fn function(take binder: Binder, take body: Term) -> Term { :function(binder, Frozen.of(body)) }

pub fn call(take left: Term, take right: Term) -> Term { :call(Frozen.of(left), Frozen.of(right)) }

pub spec fn size_of(term: Term) -> Int {
  claim result >= 1

  match term {
    :variable(_) => 1
    :function(_, body) => 1 + size_of(body)
    :call(left, right) => 1 + size_of(left) + size_of(right)
  }
}

// Returns none if the term has more than `max_parts`. A substitution shares its copies, so it can
// quickly make a term that would be slow to walk. This looks no further than the limit.
pub fn part_count(term: Term) -> Int? {
  claim if result is some(count) { count == size_of(term) }
  claim (result is none) == (size_of(term) > max_parts)

  var count = 0
  if count_within_limit(term, edit count) { count } else { none }
}

// For a term that has been accepted, or a part of one.
pub fn parts_of(term: Term) -> Int {
  part_count(term) else panic("no term is over the size limit")
}

fn count_within_limit(term: Term, edit count: Int) -> Bool {
  claim result == (old count + size_of(term) <= max_parts)
  claim if result { count == old count + size_of(term) }

  count += 1
  if count > max_parts { return false }
  match term {
    :variable(_) => true
    :function(_, body) => count_within_limit(body, edit count)
    :call(left, right) =>
      count_within_limit(left, edit count) and count_within_limit(right, edit count)
  }
}
