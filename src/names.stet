// Questions about the names in a term.
import ./shape { free_count, shape }
import ./term { Term }

// How many times `name` is free in the term.
pub fn use_count(term: Term, name: Text) -> Int {
  claim result == free_count(shape(term), name)

  match term {
    :variable(other) => if other == name { 1 } else { 0 }
    :function(binder, body) => if binder.name == name { 0 } else { use_count(body, name) }
    :call(left, right) => use_count(left, name) + use_count(right, name)
  }
}

pub fn free_names(term: Term) -> Set<Text> {
  claim every name: Text { result.has(name) == (free_count(shape(term), name) > 0) }

  var bound = Set<Text>(), found = Set<Text>()
  add_free_names(term, edit bound, edit found)
  found
}

fn add_free_names(term: Term, edit bound: Set<Text>, edit found: Set<Text>) {
  claim every name: Text { bound.has(name) == (old bound).has(name) }
  claim every name: Text {
    found.has(name)
      == ((old found).has(name) or (free_count(shape(term), name) > 0 and not bound.has(name)))
  }

  match term {
    :variable(name) => if not bound.has(name) { found.add(name) }
    :function(binder, body) => {
      is_shadowing = bound.has(binder.name)
      bound.add(binder.name)
      add_free_names(body, edit bound, edit found)
      if not is_shadowing { _ = bound.swap_remove(binder.name) }
    }
    :call(left, right) => {
      add_free_names(left, edit bound, edit found)
      add_free_names(right, edit bound, edit found)
    }
  }
}

// Whether `name` is written anywhere in the term, as a variable or as a parameter.
pub spec fn mentions(term: Term, name: Text) -> Bool {
  claim if free_count(shape(term), name) > 0 { result }

  match term {
    :variable(other) => other == name
    :function(binder, body) => binder.name == name or mentions(body, name)
    :call(left, right) => mentions(left, name) or mentions(right, name)
  }
}

// The first of y1, y2, y3… that the term doesn't mention, if `like` is y, or y with a number.
pub fn fresh_name(term: Term, like: Str) -> Text {
  claim not mentions(term, result)

  var taken = Set<Text>()
  add_names(term, edit taken)
  var stem: Text = like
  while stem.bytes.last() is some(last) and last.is_digit() { _ = stem.pop() }

  var number = 1
  loop {
    name = "{stem}{number}"
    if not taken.has(name) { return name }
    number += 1
  }
}

fn add_names(term: Term, edit found: Set<Text>) {
  claim every name: Text {
    found.has(name) == ((old found).has(name) or mentions(term, name))
  }

  match term {
    :variable(name) => found.add(name)
    :function(binder, body) => {
      found.add(binder.name)
      add_names(body, edit found)
    }
    :call(left, right) => {
      add_names(left, edit found)
      add_names(right, edit found)
    }
  }
}
