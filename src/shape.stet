// What a term means once its bound names are forgotten. Only claims use this module.
//
// A bound variable is the number of λs between it and its binder, and only a free one has a name.
// So nothing can be captured in a shape, and two terms are the same term if their shapes are equal.
import ./term { Term, size_of }

pub spec type Shape = free(Text) | bound(Int) | function(Shape) | call(Shape, Shape)

pub spec fn shape(term: Term) -> Shape {
  match term {
    :variable(name) => :free(name)
    :function(binder, body) => :function(bind(shape(body), binder.name, 0))
    :call(left, right) => :call(shape(left), shape(right))
  }
}

// Ties the free variables called `name` to the λ that's `depth` λs further out.
pub spec fn bind(whole: Shape, name: Text, depth: Int) -> Shape {
  match whole {
    :free(other) => if other == name { :bound(depth) } else { whole }
    :bound(_) => whole
    :function(body) => :function(bind(body, name, depth + 1))
    :call(left, right) => :call(bind(left, name, depth), bind(right, name, depth))
  }
}

// How many times `name` is free.
pub spec fn free_count(whole: Shape, name: Text) -> Int {
  claim result >= 0

  match whole {
    :free(other) => if other == name { 1 } else { 0 }
    :bound(_) => 0
    :function(body) => free_count(body, name)
    :call(left, right) => free_count(left, name) + free_count(right, name)
  }
}

pub proof fn binding_frees_nothing(whole: Shape, name: Text, depth: Int, other: Text) {
  about free_count(bind(whole, name, depth), other)
  claim free_count(bind(whole, name, depth), other)
    == if other == name { 0 } else { free_count(whole, other) }
}

// Substitution as it should be: `part` takes the place of each free variable called `name`.
pub spec fn plug(whole: Shape, name: Text, part: Shape) -> Shape {
  match whole {
    :free(other) => if other == name { part } else { whole }
    :bound(_) => whole
    :function(body) => :function(plug(body, name, part))
    :call(left, right) => :call(plug(left, name, part), plug(right, name, part))
  }
}

pub proof fn plugging_counts(whole: Shape, name: Text, part: Shape, other: Text) {
  about free_count(plug(whole, name, part), other)
  claim free_count(plug(whole, name, part), other)
    == free_count(whole, name) * free_count(part, other)
      + if other == name { 0 } else { free_count(whole, other) }
}

spec fn shape_size(whole: Shape) -> Int {
  match whole {
    :free(_) | :bound(_) => 1
    :function(body) => 1 + shape_size(body)
    :call(left, right) => 1 + shape_size(left) + shape_size(right)
  }
}

proof fn binding_keeps_the_size(whole: Shape, name: Text, depth: Int) {
  about shape_size(bind(whole, name, depth))
  claim shape_size(bind(whole, name, depth)) == shape_size(whole)
}

proof fn a_shape_has_the_size(term: Term) { claim shape_size(shape(term)) == size_of(term) }

pub proof fn same_shape_same_size(a: Term, b: Term) {
  claim if shape(a) == shape(b) { size_of(a) == size_of(b) }

  a_shape_has_the_size(a)  // Each term is as large as its shape,
  a_shape_has_the_size(b)  // and they have the same one.
}
