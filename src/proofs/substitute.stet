part of substitute

proof fn plugging_nothing(whole: Shape, name: Text, part: Shape) {
  claim if free_count(whole, name) == 0 { plug(whole, name, part) == whole }
}

proof fn binding_nothing(whole: Shape, name: Text, depth: Int) {
  claim if free_count(whole, name) == 0 { bind(whole, name, depth) == whole }
}

// This is why a substitution may go under a λ that doesn't clash.
proof fn plugging_passes_a_binder(whole: Shape, name: Text, part: Shape, binder: Text, depth: Int) {
  require binder != name, free_count(part, binder) == 0 or free_count(whole, name) == 0
  claim bind(plug(whole, name, part), binder, depth) == plug(bind(whole, binder, depth), name, part)

  match whole {
    :free(_) | :bound(_) => binding_nothing(part, binder, depth)
    :function(body) => plugging_passes_a_binder(body, name, part, binder, depth + 1)
    :call(left, right) => {
      plugging_passes_a_binder(left, name, part, binder, depth)
      plugging_passes_a_binder(right, name, part, binder, depth)
    }
  }
}

proof fn renaming_keeps_the_shape(whole: Shape, name: Text, fresh: Text, depth: Int) {
  require free_count(whole, fresh) == 0
  claim bind(plug(whole, name, :free(fresh)), fresh, depth) == bind(whole, name, depth)
}

proof fn a_fresh_name_never_clashes(term: Term, name: Text, fresh: Text) {
  require not mentions(term, fresh)
  claim clash_count(term, name, :free(fresh)) == 0
}

proof fn parts_mention_no_more(term: Term, place: Place, name: Text) {
  claim if part_of(term, place) is some(inner) and mentions(inner, name) { mentions(term, name) }
}
