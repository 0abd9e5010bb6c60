part of substitute

proof fn plugging_nothing(whole: Shape, name: Text, part: Shape) {
  claim if free_count(whole, name) == 0 { plug(whole, name, part) == whole }
}

proof fn binding_nothing(whole: Shape, name: Text, depth: Int) {
  claim if free_count(whole, name) == 0 { bind(whole, name, depth) == whole }
}

// This is why a substitution may go under a λ that doesn't clash.
proof fn plugging_passes_a_binder(whole: Shape, name: Text, part: Shape, binder: Text, depth: Int) {
  require binder != name, free_count(part, binder) == 0 or free_count(whole, name) == 0
  claim bind(plug(whole, name, part), binder, depth) == plug(bind(whole, binder, depth), name, part)

  match whole {
    :free(_) | :bound(_) => binding_nothing(part, binder, depth)
    :function(body) => plugging_passes_a_binder(body, name, part, binder, depth + 1)
    :call(left, right) => {
      plugging_passes_a_binder(left, name, part, binder, depth)
      plugging_passes_a_binder(right, name, part, binder, depth)
    }
  }
}

proof fn renaming_keeps_the_shape(whole: Shape, name: Text, fresh: Text, depth: Int) {
  require free_count(whole, fresh) == 0
  claim bind(plug(whole, name, :free(fresh)), fresh, depth) == bind(whole, name, depth)
}

pub proof fn a_fresh_name_never_clashes(term: Term, name: Text, fresh: Text) {
  claim if not mentions(term, fresh) { clash_count(term, name, :free(fresh)) == 0 }
}

pub proof fn parts_mention_no_more(term: Term, place: Place, name: Text) {
  claim if part_of(term, place) is some(inner) and mentions(inner, name) { mentions(term, name) }
}

proof fn respelling_keeps_clashes(
  a: Term,
  b: Term,
  from: Text,
  to: Text,
  name: Text,
  argument: Shape,
) {
  require is_filled_in(a, b, from, :variable(to)), name != from, name != to
  claim free_count(shape(a), name) == free_count(shape(b), name)
  claim clash_count(a, name, argument) == clash_count(b, name, argument)
}

proof fn a_clash_is_a_function(term: Term, place: Place, name: Text, argument: Shape) {
  require is_clash_at(term, place, name, argument)
  claim part_of(term, place) is some(inner) and is_clash_at(inner, :here, name, argument)
}

proof fn one_clash_fewer(a: Term, b: Term, place: Place, name: Text, argument: Shape) {
  require is_clash_at(a, place, name, argument), differs_only_at(a, b, place)
  require part_of(a, place) is some(a_part)
    and part_of(b, place) is some(b_part)
    and shape(a_part) == shape(b_part)
    and clash_count(b_part, name, argument) == clash_count(a_part, name, argument) - 1
  claim shape(a) == shape(b)
  claim clash_count(b, name, argument) == clash_count(a, name, argument) - 1
}
