part of cursor

proof fn the_pick_is_in_the_hole(strategy: Strategy, context: Context, part: Term, place: Place) {
  require looks_into(strategy, context, part is :function(_, _))
  require strategy.pick(shape(part)) == place
  claim strategy.pick(shape(context.around(part))) == context.place_of(place)

  match context {
    :top => {}
    :body(binder, outer) =>
      the_pick_is_in_the_hole(strategy, outer, :function(binder, Frozen.of(part)), :body(place))
    :left(right, outer) =>
      the_pick_is_in_the_hole(strategy, outer, :call(Frozen.of(part), right), :left(place))
    :right(left, outer) =>
      the_pick_is_in_the_hole(strategy, outer, :call(left, Frozen.of(part)), :right(place))
  }
}

// Putting `b` where `a` was gives just one term, and changes the size by as much as they differ.
proof fn one_way_to_replace(context: Context, a: Term, b: Term) {
  spec place = context.place_of(:here)
  claim differs_only_at(context.around(a), context.around(b), place)
  claim part_of(context.around(b), place) == b
  claim if shape(a) == shape(b) { shape(context.around(a)) == shape(context.around(b)) }
  claim size_of(context.around(b)) == size_of(context.around(a)) - size_of(a) + size_of(b)
  claim every other: Term {
    if differs_only_at(context.around(a), other, place) and part_of(other, place) == b {
      other == context.around(b)
    }
  }

  parts_stay_in_place(context, a, b, :here)
  parts_stay_in_place(context, b, b, :here)
  replacing_adds_up(context.around(a), context.around(b), place)
  prove every other: Term {
    if differs_only_at(context.around(a), other, place) and part_of(other, place) == b {
      other == context.around(b)
    }
  } by {
    the_part_decides(context.around(a), other, context.around(b), place)
  }
}

proof fn the_part_decides(before: Term, a: Term, b: Term, place: Place) {
  claim if differs_only_at(before, a, place)
      and differs_only_at(before, b, place)
      and part_of(a, place) == part_of(b, place) {
    a == b
  }
}

proof fn replacing_adds_up(a: Term, b: Term, place: Place) {
  require differs_only_at(a, b, place)
  claim if part_of(a, place) is some(a_part)
      and part_of(b, place) is some(b_part)
      and shape(a_part) == shape(b_part) {
    shape(a) == shape(b)
  }

  claim part_of(a, place) is some(a_part)
    and part_of(b, place) is some(b_part)
    and size_of(b) == size_of(a) - size_of(a_part) + size_of(b_part)
}

proof fn filling_in_adds_up(before: Term, after: Term, name: Text, argument: Term) {
  require is_filled_in(before, after, name, argument)
  claim size_of(after)
    == size_of(before) + free_count(shape(before), name) * (size_of(argument) - 1)
}
