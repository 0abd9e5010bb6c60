// A term with a hole in it.
import ./place { Place, differs_only_at, part_of }
import ./term { Binder, Term, function, size_of }

// What's around the hole, the nearest first. The hole is on the left or the right of a call, and
// the case holds the other side.
pub type Context =
  | top
  | body(Binder, Frozen<Context>)
  | left(Frozen<Term>, Frozen<Context>)
  | right(Frozen<Term>, Frozen<Context>)

// The whole term, with `part` in the hole.
pub spec fn Context.around(self, part: Term) -> Term {
  match self {
    :top => part
    :body(binder, outer) => outer.around(:function(binder, Frozen.of(part)))
    :left(right, outer) => outer.around(:call(Frozen.of(part), right))
    :right(left, outer) => outer.around(:call(left, Frozen.of(part)))
  }
}

// Where in the whole term a place in the hole is.
pub spec fn Context.place_of(self, inner: Place) -> Place {
  match self {
    :top => inner
    :body(_, outer) => outer.place_of(:body(inner))
    :left(_, outer) => outer.place_of(:left(inner))
    :right(_, outer) => outer.place_of(:right(inner))
  }
}

spec fn Context.depth(self) -> Int {
  claim result >= 0

  match self {
    :top => 0
    :body(_, outer) | :left(_, outer) | :right(_, outer) => outer.depth() + 1
  }
}

// Claims name a cursor's term by calling this, so it has to be known to return.
pub fn Context.fill(self, take part: Term) -> Term {
  claim result == @around(old part)
  claim never panics except ["deep recursion"]
  claim terminates
  decreases @depth()

  if self is :top { return part }
  (outer, larger) = @go_out(part)
  outer.fill(larger)
}

// Widens the hole by one level. Returns the new context, and what's in its hole.
pub fn Context.go_out(self, take part: Term) -> (Context, Term) {
  match self {
    :top => panic("nothing is around the whole term")
    :body(binder, outer) => (outer.value, function(binder, part))
    :left(right, outer) => (outer.value, :call(Frozen.of(part), right))
    :right(left, outer) => (outer.value, :call(left, Frozen.of(part)))
  }
}

pub proof fn parts_stay_in_place(context: Context, a: Term, b: Term, place: Place) {
  claim part_of(context.around(a), context.place_of(place)) == part_of(a, place)
  claim if differs_only_at(a, b, place) {
    differs_only_at(context.around(a), context.around(b), context.place_of(place))
  }

  match context {
    :top => {}
    :body(binder, outer) => parts_stay_in_place(
      outer,
      :function(binder, Frozen.of(a)),
      :function(binder, Frozen.of(b)),
      :body(place),
    )
    :left(right, outer) => parts_stay_in_place(
      outer,
      :call(Frozen.of(a), right),
      :call(Frozen.of(b), right),
      :left(place),
    )
    :right(left, outer) => parts_stay_in_place(
      outer,
      :call(left, Frozen.of(a)),
      :call(left, Frozen.of(b)),
      :right(place),
    )
  }
}
