import ./layout { Notation, Piece }
import ./library { Library }
import ./model { nameless, successors }
import ./redexes { numbered_redex }
import ./samples { Sketch, read_with, small_terms }
import ./step { step }
import ./strategy { Strategy }
import ./term { Binder, call, function }
import ./tokens { Signs, expected_signs, tokens }

fn drawn(pieces: [Piece]) -> Text {
  signs = pieces.map(piece => (piece.mark?.sign else " ").repeat(piece.text.char_count()))
  "{pieces.map(piece => piece.text).join("")}\n{signs.join("").trim_end()}"
}

// The next step outermost-first: the term before, the explanation, and the term after.
fn shown(text: Str) -> Text {
  library = Library.standard()
  start = read_with(library, text)
  place = Strategy.outermost.choose(start) else panic("it's finished")
  next = step(start, place)
  Preview { before, after, explanation } = preview(next, place)
  notation = Notation.new(start, library)
  "{drawn(notation.pieces(start, before))}\n{explanation}\n{drawn(notation.pieces(next.after, after))}"
}

test "what's copied is marked, and so is each copy" {
  expect shown("g ((λx. x (λx.x) x) (I y))") == """
    g ((λx.x (λx.x) x) (I y))
       ─▲▲▲▲────────▲─ ═════
    The argument (═) is copied to the 2 places where x (▲) is used. So is the unfinished work inside it.
    g (I y (λx.x) (I y))
      ─═══────────═════─
    """
}

test "what's thrown away is crossed out" {
  expect shown("(λx. y) omega") == """
    (λx.y) omega
    ─▲▲▲── ×××××
    The argument (×) is thrown away, since the function never uses x. So is the unfinished work inside it.
    y
    ─
    """
}

test "a name is spelled out to show the step inside it" {
  expect shown("K 2 3") == """
    (λx.λy.x) 2 3
    ─▲▲▲───▲─ ═
    The argument (═) moves to the one place where x (▲) is used.
    (λy.2) 3
    ────═─
    """
}

test "every name that has to change is marked, and the first one changes" {
  expect shown("(λx y z w. x y z) (y z)") == """
    (λx.λy.λz.λw.x y z) (y z)
    ─▲▲▲!!!!!!───▲─!─── ═!═══
    λy (!) would capture the argument's free y, so it's renamed y1 first. Still to rename: λz.
    (λx.λy1.λz.λw.x y1 z) (y z)
    ─▲▲▲++++!!!───▲─++─── ═════
    """
}

test "the λs marked as clashes are those that get renamed" (body: Sketch, argument: Sketch) {
  var current = call(function(Binder { name: "x", serial: -1 }, body.term()), argument.term())
  notation = Notation.new(current, Library.new())
  marked = notation.pieces(current, preview(step(current, :here), :here).before)
    .filter(piece => piece.mark == :clash and piece.text.starts_with("λ"))
    .map(piece => piece.text)

  var renamed = List<Text>()
  loop {
    next = step(current, :here)
    :renaming(_, from, _) = next.action else break
    renamed.push("λ{from}.")
    current = next.after
  }

  expect marked == renamed
}

fn signs_of(pieces: [Piece]) -> List<Text> { pieces.map(piece => piece.mark?.sign else " ") }

fn expected_explanation(next: Step, signs: Signs) -> Text {
  if next.action is :renaming(_, _, to) {
    [first, ..] = signs.clashes else panic("it renames a λ that doesn't clash")
    others = signs.clashes[1..].map(name => "λ{name}").join(", ")
    return "λ{first} (!) would capture the argument's free {first}, so it's renamed {to} first."
      + if others.is_empty() { "" } else { " Still to rename: {others}." }
  }

  name = next.redex.parameter.name
  if signs.copies == 1 {
    return "The argument (═) moves to the one place where {name} (▲) is used."
  }

  is_finished = successors(nameless(next.redex.argument)).is_empty()
  work = if is_finished { "" } else { " So is the unfinished work inside it." }
  if signs.copies == 0 {
    "The argument (×) is thrown away, since the function never uses {name}.{work}"
  } else {
    "The argument (═) is copied to the {signs.copies} places where {name} (▲) is used.{work}"
  }
}

// Checks each of a redex's renamings, and then its substitution.
fn check_marks(term: Term, place: Place) {
  notation = Notation.new(term, Library.new(), uses_names: false)
  next = step(term, place)
  Preview { before, after, explanation } = preview(next, place)
  expected = expected_signs(term, place, next.after)
  expect signs_of(notation.pieces(term, before)) == expected.before
  expect signs_of(notation.pieces(next.after, after)) == expected.after
  expect explanation == expected_explanation(next, expected)
  if next.action is not :substitution { check_marks(next.after, place) }
}

fn every_redex(term: Term) -> List<Place> {
  var places = List<Place>()
  while numbered_redex(term, places.size) is some(place) { places.push(place) }
  places
}

test "every small redex has the marks and the explanation that the help promises" {
  arguments = small_terms(2)
  for body in small_terms(5) {
    for argument in arguments {
      check_marks(call(function(Binder { name: "x", serial: -1 }, body), argument), :here)
    }
  }
}

test "so has each redex of a larger term" (sketch: Sketch) {
  for place in every_redex(sketch.term()).first_items(8) { check_marks(sketch.term(), place) }
}

test "so has a redex with several clashes, under λs of the same names" (
  body: Sketch,
  argument: Sketch,
) {
  redex = Sketch.redex(:x, :function(:y, :function(:y1, :call(body, :variable(:x)))), argument)
  check_marks(Sketch.function(:y, :call(:variable(:x), redex)).term(), :body(:right(:here)))
}

// The signs of the λs and the variables. A name counts for each of those that it stands for.
fn word_signs(pieces: [Piece], library: Library) -> List<Text> {
  pieces.flat_map(piece => {
    count = match piece.ink {
      :plain => 0
      :named =>
        tokens(read_with(library, piece.text)).count(token => token.role is not :punctuation)
      else => 1
    }

    List.filled(count, signs_of([piece])[0])
  })
}

test "a name never hides a mark, in any redex on the way through the standard terms" {
  library = Library.standard()
  for exercise in library.exercises {
    named = Notation.new(exercise.term, library)
    spelled = Notation.new(exercise.term, library, uses_names: false)
    var current = exercise.term
    for _ in 0..6 {
      for place in every_redex(current).first_items(4) {
        check_marks(current, place)
        next = step(current, place)
        Preview { before, after, .. } = preview(next, place)
        for (term, marks) in [(current, before), (next.after, after)] {
          expect word_signs(named.pieces(term, marks), library)
            == word_signs(spelled.pieces(term, marks), library)
        }
      }

      current = (Strategy.outermost.next_step(current) else break).after
    }
  }
}
