import ./layout { Notation, Piece }
import ./library { Library }
import ./samples { Sketch, read_with }
import ./step { step }
import ./strategy { Strategy }
import ./term { Binder, call, function }

fn drawn(pieces: [Piece]) -> Text {
  signs = pieces.map(piece => (piece.mark?.sign else " ").repeat(piece.text.char_count()))
  "{pieces.map(piece => piece.text).join("")}\n{signs.join("").trim_end()}"
}

// The next step outermost-first: the term before, the explanation, and the term after.
fn shown(text: Str) -> Text {
  library = Library.standard()
  start = read_with(library, text)
  place = Strategy.outermost.choose(start) else panic("it's finished")
  next = step(start, place)
  Preview { before, after, explanation } = preview(next, place)
  notation = Notation.new(start, library)
  "{drawn(notation.pieces(start, before))}\n{explanation}\n{drawn(notation.pieces(next.after, after))}"
}

test "what's copied is marked, and so is each copy" {
  expect shown("g ((λx. x (λx.x) x) (I y))") == """
    g ((λx.x (λx.x) x) (I y))
       ─▲▲▲▲────────▲─ ═════
    The argument (═) is copied to the 2 places where x (▲) is used. So is the unfinished work inside it.
    g (I y (λx.x) (I y))
      ─═══────────═════─
    """
}

test "what's thrown away is crossed out" {
  expect shown("(λx. y) omega") == """
    (λx.y) omega
    ─▲▲▲── ×××××
    The argument (×) is thrown away, since the function never uses x. So is the unfinished work inside it.
    y
    ─
    """
}

test "a name is spelled out to show the step inside it" {
  expect shown("K 2 3") == """
    (λx.λy.x) 2 3
    ─▲▲▲───▲─ ═
    The argument (═) moves to the one place where x (▲) is used.
    (λy.2) 3
    ────═─
    """
}

test "every name that has to change is marked, and the first one changes" {
  expect shown("(λx y z w. x y z) (y z)") == """
    (λx.λy.λz.λw.x y z) (y z)
    ─▲▲▲!!!!!!───▲─!─── ═!═══
    λy (!) would capture the argument's free y, so it's renamed y1 first. Still to rename: λz.
    (λx.λy1.λz.λw.x y1 z) (y z)
    ─▲▲▲++++!!!───▲─++─── ═════
    """
}

test "the λs marked as clashes are those that get renamed" (body: Sketch, argument: Sketch) {
  var current = call(function(Binder { name: "x", serial: -1 }, body.term()), argument.term())
  notation = Notation.new(current, Library.new())
  marked = notation.pieces(current, preview(step(current, :here), :here).before)
    .filter(piece => piece.mark == :clash and piece.text.starts_with("λ"))
    .map(piece => piece.text)

  var renamed = List<Text>()
  loop {
    next = step(current, :here)
    :renaming(_, from, _) = next.action else break
    renamed.push("λ{from}.")
    current = next.after
  }

  expect marked == renamed
}
