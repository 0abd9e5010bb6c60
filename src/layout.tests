import ./model { nameless }
import ./redexes { numbered_redex, redex_count }
import ./samples { Letter, Sketch, parse_term, read_with }
import ./step { step }
import ./strategy { Strategy }
import ./term { part_count }
import ./tokens { tokens }

// The term that `text` reads as, and those that follow it for up to `count` steps.
fn written_steps(text: Str, count: Int) -> List<List<Piece>> {
  library = Library.standard()
  var current = read_with(library, text)
  notation = Notation.new(current, library)
  var all: List<List<Piece>> = [notation.pieces(current)]
  while all.size <= count and Strategy.outermost.choose(current) is some(place) {
    current = step(current, place).after
    all.push(notation.pieces(current))
  }

  all
}

fn text_of(pieces: [Piece]) -> Text { pieces.map(piece => piece.text).join("") }

fn colors_of(pieces: [Piece]) -> Text {
  pieces
    .map(piece => if piece.ink is :bound(color) { "{piece.text}[{color}]" } else { piece.text })
    .join("")
}

test "a variable has the color of the nearest λ of its name, and a free one has none" {
  expect colors_of(written_steps("x (λx. x (λx.x) x) (λx.x)", 0)[0])
    == "x (λx.[0]x[0] (λx.[1]x[1]) x[0]) (λx.[2]x[2])"
}

test "a binder keeps its color when it's renamed or copied" {
  expect written_steps("(λx y. x x y) (y λz.z)", 2).map(pieces => colors_of(pieces)) == [
    "(λx.[0]λy.[1]x[0] x[0] y[1]) (y (λz.[2]z[2]))",
    "(λx.[0]λy1.[1]x[0] x[0] y1[1]) (y (λz.[2]z[2]))",
    "λy1.[1]y (λz.[2]z[2]) (y (λz.[2]z[2])) y1[1]",
  ]
}

test "a copy inside another copy gets a color of its own" {
  expect colors_of(written_steps("(λs. s s) (λa b. a b)", 2)[2])
    == "λb.[2](λa.[1]λb.[11]a[1] b[11]) b[2]"
}

test "a name lasts until a step reaches into it" {
  expect written_steps("plus 2 3", 2).map(pieces => text_of(pieces))
    == ["plus 2 3", "(λn.λf.λx.2 f (n f x)) 3", "λf.λx.2 f (3 f x)"]
}

test "what was written out stays written out" {
  expect text_of(written_steps("g (λx.x) I (λf x. x) 0 false", 0)[0])
    == "g (λx.x) I (λf.λx.x) 0 false"
}

test "a name isn't used where a parameter hides it" {
  expect text_of(written_steps("(λx I. x) I", 1)[1]) == "λI.λx.x"
}

test "what's written reads back as the same term, at every step of every standard term" {
  library = Library.standard()
  for exercise in library.exercises {
    notation = Notation.new(exercise.term, library)
    var current = exercise.term
    for _ in 0..100 {
      expect nameless(read_with(library, text_of(notation.pieces(current)))) == nameless(current)
      place = Strategy.outermost.choose(current) else break
      current = step(current, place).after
    }
  }
}

// Writes a term with colors in place of its bound names.
fn by_color(pieces: [Piece]) -> Text {
  pieces
    .map(piece => match piece.ink {
      :bound(color) => if piece.text.starts_with("λ") { "λc{color}." } else { "c{color}" }
      else => piece.text
    })
    .join("")
}

fn lambda_depth(term: Term) -> Int {
  match term {
    :variable(_) => 0
    :function(_, body) => 1 + lambda_depth(body)
    :call(left, right) => max(lambda_depth(left), lambda_depth(right))
  }
}

test "the colors alone say which λ binds what, as long as there are enough" (sketch: Sketch) {
  var current = sketch.term()
  notation = Notation.new(current, Library.new())
  for _ in 0..4 {
    if part_count(current) is none { return }  // The program never takes a step to such a term.
    if lambda_depth(current) > color_count { return }
    expect nameless(parse_term(by_color(notation.pieces(current)))) == nameless(current)
    place = Strategy.outermost.choose(current) else return
    current = step(current, place).after
  }
}

test "a name isn't used if the term has a free variable that's spelled the same" {
  var library = Library.standard()
  start = read_with(library, "y (K I)")
  _ = library.add("y = K I")
  expect text_of(Notation.new(start, library).pieces(start)) == "y (K I)"
}

test "the first pieces are those of the whole" (sketch: Sketch, count: u8) {
  notation = Notation.new(sketch.term(), Library.new())
  expect notation.first_pieces(sketch.term(), count)
    == notation.pieces(sketch.term()).first_items(count)
}

fn serials(term: Term) -> List<Int> {
  match term {
    :variable(_) => []
    :function(binder, body) => [binder.serial] + serials(body)
    :call(left, right) => serials(left) + serials(right)
  }
}

fn check_colors(notation: Notation, term: Term) {
  (pieces, all, binders) = (notation.pieces(term), tokens(term), serials(term))
  expect pieces.map(piece => piece.text) == all.map(token => token.text)

  var inks = Map<Text, Ink>()
  for index, token in all {
    ink = pieces[index].ink
    match token.role {
      :punctuation => expect ink == :plain
      :variable(none) => expect ink == :free
      :variable(some(path)) => expect ink == inks[path]
      :binder(_) => {
        own = Ink.bound(notation.colors[binders[inks.size]])
        around = inks.filter_map((path, outer) => if token.is_in(path) { outer } else { none })
        expect ink is :bound(_) and (ink == own or (around.has(own) and not around.has(ink)))
        expect not around.has(ink) or around.size >= color_count
        inks[token.path] = ink
      }
    }
  }
}

type Nesting = Int where 0 <= it <= 15

test "a variable has its binder's color at any depth, and a binder gives up its own only if it must" (
  sketch: Sketch,
  nesting: Nesting,
  picks: List<u8>,
) {
  var nested = copy sketch
  for level in 0..nesting {
    nested = :function(Letter.all[level % 3], :call(:variable(:x), nested))
  }

  var current = nested.term()
  notation = Notation.new(current, Library.new(), uses_names: false)
  check_colors(notation, current)
  for pick in picks.first_items(4) {
    if redex_count(current) == 0 { return }
    place = numbered_redex(current, pick % redex_count(current)) else panic("it was counted")
    current = step(current, place).after
    if part_count(current) is none { return }
    check_colors(notation, current)
  }
}
