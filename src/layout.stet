// Writes a term out as pieces of text, each with its color and its mark.
import ./library { Library }
import ./marks { Mark, Marks }
import ./names { free_names }
import ./numeral { number_with_serial, numeral }
import ./term { Binder, Term }

pub const color_count = 12

pub type Color = Int where 0 <= it < color_count

// A binder and its variables are `bound`. A definition's name, or a number, is `named`.
pub type Ink = plain | free | named | bound(Color)

pub data Piece { text: Text, ink: Ink, mark: Mark? }

// How to write a term and all that it reduces to.
pub type Notation {
  colors: Frozen<Map<Int, Color>>,
  // The definitions that can turn up in those terms.
  names: Frozen<List<(Text, Term)>>,
  // The numbers that can, by the serial of the outer λ.
  numbers: Frozen<Map<Int, (Size, Term)>>,
  // Whether a part that's an untouched copy of a definition or a number is written as its name.
  pub uses_names: Bool,
}

// Deals the colors out to the binders of `start`, so that each can keep its own from step to step.
pub fn Notation.new(start: Term, library: Library, uses_names: Bool = true) -> Notation {
  var colors = Map<Int, Color>()
  deal_colors(start, edit colors)

  free = free_names(start)
  var names = List<(Text, Term)>()
  for name, definition in library.definitions {
    if not free.has(name) and has_only_binders(definition.term, colors) {
      names.push((name, definition.term))
    }
  }

  var numbers = Map<Int, (Size, Term)>()
  for serial, _ in colors {
    if number_with_serial(serial) is some(number) { numbers[serial] = (number, numeral(number)) }
  }

  Notation {
    colors: Frozen.of(colors),
    names: Frozen.of(names),
    numbers: Frozen.of(numbers),
    uses_names,
  }
}

fn has_only_binders(term: Term, colors: Map<Int, Color>) -> Bool {
  match term {
    :variable(_) => true
    :function(binder, body) => colors.has(binder.serial) and has_only_binders(body, colors)
    :call(left, right) => has_only_binders(left, colors) and has_only_binders(right, colors)
  }
}

fn deal_colors(term: Term, edit colors: Map<Int, Color>) {
  match term {
    :variable(_) => {}
    :function(binder, body) => {
      if not colors.has(binder.serial) { colors[binder.serial] = colors.size % color_count }
      deal_colors(body, edit colors)
    }
    :call(left, right) => {
      deal_colors(left, edit colors)
      deal_colors(right, edit colors)
    }
  }
}

pub fn Notation.pieces(self, term: Term, marks: Marks = :plain) -> List<Piece> {
  var writer = Writer { notation: self }
  writer.write(term, :top, marks, none)
  writer.pieces
}

// The first `count` pieces, which are quick to find even if the term is large.
pub fn Notation.first_pieces(self, term: Term, count: Size) -> List<Piece> {
  var writer = Writer { notation: self, wanted: count }
  writer.write(term, :top, :plain, none)
  writer.pieces
}

// Where a term stands decides whether it needs parentheses.
type Position = top | body | left | right

type Writer {
  notation: read Notation,
  pieces: List<Piece> = [],
  wanted: Size = Size.largest(),
  // The colors of the binders around the part that's being written, by name and the nearest last.
  scope: Map<Text, List<Color>> = Map(),
  binders_by_color: [Int; color_count] = [0; color_count],
}

// `mark` is the one that this part has from the term around it.
fn Writer.write(edit self, term: Term, position: Position, marks: Marks, mark: Mark?) {
  if @pieces.size == @wanted { return }
  if marks is :all(inner_mark, inner) { return @write(term, position, inner, inner_mark) }

  // A name would hide any marks inside it, and at the top it would leave nothing to look at.
  if marks is :plain and position != :top and @name_for(term) is some(name) {
    return @add(name, :named, mark)
  }

  is_wrapped = needs_parentheses(term, position)
  if is_wrapped { @add("(", :plain, mark) }
  match term {
    :variable(name) => @add(name, @ink_of(name), mark)
    :function(binder, body) => {
      color = @enter(binder)
      binder_mark = if marks is :function(some(own), _) { own } else { mark }
      @add("λ{binder.name}.", :bound(color), binder_mark)
      @write(body, :body, if marks is :function(_, inner) { inner } else { :plain }, mark)
      @leave(binder)
    }
    :call(left, right) => {
      @write(left, :left, if marks is :call(inner, _) { inner } else { :plain }, mark)
      @add(" ", :plain, mark)
      @write(right, :right, if marks is :call(_, inner) { inner } else { :plain }, mark)
    }
  }

  if is_wrapped { @add(")", :plain, mark) }
}

fn Writer.add(edit self, take text: Text, ink: Ink, mark: Mark?) {
  if @pieces.size < @wanted { @pieces.push(Piece { text, ink, mark }) }
}

// The serials are compared too, so a term that the user wrote out is never replaced by a name.
fn Writer.name_for(self, term: Term) -> Text? {
  if not @notation.uses_names or term is :variable(_) { return none }
  if term is :function(binder, _)
      and @notation.numbers.get(binder.serial) is some((number, spelled))
      and term == spelled {
    return "{number}"
  }

  for (name, defined) in @notation.names.value {
    if term == defined and @ink_of(name) is :free { return name }
  }

  none
}

fn Writer.ink_of(self, name: Str) -> Ink {
  if @scope.get(name) is some([.., nearest]) { :bound(nearest) } else { :free }
}

// A copy of a λ can end up inside another copy. It then takes a spare color, from the end that's
// dealt out last.
fn Writer.enter(edit self, binder: Binder) -> Color {
  own = @notation.colors.get(binder.serial) else panic("a step never makes a new binder")
  spare = @binders_by_color.find_last_where(count => count == 0)
  color = if @binders_by_color[own] == 0 { own } else { spare else own }
  @binders_by_color[color] += 1
  @scope.get_or_insert(binder.name, []).push(color)
  color
}

fn Writer.leave(edit self, binder: Binder) {
  color = @scope.get_or_insert(binder.name, []).pop() else panic("it was never entered")
  @binders_by_color[color] -= 1
}

fn needs_parentheses(term: Term, position: Position) -> Bool {
  match term {
    :variable(_) => false
    :function(_, _) => position is :left | :right
    :call(_, _) => position == :right
  }
}
