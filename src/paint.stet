// Turns the pieces of a term into rows of styled text.
import extra/tui { Run, Style }
import ./layout { Ink, Piece, color_count }
import ./marks { Mark }

// Of the terminal's 256 colors, these can be read on a dark or a light background. Neighbors are
// far apart in hue, since nested binders tend to get them.
const palette: [u8; color_count] = [33, 208, 34, 170, 37, 196, 178, 99, 106, 205, 67, 130]

// A row of the screen: either the text of the pieces in `first..end`, or the signs below them.
pub data Row { first: Size, end: Size, is_signs: Bool }

// Wraps a term after a space or a dot where it can. Only a row that has a mark gets signs.
pub fn rows(pieces: [Piece], columns: Size) -> List<Row> {
  var all = List<Row>(), first: Size = 0
  while first < pieces.size {
    end = first + row_length(pieces[first..], columns)
    all.push(Row { first, end, is_signs: false })
    if pieces[first..end].any(piece => piece.mark is not none) {
      all.push(Row { first, end, is_signs: true })
    }

    first = end
  }

  all
}

// How many pieces go on a row. One that's wider than the row gets a row to itself.
fn row_length(pieces: [Piece], columns: Size) -> Size {
  var width = 0, last_gap: Size? = none
  for index, piece in pieces {
    width += piece.text.char_count()
    if width > columns { return last_gap else max(index, 1) }
    if piece.text == " " or piece.text.ends_with(".") { last_gap = index + 1 }
  }

  pieces.size
}

pub fn Row.runs(self, pieces: [Piece]) -> List<Run> {
  pieces[@first..@end].map(piece => if @is_signs { signs_of(piece) } else { text_of(piece) })
}

pub fn text_of(piece: Piece) -> Run {
  style = style_of(piece.ink)
  Run {
    text: piece.text,
    style: match piece.mark {
      none | some(:function) => style
      some(:parameter | :argument) => Style { ..style, bold: true }
      some(:discarded) => Style { ..style, strike: true }
      some(:clash | :renamed) => Style { ..style, reverse: true }
    },
  }
}

fn signs_of(piece: Piece) -> Run {
  width = piece.text.char_count()
  mark = piece.mark else return Run { text: " ".repeat(width) }

  // A parameter's signs are in its binder's color.
  style = if mark is :parameter { style_of(piece.ink) } else { sign_style(mark) }
  Run { text: mark.sign.repeat(width), style }
}

table sign_style(mark: Mark) -> Style {
  :function or :parameter => Style { dim: true }
  :argument               => Style { bold: true }
  :discarded              => Style { color: :red }
  :clash                  => Style { color: :red, bold: true }
  :renamed                => Style { color: :green, bold: true }
}

fn style_of(ink: Ink) -> Style {
  match ink {
    :plain => Style {}
    :free => Style { italic: true }
    :named => Style { bold: true }
    :bound(color) => Style { color: :numbered(palette[color]) }
  }
}
