// Turns the pieces of a term into styled text.
import extra/tui { Run, Style }
import ./layout { Ink, Piece, color_count }

// Of the terminal's 256 colors, these can be read on a dark or a light background. Neighbors are
// far apart in hue, since nested binders tend to get them.
const palette: [u8; color_count] = [33, 208, 34, 170, 37, 196, 178, 99, 106, 205, 67, 130]

pub fn runs(pieces: [Piece]) -> List<Run> {
  pieces.map(piece => Run { text: piece.text, style: style_of(piece.ink) })
}

fn style_of(ink: Ink) -> Style {
  match ink {
    :plain => Style {}
    :free => Style { italic: true }
    :named => Style { bold: true }
    :bound(color) => Style { color: :numbered(palette[color]) }
  }
}
