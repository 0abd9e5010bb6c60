// Writes a term out as pieces of text.
import ./term { Term }

pub data Piece { text: Text }

// Where a term stands decides whether it needs parentheses.
type Position = alone | left | right

pub fn pieces(term: Term) -> List<Piece> {
  var writer = Writer {}
  writer.write(term, :alone)
  writer.pieces
}

type Writer { pieces: List<Piece> = [] }

fn Writer.write(edit self, term: Term, position: Position) {
  is_wrapped = needs_parentheses(term, position)
  if is_wrapped { @add("(") }
  match term {
    :variable(name) => @add(name)
    :function(binder, body) => {
      @add("λ{binder.name}.")
      @write(body, :alone)
    }
    :call(left, right) => {
      @write(left, :left)
      @add(" ")
      @write(right, :right)
    }
  }

  if is_wrapped { @add(")") }
}

fn Writer.add(edit self, take text: Text) { @pieces.push(Piece { text }) }

fn needs_parentheses(term: Term, position: Position) -> Bool {
  match term {
    :variable(_) => false
    :function(_, _) => position != :alone
    :call(_, _) => position == :right
  }
}
