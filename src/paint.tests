import ./layout { Notation }
import ./library { Library }
import ./marks { Marks, use_marks }
import ./samples { Sketch, parse_term, written }
import ./term { Term }

fn painted(term: Term, marks: Marks, columns: Size) -> List<Text> {
  pieces = Notation.new(term, Library.new()).pieces(term, marks)
  rows(pieces, columns).map(row => row.runs(pieces).map(run => run.text).join(""))
}

test "a long term wraps between words, and signs stay below what they mark" {
  sample = parse_term("λlong. one (two x) three four x")
  expect painted(sample, use_marks(sample, "x", :parameter), 12)
    == ["λlong.one ", "(two x) ", "     ▲  ", "three four x", "           ▲"]
}

type Columns = Int where 4 <= it <= 30

test "wrapping loses nothing, and no row is too wide" (sketch: Sketch, columns: Columns) {
  lines = painted(sketch.term(), :plain, columns)
  expect lines.join("") == written(sketch.term())
  expect lines.all(line => line.char_count() <= columns)
}

test "every color is different" { expect Set.of(palette).size == color_count }
