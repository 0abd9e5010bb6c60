// What Now and Next show. The view runs several times for every key and every slice of background
// work, so all that takes a walk through the term is worked out here, once.
import ./familiar { labels }
import ./layout { Notation, Piece }
import ./library { Library }
import ./marks { Marks }
import ./paint { Row, rows }
import ./preview { preview }
import ./redexes { redex_count, redex_number }
import ./strategy { Strategy }
import ./term { part_count }
import ./trail { Stage }

// A term, written out and wrapped. If it's too tall, it opens at the row `top`.
pub data Drawing { pieces: List<Piece>, rows: List<Row>, top: Size }

// The selected redex, and its next step.
pub data Pick {
  number: Int,
  choosers: List<Strategy>,
  is_renaming: Bool,
  explanation: Text,
  // This is none if the term would be too large.
  after: Drawing?,
}

pub type Scene {
  // The rest follows from these four alone.
  stage: Stage,
  notation: Notation,
  library: Frozen<Library>,
  columns: Size,
  pub readonly now: Drawing,
  pub readonly labels: List<Text>,
  pub readonly is_finished: Bool,
  pub readonly redex_count: Int,
  pub readonly pick: Pick?,
}

pub fn Scene.new(
  stage: Stage,
  notation: Notation,
  library: Frozen<Library>,
  columns: Size,
) -> Scene {
  term = stage.term
  var marks = Marks.plain, pick: Pick? = none
  if stage.selected is some(place) and stage.next_step() is some(next) {
    shown = preview(next, place)
    marks = shown.before
    pick = Pick {
      number: redex_number(term, place),
      choosers: Strategy.all.filter(strategy => strategy.choose(term) == place),
      is_renaming: next.action is not :substitution,
      explanation: shown.explanation,
      after: if part_count(next.after) is none {
        none
      } else {
        drawing(notation.pieces(next.after, shown.after), columns)
      },
    }
  }

  Scene {
    stage,
    notation,
    library,
    columns,
    now: drawing(notation.pieces(term, marks), columns),
    labels: labels(term, library),
    is_finished: stage.is_finished(),
    redex_count: redex_count(term),
    pick,
  }
}

pub fn Scene.is_of(
  self,
  stage: Stage,
  notation: Notation,
  library: Frozen<Library>,
  columns: Size,
) -> Bool {
  @columns == columns and @stage == stage and @notation == notation and @library == library
}

// It opens at the λ that's being renamed, or else where its marks begin. That λ is the leftmost
// that clashes, so no other piece with either of these marks comes before it.
fn drawing(take pieces: List<Piece>, columns: Size) -> Drawing {
  wrapped = rows(pieces, columns)
  wanted = pieces.find_where(piece => piece.mark is some(:clash | :renamed))
    else pieces.find_where(piece => piece.mark is not none)
    else 0
  top = wrapped.find_where(row => row.end > wanted) else panic("every piece is on a row")
  Drawing { pieces, rows: wrapped, top }
}
