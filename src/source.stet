// How an entry was written, for the title and the lists.
import ./passages { code_of }
import ./term { Term }

// What each name that isn't a parameter was read as: a definition's term, or a free variable.
pub type Meanings = Map<Text, Term>

// The entry is on one line, and its comment is set apart.
pub data Source { text: Text, note: Text, meanings: Frozen<Meanings> }

pub fn Source.new(text: Str, take meanings: Meanings) -> Source {
  lines = text.lines()
  code = lines.map(line => code_of(line)).filter(line => not line.is_empty())
  notes = lines.filter_map(line => line.cut('#').1?.trim())
  Source {
    text: code.join(" ").replace("\\", "λ"),
    note: notes.join(" "),
    meanings: Frozen.of(meanings),
  }
}
