// Cuts text into entries, by its blank lines and its indents.
import scan { ParseError }

// The lines of one entry, from its first line of code to its last.
pub data Passage { text: Text, lines_above: Int, begins_paragraph: Bool }

data Line { text: Str, number: Int }

// Refuses the text if it's unclear where an entry ends.
pub fn passages(text: Str) -> List<Passage> {
  whole = text.trim_prefix("\u{feff}").replace("\r\n", "\n").replace("\r", "\n")
  var lines = List<Line>(), all = List<Passage>()
  for index, line in whole.lines() { lines.push(Line { text: line, number: index + 1 }) }

  // No entry reaches past a blank line.
  for paragraph in lines.split_where(line => line.text.is_blank()) {
    for index, span in spans_in(paragraph) {
      all.push(Passage {
        text: paragraph[span.first..=span.last].map(line => line.text).join("\n"),
        lines_above: paragraph[span.first].number - 1,
        begins_paragraph: index == 0,
      })
    }
  }

  all
}

// Refuses the text unless it has just one entry.
pub fn only_passage(text: Str) -> Passage {
  match passages(text) {
    [] => fail error_at(1, "expected a term or a definition")
    [only] => only
    [_, second, ..] => {
      hint = if second.begins_paragraph {
        "with no blank line inside it"
      } else {
        "and indent a line to continue it"
      }

      fail error_at(second.lines_above + 1, "give one term or definition at a time, {hint}")
    }
  }
}

// The indexes of an entry's first and last lines in its paragraph.
data Span { first: Size, last: Size }

fn spans_in(paragraph: [Line]) -> List<Span> {
  var spans = List<Span>()
  for index, line in paragraph {
    if code_of(line.text).is_empty() { continue }
    match role_of(line.text, spans.last().map(above => paragraph[above.first].text)) {
      :begins => spans.push(Span { first: index, last: index })
      :continues => spans[spans.size - 1].last = index
      :unclear => fail error_at(
        line.number,
        "tabs and spaces are mixed, so it's unclear if this line continues the entry above",
      )
    }
  }

  spans
}

// Whether a line of code begins an entry, or continues the one above it.
type Role = begins | continues | unclear

// `first_line` is that of the entry above, if the paragraph has one.
fn role_of(line: Str, first_line: Str?) -> Role {
  above = first_line else return :begins
  code = code_of(line)
  begins_a_definition = code.has('=') and not code.starts_with("=")
  if begins_a_definition { return :begins }

  // A tab can be of any width, so two indents compare only if one begins with the other.
  (indent, first_indent) = (indent_of(line), indent_of(above))
  if first_indent.starts_with(indent) { return :begins }
  if indent.starts_with(first_indent) { :continues } else { :unclear }
}

const indent_chars = ascii_set(" \t")

fn indent_of(line: Str) -> Str { line[..line.bytes.skip(0, indent_chars)] }

// The line without its comment, or any white space around it.
pub fn code_of(line: Str) -> Str { line.cut('#').0.trim() }

fn error_at(line: Int, take message: Text) -> ParseError {
  ParseError { message, offset: 0, line, column: 1 }
}
