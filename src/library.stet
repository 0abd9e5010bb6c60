// The definitions and the terms that have been loaded.
import scan { ParseError }
import ./parse { Meanings, Parsed, parse_entry }
import ./same { is_same }
import ./term { Term }

// How an entry was written: on one line, and with its comment set apart.
pub data Source { text: Text, note: Text, meanings: Frozen<Meanings> }

// A term to reduce.
pub data Exercise { source: Source, term: Term }

pub type Library {
  pub readonly definitions: Map<Text, Parsed> = Map(),
  pub readonly sources: Map<Text, Source> = Map(),
  pub readonly exercises: List<Exercise> = [],
  next_serial: Int = 0,
}

const standard_text: Str = embed "standard.lam"

pub fn Library.new() -> Library { Library {} }

pub fn Library.standard() -> Library {
  var library = Library.new()
  library.load(standard_text) catch e { panic("standard.lam is wrong: {e}") }
  library
}

// Adds a definition and returns its name, or adds a term as the last exercise and returns none.
pub fn Library.add(edit self, text: Str) -> Text? {
  match passages(text) {
    [] => fail error_at(1, "expected a term or a definition")
    [only] => @add_passage(only)
    [_, second, ..] => {
      hint = if second.follows_blank_line {
        "with no blank line inside it"
      } else {
        "and indent a line to continue it"
      }

      fail error_at(second.lines_above + 1, "give one term or definition at a time, {hint}")
    }
  }
}

// Adds each entry of a file.
pub fn Library.load(edit self, text: Str) {
  for passage in passages(text) { _ = @add_passage(passage) }
}

// The entry as it was written, after a flag such as "[old I, free y]" if any name in it would now
// be read as another term.
pub fn Library.text_of(self, source: Source) -> Text {
  var changes = List<Text>()
  for name, meant in source.meanings.value {
    definition = @definitions.get(name) else continue

    // Nearly every name is unchanged, and == is much the quicker test.
    if definition.term == meant or is_same(definition.term, meant) { continue }
    changes.push(if meant is :variable(_) { "free {name}" } else { "old {name}" })
  }

  if changes.is_empty() { source.text } else { "[{changes.join(", ")}] {source.text}" }
}

fn Library.add_passage(edit self, passage: Passage) -> Text? {
  entry = parse_entry(passage.text, @definitions, @next_serial) catch e {
    fail ParseError { ..e, line: passage.lines_above + e.line }
  }

  @next_serial = entry.next_serial
  source = source_of(passage.text, entry.meanings)
  if entry.name is some(name) {
    @definitions[name] = entry.parsed
    @sources[name] = source
  } else {
    @exercises.push(Exercise { source, term: entry.parsed.term })
  }

  entry.name
}

fn error_at(line: Int, take message: Text) -> ParseError {
  ParseError { message, offset: 0, line, column: 1 }
}

// The lines of one entry, up to the last that isn't just a comment.
data Passage { text: Text, lines_above: Int, follows_blank_line: Bool }

fn passages(text: Str) -> List<Passage> {
  whole = text.trim_prefix("\u{feff}").replace("\r\n", "\n").replace("\r", "\n")
  lines = whole.lines()
  var all = List<Passage>(), first = 0, follows_blank_line = false
  while first < lines.size {
    if lines[first].is_blank() or code_of(lines[first]).is_empty() {
      if lines[first].is_blank() { follows_blank_line = true }
      first += 1
      continue
    }

    var end = first + 1
    while end < lines.size and continues_an_entry(lines[end], end + 1, lines[first]) { end += 1 }
    while code_of(lines[end - 1]).is_empty() { end -= 1 }
    all.push(Passage { text: lines[first..end].join("\n"), lines_above: first, follows_blank_line })
    (first, follows_blank_line) = (end, false)
  }

  all
}

// `number` is the line's, to report it by.
fn continues_an_entry(line: Str, number: Int, first_line: Str) -> Bool {
  if line.is_blank() { return false }
  code = code_of(line)
  if code.is_empty() { return true }
  begins_a_definition = code.has('=') and not code.starts_with("=")
  if begins_a_definition { return false }

  // A tab can be of any width, so two indents compare only if one begins with the other.
  (indent, first_indent) = (indent_of(line), indent_of(first_line))
  if first_indent.starts_with(indent) { return false }
  if indent.starts_with(first_indent) { return true }
  fail error_at(
    number,
    "tabs and spaces are mixed, so it's unclear if this line continues the entry above",
  )
}

const indent_chars = ascii_set(" \t")

fn indent_of(line: Str) -> Str { line[..line.bytes.skip(0, indent_chars)] }

fn code_of(line: Str) -> Str { line.cut('#').0.trim() }

fn source_of(text: Str, take meanings: Meanings) -> Source {
  lines = text.lines()
  code = lines.map(line => code_of(line)).filter(line => not line.is_empty())
  notes = lines.filter_map(line => line.cut('#').1?.trim())
  Source {
    text: code.join(" ").replace("\\", "λ"),
    note: notes.join(" "),
    meanings: Frozen.of(meanings),
  }
}
