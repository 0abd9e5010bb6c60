// The definitions and the terms that have been loaded.
import scan { ParseError }
import ./parse { Parsed, parse_entry }
import ./term { Term }

// How an entry was written: on one line, and with its comment set apart.
pub data Source { text: Text, note: Text }

// A term to reduce.
pub data Exercise { source: Source, term: Term }

pub type Library {
  pub readonly definitions: Map<Text, Parsed> = Map(),
  pub readonly sources: Map<Text, Source> = Map(),
  pub readonly exercises: List<Exercise> = [],
  next_serial: Int = 0,
}

const standard_text: Str = embed "standard.lam"

pub fn Library.new() -> Library { Library {} }

pub fn Library.standard() -> Library {
  var library = Library.new()
  library.load(standard_text) catch e { panic("standard.lam is wrong: {e}") }
  library
}

// Adds a definition and returns its name, or adds a term as the last exercise and returns none.
pub fn Library.add(edit self, text: Str) -> Text? {
  entry = parse_entry(text, @definitions, @next_serial)
  @next_serial = entry.next_serial
  source = source_of(text)
  if entry.name is some(name) {
    @definitions[name] = entry.parsed
    @sources[name] = source
  } else {
    @exercises.push(Exercise { source, term: entry.parsed.term })
  }

  entry.name
}

// Adds each entry of a file.
pub fn Library.load(edit self, text: Str) {
  lines = text.trim_prefix("\u{feff}").lines()
  var first = 0
  while first < lines.size {
    if code_of(lines[first]).is_empty() {
      first += 1
      continue
    }

    var end = first + 1
    while end < lines.size and continues_an_entry(lines[end]) { end += 1 }
    while code_of(lines[end - 1]).is_empty() { end -= 1 }
    _ = @add(lines[first..end].join("\n")) catch e { fail ParseError { ..e, line: first + e.line } }
    first = end
  }
}

fn continues_an_entry(line: Str) -> Bool {
  code = code_of(line)
  code.is_empty() or (line[0].is_space() and not code.has('='))
}

fn code_of(line: Str) -> Str { line.cut('#').0.trim() }

fn source_of(text: Str) -> Source {
  lines = text.lines()
  code = lines.map(line => code_of(line)).filter(line => not line.is_empty())
  notes = lines.filter_map(line => line.cut('#').1?.trim())
  Source { text: code.join(" ").replace("\\", "λ"), note: notes.join(" ") }
}
