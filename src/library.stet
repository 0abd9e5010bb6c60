// The definitions and the terms that have been loaded.
import scan { ParseError }
import ./parse { Parsed, parse_entry }
import ./passages { Passage, only_passage, passages }
import ./same { is_same }
import ./source { Source }
import ./term { Term }

// A term to reduce.
pub data Exercise { source: Source, term: Term }

pub type Library {
  pub readonly definitions: Map<Text, Parsed> = Map(),
  pub readonly exercises: List<Exercise> = [],
  next_serial: Int = 0,
}

const standard_text: Str = embed "standard.lam"

pub fn Library.new() -> Library { Library {} }

pub fn Library.standard() -> Library {
  var library = Library.new()
  library.load(standard_text) catch e { panic("standard.lam is wrong: {e}") }
  library
}

// Adds a definition and returns its name, or adds a term as the last exercise and returns none.
pub fn Library.add(edit self, text: Str) -> Text? { @add_passage(only_passage(text)) }

// Adds each entry of a file.
pub fn Library.load(edit self, text: Str) {
  for passage in passages(text) { _ = @add_passage(passage) }
}

// How each definition was written, in the order in which the names were first defined.
pub fn Library.definition_sources(self) -> List<Source> {
  @definitions.map((_, definition) => definition.source)
}

// The entry as it was written, after a flag such as "[old I, free y]" if any name in it would now
// be read as another term.
pub fn Library.text_of(self, source: Source) -> Text {
  var changes = List<Text>()
  for name, meant in source.meanings.value {
    definition = @definitions.get(name) else continue

    // Nearly every name is unchanged, and == is much the quicker test.
    if definition.term == meant or is_same(definition.term, meant) { continue }
    changes.push(if meant is :variable(_) { "free {name}" } else { "old {name}" })
  }

  if changes.is_empty() { source.text } else { "[{changes.join(", ")}] {source.text}" }
}

fn Library.add_passage(edit self, passage: Passage) -> Text? {
  entry = parse_entry(passage.text, @definitions, @next_serial) catch e {
    fail ParseError { ..e, line: passage.lines_above + e.line }
  }

  @next_serial = entry.next_serial
  if entry.name is some(name) {
    @definitions[name] = entry.parsed
  } else {
    @exercises.push(Exercise { source: entry.parsed.source, term: entry.parsed.term })
  }

  entry.name
}
