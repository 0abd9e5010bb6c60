// These tests load the text into a library, to see which entries it was cut into.
import ./attempt { Attempt }
import ./library { Library, loaded }
import ./numeral { number_of }

test "a file keeps its terms if all of it is indented, or its lines end in CR" {
  library = loaded(each("  id = λx. x\n  1 2\n  3\n", "# Mine\rid = λx. x\r1 2\r3\r"))
  expect library.definitions.get("id")?.source.text == "id = λx. x"
  expect library.exercises.map(exercise => exercise.source.text) == ["1 2", "3"]
}

test "an indented line can begin with a definition's =" {
  expect loaded("id\n  = λx. x").definitions.get("id")?.source.text == "id = λx. x"
}

// The number that each of a file's terms comes to, with the standard definitions.
fn answers(text: Str) -> List<Size?> {
  var library = Library.standard()
  standard_count = library.exercises.size
  library.load(text)
  library.exercises[standard_count..].map(exercise => {
    var attempt = Attempt.new(:outermost, exercise.term)
    attempt.advance(Int.max_value())
    number_of(attempt.term())
  })
}

test "a blank line ends an entry, whatever white space it has and however lines end" {
  blank = each("", "  ", "\t", "\u{a0}")
  lines = ["double = \\n. plus n n", blank, "# Exercises", "  plus 2 3", blank, "double 2", ""]
  expect answers(lines.join(each("\n", "\r\n", "\r"))) == [5, 4]
}

test "a comment doesn't end an entry, but a blank line ends even one that's incomplete" {
  expect answers("double = \\n.\n# add it to itself\n\tplus n n\ndouble 2") == [4]
  expect answers("\tdouble = \\n.\n\t  plus n n\n\tdouble 2") == [4]
  expect answers("double =\n\n  \\n. plus n n") fails ParseError { line: 1, .. }
}

const mixed = "tabs and spaces are mixed"

test "a line is refused if only a tab's width could say whether it's indented further" {
  text = each(
    "\tplus 2 3\n  times 2 3",
    "        plus 2 3\n\ttimes 2 3",
    "\tdouble = \\n. plus n n\n    plus 2 3\ndouble 2",
    "\tdouble =\n  \\n. plus n n",
  )
  _ = answers(text) catch e {
    expect e.line == 2 and e.message.contains(mixed)
    return
  }

  panic("it was loaded")
}

test "a definition, or a line after a blank one, can have any indent" {
  expect answers("\tplus 2 3\n\n  times 2 3") == [5, 6]
  expect answers("\tone = 1\n  two = succ one\n  plus one two") == [3]
}

test "a page break isn't an indent" { expect answers("plus 2 3\n\x0ctimes 2 3") == [5, 6] }

table Margin | text: Str {
  flush      | ""
  spaces     | "    "
  tab        | "\t"
}

table LineEnd | text: Str {
  lf          | "\n"
  cr_lf       | "\r\n"
  cr          | "\r"
}

// What stands between two words of an entry.
table Gap | text: Str {
  space   | " "
  line    | "\n  "
  tab     | "\n\t"
  comment | " # a = b\n# c\n "
}

data Draft { is_definition: Bool, gaps: [Gap; 4], has_blank_line: Bool }

fn Draft.words(self, index: Int) -> List<Text> {
  ["d{index}", if @is_definition { "=" } else { "2" }, "λx.", "x", "1"]
}

fn file_of(drafts: [Draft], margin: Margin, line_end: LineEnd) -> Text {
  var text = ""
  for index, draft in drafts {
    words = draft.words(index)
    for at, gap in draft.gaps { text.add("{words[at]}{gap.text}") }
    text.add("{words[4]}{if draft.has_blank_line { "\n\n" } else { "\n" }}")
  }

  text.lines().map(line => "{margin.text}{line}").join(line_end.text)
}

test "however entries are laid out, each is read whole and none is run into another" (
  drafts: List<Draft>,
  margin: Margin,
  line_end: LineEnd,
) {
  var definitions = List<Text>(), terms = List<Text>()
  for index, draft in drafts {
    line = draft.words(index).join(" ")
    if draft.is_definition { definitions.push(line) } else { terms.push(line) }
  }

  text = file_of(drafts, margin, line_end)
  library = loaded(text)
  expect library.definition_sources().map(source => source.text) == definitions
  expect library.exercises.map(exercise => exercise.source.text) == terms

  // The prompt and --term read one entry as a file does, and refuse any other number.
  var typed = Library.new(), is_refused = false
  _ = typed.add(text) catch _ { is_refused = true }
  expect is_refused == (drafts.size != 1)
  expect typed == if is_refused { Library.new() } else { library }
}

// Any of these could be read as more of the line above it, so a wrong join gives no error.
type SampleLine = term(Indent) | definition(Indent) | comment(Indent) | blank(Indent)

table Indent | text: Str {
  flush      | ""
  two        | "  "
  eight      | "        "
  tab        | "\t"
  tabs       | "\t\t"
  tab_two    | "\t  "
  two_tab    | "  \t"
}

// A line's code has its number in it, counting from `first`.
fn text_of(lines: [SampleLine], first: Int = 1) -> Text {
  var text = ""
  for index, line in lines {
    number = first + index
    text.add(match line {
      :term(indent) => "{indent.text}{number}\n"
      :definition(indent) => "{indent.text}d{number} = {number}\n"
      :comment(indent) => "{indent.text}# a = b\n"
      :blank(indent) => "{indent.text}\n"
    })
  }

  text
}

test "what follows a blank line is read as if it were in a file of its own" (
  above: List<SampleLine>,
  blank: Indent,
  below: List<SampleLine>,
) {
  (first, second) = (text_of(above.first_items(4)), text_of(below.first_items(4), 6))
  whole = "{first}{blank.text}\n{second}"
  var apart = Library.new()
  for half in [first, second] {
    apart.load(half) catch _ {
      expect loaded(whole) fails ParseError { .. }
      return
    }
  }

  expect loaded(whole) == apart
}

// How far in an editor with tab stops that far apart would show the line.
fn SampleLine.column(self, tab_width: Int) -> Int {
  var column = 0
  for byte in @indent().text.bytes {
    column += if byte == '\t' { tab_width - column % tab_width } else { 1 }
  }

  column
}

fn SampleLine.indent(self) -> Indent {
  match self {
    :term(indent) | :definition(indent) | :comment(indent) | :blank(indent) => indent
  }
}

// The indexes of each entry's lines, in the file's order.
fn entries_of(library: Library) -> List<List<Int>> {
  sources = library.definition_sources() + library.exercises.map(exercise => exercise.source)
  sources.map(source => source.text.words().filter_map(word => (try word.to_int()) - 1)).sorted()
}

// Whatever the width of a tab, a reader would take the lines as the program does.
fn check_joins(lines: [SampleLine]) {
  library = loaded(text_of(lines)) catch e {
    above = lines[..e.line - 1]
    first = entries_of(loaded(text_of(above))).last()?.first() else panic("nothing is above it")
    (a, b) = (lines[first].indent().text, lines[e.line - 1].indent().text)
    expect e.message.contains(mixed) and not a.starts_with(b) and not b.starts_with(a)
    expect lines[e.line - 1] is :term(_) and not above[first..].any(line => line is :blank(_))
    return
  }

  var first: Int? = none, expected = List<List<Int>>()
  for index, line in lines {
    if line is :blank(_) { first = none }
    if line is :blank(_) | :comment(_) { continue }
    is_further_in = [1, 2, 3, 4, 8, 16].map(
      width => line is :term(_)
        and first is some(at)
        and line.column(width) > lines[at].column(width)
    )
    expect is_further_in.all(answer => answer == is_further_in[0])
    if not is_further_in[0] {
      first = index
      expected.push([])
    }

    expected[expected.size - 1].push(index)
  }

  expect entries_of(library) == expected
}

test "a line joins an entry just when it's further in, however wide a tab is" (
  lines: List<SampleLine>,
) {
  check_joins(lines.first_items(8))
}

test "so it does for any three indents" {
  for first in Indent.all {
    for second in Indent.all {
      for third in Indent.all {
        check_joins([:definition(first), :term(second), :term(third)])
      }
    }
  }
}
