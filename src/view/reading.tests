// Reads the terms under Now and Next off the screen, and checks a step against them.
import extra/tui
import /src/familiar { labels }
import /src/model { nameless, successors }
import /src/samples { written }
import /src/strategy { Strategy }
import /src/term { Term }
import /src/tokens { expected_signs, tokens }
import ./screen { Screen, heading_row, numbers }

// A character of a term on the screen, and the sign below it.
pub data Glyph { char: Char, color: tui.Color, sign: Char }

// A term as it's read off the screen. The glyphs leave out its spaces.
pub data Reading { text: Text, glyphs: List<Glyph> }

pub fn is_signs(line: Str) -> Bool {
  not line.is_blank() and line.chars.all(c => " ─▲═×!+".contains("{c}"))
}

// Reads the term under Now or Next, which has to fit on the screen.
pub fn read_term(edit screen: Screen, heading: Str) -> Reading {
  frame = screen.frame()
  (rows, top) = (frame.runs(), heading_row(frame, heading))
  lines = rows.map(row => row.map(run => run.text).join(""))
  var reading = Reading { text: "", glyphs: [] }
  first = top + if heading == "Next" { 2 } else { 1 }  // Next begins with its explanation.
  for index in first..lines.size {
    line = lines[index]
    if ["━━", " = ", " This is", " Finished:", " call-by-"].any(start => line.starts_with(start)) {
      break
    }

    if is_signs(line) { continue }

    reading.text.add(line)
    signs = if is_signs(lines[index + 1]) { lines[index + 1].char_list() } else { [] }
    cells = rows[index].flat_map(run => run.text.char_list().map(char => (char, run.style.color)))
    for column, (char, color) in cells {
      if char != ' ' {
        reading.glyphs.push(Glyph { char, color, sign: signs.get(column) else ' ' })
      }
    }
  }

  reading
}

// Checks the signs and the colors of a term that's spelled out in full.
fn Reading.check(self, term: Term, signs: [Text]) {
  var column = 0, colors = Map<Text, tui.Color>()
  for index, token in tokens(term) {
    if token.role is :binder(_) {
      colors[token.path] = @glyphs[column].color
      expect @glyphs[column].color != :usual
    }

    color: tui.Color = match token.role {
      :binder(_) => colors[token.path]
      :variable(some(path)) => colors[path]
      else => :usual
    }

    for char in token.text.trim().chars {
      expect @glyphs[column] == Glyph { char, color, sign: signs[index].char_list()[0] }
      column += 1
    }
  }

  expect column == @glyphs.size
}

// Presses Enter, and checks that it takes the step that the screen showed.
pub fn check_step(edit screen: Screen) {
  (before, now, next) =
    (screen.press(""), read_term(edit screen, "Now"), read_term(edit screen, "Next"))
  (from, to) = (screen.term_of(now.text), screen.term_of(next.text))
  place = screen.app.trail.now.selected else panic("nothing is selected")
  expect written(from) == written(screen.app.trail.now.term)

  // The heading says which of the model's reductions it is.
  all = successors(nameless(from))
  number = numbers(1, all.size).find_where(n => before.contains("reduction {n} of {all.size},"))
  expect before.contains("Now · the only reduction") == (all.size == 1)
  expect (number is none) == (all.size == 1)
  choosers = Strategy.all.filter(strategy => strategy.choose(from) == place)
  if all.size > 1 {
    expect before.contains(", your own pick") == choosers.is_empty()
    named = if choosers.has(screen.app.trail.strategy) {
      screen.app.trail.strategy
    } else {
      choosers.first()
    }

    for strategy in Strategy.all {
      expect before.contains(", {strategy.title}'s pick") == (named == strategy)
    }
  }

  is_renaming = before.contains("Next · renaming")
  expect nameless(to) == if is_renaming { nameless(from) } else { all[number else 0] }

  after = screen.press("\r")
  arrived = read_term(edit screen, "Now")
  expect written(screen.term_of(arrived.text)) == written(to)
  is_finished = successors(nameless(to)).is_empty()
  expect after.contains("Finished:") == is_finished
    and after.contains("Now · finished") == is_finished

  known = labels(to, screen.app.library)
  expect if known.is_empty() {
    not after.contains("\n = ")
  } else {
    after.contains("\n = {known.join(" = ")}\n")
  }

  expect match screen.app.trail.now.repeats {
    some(earlier) => after.contains("This is the same term as at step {earlier}.")
    none => not after.contains("This is the same term")
  }

  // Steps has it too, unless its line is cut short.
  words = screen.section("Steps", "Strategies")
      .last_where(line => not line.is_blank())
      ?.words()
      .list()
    else panic("no step is in view")
  expect words[1] == if is_renaming { "rename" } else { "substitute" }
  listed = words[if is_renaming { 3 } else { 2 }..].join(" ")
  if not listed.contains("…") { expect written(screen.term_of(listed)) == written(to) }

  if not screen.app.notation.uses_names {
    signs = expected_signs(from, place, to)
    now.check(from, signs.before)
    next.check(to, signs.after)
    expect arrived.glyphs.map(glyph => glyph.color) == next.glyphs.map(glyph => glyph.color)
  }
}
