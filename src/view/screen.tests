// Runs the view with no terminal, presses keys and reads the screen, for the tests in this folder.
import extra/term_ui as ui
import extra/tui
import /src/app { App }
import /src/library { Library }
import /src/samples { read_with }
import /src/strategy { Strategy }
import /src/term { Term, part_count }
import /src/view { show }

pub const left = "\x1b[D"
pub const right = "\x1b[C"
pub const up = "\x1b[A"
pub const down = "\x1b[B"
pub const page_up = "\x1b[5~"
pub const page_down = "\x1b[6~"
pub const escape = "\x1b"

pub fn pasted(text: Str) -> Text { "\x1b[200~{text}\x1b[201~" }

pub const large = (140, 70)

// The sizes of screen on which everything has to fit.
pub type FullColumns = Int where 80 <= it <= 120
pub type FullRows = Int where 24 <= it <= 40

// Terms that leave the steps anything from one row to most of the screen.
pub type Start = short | tall | tall_loop | long_explanation

pub fn Start.text(self) -> Text {
  filler = "filler ".repeat(150)
  names = List.filled_by(40, i => "v{i}").join(" ")
  match self {
    :short => "minus 3 3"
    :tall => "top (minus 3 3) {filler}"
    :tall_loop => "omega {filler}"
    :long_explanation => "(λx {names}. x) ({names})"
  }
}

pub type Screen { pub app: App, pub session: ui.Session }

pub fn Screen.new(text: Str, size: (Int, Int) = (80, 24)) -> Screen {
  var library = Library.standard()
  _ = library.add(text)
  start = library.exercises.size - 1
  Screen.of(App.new(Frozen.of(library), start), size)
}

pub fn Screen.of(take app: App, size: (Int, Int) = (80, 24)) -> Screen {
  var screen = Screen { app, session: ui.Session.new(size) }
  _ = screen.press("")
  screen
}

pub fn Screen.frame(edit self) -> tui.Frame {
  edit app = @app
  @session.render((edit provider) => with ui.View = edit provider { show(edit app) })
}

// Returns the screen's text, without the lines that fill out its headings.
pub fn Screen.press(edit self, keys: Str) -> Text {
  @session.send_keys(keys)
  text = @frame().text().replace("━", "")
  text.lines().map(line => line.trim_end()).join("\n")
}

pub fn Screen.tick(edit self) {
  @session.advance(10ms)
  _ = @frame()
}

// Lets a run end, but not the rows.
pub fn Screen.wait_for_run(edit self) {
  while @app.run is not none { @tick() }
}

// Lets all the background work end.
pub fn Screen.settle(edit self) -> Text {
  while @app.has_work() { @tick() }
  @press("")
}

pub fn Screen.choose(edit self, name: Str) -> Text { @press("c{name}\r") }

pub fn heading_row(frame: tui.Frame, heading: Str) -> Size {
  frame.text().lines().find_where(line => line.starts_with("━━ {heading} "))
    else panic("no {heading}")
}

// The lines between two headings.
pub fn Screen.section(edit self, heading: Str, next_heading: Str) -> List<Text> {
  frame = @frame()
  (start, end) = (heading_row(frame, heading), heading_row(frame, next_heading))
  frame.text().lines()[start + 1..end].map(line => copy line)
}

// What's shown under Now and Next.
pub fn Screen.terms(edit self) -> List<Text> { @section("Now", "Steps") }

// Returns the numbers of the steps that are in view after these keys.
pub fn Screen.steps_after(edit self, keys: Str) -> List<Int> {
  @session.send_keys(keys)
  @section("Steps", "Strategies").filter_map(line => line.words().first()?.to_int())
}

// The words of a row under Strategies, after its title.
pub fn Screen.counts(edit self, title: Str) -> Text {
  frame = @frame()
  (text, first) = (frame.text(), heading_row(frame, "Strategies") + 1)
  row = text.lines()[first..].first_where(line => line.contains(title)) else panic("no {title}")
  (row.cut_text(title).1 else panic("the row has its title")).words().list().join(" ")
}

pub fn Screen.rows(edit self) -> List<Text> {
  Strategy.all.map(strategy => @counts(strategy.title))
}

// Each strategy's substitutions and outcome, in the order of the rows.
pub fn Screen.outcomes(edit self) -> List<Text> {
  Strategy.all.map(strategy => {
    counts = @counts(strategy.title)
    words = counts.words().list()
    "{words[0]} {words[4..].join(" ")}"
  })
}

pub fn stopped(substitutions: Int) -> Text { "{substitutions} stopped, not finished" }

pub fn numbers(first: Int, last: Int) -> List<Int> {
  List.filled_by(last - first + 1, i => first + i)
}

pub fn Screen.term_of(self, text: Str) -> Term { read_with(@app.library, text) }

// Whether the terms under Now and Next are sure to fit on a large screen, with nothing to scroll.
pub fn Screen.has_small_step(self) -> Bool {
  next = @app.trail.now.next_step() else return false
  [@app.trail.now.term, next.after].all(term => part_count(term) is some(count) and count <= 200)
}
