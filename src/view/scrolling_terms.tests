// Terms that are too tall for their place on the screen: where they open, and how they scroll.
import /src/familiar { labels }
import /src/preview { preview }
import /src/samples { written }
import ./help_keys { HelpKey, check_key }
import ./reading { is_signs }
import ./screen { FullColumns, FullRows, Screen, Start, down, escape, page_up, pasted, right, up }

// The keys by which a step comes to be shown.
type Opening = HelpKey
  where it is :enter | :undo | :restart | :right | :innermost | :new_name | :exercises

const words: Text = "alpha beta gamma delta ".repeat(12)

type Words = Int where 0 <= it <= 60

// The explanation and the remarks are whole, and both terms show where their marks begin.
fn Screen.expect_step_in_view(edit self) {
  now = copy @app.trail.now
  shown = @terms().join(" ").words().list().join(" ")
  expect shown.contains("← →, o or i go on.") == (now.selected is none and not now.is_finished())
  (some(place), some(next)) = (now.selected, now.next_step()) else return
  expect shown.contains(preview(next, place).explanation)
  expect labels(now.term, @app.library).all(label => shown.contains("= {label}"))
  expect shown.contains("The run ended:")
    == (now.move is :run(_, outcome) and outcome is not :stopped)
  expect shown.contains("This is the same term") == (now.repeats is not none)
  for section in [@section("Now", "Next"), @section("Next", "Steps")] {
    expect section.any(line => is_signs(line.replace("┃", "")))
  }
}

// The signs below the first place in the lines that has `text`.
fn signs_below(lines: [Text], text: Str) -> Text? {
  index = try lines.find_where(line => line.contains(text))
  column = lines[index].cut_text(text).0.char_count()
  signs = (try lines.get(index + 1)).char_list()[column..column + text.char_count()]
  signs.map(sign => "{sign}").join("")
}

// No two λs of the term may have the same name.
fn Screen.expect_renaming_in_view(edit self) {
  :renaming(_, from, to) = @app.trail.now.next_step()?.action else return
  (old_binder, new_binder) = ("λ{from}.", "λ{to}.")
  expect signs_below(@section("Now", "Next"), old_binder) == "!".repeat(old_binder.char_count())
  expect signs_below(@section("Next", "Steps"), new_binder) == "+".repeat(new_binder.char_count())
}

test "a tall term opens at its marks, and scrolls" {
  var screen = Screen.new("top {"filler ".repeat(200)} (I y) {"filler ".repeat(200)} bottom")
  expect screen.press("").contains("(λx.x) y")
  expect screen.press(down.repeat(20)).count("filler bottom") >= 2
}

test "the arrows scroll a tall term both ways, whether or not it's finished" {
  var screen = Screen.new(Start.tall.text())
  _ = screen.press("\r".repeat(each(20, 31)) + page_up)
  terms = screen.terms()
  check_key(edit screen, :down)
  expect screen.terms() != terms
  check_key(edit screen, :up)
  expect screen.terms() == terms
}

test "a tall term doesn't cut off the remarks or the explanation" {
  var screen = Screen.new("(λx. (λy. x x) 70) (λx. (λy. x x) 70)")
  shown = screen.press("nf")
  expect shown.contains("loops for ever.\n This is the same term as at step 0.")
  expect shown.contains("So is the\n unfinished work inside it.")
}

test "a new pick is brought into view, though it's on the same row as the last" {
  var screen = Screen.new("top (I a) (I b) {"filler ".repeat(200)}")
  expect not screen.press(down.repeat(5)).contains("(λx.x)")
  expect screen.press(right).contains("((λx.x) b)")
}

test "the first pick after a stop is brought into view" {
  var screen = Screen.new("top (I a) {"filler ".repeat(200)}")
  expect not screen.press("b" + down.repeat(5)).contains("\n top (I a)")
  expect screen.press(right).contains("((λx.x) a)")
}

test "a substitution opens at the start of its reduction" {
  filler = "filler ".repeat(60)
  var screen = Screen.new("top {filler} ((λx. g {filler} (λy. x y)) y)")
  _ = screen.press("\r")
  expect screen.section("Now", "Next")[0].contains("((λx.")
  expect not screen.press("").contains("λy1.")
}

test "on any screen, a step that's newly shown is in view with all of its text" (
  loops: Bool,
  keys: List<HelpKey>,
  columns: FullColumns,
  rows: FullRows,
) {
  set_time_limit(120s)
  filler = "filler ".repeat(300)
  head = if loops { "(λx. I (x x)) (λx. I (x x))" } else { "filler" }
  text = "λfiller. {head} (I I) (K I) {filler}"
  var screen = Screen.new(text, (columns, rows))
  _ = screen.press("\r")
  _ = screen.press("t{pasted("known = {written(screen.app.trail.now.term)}")}\r")
  _ = screen.press(escape)
  for key in keys.first_items(6) + [HelpKey.right, HelpKey.finish] {
    _ = screen.press(down.repeat(3))
    before = copy screen.app.trail.now
    check_key(edit screen, key)
    if screen.app.trail.now != before { screen.expect_step_in_view() }
  }
}

test "in a tall term, a renaming opens at its λ, and the arrows still reach both ends" {
  var screen = Screen.new("(λx. g {words}(λy. x y)) y")
  (now, next) =
    (screen.section("Now", "Next").join("\n"), screen.section("Next", "Steps").join("\n"))
  expect now.contains("(λy.x y)") and now.contains("─!!!▲─!─")
  expect next.contains("(λy1.x y1)") and next.contains("─++++▲─++─")

  _ = screen.press(up.repeat(10))
  expect screen.section("Now", "Next")[0].starts_with(" (λx.g alpha")
  expect screen.section("Next", "Steps")[1].starts_with(" (λx.g alpha")
}

test "a tall term under Next scrolls to each name that I choose" {
  filler = "filler ".repeat(200)
  var screen = Screen.new("(λx. {filler} (λy. x y) {filler}) y")
  expect screen.press("").contains("λy1.")
  expect not screen.press(down.repeat(5)).contains("λy1.")
  for name in ["a", "b", "b"] {
    expect screen.choose(name).contains("λ{name}.")
    expect not screen.press(down.repeat(5)).contains("λ{name}.")
  }
}

test "a renaming stays where I scrolled it until a name is accepted or forgotten" {
  var screen = Screen.new("(λx. g {words}(λy. x y)) y")
  _ = screen.press(up.repeat(10))
  at_top = screen.terms()
  expect at_top.count(line => line.starts_with(" (λx.g alpha")) == 2
  for keys in ["c", "cy\r", "tid = I\r", "o"] {
    _ = screen.press(keys)
    _ = screen.press(escape)
    expect screen.terms() == at_top
  }

  chosen = screen.choose("w")
  expect chosen.contains("(λy.x y)") and chosen.contains("(λw.x w)")
  expect not screen.press(up.repeat(10)).contains("(λy.x y)")
  forgotten = screen.press("o")
  expect forgotten.contains("(λy.x y)") and forgotten.contains("(λy1.x y1)")
}

test "a substitution stays where I scrolled it when I open it again, restart or spell it out" {
  var screen = Screen.new("(λx. g {words}x) y")
  opened = screen.terms()
  _ = screen.press(down.repeat(10))
  at_end = screen.terms()
  expect at_end != opened and at_end.any(line => line.contains("delta x) y"))
  for keys in ["l\r", "r", "n"] {
    _ = screen.press(keys)
    expect screen.terms() == at_end
  }
}

test "every renaming opens with its λ in view under Now and Next, however it's reached" (
  gaps: [Words; 5],
  openings: List<Opening>,
  columns: FullColumns,
  rows: FullRows,
) {
  set_time_limit(120s)
  [a, b, c, d, e] = gaps.map(count => "filler ".repeat(count)) else panic("there are five")
  text = "g {a} ((λx. g {b} (λy. g {c} (λz. x y z))) (y z)) {d} ((λp. g {e} (λq. p q)) q) {a}"
  var screen = Screen.new(text, (columns, rows))
  screen.expect_renaming_in_view()
  for opening in openings.first_items(6) {
    before = copy screen.app.trail.now
    if opening == :new_name and before.next_clash() is none { continue }
    _ = screen.press(down.repeat(3))
    _ = screen.press(opening.typed)
    if opening == :new_name { _ = screen.press("mine\r") }
    if opening == :exercises { _ = screen.press("\r") }  // This opens the same term again.
    if screen.app.dialog is not none { _ = screen.press(escape) }
    if screen.app.trail.now != before or opening == :exercises { screen.expect_renaming_in_view() }
  }
}

test "so does one with a long list of names still to rename" {
  names = List.filled_by(each(40, 400), i => "v{i}x").join(" ")
  var screen = Screen.new("(λx. g {"filler ".repeat(60)} (λ{names}. x)) ({names})")
  for _ in 0..3 {
    screen.expect_renaming_in_view()
    _ = screen.press("\r")
  }
}
