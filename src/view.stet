// What the screen shows, and what each key does.
import extra/term_ui as ui
import extra/tui { Run, Style }
import ./app { App }
import ./dialogs
import ./paint
import ./scene { Drawing, Pick, Scene }
import ./spotlight { Spotlight }
import ./step { Tally }
import ./strategy { Strategy }
import ./term { max_parts }

const bold = Style { bold: true }
const faint = Style { dim: true }
const good = Style { color: :green, bold: true }
const warning = Style { color: :yellow, bold: true }

// The rows that the two terms and the remarks leave for the headings, the explanation and the
// steps.
const other_rows = 8

// This runs again after every key or timer, so the state changes only inside a handler, apart from
// the scene and the spotlight, which are kept for the next time.
pub fn show(edit app: App) {
  // A key goes to the first call that asks for it, and every scrolling list asks for PgUp and PgDn.
  // So this has to come before anything is drawn.
  handle_keys(edit app)

  ui.with_size((columns, rows) => {
    ui.styled_text(
      [
        Run { text: " {app.library.text_of(app.source)}  ", style: bold },
        Run { text: app.source.note, style: faint },
      ],
      wraps: false,
    )

    // A term's rows leave room for the margins and a scrollbar.
    scene = app.scene(max(columns - 3, 1))
    app.spotlight.aim(app.source, app.trail, scene)
    remarks = remarks_on(app, scene)
    term_rows = max((rows - other_rows - remarks.size) / 2, 2)
    if scene.pick is some(pick) {
      next_step(app, scene, pick, remarks, term_rows)
    } else {
      result(app, scene, remarks, term_rows)
    }

    step_list(app, columns)
  })

  comparison_table(app)
  key_bar()
  if app.has_work() and ui.every("work", 2ms) { app.work() }
  dialogs.show(edit app)
}

// `term_rows` is the most that one term may take up.
fn next_step(app: App, scene: Scene, pick: Pick, remarks: [Run], term_rows: Size) {
  heading("Now", selection_text(pick, scene.redex_count, app.trail.strategy))
  term_box("now", app.spotlight, scene.now, term_rows)
  remark_rows(remarks)
  heading("Next", if pick.is_renaming { "renaming, c chooses the name" } else { "substitution" })
  indented(() => ui.text(pick.explanation))
  if pick.after is some(after) {
    term_box("next", app.spotlight, after, term_rows)
  } else {
    message = "This step can't be taken: the term would have over {max_parts.with_commas()} parts."
    indented(() => ui.text(message, style: warning))
  }
}

// With no step to show, the term is either finished or one at which the strategy has stopped.
fn result(app: App, scene: Scene, remarks: [Run], term_rows: Size) {
  heading("Now", if scene.is_finished { "finished" } else { "stopped" })
  term_box("now", app.spotlight, scene.now, 2 * term_rows)
  remark_rows(remarks)
  if scene.is_finished {
    indented(() => ui.text("Finished: no reduction remains anywhere inside it.", style: good))
  } else {
    remaining = scene.redex_count.with_noun("reduction remains", "reductions remain")
    message = "{app.trail.strategy.title} stops here, but {remaining}. ← →, o or i go on."
    indented(() => ui.text(message, style: warning))
  }
}

fn selection_text(pick: Pick, count: Int, followed: Strategy) -> Text {
  if count == 1 { return "the only reduction" }

  chooser = match pick.choosers {
    [] => "your own pick"
    _ if pick.choosers.has(followed) => "{followed.title}'s pick"
    [first, ..] => "{first.title}'s pick"
  }

  "reduction {pick.number + 1} of {count}, {chooser}"
}

// What's said below the term under Now, a row for each.
fn remarks_on(app: App, scene: Scene) -> List<Run> {
  var remarks = List<Run>()
  if not scene.labels.is_empty() {
    remarks.push(Run { text: "= {scene.labels.join(" = ")}", style: good })
  }

  if app.trail.now.move is :run(strategy, outcome) and outcome is :loops | :too_large | :gave_up {
    text = "The run ended: {strategy.title} {outcome.description()}."
    remarks.push(Run { text, style: warning })
  }

  if app.trail.now.repeats is some(number) {
    remarks.push(Run { text: "This is the same term as at step {number}.", style: warning })
  }

  remarks
}

fn remark_rows(remarks: [Run]) {
  for remark in remarks { indented(() => ui.label(remark.text, style: remark.style)) }
}

// A term that's too tall scrolls, and the spotlight says when it goes back to its `top`.
fn term_box(name: Str, spotlight: Spotlight, drawing: Drawing, max_rows: Size) {
  Drawing { pieces, rows, top } = drawing
  height = min(rows.size, max_rows)
  ui.scroll_list(name, rows.size, takes_focus: false, height: :fixed(height), index => {
    row = rows[index]
    indented(() => ui.styled_text(row.runs(pieces), wraps: false))
  })

  // `has_changed` is false when a box is first drawn, which is just when a timer of 0s goes off.
  is_new = ui.after(name, 0s)
  has_moved = ui.has_changed(name, spotlight.cue(drawing))
  if is_new or has_moved { ui.scroll_to(name, top) }
}

fn step_list(app: App, columns: Size) {
  heading("Steps")
  count = app.trail.stage_count()
  number_width = "{app.trail.now.tally.steps()}".size + 1
  ui.scroll_list("steps", count, follows_end: true, takes_focus: false, index => {
    stage = app.trail.stage(index)
    move: Text = match stage.move {
      :start => "start"
      :substitution => "substitute"
      :renaming(from, to) => "rename {from}→{to}"
      :run(strategy, _) => "⋯ {strategy.short_title}"
    }

    number = "{stage.tally.steps()}".pad_start(number_width)
    var runs: List<Run> = [Run { text: "{number} {move.pad_end(12)} ", style: faint }]
    for piece in app.notation.first_pieces(stage.term, columns) { runs.push(paint.text_of(piece)) }
    ui.styled_text(runs, wraps: false)
  })

  // `follows_end` stops following once the student has scrolled back.
  if ui.has_changed("steps", "{count}") { ui.scroll_to("steps", count) }
}

fn comparison_table(app: App) {
  heading("Strategies", app.comparison.verdict())
  for attempt in app.comparison.attempts {
    is_followed = attempt.strategy == app.trail.strategy
    title = "{if is_followed { "▸" } else { " " }}{attempt.strategy.title}"
    tally_row(title, attempt.tally, attempt.outcome.description())
  }

  now = app.trail.now
  tally_row(" your steps", now.tally, if now.is_finished() { "finished" } else { "so far" })
}

fn tally_row(title: Str, tally: Tally, outcome: Str) {
  substitutions = counted(tally.substitutions, "substitution")
  ui.label("{title.pad_end(16)}{substitutions}{counted(tally.renamings, "renaming")}  {outcome}")
}

// A count and its noun, padded to line up with others.
fn counted(count: Int, noun: Str) -> Text {
  "{count.with_commas().pad_start(8)} {noun}{if count == 1 { " " } else { "s" }}"
}

fn heading(title: Str, detail: Str = "") {
  ui.canvas(height: :fixed(1), (edit frame) => {
    frame.put(0, 0, "━".repeat(frame.columns), faint)
    frame.put(2, 0, " {title} ", bold)
    if not detail.is_empty() { frame.append("· {detail} ", Style {}) }
  })
}

fn indented(children: fn()) { ui.column(padding: (1, 0), children) }

const key_rows: List<List<(Text, Text)>> = [
  [
    ("Enter", "step"),
    ("←→", "pick"),
    ("o", "outermost"),
    ("i", "innermost"),
    ("b", "by name"),
    ("v", "by value"),
    ("f", "finish"),
  ],
  [
    ("r", "restart"),
    ("u", "undo"),
    ("t", "type a term"),
    ("l", "list terms"),
    ("d", "definitions"),
    ("?", "help"),
    ("q", "quit"),
  ],
]

fn key_bar() {
  for keys in key_rows {
    var runs = List<Run>()
    for (key, action) in keys {
      runs.push(Run { text: " {key} ", style: bold })
      runs.push(Run { text: "{action} ", style: faint })
    }

    ui.styled_text(runs, wraps: false)
  }
}

fn handle_keys(edit app: App) {
  if ui.is_pressed(:enter) or ui.is_pressed(:char(' ')) { app.trail.take_step() }
  if ui.is_pressed(:left) { app.trail.move_selection(-1) }
  if ui.is_pressed(:right) { app.trail.move_selection(1) }
  if ui.is_pressed(:char('o')) { app.trail.follow(:outermost) }
  if ui.is_pressed(:char('i')) { app.trail.follow(:innermost) }
  if ui.is_pressed(:char('b')) { app.trail.follow(:by_name) }
  if ui.is_pressed(:char('v')) { app.trail.follow(:by_value) }
  if ui.is_pressed(:char('f')) { app.start_run() }
  if ui.is_pressed(:char('u')) or ui.is_pressed(:backspace) { app.trail.undo() }
  if ui.is_pressed(:char('r')) { app.trail.restart() }
  if ui.is_pressed(:char('n')) { app.notation.uses_names = not app.notation.uses_names }
  if ui.is_pressed(:up) { scroll_terms(-2) }
  if ui.is_pressed(:down) { scroll_terms(2) }
  if ui.is_pressed(:page_up) { scroll_steps(-1) }
  if ui.is_pressed(:page_down) { scroll_steps(1) }
  if ui.is_pressed(:char('c')) { app.ask_for_name() }
  if ui.is_pressed(:char('t')) { (app.dialog, app.reply) = (:prompt, none) }
  if ui.is_pressed(:char('l')) { app.dialog = :exercises }
  if ui.is_pressed(:char('d')) { app.dialog = :definitions }
  if ui.is_pressed(:char('?')) { app.dialog = :help }
  if ui.is_pressed(:char('q')) { ui.quit() }
}

fn scroll_terms(rows: Int) {
  ui.scroll_by("now", rows)
  ui.scroll_by("next", rows)
}

// A page is as many steps as are in view.
fn scroll_steps(pages: Int) {
  (first, end) = ui.visible_items("steps")
  ui.scroll_by("steps", pages * (end - first))
}
