// The boxes that open over the main screen. While one is open, it takes every key.
import extra/term_ui as ui
import extra/tui { Run, Style }
import ./app { App, Reply }
import ./library { Library }
import ./source { Source }

const width: ui.Length = :fixed(80)
const list_height: ui.Length = :percent(80)

pub fn show(edit app: App) {
  if app.run is not none { progress(edit app) }
  match app.dialog {
    none => {}
    some(:prompt) => prompt(edit app)
    some(:new_name) => new_name(edit app)
    some(:exercises) => exercises(edit app)
    some(:definitions) => definitions(edit app)
    some(:help) => help(edit app)
  }
}

fn progress(edit app: App) {
  attempt = app.run else return
  count = attempt.tally.substitutions.with_commas()
  ui.dialog("run", "Finishing {attempt.strategy.title}", () => {
    ui.label("{count} substitutions so far")
    if ui.is_pressed(:escape, help: "stop here") { app.end_run() }
    ui.key_help()
  })
}

fn prompt(edit app: App) {
  ui.dialog("prompt", "Type a term or a definition", width: width, () => {
    placeholder = `(\x y. x) 2   or   twice = \f x. f (f x)`
    if ui.text_input("draft", edit app.draft, placeholder: placeholder, max_rows: 6) {
      app.submit_draft()
    }

    reply_or_hint(app.reply, `Type \ for λ, and Enter when you're done.`)
    close_on_escape(edit app)
  })
}

fn new_name(edit app: App) {
  clash = app.trail.now.next_clash() else panic("a name is asked for only at a renaming")
  ui.dialog("new name", "Choose a new name for λ{clash.name}", width: width, () => {
    if ui.text_input("name", edit app.name_draft) { app.submit_name() }
    reply_or_hint(app.reply, "Type the name, and Enter to see it under Next.")
    close_on_escape(edit app)
  })
}

fn reply_or_hint(reply: Reply?, hint: Str) {
  match reply {
    none => ui.label(hint, style: Style { dim: true })
    some(:defined(name)) => ui.text("Defined {name}.", style: Style { color: :green })
    some(:problem(message)) => ui.text(message, style: Style { color: :red })
  }
}

fn exercises(edit app: App) {
  ui.dialog("exercises", "Terms", width: width, height: list_height, () => {
    app.listed = ui.list("terms", app.library.exercises.size, app.listed, index => {
      source_line(app.library, app.library.exercises[index].source)
    })

    if ui.is_pressed(:enter, help: "open") { app.open(app.listed) }
    close_on_escape(edit app)
  })
}

fn definitions(edit app: App) {
  ui.dialog("definitions", "Definitions", width: width, height: list_height, () => {
    sources = app.library.definition_sources()
    ui.scroll_list("names", sources.size, index => source_line(app.library, sources[index]))
    close_on_escape(edit app)
  })
}

fn source_line(library: Library, source: Source) {
  ui.styled_text([
    Run { text: "{library.text_of(source).pad_end(28)}  " },
    Run { text: source.note, style: Style { dim: true } },
  ])
}

const help_text = """
  Enter, Space  take the step shown under Next    u  undo      r  restart
  ← →           pick a reduction yourself         f  run to a finish or stop
  c             choose the new name, when Next shows a renaming
  o, i          follow outermost- or innermost-first
  b, v          follow call-by-name or call-by-value
  ↑ ↓           scroll a long term       PgUp PgDn  scroll the steps
  n             spell out every name, or use names again
  t  type a term or a definition     l  list terms     d  list definitions

  A variable has the color of the λ that binds it. A free one has no color.

  ───  the function that's applied       ▲▲▲  its parameter, and each use
  ═══  the argument, and its copies      ×××  an argument that's thrown away
  !!!  names that clash                  +++  a new name

  Outermost-first takes the leftmost reduction that's inside no other.
  Innermost-first takes the leftmost one that has no other inside it.
  Call-by-name takes the one that's inside no λ and no argument.
  Call-by-value is innermost-first, but ignores every reduction inside a λ.
  These two stop when they have no pick, though reductions remain. A term
  is finished only when none remains. From a stop, ← →, o or i go on.
  """

fn help(edit app: App) {
  ui.dialog("help", "Lambda Terms One Step Apart", width: width, () => {
    ui.text(help_text)
    close_on_escape(edit app)
  })
}

fn close_on_escape(edit app: App) {
  if ui.is_pressed(:escape, help: "close") { app.dialog = none }
  ui.key_help()
}
