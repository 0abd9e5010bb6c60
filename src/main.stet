// lambda [FILE] [--term TERM]
//
// Reduces terms of the lambda calculus on the terminal, one step at a time.
import cli
import io
import screen_io { ScreenIo }
import system
import terminal
import extra/term_ui as ui
import ./app { App }
import ./library { Library }
import ./parse { explain_mistake }
import ./view

// Reduces terms of the lambda calculus, one step at a time.
data Options {
  file: cli.File?,  // definitions and terms to load, beside the standard ones
  term: Text?,      // the term to start with
}

Options is cli.Cli { file as "FILE", term as "-t --term TERM" }

type Failure { message: Text }

// How long the program has to finish after a signal such as SIGTERM.
const time_to_stop = 5s

// Takes over the terminal, runs the view until it ends, and then puts the terminal back.
fn run_on_screen(edit app: App) -> ui.Ending {
  (ending, received) = terminal.full_screen(time_to_stop, screen => with ScreenIo = screen.io() {
    // Without the mouse, the terminal lets the student select a term and copy it.
    options = ui.Options { uses_mouse: false }
    ui.run(edit app, options, (edit draft, edit provider) => with ui.View = edit provider {
      view.show(edit draft)
    })
  })

  // If a signal stopped the program, it exits by that signal once main has returned.
  if received is some(signal) { Signals.exit_with_signal(signal) }
  ending
}

// Starts with the term on the command line, or else the file's first, or else a standard one.
fn load(options: Options) -> App {
  var library = Library.standard(), start = 0
  if options.file is some(file) {
    text = io.read_text(file.path()) catch e { fail Failure { message: e.unquoted() } }
    standard_count = library.exercises.size
    library.load(text) catch e {
      fail Failure { message: "{file.path().display()}:{e.line}:{e.column}: {e.message}" }
    }

    if library.exercises.size > standard_count { start = standard_count }
  }

  if options.term is some(text) {
    defined = library.add(text) catch e {
      fail Failure { message: "--term: {explain_mistake(e, text)}" }
    }

    if defined is not none {
      fail Failure { message: "--term: expected a term, not a definition" }
    }

    start = library.exercises.size - 1
  }

  App.new(Frozen.of(library), start)
}

fn main() -> u8 {
  options = cli.read<Options>("lambda") catch e { return cli.report(e) }
  var app = load(options) catch failure {
    return io.report(1, "lambda: {system.unquoted_line(failure.message)}")
  }

  ending = run_on_screen(edit app) catch e {
    return io.report(1, "lambda: can't use the terminal: {e}")
  }

  match ending {
    :quit => 0
    :interrupted => 130  // as a shell reports Ctrl-C
  }
}
