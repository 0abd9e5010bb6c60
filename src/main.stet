// lambda [--term TERM]
//
// Reduces terms of the lambda calculus on the terminal, one step at a time.
import cli
import io
import screen_io { ScreenIo }
import terminal
import extra/term_ui as ui
import ./app { App }
import ./parse
import ./view

// Reduces terms of the lambda calculus, one step at a time.
data Options {
  term: Text = "(λx y. x y x) (y z)",  // the term to start with
}

Options is cli.Cli { term as "-t --term TERM" }

// How long the program has to finish after a signal such as SIGTERM.
const time_to_stop = 5s

// Takes over the terminal, runs the view until it ends, and then puts the terminal back.
fn run_on_screen(edit app: App) -> ui.Ending {
  (ending, received) = terminal.full_screen(time_to_stop, screen => with ScreenIo = screen.io() {
    ui.run(edit app, (edit draft, edit provider) => with ui.View = edit provider {
      view.show(edit draft)
    })
  })

  // If a signal stopped the program, it exits by that signal once main has returned.
  if received is some(signal) { Signals.exit_with_signal(signal) }
  ending
}

fn main() -> u8 {
  options = cli.read<Options>("lambda") catch e { return cli.report(e) }
  start = parse.parse_entry(options.term, Map(), 0) catch e {
    return io.report(1, "lambda: --term: {e}")
  }

  var app = App.new(start.parsed.term)
  ending = run_on_screen(edit app) catch e {
    return io.report(1, "lambda: can't use the terminal: {e}")
  }

  match ending {
    :quit => 0
    :interrupted => 130  // as a shell reports Ctrl-C
  }
}
