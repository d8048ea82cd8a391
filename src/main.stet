// hymnal FOLDER
//
// Puts a hymnal in order, so that nobody turns a page while singing.
import cli
import io
import screen_io { ScreenIo }
import terminal
import extra/term_ui as ui
import ./app { App }
import ./store
import ./view

// Puts the hymnal in FOLDER in order.
data Options { folder: cli.File }

Options is cli.Cli { folder as "FOLDER" }

// How long the program has to finish after a signal such as SIGTERM.
const time_to_stop = 5s

type Failure { message: LogLine }

// Takes over the terminal, runs the view until it ends, and then puts the terminal back.
fn run_on_screen(edit app: App) -> ui.Ending {
  (ending, received) = terminal.full_screen(time_to_stop, screen => with ScreenIo = screen.io() {
    ui.run(edit app, (edit draft, edit provider) => with ui.View = edit provider {
      view.show(edit draft)
    })
  }) catch e {
    fail Failure { message: "can't use the terminal: {e}" }
  }

  // If a signal stopped the program, it exits by that signal once main has returned.
  if received is some(signal) { Signals.exit_with_signal(signal) }
  ending
}

fn run(options: Options) -> ui.Ending {
  book = store.load(options.folder.path()) catch e {
    fail Failure { message: "can't read {store.book_file}: {e}" }
  }

  var app = App.new(book)
  run_on_screen(edit app)
}

fn main() -> u8 {
  options = cli.read<Options>("hymnal") catch e { return cli.report(e) }
  ending = run(options) catch failure { return io.report(1, "hymnal: {failure.message}") }
  match ending {
    :quit => 0
    :interrupted => 130  // as a shell reports Ctrl-C
  }
}
