// One meeting on a book that has been opened, from taking over the terminal to putting it back.
import screen_io { ScreenIo }
import tasks
import terminal
import extra/term_ui as ui
import ./app { App }
import ./autosave { Autosave }
import ./backups { Backups }
import ./book { Book }
import ./keyboard { WholeKeys }
import ./last_save { Unsaved }
import ./signals { NoWriteAfterSignal }
import ./store
import ./view

pub data Failure { message: LogLine }

// What the event loop keeps from one key to the next.
data State { app: App, autosave: Autosave }

// Takes over the terminal, runs the view until it ends, saves, and then puts the terminal back. In
// that order, neither a frozen terminal nor another signal gets in the way of the save.
pub fn hold(folder: Path, take book: Book) -> ui.Ending {
  claim if succeeds { store.save_at_exit returned _ }

  var state = State { app: App.new(book), autosave: Autosave.new() }
  (ending, received) = terminal.full_screen(signals.time_to_stop, screen => {
    ended = run_event_loop(screen, folder, edit state)
    tasks.uncanceled(forever, () => last_save.save(folder, state.app.edition))
    ended
  }) catch e {
    Unsaved(unsaved) = e else fail Failure { message: "can't use the terminal: {e}" }
    if unsaved.must_print_book() { Console.print(state.app.book().to_json()) }
    report_backup()
    fail Failure { message: "{unsaved}" }
  }

  // If a signal stopped the program, it exits by that signal once main has returned.
  if received is some(signal) { Signals.exit_with_signal(signal) }
  report_backup()
  ending
}

fn run_event_loop(screen: terminal.Screen, folder: Path, edit state: State) -> ui.Ending {
  with ScreenIo = screen.io(), ScreenIo = NoWriteAfterSignal {} {
    with keyboard.Keys = keyboard.Decoder.new(), ScreenIo = WholeKeys {} {
      ui.run(edit state, (edit draft, edit provider) => with ui.View = edit provider {
        signals.quit_if_signaled()
        draft.autosave.save_if_due(folder, draft.app)
        view.show(edit draft.app, draft.autosave.warnings)
      })
    }
  }
}

// The last save may have made the backup, or the one before it may have come too late for its
// warning to be read.
fn report_backup() {
  if Backups.latest() is some(backup) { Log.line("hymnal: {backup}") }
}
