// Gets the event loop out of the way after a signal such as SIGTERM, so that there's time for the
// last save.
import screen_io { ScreenIo }
import tasks
import extra/term_ui as ui

// How long the program has to finish after the first signal.
pub const time_to_stop = 5s

// Call this first in each pass of the event loop. That would otherwise handle all of the keys that
// it has read, which can take longer than `time_to_stop`.
pub fn quit_if_signaled() {
  ui.intercept_keys(_ => {
    is_signaled = not tasks.yield_now()
    if is_signaled { ui.quit() }
    is_signaled
  })
}

// Wraps the terminal's own provider. The event loop ends with a write to turn its modes off, which
// a frozen terminal would hold up for good. After a signal that's left to `terminal.full_screen`,
// which turns them off too.
pub data NoWriteAfterSignal {}

pub NoWriteAfterSignal is ScreenIo {
  forward size, palette, is_full_screen, hold, release, draw, read, wait_for_resize, suspend

  fn write(self, text: Str) {
    if not tasks.is_canceled() { ScreenIo.write(text) }
  }
}
