// Saves the book while the screen is open.
import extra/term_ui as ui
import extra/tui
import ./app { App }
import ./backups { Backups }
import ./store
import ./view { Warnings }

const interval = 500ms

pub type Autosave {
  // When a save was last tried, or else when the meeting began.
  last_try: MonotonicTime,
  pub readonly warnings: Warnings = Warnings {},
}

pub fn Autosave.new() -> Autosave { Autosave { last_try: Clock.monotonic() } }

// Call this in each pass of the event loop, ahead of the view, so that it sees each key first.
pub fn Autosave.save_if_due(edit self, folder: Path, app: App) {
  if ui.every("save", interval) { @save(folder, app) }

  // The timer can't fire during a key, or between keys that were read together.
  ui.intercept_keys(event => {
    is_overdue = Clock.monotonic() - @last_try > interval
    if is_overdue or suspends(event) or view.may_be_slow(event, app) { @save(folder, app) }
    false
  })
}

// The event loop handles Ctrl-Z itself, on every screen.
fn suspends(event: tui.Event) -> Bool { event is :key(:char('z'), :ctrl) }

// The meeting can go on after a failure, which stays on the screen until a save works.
fn Autosave.save(edit self, folder: Path, app: App) {
  @warnings.save_failure = none
  store.save_changes(folder, app.edition) catch e { @warnings.save_failure = "{e}" }
  @warnings.backup = Backups.latest()
  @last_try = Clock.monotonic()
}
