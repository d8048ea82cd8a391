// Backs up what someone else has put in book.json, before our book is saved over it.
import io
import system
import ./book_folder { book_file, free_name, read_if_there }

pub data Backup { name: Text }

pub Backup is Shown {
  fn text(self) -> LogLine {
    // A name at the start of a line would otherwise be put in quotes.
    "{system.unquoted_line(@name)} has what someone else had put in {book_file}"
  }
}

pub type History {
  // The last backup that was tried, whether or not it was finished, until our book has been saved.
  attempt: Backup? = none,
  // The last one that was finished.
  finished: Backup? = none,
}

pub fn History.new() -> History { History {} }

// This has to outlast a panic in the event loop, as `save_log.Saves` does.
pub shared port Backups = History {
  last_attempt,
  note_attempt,
  forget_attempt,
  latest,
  note_finished,
}

fn History.last_attempt(self) -> Backup? { @attempt }

fn History.note_attempt(edit self, take backup: Backup) { @attempt = backup }

// Once our book has been saved, whatever is found in book.json is new, and needs its own backup.
fn History.forget_attempt(edit self) { @attempt = none }

fn History.latest(self) -> Backup? { @finished }

fn History.note_finished(edit self, take backup: Backup) { @finished = backup }

pub fn back_up(folder: Path, theirs: [u8]) {
  // A save that fails is tried again twice a second, and mustn't leave a new backup each time.
  if Backups.last_attempt() is some(tried) and read_if_there("{folder}/{tried.name}") == theirs {
    io.sync_parent("{folder}/{tried.name}")
    return Backups.note_finished(tried)
  }

  backup = Backup { name: free_name(folder, :other) }
  Backups.note_attempt(backup)
  io.save_new("{folder}/{backup.name}", theirs)
  Backups.note_finished(backup)
}
