// What the real main does if it finds someone else's work in book.json as it saves.
import server/scenarios {
  main_host, power_loss, read_file, read_file_bytes, remove_file, set_disk_fault, wait, write_file,
}
import ./book { Book }
import ./keystrokes { home }
import ./samples { titles }
import ./simulated {
  FileNumber, backup_path, book_path, original, quit, rescue_path, saved_book, saved_order, screen,
  start_hymnal, swap_keys, swapped, their_book, with_book,
}

with scenarios

test "a book.json that was changed from outside is backed up and named, and then ours is saved" {
  with_book(() => {
    program = start_hymnal()
    write_file(book_path, their_book())
    program.type_text(swap_keys)
    wait(1s)
    expect read_file(backup_path(1)) == their_book() and saved_order() == swapped
    expect screen(program).contains("book-other-1.json")

    program.type_text("{home}{swap_keys}")
    wait(1s)
    expect read_file(backup_path(2)) is none and saved_order() == original
    expect screen(program).contains("book-other-1.json")

    write_file(book_path, "not a book")
    program.type_text("{home}{swap_keys}")
    wait(1s)
    expect read_file(backup_path(2)) == "not a book" and read_file(backup_path(1)) == their_book()
    expect screen(program).contains("book-other-2.json") and saved_order() == swapped
    quit(program)
  })
}

test "the backup is named on every screen" {
  with_book(() => {
    program = start_hymnal()
    write_file(book_path, their_book())
    program.type_text("{swap_keys}{each(" ", "i", "a", "?")}")
    wait(1s)
    expect screen(program).contains("book-other-1.json has what someone else had put in book.json.")
  })
}

test "a book.json that appears in a new folder before the first save is backed up" {
  with_book(() => {
    program = start_hymnal("new")
    write_file("new/book.json", their_book())
    quit(program)
    expect read_file("new/book-other-1.json") == their_book()
  })
}

test "a book.json that can't be backed up is left alone, and that's a failed save" {
  with_book(() => {
    program = start_hymnal()
    write_file(book_path, their_book())
    main_host().edit_disk(disk => disk.denied = [each(backup_path(1), book_path)])
    program.type_text(swap_keys)
    wait(1s)
    expect screen(program).contains("Not saved") and read_file(book_path) == their_book()

    program.type_text("q")
    expect program.wait_for_exit(5s) == 1
    expect titles(Book.from_json(read_file(rescue_path(1)) else "")) == swapped
    expect read_file(book_path) == their_book() and not screen(program).contains("someone else had")
  })
}

test "if there's room for the backup but not for our book, trying again makes no more backups" {
  with_book(() => {
    program = start_hymnal()
    wait(1s)
    write_file(book_path, "x")
    main_host().edit_disk(disk => disk.free_bytes = 100)
    program.type_text(swap_keys)
    wait(3s)
    expect screen(program).contains("Not saved") and screen(program).contains("book-other-1.json")

    main_host().edit_disk(disk => disk.free_bytes = 1_000_000)
    quit(program)
    expect saved_order() == swapped
    expect read_file(backup_path(1)) == "x" and read_file(backup_path(2)) is none
  })
}

test "a backup that's made at exit is named, though our book then can't be saved" {
  with_book(() => {
    program = start_hymnal()
    write_file(book_path, "x")
    main_host().edit_disk(disk => disk.free_bytes = 100)
    program.type_text("{swap_keys}q")
    expect program.wait_for_exit(5s) == 1 and screen(program).contains("book-other-1.json")
  })
}

test "a backup is named after the screen has gone, if q comes during the save that makes it" {
  with_book(() => {
    program = start_hymnal()
    write_file(book_path, their_book())
    set_disk_fault(:slow(1s))
    program.type_text(swap_keys)
    wait(600ms)
    program.type_text("q")
    expect program.wait_for_exit(1m) == 0 and screen(program).contains("book-other-1.json")
  })
}

test "whatever fails, someone else's book is in book.json or in just one backup" {
  with_book(() => {
    program = start_hymnal()
    wait(600ms)
    write_file(book_path, their_book())
    simulate(() => {
      program.type_text(swap_keys)
      wait(500ms)
    })

    program.type_text("q")
    exit_code = program.wait_for_exit(1m)
    power_loss()
    expect read_file(book_path) == their_book() or read_file(backup_path(1)) == their_book()
    expect read_file(backup_path(2)) is none
    if exit_code == 0 {
      expect saved_order() == swapped and program.terminal_output().contains("book-other-1.json")
    }
  })
}

// What someone else may leave in book.json. `respaced` is the book that's saved, in other bytes.
type Replacement = nothing | respaced | first_version | another_book | empty | bytes(List<u8>)

fn replace_book(replacement: Replacement, first: Book, saved: Book) {
  match replacement {
    :nothing => remove_file(book_path)
    :respaced => write_file(book_path, saved.to_json().replace("\n", "\r\n"))
    :first_version => write_file(book_path, first.to_json())
    :another_book => write_file(book_path, their_book())
    :empty => write_file(book_path, "")
    :bytes(bytes) => write_file(book_path, bytes)
  }
}

// Before one of our moves, someone may replace book.json, and may clear away one of the backups.
data Round { replacement: Replacement?, cleared: FileNumber? }
type Rounds = List<Round> where it.size <= 4

test "whatever else is in book.json when we save is backed up, once, under the lowest free number" (
  rounds: Rounds,
  quits_at_once: Bool,
) {
  with_book(() => {
    // The backups that should be there, by number. One is left from an earlier meeting.
    var backups = Map<Int, List<u8>>(), latest: Int? = none
    backups[2] = copy "earlier".bytes
    write_file(backup_path(2), "earlier")
    program = start_hymnal()
    first = saved_book()
    var shown = copy first
    for at, round in rounds {
      if round.cleared is some(number) and backups.swap_remove(number) is not none {
        remove_file(backup_path(number))
      }

      if round.replacement is some(replacement) { replace_book(replacement, first, shown) }
      if read_file_bytes(book_path) is some(found)
          and found.utf8_lossy().replace("\r", "") != shown.to_json() {
        var number = 1
        while backups.has(number) { number += 1 }
        (backups[number], latest) = (found, number)
      }

      _ = shown.move(0, 1)
      program.type_text("{home}{swap_keys}")
      if quits_at_once and at == rounds.size - 1 { quit(program) } else { wait(1s) }

      expect saved_book() == shown
      for number in 1..=6 {
        expect read_file_bytes(backup_path(number)) == backups.get(number)
        expect screen(program).contains("book-other-{number}.json") == (latest == number)
      }
    }
  })
}
