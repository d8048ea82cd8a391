// However the real main ends, our book is in a file or is printed.
import unix
import server/scenarios {
  HostProcess, main_host, power_loss, read_file, remove_file, set_disk_fault, start_command, wait,
  write_file,
}
import ./book { Book }
import ./edition { Edition }
import ./keystrokes { clear_field, ctrl_c, down, home }
import ./plan
import ./samples { book_of, hymn, titles }
import ./simulated {
  FileNumber, Leaving, backup_path, book_path, leave, original, plan_has, plan_path, quit,
  rescue_path, saved_book, saved_order, screen, start_hymnal, start_on_small_book, swap_keys,
  swapped, their_book, with_book,
}

with scenarios

test "Ctrl-C isn't a success, but the work is saved" {
  with_book(() => {
    program = start_hymnal()
    program.type_text("{swap_keys}{ctrl_c}")
    expect program.wait_for_exit(5s) == 130 and saved_order() == swapped
  })
}

test "leaving keeps a piece where it's being carried, but not what's typed into an open form" {
  (keys, exit_code, order) = each(
    (" {down}{down}q", 0, "B C A"),
    (" {down}{down}{ctrl_c}", 130, "B C A"),
    ("e!{ctrl_c}", 130, "A B C"),
  )
  with_book(() => {
    program = start_on_small_book()
    program.type_text(keys)
    expect program.wait_for_exit(5s) == exit_code and saved_order() == order
  })
}

test "the work is saved when the terminal hangs up or the program is told to stop" {
  with_book(() => {
    program = start_hymnal()
    program.type_text(swap_keys)
    wait(50ms)
    (signal, exit_code) = each((unix.SignalKind.hup, 129), (unix.SignalKind.term, 143))
    program.signal(signal)
    expect program.wait_for_exit(10s) == exit_code and saved_order() == swapped
  })
}

test "a book.json that's deleted during a meeting is there again after it" {
  with_book(() => {
    program = start_hymnal()
    program.type_text(swap_keys)
    wait(1s)
    remove_file(book_path)
    quit(program)
    expect read_file(book_path) is not none and saved_order() == swapped
  })
}

test "whatever fails, the book is the old one or the new, and the new after a clean exit" {
  with_book(() => {
    var exit_code: Int? = none
    simulate(() => {
      program = start_command("ours", has_terminal: true)
      wait(100ms)
      program.type_text("{swap_keys}q")
      exit_code = program.wait_for_exit(1m)
    })

    power_loss()
    expect saved_order() == swapped or (exit_code != 0 and saved_order() == original)
    if exit_code == 0 { expect plan_has("2  Abide with me") }
  })
}

// Opens the folder, types the keys, and has someone replace book.json once that's been saved.
fn start_and_be_replaced(keys: Str) -> (HostProcess, Book) {
  program = start_hymnal()
  program.type_text(keys)
  wait(1s)
  ours = saved_book()
  write_file(book_path, their_book())
  (program, ours)
}

test "if book.json has been replaced, q rescues our book in a file that opens as it was" {
  with_book(() => {
    (program, ours) = start_and_be_replaced("{swap_keys}*p\t{clear_field}7\t{clear_field}yes\r")
    expect titles(ours) == swapped and ours.pieces[1].is_pinned() and ours.setup.first_page == 7
    program.type_text("q")
    expect program.wait_for_exit(5s) == 1 and read_file(book_path) == their_book()
    rescued = read_file(rescue_path(1)) else panic("our book isn't in a file")
    expect screen(program).contains("book-ours-1.json")
    expect not program.terminal_output().contains("first_line")

    write_file("new/book.json", rescued)
    quit(start_hymnal("new"))
    expect read_file("new/page-plan.txt") == plan.text(Edition.of(ours))
    expect read_file("new/book.json") == ours.to_json()
  })
}

fn their_longer_book() -> Text { book_of([hymn("Ride on", 5), hymn("Rejoice", 6)]).to_json() }

test "so does closing the terminal, under the next number, but an ordinary meeting makes no file" {
  with_book(() => {
    (first, first_book) = start_and_be_replaced(swap_keys)
    first.type_text("q")
    expect first.wait_for_exit(5s) == 1

    write_file(book_path, their_longer_book())
    (second, second_book) = start_and_be_replaced(swap_keys)
    second.signal(:hup)
    expect second.wait_for_exit(5s) == 129 and titles(second_book) == "Rejoice Ride on"
    expect read_file(rescue_path(2)) == second_book.to_json()
    expect read_file(rescue_path(1)) == first_book.to_json()

    write_file(book_path, their_longer_book())
    third = start_hymnal()
    third.type_text(swap_keys)
    quit(third)
    expect saved_order() == "Rejoice Ride on" and read_file(rescue_path(3)) is none
  })
}

test "if book.json is replaced twice, all three versions are in files, and the new two are named" {
  with_book(() => {
    program = start_on_small_book()
    wait(1s)
    write_file(book_path, "first")
    program.type_text("D")
    wait(1s)
    write_file(book_path, "second")
    expect leave(program, :quit) == 1
    expect read_file(backup_path(1)) == "first" and read_file(book_path) == "second"
    expect titles(Book.from_json(read_file(rescue_path(1)) else "")) == "B C"
    expect screen(program).starts_with(
      "hymnal: book-other-1.json has what someone else had put in book.json\n"
        + "hymnal: can't save, so our book is kept as book-ours-1.json: "
    )
  })
}

test "the message at exit says whether book.json has another book, or something that isn't one" {
  (theirs, reason) = each(
    (their_book(), "something else has put a different book in the folder"),
    ("shopping list", "must be JSON, but has a syntax error at byte 0"),
  )
  with_book(() => {
    program = start_hymnal()
    wait(1s)
    write_file(book_path, theirs)
    expect leave(program, :quit) == 1
    expect program.terminal_output()
      .contains("hymnal: can't save, so our book is kept as book-ours-1.json: {reason}")
  })
}

test "a signal that comes during the last save doesn't keep our book from a file" {
  (first, second) = (each(Leaving.quit, Leaving.hang_up), each(Leaving.hang_up, Leaving.terminate))
  with_book(() => {
    (program, ours) = start_and_be_replaced(swap_keys)
    set_disk_fault(:slow(200ms))
    if first is :quit { program.type_text("q") } else { program.signal(:hup) }
    wait(100ms)
    exit_code = leave(program, second)
    expect read_file(rescue_path(1)) == ours.to_json()
    if first is :quit { expect exit_code == second.unsaved }
  })
}

test "a book that can't be saved in any file at the end is printed" {
  with_book(() => {
    program = start_hymnal()
    set_disk_fault(:full)
    program.type_text("{swap_keys}q")
    expect program.wait_for_exit(5s) == 1
    expect program.stdout().contains(`"first_line": "Be thou my vision"`)
  })
}

test "if the whole folder has been deleted, the book is printed, and the folder isn't made again" {
  with_book(() => {
    program = start_on_small_book()
    program.type_text("D")
    wait(1s)
    ours = saved_book()
    main_host().edit_disk(disk => {
      disk.files.retain((path, _) => not path.starts_with("ours/"))
      disk.folders.retain((path, _) => path != "ours")
    })

    expect leave(program, :quit) == 1 and titles(ours) == "B C"
    output = program.terminal_output().replace("\r", "")
    expect output.contains(ours.to_json())
    expect output.contains("can't save, so book.json is printed above")
    main_host().edit_disk(disk => { expect not disk.is_folder("ours") })
  })
}

test "whatever fails as our book is rescued, it ends in a whole file that's named, or is printed" {
  with_book(() => {
    (program, ours) = start_and_be_replaced(swap_keys)
    var exit_code: Int? = none
    simulate(() => {
      program.type_text("q")
      exit_code = program.wait_for_exit(1m)
    })

    power_loss()
    (rescued, output) = (read_file(rescue_path(1)), program.terminal_output().replace("\r", ""))
    expect read_file(book_path) == their_book() and (rescued is none or rescued == ours.to_json())
    if exit_code == 1 {
      expect output.contains(ours.to_json())
        or (rescued is not none and output.contains("kept as book-ours-1.json"))
    }
  })
}

table SavedFile | path: Str {
  book          | book_path
  plan          | plan_path
}

// What the committee does during a meeting, and what another program may do to its files.
type Happening = swap | delete(SavedFile) | damage(SavedFile) | put_back(SavedFile)
type Meeting = List<Happening> where it.size <= 6

test "whatever is done to the files, and however we leave, a file has the book on the screen" (
  meeting: Meeting,
  leaving: Leaving,
  earlier_rescues: Set<FileNumber>,
) {
  with_book(() => {
    var rescues = Map<Int, Text>()
    for number in earlier_rescues {
      rescues[number] = "earlier"
      write_file(rescue_path(number), "earlier")
    }

    program = start_hymnal()
    wait(1s)
    first_versions = SavedFile.all.map(file => read_file(file.path) else panic("it's saved"))
    var shown = saved_book()
    for happening in meeting {
      match happening {
        :swap => {
          program.type_text("{home}{swap_keys}")
          _ = shown.move(0, 1)
          wait(1s)
        }
        :delete(file) => remove_file(file.path)
        :damage(file) => write_file(file.path, "shopping list")
        :put_back(file) => write_file(file.path, first_versions[Int(file)])
      }
    }

    found = read_file(book_path)
    exit_code = leave(program, leaving)
    power_loss()
    if found is none or found == shown.to_json() {
      expect exit_code == leaving.saved and saved_book() == shown
      expect read_file(plan_path) == plan.text(Edition.of(shown))
    } else {
      // That may be someone else's work, so quitting mustn't erase it either.
      expect exit_code == leaving.unsaved and read_file(book_path) == found
      var number = 1
      while rescues.has(number) { number += 1 }
      rescues[number] = shown.to_json()
      expect program.terminal_output().contains("book-ours-{number}.json")
    }

    for number in 1..=5 { expect read_file(rescue_path(number)) == rescues.get(number) }

    expect not program.terminal_output().contains("first_line")
  })
}
