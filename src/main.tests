// These tests run the real main on a simulated machine.
import unix
import server/scenarios {
  HostProcess, becomes_true, main_host, power_loss, read_file, remove_file, run_command,
  set_disk_fault, start_command, wait, write_file,
}
import ./book { Book }
import ./edition { Edition }
import ./keystrokes { clear_field, ctrl_c, ctrl_z, down, home }
import ./plan
import ./samples { book_of, hymn, reading, titles }
import ./simulated {
  FileNumber, Leaving, backup_path, book_path, leave, original, plan_has, plan_path, quit,
  rescue_path, saved_book, saved_order, screen, start_hymnal, start_on_small_book, swap_keys,
  swapped, their_book, with_book,
}

with scenarios

test "it shows the book in the folder, until q is pressed" {
  with_book(() => {
    program = start_hymnal()
    expect screen(program).contains("Abide with me")
    quit(program)
  })
}

test "Ctrl-C isn't a success, but the work is saved" {
  with_book(() => {
    program = start_hymnal()
    program.type_text("{swap_keys}{ctrl_c}")
    expect program.wait_for_exit(5s) == 130 and saved_order() == swapped
  })
}

test "leaving keeps a piece where it's being carried, but not what's typed into an open form" {
  (keys, exit_code, order) = each(
    (" {down}{down}q", 0, "B C A"),
    (" {down}{down}{ctrl_c}", 130, "B C A"),
    ("e!{ctrl_c}", 130, "A B C"),
  )
  with_book(() => {
    program = start_on_small_book()
    program.type_text(keys)
    expect program.wait_for_exit(5s) == exit_code and saved_order() == order
  })
}

test "a file that isn't a book is left alone" {
  with_book(() => {
    write_file(book_path, "shopping list")
    program = start_command("ours", has_terminal: true)
    expect program.wait_for_exit(5s) == 1 and screen(program).contains("can't read book.json")
    expect read_file(book_path) == "shopping list"
  })
}

test "a book whose theme was split by hand is left alone, and the theme is named" {
  with_book(() => {
    book = book_of([hymn("a", 5, "Lent"), hymn("b", 5, "Easter"), hymn("c", 5, "Advent")])
    split = book.to_json().replace("Advent", "Lent")
    write_file(book_path, split)
    ended = run_command("ours")
    expect ended.exit_code == 1 and read_file(book_path) == split
    expect ended.stderr
      == "hymnal: can't read book.json: the hymns on the theme Lent aren't together\n"
  })
}

test "it says so if there's no terminal" {
  with_book(() => {
    ended = run_command("ours")
    expect ended.exit_code == 1 and ended.stderr.contains("can't use the terminal")
  })
}

test "a new folder starts an empty book" {
  with_book(() => {
    quit(start_hymnal("new"))
    expect read_file("new/book.json") == Book.new().to_json()
  })
}

test "the plan is written afresh at the start, and after each change" {
  with_book(() => {
    write_file(plan_path, "out of date")
    program = start_hymnal()
    expect becomes_true(1s, () => plan_has("1  Abide with me"))
    program.type_text(swap_keys)
    quit(program)
    expect plan_has("2  Abide with me")
  })
}

test "a change is saved within a second, and outlasts a power cut" {
  with_book(() => {
    start_hymnal().type_text(swap_keys)
    wait(1s)
    power_loss()
    expect saved_order() == swapped
  })
}

test "it's saved just as soon while a piece is carried, another screen is open or keys keep coming" {
  with_book(() => {
    program = start_hymnal()
    program.type_text(each(" {down}", "{swap_keys}i", "{swap_keys}a", "{swap_keys}?"))
    for _ in 0..20 {
      program.type_text("x")
      wait(50ms)
    }

    power_loss()
    expect saved_order() == swapped
  })
}

test "a change that's made just before Ctrl-Z outlasts a power cut" {
  with_book(() => {
    start_hymnal().type_text("{swap_keys}{ctrl_z}")
    wait(1s)
    power_loss()
    expect saved_order() == swapped
  })
}

test "a change is saved before a search begins, but not at each o that's typed into a field" {
  (keys, expected) = each(("o", swapped), ("O", swapped), ("ao", original), ("iO", original))
  with_book(() => {
    program = start_hymnal()
    expect becomes_true(1s, () => plan_has("Abide"))

    // The timer's next save is due a second after the start, which is 200 ms from now.
    program.type_text("{swap_keys}{keys}")
    wait(100ms)
    expect saved_order() == expected
  })
}

// The event loop handles some of these itself.
test "no control key, on any screen, keeps a change from being saved within a second" {
  opening = each("", " ", "i", "a", "?")
  key = Char(u8(each(0..32)))
  with_book(() => {
    start_hymnal().type_text("{swap_keys}{opening}{key}")
    wait(1s)
    power_loss()
    expect saved_order() == swapped
  })
}

test "a change that leaves the order alone is saved too" {
  with_book(() => {
    program = start_hymnal()
    program.type_text("p\t{clear_field}7\r")
    expect becomes_true(1s, () => saved_book().setup.first_page == 7 and plan_has("Page 7"))
    program.type_text("e\t\t{clear_field}3\r")
    expect becomes_true(1s, () => saved_book().pieces[0].lines() == 3 and plan_has("lines 1–3 "))
  })
}

test "a plan that can't be written is reported, and doesn't hold up the book" {
  with_book(() => {
    write_file("ours/page-plan.txt/in-the-way", "")
    program = start_hymnal()
    program.type_text(swap_keys)
    expect becomes_true(
      1s,
      () => saved_order() == swapped and screen(program).contains("Not saved"),
    )
    program.type_text("q")
    expect program.wait_for_exit(5s) == 1 and read_file(rescue_path(1)) is none
  })
}

test "the work is saved when the terminal hangs up or the program is told to stop" {
  with_book(() => {
    program = start_hymnal()
    program.type_text(swap_keys)
    wait(50ms)
    (signal, exit_code) = each((unix.SignalKind.hup, 129), (unix.SignalKind.term, 143))
    program.signal(signal)
    expect program.wait_for_exit(10s) == exit_code and saved_order() == swapped
  })
}

test "however it ends, the mouse and the marking of pastes are turned off again" {
  with_book(() => {
    program = start_hymnal()
    _ = leave(program, each(Leaving.all))
    for mode in ["1000", "1002", "1006", "2004", "1049"] {
      expect program.terminal_output().split_text("\x1b[?{mode}").last()?.starts_with("l") == true
    }
  })
}

test "a full disk is shown until a save works" {
  with_book(() => {
    program = start_hymnal()
    set_disk_fault(:full)
    program.type_text(swap_keys)
    expect becomes_true(2s, () => screen(program).contains("Not saved"))
    expect saved_order() == original

    set_disk_fault(:ok)
    expect becomes_true(2s, () => not screen(program).contains("Not saved"))
    expect saved_order() == swapped
  })
}

test "a book that can't be saved in any file at the end is printed" {
  with_book(() => {
    program = start_hymnal()
    set_disk_fault(:full)
    program.type_text("{swap_keys}q")
    expect program.wait_for_exit(5s) == 1
    expect program.stdout().contains(`"first_line": "Be thou my vision"`)
  })
}

test "a book.json that's deleted during a meeting is there again after it" {
  with_book(() => {
    program = start_hymnal()
    program.type_text(swap_keys)
    wait(1s)
    remove_file(book_path)
    quit(program)
    expect read_file(book_path) is not none and saved_order() == swapped
  })
}

// Opens the folder, types the keys, and has someone replace book.json once that's been saved.
fn start_and_be_replaced(keys: Str) -> (HostProcess, Book) {
  program = start_hymnal()
  program.type_text(keys)
  wait(1s)
  ours = saved_book()
  write_file(book_path, their_book())
  (program, ours)
}

fn their_longer_book() -> Text { book_of([hymn("Ride on", 5), hymn("Rejoice", 6)]).to_json() }

test "if book.json has been replaced, q keeps our book in a file that opens as it was" {
  with_book(() => {
    (program, ours) = start_and_be_replaced("{swap_keys}*p\t{clear_field}7\t{clear_field}yes\r")
    expect titles(ours) == swapped and ours.pieces[1].is_pinned() and ours.setup.first_page == 7
    program.type_text("q")
    expect program.wait_for_exit(5s) == 1 and read_file(book_path) == their_book()
    kept = read_file(rescue_path(1)) else panic("our book isn't in a file")
    expect screen(program).contains("book-ours-1.json")
    expect not program.terminal_output().contains("first_line")

    write_file("new/book.json", kept)
    quit(start_hymnal("new"))
    expect read_file("new/page-plan.txt") == plan.text(Edition.of(ours))
    expect read_file("new/book.json") == ours.to_json()
  })
}

test "so does closing the terminal, under the next number, but an ordinary meeting makes no file" {
  with_book(() => {
    (first, first_book) = start_and_be_replaced(swap_keys)
    first.type_text("q")
    expect first.wait_for_exit(5s) == 1

    write_file(book_path, their_longer_book())
    (second, second_book) = start_and_be_replaced(swap_keys)
    second.signal(:hup)
    expect second.wait_for_exit(5s) == 129 and titles(second_book) == "Rejoice Ride on"
    expect read_file(rescue_path(2)) == second_book.to_json()
    expect read_file(rescue_path(1)) == first_book.to_json()

    write_file(book_path, their_longer_book())
    third = start_hymnal()
    third.type_text(swap_keys)
    quit(third)
    expect saved_order() == "Rejoice Ride on" and read_file(rescue_path(3)) is none
  })
}

test "if book.json is replaced twice, all three versions are in files, and the new two are named" {
  with_book(() => {
    program = start_on_small_book()
    wait(1s)
    write_file(book_path, "first")
    program.type_text("D")
    wait(1s)
    write_file(book_path, "second")
    expect leave(program, :quit) == 1
    expect read_file(backup_path(1)) == "first" and read_file(book_path) == "second"
    expect titles(Book.from_json(read_file(rescue_path(1)) else "")) == "B C"
    expect screen(program).starts_with(
      "hymnal: book-other-1.json has what someone else had put in book.json\n"
        + "hymnal: can't save, so our book is kept as book-ours-1.json: "
    )
  })
}

test "the message at exit says whether book.json has another book, or something that isn't one" {
  (theirs, reason) = each(
    (their_book(), "something else has put a different book in the folder"),
    ("shopping list", "must be JSON, but has a syntax error at byte 0"),
  )
  with_book(() => {
    program = start_hymnal()
    wait(1s)
    write_file(book_path, theirs)
    expect leave(program, :quit) == 1
    expect program.terminal_output()
      .contains("hymnal: can't save, so our book is kept as book-ours-1.json: {reason}")
  })
}

test "if the whole folder has been deleted, the book is printed, and the folder isn't made again" {
  with_book(() => {
    program = start_on_small_book()
    program.type_text("D")
    wait(1s)
    ours = saved_book()
    main_host().edit_disk(disk => {
      disk.files.retain((path, _) => not path.starts_with("ours/"))
      disk.folders.retain((path, _) => path != "ours")
    })

    expect leave(program, :quit) == 1 and titles(ours) == "B C"
    output = program.terminal_output().replace("\r", "")
    expect output.contains(ours.to_json())
    expect output.contains("can't save, so book.json is printed above")
    main_host().edit_disk(disk => { expect not disk.is_folder("ours") })
  })
}

table SavedFile | path: Str {
  book          | book_path
  plan          | plan_path
}

// What the committee does during a meeting, and what another program may do to its files.
type Happening = swap | delete(SavedFile) | damage(SavedFile) | put_back(SavedFile)
type Meeting = List<Happening> where it.size <= 6

test "whatever is done to the files, and however we leave, a file has the book on the screen" (
  meeting: Meeting,
  leaving: Leaving,
  earlier_copies: Set<FileNumber>,
) {
  with_book(() => {
    var copies = Map<Int, Text>()
    for number in earlier_copies {
      copies[number] = "earlier"
      write_file(rescue_path(number), "earlier")
    }

    program = start_hymnal()
    wait(1s)
    first_copies = SavedFile.all.map(file => read_file(file.path) else panic("it's saved"))
    var shown = saved_book()
    for happening in meeting {
      match happening {
        :swap => {
          program.type_text("{home}{swap_keys}")
          _ = shown.move(0, 1)
          wait(1s)
        }
        :delete(file) => remove_file(file.path)
        :damage(file) => write_file(file.path, "shopping list")
        :put_back(file) => write_file(file.path, first_copies[Int(file)])
      }
    }

    found = read_file(book_path)
    exit_code = leave(program, leaving)
    power_loss()
    if found is none or found == shown.to_json() {
      expect exit_code == leaving.saved and saved_book() == shown
      expect read_file(plan_path) == plan.text(Edition.of(shown))
    } else {
      // That may be someone else's work, so quitting mustn't erase it either.
      expect exit_code == leaving.unsaved and read_file(book_path) == found
      var number = 1
      while copies.has(number) { number += 1 }
      copies[number] = shown.to_json()
      expect program.terminal_output().contains("book-ours-{number}.json")
    }

    for number in 1..=5 { expect read_file(rescue_path(number)) == copies.get(number) }

    expect not program.terminal_output().contains("first_line")
  })
}

test "a signal that comes during the last save doesn't keep our book from a file" {
  (first, second) = (each(Leaving.quit, Leaving.hang_up), each(Leaving.hang_up, Leaving.terminate))
  with_book(() => {
    (program, ours) = start_and_be_replaced(swap_keys)
    set_disk_fault(:slow(200ms))
    if first is :quit { program.type_text("q") } else { program.signal(:hup) }
    wait(100ms)
    exit_code = leave(program, second)
    expect read_file(rescue_path(1)) == ours.to_json()
    if first is :quit { expect exit_code == second.unsaved }
  })
}

test "whatever fails as our book is kept, it ends in a whole file that's named, or is printed" {
  with_book(() => {
    (program, ours) = start_and_be_replaced(swap_keys)
    var exit_code: Int? = none
    simulate(() => {
      program.type_text("q")
      exit_code = program.wait_for_exit(1m)
    })

    power_loss()
    (kept, output) = (read_file(rescue_path(1)), program.terminal_output().replace("\r", ""))
    expect read_file(book_path) == their_book() and (kept is none or kept == ours.to_json())
    if exit_code == 1 {
      expect output.contains(ours.to_json())
        or (kept is not none and output.contains("kept as book-ours-1.json"))
    }
  })
}

test "a second copy can't open the same book until the first has quit" {
  with_book(() => {
    first = start_hymnal()
    second = start_command("ours", has_terminal: true)
    first.type_text(swap_keys)
    expect second.wait_for_exit(5s) == 1 and screen(second).contains("already open")
    quit(first)
    quit(start_hymnal())
    expect saved_order() == swapped
  })
}

test "whatever fails, the book is the old one or the new, and the new after a clean exit" {
  with_book(() => {
    var exit_code: Int? = none
    simulate(() => {
      program = start_command("ours", has_terminal: true)
      wait(100ms)
      program.type_text("{swap_keys}q")
      exit_code = program.wait_for_exit(1m)
    })

    power_loss()
    expect saved_order() == swapped or (exit_code != 0 and saved_order() == original)
    if exit_code == 0 { expect plan_has("2  Abide with me") }
  })
}

// A save that fails may still have replaced the file, so the undo has to be written as well.
test "whatever fails, a change that was undone isn't in the files after a clean exit" {
  with_book(() => {
    program = start_hymnal()
    wait(600ms)
    simulate(() => {
      program.type_text(swap_keys)
      wait(500ms)
    })

    program.type_text("uq")
    if program.wait_for_exit(1m) == 0 {
      expect saved_order() == original and plan_has("1  Abide with me")
    }

    // Nor is what that save left taken for someone else's work.
    expect read_file(backup_path(1)) is none
  })
}

test "an undo is saved, though a panic in the save before it rolled the screen's state back" {
  with_book(() => {
    program = start_hymnal()
    wait(600ms)
    simulate(replay: "cancel(Disk.sync_yielding, 2), task_panic(Disk.sync, 1)", () => {
      program.type_text(swap_keys)
      wait(500ms)
    })

    expect saved_order() == swapped
    program.type_text("u")
    expect becomes_true(1s, () => saved_order() == original)
  })
}

test "a book that was saved earlier has no pins, and keeps those that it's given" {
  with_book(() => {
    write_file(
      book_path,
      `{"setup": {"page_lines": 40, "first_page": 2}, "pieces": [`
        + `{"kind": "hymn", "first_line": "A", "theme": "Praise", "lines": 50},`
        + `{"kind": "reading", "title": "Psalm", "lines": 10}]}`,
    )
    program = start_hymnal()
    expect not screen(program).contains("*")
    program.type_text("*{down}*")
    quit(program)

    again = start_hymnal()
    expect screen(again).contains("*1 A") and screen(again).contains("*¶ Psalm")
  })
}

test "a book that was saved earlier cuts a tune as it did, until it's told to keep them whole" {
  with_book(() => {
    write_file(
      book_path,
      `{"setup": {"page_lines": 40, "first_page": 2}, "pieces": [`
        + `{"kind": "hymn", "first_line": "A", "theme": "Praise", "lines": 30},`
        + `{"kind": "hymn", "first_line": "B", "theme": "Praise", "lines": 35,`
        + `"tune": {"name": "Slane", "lines": 16}}]}`,
    )
    cut = "lines 31–40    2 B\nPage 3 (right): Praise\n  lines 1–25     2 B (continued)\n"
    whole = "lines 31–40    blank\nPage 3 (right): Praise\n  lines 1–35     2 B\n"
    program = start_hymnal()
    program.type_text("p")
    wait(1s)
    expect screen(program).contains("Keep tunes whole  no")
    expect plan_has(cut) and plan_has(" 0 lines wasted")

    for (keys, expected) in [("\t\t{clear_field}Yes\r", whole), ("u", cut), ("U", whole)] {
      program.type_text(keys)
      expect becomes_true(1s, () => plan_has(expected))
    }

    quit(program)
    again = start_hymnal()
    expect screen(again).contains("10 lines wasted")
    quit(again)
    expect plan_has(whole)
  })
}
