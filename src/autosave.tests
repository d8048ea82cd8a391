// How the real main saves while the screen is open.
import server/scenarios { becomes_true, power_loss, read_file, set_disk_fault, wait, write_file }
import ./keystrokes { clear_field, ctrl_z, down }
import ./simulated {
  backup_path, original, plan_has, plan_path, quit, rescue_path, saved_book, saved_order, screen,
  start_hymnal, swap_keys, swapped, with_book,
}

with scenarios

test "the plan is written afresh at the start, and after each change" {
  with_book(() => {
    write_file(plan_path, "out of date")
    program = start_hymnal()
    expect becomes_true(1s, () => plan_has("1  Abide with me"))
    program.type_text(swap_keys)
    quit(program)
    expect plan_has("2  Abide with me")
  })
}

test "a change is saved within a second, and outlasts a power cut" {
  with_book(() => {
    start_hymnal().type_text(swap_keys)
    wait(1s)
    power_loss()
    expect saved_order() == swapped
  })
}

test "a change that leaves the order alone is saved too" {
  with_book(() => {
    program = start_hymnal()
    program.type_text("p\t{clear_field}7\r")
    expect becomes_true(1s, () => saved_book().setup.first_page == 7 and plan_has("Page 7"))
    program.type_text("e\t\t{clear_field}3\r")
    expect becomes_true(1s, () => saved_book().pieces[0].lines() == 3 and plan_has("lines 1–3 "))
  })
}

test "it's saved just as soon while a piece is carried, another screen is open or keys keep coming" {
  with_book(() => {
    program = start_hymnal()
    program.type_text(each(" {down}", "{swap_keys}i", "{swap_keys}a", "{swap_keys}?"))
    for _ in 0..20 {
      program.type_text("x")
      wait(50ms)
    }

    power_loss()
    expect saved_order() == swapped
  })
}

test "a change that's made just before Ctrl-Z outlasts a power cut" {
  with_book(() => {
    start_hymnal().type_text("{swap_keys}{ctrl_z}")
    wait(1s)
    power_loss()
    expect saved_order() == swapped
  })
}

test "a change is saved before a search begins, but not at each o that's typed into a field" {
  (keys, expected) = each(("o", swapped), ("O", swapped), ("ao", original), ("iO", original))
  with_book(() => {
    program = start_hymnal()
    expect becomes_true(1s, () => plan_has("Abide"))

    // The timer's next save is due a second after the start, which is 200 ms from now.
    program.type_text("{swap_keys}{keys}")
    wait(100ms)
    expect saved_order() == expected
  })
}

// The event loop handles some of these itself.
test "no control key, on any screen, keeps a change from being saved within a second" {
  opening = each("", " ", "i", "a", "?")
  key = Char(u8(each(0..32)))
  with_book(() => {
    start_hymnal().type_text("{swap_keys}{opening}{key}")
    wait(1s)
    power_loss()
    expect saved_order() == swapped
  })
}

test "a plan that can't be written is reported, and doesn't hold up the book" {
  with_book(() => {
    write_file("ours/page-plan.txt/in-the-way", "")
    program = start_hymnal()
    program.type_text(swap_keys)
    expect becomes_true(
      1s,
      () => saved_order() == swapped and screen(program).contains("Not saved"),
    )
    program.type_text("q")
    expect program.wait_for_exit(5s) == 1 and read_file(rescue_path(1)) is none
  })
}

test "a full disk is shown until a save works" {
  with_book(() => {
    program = start_hymnal()
    set_disk_fault(:full)
    program.type_text(swap_keys)
    expect becomes_true(2s, () => screen(program).contains("Not saved"))
    expect saved_order() == original

    set_disk_fault(:ok)
    expect becomes_true(2s, () => not screen(program).contains("Not saved"))
    expect saved_order() == swapped
  })
}

// A save that fails may still have replaced the file, so the undo has to be written as well.
test "whatever fails, a change that was undone isn't in the files after a clean exit" {
  with_book(() => {
    program = start_hymnal()
    wait(600ms)
    simulate(() => {
      program.type_text(swap_keys)
      wait(500ms)
    })

    program.type_text("uq")
    if program.wait_for_exit(1m) == 0 {
      expect saved_order() == original and plan_has("1  Abide with me")
    }

    // Nor is what that save left taken for someone else's work.
    expect read_file(backup_path(1)) is none
  })
}

test "an undo is saved, though a panic in the save before it rolled the screen's state back" {
  with_book(() => {
    program = start_hymnal()
    wait(600ms)
    simulate(replay: "cancel(Disk.sync_yielding, 2), task_panic(Disk.sync, 1)", () => {
      program.type_text(swap_keys)
      wait(500ms)
    })

    expect saved_order() == swapped
    program.type_text("u")
    expect becomes_true(1s, () => saved_order() == original)
  })
}
