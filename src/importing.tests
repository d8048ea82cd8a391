// Starting the real main with --import. hymn_list.tests has the rules for reading a list.
import server/scenarios { becomes_true, read_file, remove_file, run_command, write_file }
import ./book { Book, PageSetup }
import ./keystrokes { down }
import ./samples { book_of, example_list, reading }
import ./simulated {
  book_path, original, plan_path, quit, saved_book, saved_order, screen, start_hymnal, with_book,
}

with scenarios

test "--import starts a new book, but never replaces one" {
  with_book(() => {
    write_file("list.csv", "first line,theme,lines\nJesus lives,Easter,20\n")
    quit(start_hymnal("new --import list.csv"))
    expect (read_file("new/page-plan.txt") else "").contains("1  Jesus lives")

    refused = run_command("ours --import list.csv")
    expect refused.exit_code == 1 and refused.stderr.contains("has a book already")
    expect saved_order() == original
  })
}

test "--import keeps an empty book's page setup, and won't replace even one reading" {
  with_book(() => {
    write_file("list.csv", "first line,theme,lines\nJesus lives,Easter,20\n")
    setup = PageSetup { page_lines: 33, first_page: 8 }
    write_file(book_path, book_of([reading("Preface", 3)], setup).to_json())
    expect run_command("ours --import list.csv").stderr.contains("has a book already")

    write_file(book_path, Book.new(setup).to_json())
    quit(start_hymnal("ours --import list.csv"))
    expect saved_order() == "Jesus lives" and saved_book().setup == setup
  })
}

test "a list with a mistake isn't imported at all" {
  with_book(() => {
    write_file("list.csv", "first line,theme,lines\nJesus lives,Easter,20\nHark,Advent,0\n")
    expect run_command("new --import list.csv").stderr
      == "hymnal: can't import the list: line 3: Lines must be a number from 1 to 999.\n"
    expect read_file("new/book.json") is none
  })
}

test "a list's pins are marked, and make no difference to the plan" {
  with_book(() => {
    list = "First line,Theme,Lines,Pinned\nA,Praise,50,Yes\nB,Praise,60,no\nC,Praise,30,\n"
    write_file("list.csv", list.replace("no", "maybe"))
    expect run_command("new --import list.csv").stderr
      == "hymnal: can't import the list: line 3: Pinned must be yes, no or blank.\n"

    write_file("list.csv", list)
    program = start_hymnal("new --import list.csv")
    expect screen(program).contains("*1 A") and screen(program).count("*") == 1
    quit(program)

    write_file("list.csv", "First line,Theme,Lines\nA,Praise,50\nB,Praise,60\nC,Praise,30\n")
    quit(start_hymnal("plain --import list.csv"))
    expect read_file("new/page-plan.txt") == (read_file("plain/page-plan.txt") else "no plan")
  })
}

test "two settings of a tune are both printed, in a new book and in one that's opened again" {
  with_book(() => {
    write_file(
      "list.csv",
      """
        First line,Theme,Lines,Tune,Tune lines
        Amen chorus,Praise,6,Slane,2
        Be thou my vision,Praise,30,Slane,16
        """,
    )
    for arguments in ["new --import list.csv", "new"] {
      program = start_hymnal(arguments)
      program.type_text(down)
      expect becomes_true(
        1s,
        () => screen(program).contains("Slane is also the tune of 1 (2 lines)."),
      )
      expect screen(program).contains("0 tunes shared")
      quit(program)
    }
  })
}

test "O saves eight pages of the example" {
  with_book(() => {
    write_file("list.csv", example_list)
    remove_file(book_path)
    program = start_hymnal("ours --import list.csv")
    expect screen(program).contains("29 hymns, 36 pages, 415 lines wasted, 0 tunes shared")
    program.type_text("O")
    quit(program)
    expect (read_file(plan_path) else "").starts_with(
      "29 hymns, 28 pages, 101 lines wasted, 1 tune shared\n"
    )
  })
}

const readme: [u8] = embed "../README.md"
const short_list: [u8] = embed "../examples/short-list.csv"

fn expect_in_readme(block: [u8]) { expect readme.contains(concat(["```\n", block, "```\n"])) }

test "the example in README.md runs as it's shown" {
  with_book(() => {
    expect_in_readme(short_list)
    write_file("list.csv", short_list)
    program = start_hymnal("new --import list.csv")
    expect_in_readme(screen(program).lines()[..11].map(row => "{row.trim_end()}\n").join(""))

    program.type_text("O")
    notice = "Arranged. Pages: 9 to 6. Wasted lines: 80 to 6. Renumbered: 2."
    expect becomes_true(1s, () => screen(program).contains(notice))
    expect_in_readme("{notice}\n")

    quit(program)
    expect_in_readme(read_file("new/page-plan.txt") else panic("no plan"))
  })
}
