// A Session runs the view with no terminal.
import ./book { Book, PageSetup }
import ./hymn_list
import ./keystrokes { clear_field, delete, down, end, escape, home, left, right, up }
import ./pieces { Piece }
import ./plan
import ./samples {
  book_of, has_themes_together, hymn, pinned, reading, slane_16, small_book, titles, whole_tunes,
}

type Desk { app: App, session: ui.Session, rows: List<Text> = [] }

// On spreads of 20 lines, this is Come | Wake, Hark | Rise, Psalm, and it wastes 8 lines and
// then 1.
fn sample() -> Book {
  helmsley = Tune { name: "Helmsley", lines: 4 }
  book_of([
    hymn("Come", 12, "Advent", helmsley),
    hymn("Wake", 9, "Advent"),
    hymn("Hark", 10, "Advent", helmsley),
    hymn("Rise", 13, "Easter"),
    reading("Psalm", 3),
  ])
}

fn Desk.new(take book: Book) -> Desk {
  var desk = Desk { app: App.new(book), session: ui.Session.new((80, 24)) }
  desk.render()
  desk
}

// Keeps the screen's rows, with each run of spaces as one.
fn Desk.render(edit self) {
  frame = @session.render((edit provider) => with ui.View = edit provider {
    show(edit @app, Warnings {})
  })

  @rows = frame.text().lines().map(row => row.words().list().join(" "))
}

fn Desk.press(edit self, keys: Str) {
  @session.send_keys(keys)
  @render()
}

fn Desk.shows(self, text: Str) -> Bool { @rows.any(row => row.contains(text)) }

fn Desk.order(self) -> Text { titles(@app.book()) }

fn after(keys: Str) -> Desk {
  var desk = Desk.new(sample())
  desk.press(keys)
  desk
}

test "the screen lists the running order, with numbers and pages" {
  desk = after("")
  expect desk.shows("4 hymns, 6 pages, 9 lines wasted, 0 tunes shared")
  expect desk.shows("1 Come Advent Helmsley 12 2–3") and desk.shows("¶ Psalm (reading) 3 7")
}

// The readings set each hymn's number apart from its position. This is Preface, Abide, Be, Psalm,
// Come | Dear.
fn with_readings() -> Desk {
  slane = Tune { name: "Slane", lines: 2 }
  Desk.new(book_of([
    reading("Preface", 1),
    hymn("Abide", 3, "Lent"),
    hymn("Be", 5, "Lent", slane),
    reading("Psalm", 2),
    hymn("Come", 6, "Lent", slane),
    hymn("Dear", 12, "Easter", Tune { name: "Repton", lines: 3 }),
  ]))
}

fn Desk.rows_from(self, first: Str, count: Size) -> List<Text> {
  rows = @rows.map(row => "{row.replace("│", "").trim()}")
  start = rows.find(first) else panic("there's no row {first} in {rows}")
  copy rows[start..start + count]
}

test "the running order gives hymns' numbers, and not their positions" {
  expect with_readings().rows_from("¶ Preface (reading) 1 2", 6)[1..] == [
    "1 Abide Lent 3 2",
    "2 Be Lent Slane 5 2",
    "¶ Psalm (reading) 2 2–3",
    "3 Come Lent ♪2 Slane 4 3 5",
    "4 Dear Easter Repton 12 4–5",
  ]
}

test "so do the strip and the status line" {
  var desk = with_readings()
  desk.press(down.repeat(4))
  expect desk.shows("Sharing the tune at 2 saves 2 lines. Slane is also the tune of 2.")
  expect desk.shows("│3 ♪ │") and desk.shows("┐ ┌4─") and desk.shows("│ │4 │…4 │")
}

test "so does the index, which goes to the hymn that has the number or the tune" {
  var desk = with_readings()
  desk.press("i")
  expect desk.rows_from("Abide 1 2", 4)[1..]
    == ["Be Slane 2 2", "Come Slane 3 3", "Dear Repton 4 4"]

  (query, title) = each(("1", "Abide"), ("3", "Come"), ("slane", "Be"), ("repton", "Dear"))
  desk.press("{query}\r")
  expect desk.app.screen is :order and desk.app.current()?.piece.title() == title
}

test "carrying a hymn renumbers the book as it goes, and says what that saves" {
  desk = after("{down} {down}")
  expect desk.shows("2 Hark Advent ♪1 Helmsley 6 3") and desk.shows("3 Wake Advent 9 4")
  expect desk.shows("Here it wastes 4 lines more.")
  expect after("{end} {up}{up}{up}").shows("Here it saves 3 lines.")
}

test "Space leaves a piece where it was carried, and Esc puts it back" {
  expect after(" {down} {down}").order() == "Wake Come Hark Rise Psalm"
  desk = after(" {down}{down}{escape}")
  expect desk.app.book() == sample() and desk.app.selected == 0
}

test "Enter puts a piece down or edits it, and Delete removes it" {
  var desk = Desk.new(small_book())
  desk.press(" {down}\r")
  expect desk.order() == "B A C" and not desk.app.is_carrying()
  desk.press("{down}\r!\r")
  expect desk.order() == "B A C!"
  desk.press(home + delete)
  expect desk.order() == "A C!"
}

// Otherwise Esc would throw away a change that was made meanwhile, and it couldn't be undone.
test "while a piece is carried, no key changes the book in another way" {
  key = each("D", delete, "]", "f", "u", "U", "a", "r", "e", "p", "*")
  desk = after("{end}Dr1\t1\ru{home} {down}{key}")
  expect desk.order() == "Wake Come Hark Rise" and desk.app.screen is :order
  expect desk.app.is_carrying() and not desk.shows("*")
}

test "a hymn that's carried stops at the end of its section" {
  desk = after(" {end}")
  expect desk.order() == "Wake Hark Come Rise Psalm" and desk.app.selected == 2
  expect desk.shows("A hymn stays in its section.")
}

test "Left and Right go a spread at a time" {
  expect after(right).app.selected == 1 and after(right.repeat(5)).app.selected == 3
  expect after(end + left).app.selected == 1 and after(left).app.selected == 0
}

test "the brackets move a whole section" {
  expect after("]").order() == "Rise Psalm Come Wake Hark" and after("]").app.selected == 2
  expect after("][").app.book() == sample()
  expect after("[").shows("There's no section to swap with.")
}

test "a hymn that's added just before a reading takes it into its own section" {
  var desk = Desk.new(hymn_list.read("""
    First line,Theme,Lines,Kind
    A,Advent,20,
    Isaiah,,5,reading
    B,Christmas,20,
    """))
  desk.press("aC\t{clear_field}Christmas\t20\r")
  expect desk.order() == "A C Isaiah B"
  desk.press("{home}]")
  expect desk.order() == "C Isaiah B A"
}

test "u undoes a whole carry or a section's move, and U redoes it" {
  moves = " {down}{down} ]"
  expect after("{moves}u").order() == "Wake Hark Come Rise Psalm"
  expect after("{moves}uu").app.book() == sample() and after("{moves}uu").app.selected == 0
  expect after("{moves}uuUU").order() == "Rise Psalm Wake Hark Come"
}

test "a carry that ends where it began isn't a step, and a new change ends the redoing" {
  expect after(" {down}{up} u").shows("There's nothing to undo.")
  expect after("]u {down} U").shows("There's nothing to redo.")
}

test "g goes to the next gap, whose size is in the last column" {
  expect after("g").app.selected == 2 and after("gg").app.selected == 0
  expect after("").shows("3 Hark Advent Helmsley 10 4–5 1")
}

test "g says so if there's no gap" {
  var desk = Desk.new(small_book())
  desk.press("g")
  expect desk.rows.has("There's no gap.")
}

test "f moves a reading into a gap that it fits" {
  desk = after("{end}f")
  expect desk.order() == "Come Psalm Wake Hark Rise" and desk.app.selected == 1
  expect desk.shows("The waste was 9, and is now 6.")
  expect after("{end}ff").shows("No other gap") and after("{end}fu").app.book() == sample()
}

test "* pins or unpins a hymn or a reading, as one step of undo" {
  desk = after("*{end}*")
  expect desk.shows("*1 Come") and desk.shows("*¶ Psalm")
  expect desk.rows.count(row => row.contains("*")) == 2
  expect after("**").app.book() == sample() and after("*u").app.book() == sample()
  expect after("**u").shows("*1 Come") and after("*uU").shows("*1 Come")
}

test "a pin stays with its piece through edits and moves, and a new piece has none" {
  expect after("*e!\r {down} ").shows("*2 Come!") and after("*]").shows("*2 Come")
  expect after("*e\t{clear_field}easter\r").shows("*3 Come Easter")
  expect after("{end}*e!\rf").rows_from("*¶ Psalm! (reading) 3 3 5", 2)[1].starts_with("2 Wake")
  expect after("*e\ruu").shows("There's nothing to undo.") and not after("*e\ru").shows("*")
  expect after("{down}*{up}aNew\t\t5\r").rows.count(row => row.contains("*")) == 1
}

test "the keys for pins and arranging do nothing in an empty book" {
  var desk = Desk.new(Book.new())
  before = copy desk.rows
  desk.press(each("*", "o", "O"))
  expect desk.rows == before
}

const not_found = "No shorter order was found."

fn on_full_pages(pieces: [Piece], keys: Str, first_page: book.FirstPage = 2) -> Desk {
  var desk = Desk.new(book_of(pieces, PageSetup { page_lines: 40, first_page }))
  desk.press(keys)
  desk
}

fn with_twins(following: [Piece], keys: Str) -> Desk {
  amen = reading("Amen", 5)
  on_full_pages([hymn("A", 30), amen, amen] + following, keys, first_page: 1)
}

test "f takes a reading past its twin, to the next gap" {
  var desk = with_twins([hymn("B", 60), hymn("C", 60)], "{down}f")
  expect desk.order() == "A Amen B Amen C" and desk.app.selected == 3
  expect plan.text(desk.app.edition).contains("(continued)\n  lines 21–25    Reading: Amen\n")
  expect desk.app.current()?.first_page == 3
  expect desk.rows.has("Moved into a gap. The waste was 20, and is now 20.")
  desk.press("u")
  expect desk.order() == "A Amen Amen B C"
}

test "f refuses if the only other gap is its twin's place" {
  (selecting, position) = each((down, 1), (down + down, 2))
  var desk = with_twins([hymn("B", 60)], "{selecting}f")
  expect desk.rows.has("No other gap that it may go to is big enough.")
  expect desk.order() == "A Amen Amen B" and desk.app.selected == position
  desk.press("u")
  expect desk.shows("There's nothing to undo.")
}

test "o arranges a section as one step of undo, and the same piece stays selected" {
  var desk = on_full_pages([hymn("A", 50), hymn("B", 60), hymn("C", 30)], "{down}o")
  expect desk.order() == "A C B" and desk.app.current()?.piece.title() == "B"
  expect desk.rows.has("Arranged. Pages: 5 to 4. Wasted lines: 50 to 0. Renumbered: 2.")
  desk.press("o")
  expect desk.rows.has(not_found)
  desk.press("u")
  expect desk.order() == "A B C" and desk.app.current()?.piece.title() == "B"
  desk.press("U")
  expect desk.order() == "A C B"
}

test "the figures wrap if there's no room for them on one row" {
  var desk = on_full_pages([hymn("A", 50), hymn("B", 60), hymn("C", 30)], "")
  desk.session.resize((50, 24))
  desk.press("o")
  expect desk.rows_from("Arranged. Pages: 5 to 4. Wasted lines: 50 to 0.", 2)[1] == "Renumbered: 2."
}

test "if nothing shorter is found, what was undone can still be redone" {
  desk = on_full_pages([hymn("A", 50), hymn("B", 30)], "*u{each("o", "O")}U")
  expect desk.shows("*1 A") and desk.order() == "A B"
}

test "a pinned hymn keeps its number, but can still be edited and carried" {
  pieces = [hymn("A", 50), hymn("B", 60), hymn("C", 30), hymn("D", 20)]
  (first, second) = (on_full_pages(pieces, "*o"), on_full_pages(pieces, "{down}*o"))
  expect first.order() == "A C B D" and first.shows("4 hymns, 4 pages")
  expect second.order() == "D B C A" and second.shows("4 hymns, 4 pages")

  var both = on_full_pages(pieces, "*{down}*o")
  expect both.order() == "A B D C" and both.shows("5 pages, 30 lines wasted")
  both.press("e!\r {down} ")
  expect both.order() == "A D B! C" and both.shows("*1 A") and both.shows("*3 B!")
}

test "a shared tune is a saving, though the waste is the same" {
  desk = on_full_pages(
    [
      pinned(hymn("A", 40)),
      hymn("B", 40, tune: slane_16),
      hymn("C", 40),
      hymn("D", 40, tune: slane_16),
    ],
    "o",
  )
  expect desk.order() == "A C B D" and desk.shows("4 D Praise ♪3 Slane 24 5")
  expect desk.rows.has("Arranged. Pages: 4 to 4. Wasted lines: 0 to 0. Renumbered: 2.")
}

test "a reading is arranged too, unless it's pinned, at the front or would begin its section" {
  pieces = [reading("Preface", 10), pinned(hymn("A", 60)), hymn("B", 50), reading("Psalm", 10)]
  expect on_full_pages(pieces, "o").rows.has("This reading isn't in a section.")
  desk = on_full_pages(pieces, each("{down}o", "O"))
  expect desk.order() == "Preface A Psalm B"
  expect desk.rows.has("Arranged. Pages: 4 to 4. Wasted lines: 10 to 0. Renumbered: 0.")
  expect on_full_pages(pieces, "{end}*{up}{up}o").rows.has(not_found)
  expect on_full_pages([hymn("A", 60), reading("Psalm", 10)], "o", first_page: 1).rows
    .has(not_found)
  expect on_full_pages([reading("Preface", 10)], "O").rows.has(not_found)
}

test "less waste isn't shorter if the next section would lose its tune" {
  desk = on_full_pages(
    [
      pinned(hymn("A", 50)),
      hymn("B", 20),
      hymn("C", 30, tune: slane_16),
      hymn("D", 50, "Trust", slane_16),
    ],
    each("o", "O"),
  )
  expect desk.rows.has(not_found) and desk.order() == "A B C D"
}

test "o counts a section that ends earlier, and O arranges every section" {
  var desk = on_full_pages(
    [
      pinned(hymn("A", 50)),
      hymn("B", 60),
      hymn("C", 30),
      pinned(hymn("D", 45, "Trust")),
      hymn("E", 70, "Trust"),
      hymn("F", 35, "Trust"),
    ],
    "o",
  )
  expect desk.order() == "A C B D E F"
  expect desk.rows.has("Arranged. Pages: 9 to 9. Wasted lines: 65 to 65. Renumbered: 2.")
  desk.press("uO")
  expect desk.order() == "A C B D F E"
  expect desk.rows.has("Arranged. Pages: 9 to 8. Wasted lines: 65 to 20. Renumbered: 4.")
  desk.press("u")
  expect desk.order() == "A B C D E F"
}

test "arranging goes by the book as it's laid out, with its tunes whole or not" {
  pieces = [pinned(hymn("A", 30)), hymn("B", 35, tune: slane_16), hymn("C", 10)]
  key = each("o", "O")
  desk = on_full_pages(pieces, keeping_whole("yes") + key)
  expect desk.order() == "A C B"
  expect desk.rows.has("Arranged. Pages: 3 to 2. Wasted lines: 15 to 0. Renumbered: 2.")
  expect on_full_pages(pieces, key).rows.has(not_found)
}

test "nothing is arranged while a piece is carried" {
  desk = on_full_pages([hymn("A", 50), hymn("B", 60), hymn("C", 30)], " {each("o", "O")}")
  expect desk.order() == "A B C" and desk.shows("Move it with the arrows.")
}

test "the index is in alphabetical order, and follows a move" {
  expect after("i").rows[4..8]
    == ["│Come Helmsley 1 2 │", "│Hark Helmsley 3 4 │", "│Rise 4 6 │", "│Wake 2 4 │"]
  expect after(" {down}{down} i").shows("Come Helmsley 3 ")
}

test "the index finds a hymn, and Enter goes to it" {
  expect after("/helm{down}\r").app.selected == 2 and after("i{down}{down}4\r").app.selected == 3
  expect after("i{down}{escape}").app.selected == 0 and after("i{escape}").app.screen is :order
  expect after("iquux\r").app.screen is :index(_)
}

test "a number goes to the hymn that has it, though a tune's name has those digits too" {
  old_100th = Tune { name: "Old 100th", lines: 2 }
  var desk = Desk.new(book_of([hymn("Zion", 5), hymn("All people", 5, tune: old_100th)]))
  desk.press("i1\r")
  expect desk.app.current()?.number == 1
}

test "a piece can be carried to a hymn that's found in the index" {
  expect after("{end} iwake\r ").order() == "Come Psalm Wake Hark Rise"
}

test "a book can be typed in from nothing" {
  var desk = Desk.new(Book.new())
  expect desk.shows("The book is empty.")
  desk.press("aQuiet, Lord\tPrayer\t30\tSlane\t8\r")
  desk.press("aBe thou my vision\t\t18\tslane\r")
  desk.press("rA collect\t4\r")
  expect desk.order() == "Quiet, Lord Be thou my vision A collect"
  expect desk.shows("2 Be thou my vision Prayer ♪1 Slane 10 1") and not desk.session.has_quit()
}

test "a mistake keeps the form open at the field that has it" {
  var desk = after("aNew\r")
  expect desk.shows("Lines must be a number from 1 to 999.") and desk.app.book() == sample()
  desk.press("5\r")
  expect desk.order() == "Come New Wake Hark Rise Psalm" and desk.app.selected == 1
}

test "Esc abandons a form, and one that changes nothing isn't a step to undo" {
  expect after("eXYZ{escape}").app.book() == sample()
  expect after("{down}e\ru").shows("There's nothing to undo.")
}

test "a hymn whose theme is edited goes to that section" {
  desk = after("e\t{clear_field}easter\r")
  expect desk.order() == "Wake Hark Come Rise Psalm" and desk.shows("3 Come Easter")
  expect desk.app.selected == 2
}

test "a saved book with two spellings keeps both, until one is typed in a third way" {
  var desk = Desk.new(
    Book.from_json(
      `{"setup": {"page_lines": 40, "first_page": 1}, "pieces": [`
        + `{"kind": "hymn", "first_line": "Bread", "theme": "Lord's Supper", "lines": 20},`
        + `{"kind": "hymn", "first_line": "Praise him", "theme": "Praise", "lines": 20},`
        + `{"kind": "hymn", "first_line": "Let us", "theme": "Lord’s Supper", "lines": 20}]}`
    )
  )
  expect desk.shows("1 Bread Lord's") and desk.shows("3 Let us Lord’s")

  desk.press("{end}e\t\t{clear_field}9\r")
  expect desk.app.book().pieces[2].value == hymn("Let us", 9, "Lord’s Supper")

  desk.press("e\t{clear_field}lords supper\r")
  expect desk.app.book().pieces[1].value == hymn("Let us", 9, "Lord's Supper")
}

test "a saved book whose names differ by an invisible character opens and is edited as it was" {
  saved = Book.from_json(
    `{"setup": {"page_lines": 40, "first_page": 1}, "pieces": [`
      + `{"kind": "hymn", "first_line": "A", "theme": "Advent", "lines": 20,`
      + `"tune": {"name": "Slane", "lines": 8}},`
      + `{"kind": "hymn", "first_line": "B", "theme": "Easter", "lines": 20},`
      + `{"kind": "hymn", "first_line": "C", "theme": "Advent\u200b", "lines": 20,`
      + `"tune": {"name": "Slane\u200b", "lines": 8}}]}`
  )
  var desk = Desk.new(saved)
  expect desk.order() == "A B C" and desk.shows("0 tunes shared")
  expect [0, 1, 2].map(at => saved.section_at(at)) == [(0, 1), (1, 2), (2, 3)]
  expect saved.pieces[2].value
    == hymn("C", 20, "Advent\u{200b}", Tune { name: "Slane\u{200b}", lines: 8 })

  desk.press("{end}e\r")
  expect desk.app.screen is :order and desk.app.book() == saved
}

test "the page setup lays the book out again" {
  expect after("p{clear_field}50\t{clear_field}7\r").shows("4 Rise Easter 13 7")
  expect after("p{clear_field}9\r").shows("Lines a page must be a number from 10 to 999.")
}

// The keys that type this into Keep tunes whole.
fn keeping_whole(answer: Str) -> Text { "p\t\t{clear_field}{answer}\r" }

test "Keep tunes whole is no at first, and changing it is one step of undo" {
  expect after("p").shows("Keep tunes whole no")
  yes = keeping_whole("Yes")
  expect after("{yes}p").shows("Keep tunes whole yes")
  expect after(yes).app.book().pieces == sample().pieces
  expect after("{yes}u").app.book() == sample()
    and after("{yes}uU").app.book().setup.keep_tunes_whole
  expect after(yes + keeping_whole("NO")).app.book() == sample()
}

test "anything but yes or no keeps the form open at that field, and the book as it was" {
  var desk = after("p{clear_field}50\t\t{clear_field}{each("maybe", "")}\r")
  expect desk.shows("Keep tunes whole must be yes or no.")
  expect desk.app.screen is :form(_) and desk.app.book() == sample()
  desk.press("{clear_field}yes\r")
  expect desk.app.book().setup
    == PageSetup { page_lines: 50, first_page: 2, keep_tunes_whole: true }
}

test "the lines that are left blank for a tune are a gap, in the list, in the strip and to g" {
  var desk = Desk.new(
    book_of([hymn("A", 30), hymn("B", 35, tune: slane_16), reading("Psalm", 5)], whole_tunes)
  )
  expect desk.shows("2 pages, 10 lines wasted") and desk.shows("1 A Praise 30 2 10")
  expect desk.shows("│1 │2 │") and desk.shows("│░░░░░░│¶ │") and desk.shows("─ 10 wasted ─")
  desk.press("{end}g")
  expect desk.app.current()?.piece.title() == "A"
}

test "f fills the lines that were left blank for a tune" {
  var desk = Desk.new(
    book_of([hymn("A", 30), hymn("B", 35, tune: slane_16), reading("Psalm", 5)], whole_tunes)
  )
  desk.press("{end}f")
  expect desk.order() == "A Psalm B" and desk.shows("The waste was 10, and is now 5.")
  expect desk.rows_from("¶ Psalm (reading) 5 2 5", 2)[1] == "2 B Praise Slane 35 3"
}

test "removing a hymn closes the gap in the numbers, and can be undone" {
  expect after("{down}D").order() == "Come Hark Rise Psalm"
  expect after("D").shows("1 Wake") and after("Du").app.book() == sample()
  expect after("{end}D").app.selected == 3 and after("DDDDDD").shows("The book is empty.")
}

test "the status line names the hymns that could share a tune, and warns of a page turn" {
  expect after("").shows("Helmsley is also the tune of 3.")
  expect after("{down}{down} {up} ").shows("Sharing the tune at 1 saves 4 lines.")
  expect after("aLong\t\t21\r").shows("it has to cross a turn")
}

test "the status line gives the height of each setting that isn't the selected hymn's" {
  var desk =
    Desk.new(book_of([2, 4, 1, 2].map(lines => hymn("x", 5, tune: Tune { name: "Slane", lines }))))
  expect desk.rows.has("Slane is also the tune of 2 (4 lines), 3 (1 line), 4.")
  desk.press(down)
  expect desk.rows.has("Slane is also the tune of 1 (2 lines), 3 (1 line), 4 (2 lines).")
}

// Every other hymn has the same setting, so the third shares the first one's.
fn third_of(count: Size) -> Desk {
  settings = List.filled_by(count, at => Tune { name: "Slane", lines: 2 + at % 2 })
  var desk = Desk.new(book_of(settings.map(tune => hymn("x", 5, tune: tune))))
  desk.press(down + down)
  desk
}

test "the status line wraps to name them all, but leaves room for the running order" {
  expect third_of(4).rows.join(" ").contains("is also the tune of 1, 2 (3 lines), 4 (3 lines).")
  expect third_of(200).shows("3 x Praise ♪1 Slane") and third_of(200).shows("quit")
}

test "the status line keeps its row when it has nothing to say" {
  tune: Tune? = each(none, Tune { name: "Slane", lines: 2 })
  desk = Desk.new(book_of([hymn("a", 5, tune: tune)] + List.filled(30, hymn("b", 5))))
  expect desk.rows[22].is_empty() and not desk.rows[21].is_empty()
}

test "? lists the keys, which do nothing until it's closed" {
  expect after("?").shows("move this whole section")
  expect after("?").shows("o, O arrange this section, or all, to end earlier")
  expect after("?").shows("* pin or unpin. o and O keep a pinned hymn's number")
  expect after("?").shows("p set up the pages, and whether to keep tunes whole")
  expect after("?").shows("Esc closes this.")
  expect after("?D]").app.book() == sample() and after("?{escape}").app.screen is :order
}

test "q or a second ? closes that list, and the program goes on" {
  var desk = Desk.new(small_book())
  desk.press("?")
  expect desk.shows("Esc closes this.")
  desk.press(each("q", "?"))
  expect not desk.shows("Esc closes this.") and not desk.session.has_quit()
}

// These get past the forms, which random keys seldom would.
const phrases = ["aNew\t\t9\tHelmsley\r", "rVerse\t2\r", "e\ts\r", " {down}", " {end}", "p0\r"]

test "whatever is pressed, themes stay together and it can all be undone" (
  choices: List<u8>,
  columns: u8,
  rows: u8,
) {
  var desk = Desk.new(sample())
  desk.session.resize((Int(columns) % 100, Int(rows) % 30))
  steps = choices.first_items(40)
  for choice in steps {
    events = desk.session.active_events()
    if choice % 3 == 0 {
      desk.press(phrases[choice / 3 % phrases.size])
    } else {
      desk.session.send_event(events[choice % events.size])
      desk.render()
    }

    expect has_themes_together(desk.app.book())
    expect desk.app.selected < max(desk.app.book().pieces.size, 1)
  }

  desk.app.put_down()
  desk.app.clear_notice()
  while desk.app.notice.is_empty() { desk.app.undo() }
  expect desk.app.book() == sample()
}
