import ./book { Book, PageSetup }
import ./pieces { Piece, Tune }
import ./samples { SetupUpTo, Sketch, book_of, hymn, reading, sketched, to_slane, whole_tunes }

test "the whole document" {
  helmsley = Tune { name: "Helmsley", lines: 4 }
  order = [
    hymn("Lo, he comes", 12, "Advent", helmsley),
    hymn("Hark, a voice", 10, "Advent", helmsley),
    reading("A collect", 1),
    hymn("Jesus lives", 21, "Easter"),
  ]
  book = book_of(order, PageSetup { page_lines: 10, first_page: 1 })
  expect text(Edition.of(book)) == """
    3 hymns, 5 pages, 10 lines wasted, 1 tune shared, 1 too tall
    Each page has 10 lines.


    HYMN NUMBERS

    Advent
        1  Lo, he comes (Helmsley)
        2  Hark, a voice (Helmsley)

    Easter
        3  Jesus lives


    PAGE PLAN

    Page 1 (right)
      lines 1–10     blank

    Page 2 (left): Advent
      lines 1–10     1 Lo, he comes
    Page 3 (right): Advent
      lines 1–2      1 Lo, he comes (continued)
      lines 3–8      2 Hark, a voice (words only, to the tune at 1)
      line 9         Reading: A collect
      line 10        3 Jesus lives

    Page 4 (left): Easter
      lines 1–10     3 Jesus lives (continued AFTER A PAGE TURN)
    Page 5 (right): Easter
      lines 1–10     3 Jesus lives (continued)


    INDEX OF FIRST LINES

    First line     Hymn  Page
    Hark, a voice     2     3
    Jesus lives       3     3
    Lo, he comes      1     2

    """
}

fn plan_rows(book: Book) -> List<Text> {
  rows_of(between(text(Edition.of(book)), "PAGE PLAN", "INDEX"))
}

test "a hymn isn't sent to another setting of its tune" {
  order = [to_slane("Amen chorus", 6, 2), to_slane("Be thou my vision", 30, 16)]
  book = book_of(order, PageSetup {})
  expect plan_rows(book)
    == ["Page 1 (right): Praise", "lines 1–6 1 Amen chorus", "lines 7–36 2 Be thou my vision"]
  expect Edition.of(book).summary().ends_with("0 tunes shared")
}

test "each setting on a spread is printed by the first hymn that has it" {
  order = [to_slane("A", 20, 8), to_slane("B", 26, 12), to_slane("C", 18, 8), to_slane("D", 22, 12)]
  expect plan_rows(book_of(order, PageSetup { first_page: 2 })) == [
    "Page 2 (left): Praise",
    "lines 1–20 1 A",
    "lines 21–40 2 B",
    "Page 3 (right): Praise",
    "lines 1–6 2 B (continued)",
    "lines 7–16 3 C (words only, to the tune at 1)",
    "lines 17–26 4 D (words only, to the tune at 2)",
  ]
}

test "a hymn that's moved down for its tune leaves blank lines, and can still lend it" {
  book = book_of([hymn("A", 30), to_slane("B", 20, 16), to_slane("C", 30, 16)], whole_tunes)
  expect plan_rows(book) == [
    "Page 2 (left): Praise",
    "lines 1–30 1 A",
    "lines 31–40 blank",
    "Page 3 (right): Praise",
    "lines 1–20 2 B",
    "lines 21–34 3 C (words only, to the tune at 2)",
  ]
  expect Edition.of(book).summary() == "3 hymns, 2 pages, 10 lines wasted, 1 tune shared"
}

test "words may run on to the facing page, after a whole tune or with none" {
  expect plan_rows(book_of([hymn("A", 24), to_slane("B", 35, 16)], whole_tunes))[2..]
    == ["lines 25–40 2 B", "Page 3 (right): Praise", "lines 1–19 2 B (continued)"]
  expect plan_rows(book_of([to_slane("A", 30, 16), to_slane("B", 35, 16)], whole_tunes))[2..] == [
    "lines 31–40 2 B (words only, to the tune at 1)",
    "Page 3 (right): Praise",
    "lines 1–9 2 B (continued)",
  ]
}

// This reads the document as a person would, and uses nothing but its text.
test "the index leads to each hymn in the list of numbers and in the page plan" (
  sketches: List<Sketch>,
  setup: PageSetup,
) {
  document = text(Edition.of(sketched(sketches, setup)))
  (front, some(listed)) = document.cut_text("INDEX OF FIRST LINES\n\n") else panic("no index")
  (numbers, some(plan)) = front.cut_text("PAGE PLAN") else panic("no plan")
  rows = listed.lines()[1..].map(row => row.words().list())
  expect rows.size == sketches.count(sketch => sketch is not :reading(_))
  for row in rows {
    [title, number, page] = row else panic("a row has three columns")
    expect numbers.contains(" {number}  {title}")
    (before, some(_)) = plan.cut_text(" {number} {title}") else panic("it isn't in the plan")
    expect before.split_text("Page ").list().last() is some(heading)
      and heading.starts_with("{page} (")
  }
}

// A piece as the page plan has it. `note` is what follows its title on its first page.
data Printed {
  label: Text,
  title: Text,
  note: Text,
  pages: List<Int>,
  lines: Int,
  first_page_lines: Int,
}

data PagePlan { pieces: List<Printed> = [], pages: Int = 0, blank_lines: Int = 0 }

fn between(document: Str, heading: Str, next_heading: Str) -> Str {
  (_, some(rest)) = document.cut_text(heading) else panic("it has no {heading}")
  rest.cut_text(next_heading).0
}

// Reads the page plan as a typesetter would, and expects each line of each page to be there once.
fn read_page_plan(document: Str, setup: PageSetup) -> PagePlan {
  var plan = PagePlan {}, line: Int = setup.page_lines, is_blank = false
  for row in between(document, "PAGE PLAN", "INDEX").lines().filter(row => not row.is_blank()) {
    words = row.words().list()
    if words[0] == "Page" {
      number = setup.first_page + plan.pages
      expect line == setup.page_lines
      expect row.starts_with("Page {number} ({["left", "right"][number % 2]})")
      (plan.pages, line) = (plan.pages + 1, 0)
      continue
    }

    (first, last) = words[1].cut_text("–")
    foot = (last else first).to_int() else panic("a row begins with its lines")
    expect first.to_int() == line + 1 and line < foot <= setup.page_lines
    is_blank = words[2..] == ["blank"]
    if is_blank {
      plan.blank_lines += foot - line
    } else {
      plan.add_row(words[2..], setup.first_page + plan.pages - 1, foot - line)
    }

    line = foot
  }

  expect not is_blank
  plan
}

fn PagePlan.add_row(edit self, words: [Str], page: Int, lines: Int) {
  (label, title, note) = (words[0], words[1], words[2..].join(" "))
  if not note.starts_with("(continued") {
    return @pieces.push(Printed {
      label,
      title,
      note,
      pages: [page],
      lines,
      first_page_lines: lines,
    })
  }

  edit piece = @pieces[@pieces.size - 1]
  expect piece.label == label and piece.title == title and piece.pages.last() == page - 1
  expect note == if page % 2 == 0 { "(continued AFTER A PAGE TURN)" } else { "(continued)" }
  piece.pages.push(page)
  piece.lines += lines
}

fn Printed.turns(self) -> Int { @pages[1..].count(page => page % 2 == 0) }

// Holds the document against the book and the rules, and uses nothing from the layout.
fn check_document(book: Book) {
  document = text(Edition.of(book))
  plan = read_page_plan(document, book.setup)
  expect plan.pieces.map(printed => printed.title) == book.pieces.map(piece => "{piece.title()}")

  var hymns = 0, shared = 0, listed = List<Text>(), indexed = List<Text>()
  for at, piece in book.pieces {
    printed = plan.pieces[at]
    expect (printed.turns() == 0) == (printed.lines <= 2 * book.setup.page_lines)
    if printed.note.is_empty() {
      expect printed.lines == piece.lines()
      if book.setup.keep_tunes_whole and piece.tune() is some(tune) {
        expect tune.lines <= printed.first_page_lines or tune.lines > book.setup.page_lines
      }
    } else {
      check_shared_tune(book, plan, at)
      shared += 1
    }

    if piece is :hymn(sung) {
      hymns += 1
      expect printed.label == "{hymns}"
      listed.push_unique(sung.theme)
      listed.push("{hymns} {sung.first_line}{sung.tune.map(tune => " ({tune.name})") else ""}")
      indexed.push("{sung.first_line} {hymns} {printed.pages[0]}")
    } else {
      expect printed.label == "Reading:"
    }
  }

  expect rows_of(between(document, "HYMN NUMBERS", "PAGE PLAN")) == listed
  expect rows_of(between(document, "FIRST LINES", "the end"))[1..].sorted() == indexed.sorted()

  too_tall = plan.pieces.count(printed => printed.turns() > 0)
  var totals: List<Int> = [hymns, plan.pages, plan.blank_lines, shared]
  if too_tall > 0 { totals.push(too_tall) }
  expect document.lines()[0].replace(",", "").words().filter_map(word => word.to_int()) == totals
}

fn check_shared_tune(book: Book, plan: PagePlan, at: Size) {
  printed = plan.pieces[at]
  tune = book.pieces[at].tune() else panic("it has no tune to leave out")
  source = plan.pieces.find_where(
    other => printed.note == "(words only, to the tune at {other.label})"
  ) else panic("no hymn has the number in {printed.note}")
  lender = plan.pieces[source]
  expect printed.lines == book.pieces[at].lines() - tune.lines
  expect book.pieces[source].tune() == tune and lender.lines == book.pieces[source].lines()
  expect (lender.pages + printed.pages).all(page => page / 2 == printed.pages[0] / 2)
}

fn rows_of(section: Str) -> List<Text> {
  section.lines().filter(row => not row.is_blank()).map(row => row.words().list().join(" "))
}

test "the document keeps every rule, to someone who has only it and the book" (
  sketches: List<Sketch>,
  setup: SetupUpTo<40>,
) {
  check_document(sketched(sketches, setup.page_setup()))
}

test "it does so for tunes that are shared after readings, and for the tallest hymn" {
  (slane, helmsley) = (Tune { name: "Slane", lines: 2 }, Tune { name: "Helmsley", lines: 3 })
  order: List<Piece> = [
    reading("Preface", 1),
    hymn("Abide", 2, "Lent"),
    hymn("Be", 4, "Lent", slane),
    reading("Psalm", 1),
    hymn("Come", 4, "Lent", helmsley),
    hymn("Dear", 4, "Advent", slane),
    hymn("Ever", 4, "Advent", helmsley),
    hymn("For", 999, "Easter", slane),
    hymn("God", 19, "Easter", slane),
  ]
  check_document(book_of(order, PageSetup {
    page_lines: each(10, 11, 999),
    first_page: each(1, 2),
    keep_tunes_whole: each(false, true),
  }))
}
