import ./book { PageSetup }
import ./pieces { Tune }
import ./samples { Sketch, book_of, hymn, reading, sketched }

test "the whole document" {
  helmsley = Tune { name: "Helmsley", lines: 4 }
  order = [
    hymn("Lo, he comes", 12, "Advent", helmsley),
    hymn("Hark, a voice", 10, "Advent", helmsley),
    reading("A collect", 1),
    hymn("Jesus lives", 21, "Easter"),
  ]
  book = book_of(order, PageSetup { page_lines: 10, first_page: 1 })
  expect text(Edition.of(book)) == """
    3 hymns, 5 pages, 10 lines wasted, 1 tune shared, 1 too tall
    Each page has 10 lines.


    HYMN NUMBERS

    Advent
        1  Lo, he comes (Helmsley)
        2  Hark, a voice (Helmsley)

    Easter
        3  Jesus lives


    PAGE PLAN

    Page 1 (right)
      lines 1–10     blank

    Page 2 (left): Advent
      lines 1–10     1 Lo, he comes
    Page 3 (right): Advent
      lines 1–2      1 Lo, he comes (continued)
      lines 3–8      2 Hark, a voice (words only, to the tune at 1)
      line 9         Reading: A collect
      line 10        3 Jesus lives

    Page 4 (left): Easter
      lines 1–10     3 Jesus lives (continued AFTER A PAGE TURN)
    Page 5 (right): Easter
      lines 1–10     3 Jesus lives (continued)


    INDEX OF FIRST LINES

    First line     Hymn  Page
    Hark, a voice     2     3
    Jesus lives       3     3
    Lo, he comes      1     2

    """
}

// This reads the document as a person would, and uses nothing but its text.
test "the index leads to each hymn in the list of numbers and in the page plan" (
  sketches: List<Sketch>,
  setup: PageSetup,
) {
  document = text(Edition.of(sketched(sketches, setup)))
  (front, some(listed)) = document.cut_text("INDEX OF FIRST LINES\n\n") else panic("no index")
  (numbers, some(plan)) = front.cut_text("PAGE PLAN") else panic("no plan")
  rows = listed.lines()[1..].map(row => row.words().list())
  expect rows.size == sketches.count(sketch => sketch is not :reading(_))
  for row in rows {
    [title, number, page] = row else panic("a row has three columns")
    expect numbers.contains(" {number}  {title}")
    (before, some(_)) = plan.cut_text(" {number} {title}") else panic("it isn't in the plan")
    expect before.split_text("Page ").list().last() is some(heading)
      and heading.starts_with("{page} (")
  }
}
