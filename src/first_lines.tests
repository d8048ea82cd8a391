import ./pieces { Tune }
import ./samples { Sketch, book_of, hymn, reading, sketched }

fn sorted(first_lines: [Str]) -> List<Text> {
  index_of(Layout.of(book_of(first_lines.map(line => hymn(line, 5)))))
    .map(entry => "{entry.first_line} {entry.number}")
}

test "the index ignores case, accents and punctuation" {
  expect sorted(["Zion", "’Tis good", "“Abide”", "Él vive", "earth", "Thine"])
    == ["“Abide” 3", "earth 5", "Él vive 4", "Thine 6", "’Tis good 2", "Zion 1"]
}

test "it ignores what can't be seen in a pasted line, and apostrophes of any kind" {
  expect sorted(["Zion", "\u{feff}Abide", "\u{2bc}Tis good", "Almighty", "Al\u{ad}leluia"])
    == ["\u{feff}Abide 2", "Al\u{ad}leluia 5", "Almighty 4", "\u{2bc}Tis good 3", "Zion 1"]
  expect sorted(["O´er the hills", "O God"]) == ["O God 2", "O´er the hills 1"]
}

test "no mark, accent or invisible character alters where a hymn is filed, or hides it" {
  for code in 0..0x1_0000 {
    mark = Char.of(u32(code)) else continue
    is_mark = unicode.is_punctuation_or_symbol(mark)
      or unicode.is_default_ignorable(mark)
      or mark is 'ʻ' | 'ʼ' | 'ʾ' | 'ʿ' | '\u{300}'..='\u{328}'

    // A dash parts two words, and what's unsafe to print can't be in a first line.
    if not is_mark or unicode.category(mark) is :dash_punctuation or mark.is_unsafe_to_print() {
      continue
    }

    layout = Layout.of(book_of([hymn("ab", 1), hymn("{mark}a{mark}b", 1), hymn("ab", 1)]))
    found = search(index_of(layout), layout, "ab")
    expect (mark, found.map(entry => entry.number)) == (mark, [1, 2, 3])
  }
}

test "it goes word by word" {
  expect sorted(["Of the Father", "O worship", "O, come", "O—God", "O'er the hills"])
    == ["O, come 3", "O—God 4", "O worship 2", "O'er the hills 5", "Of the Father 1"]
}

test "hymns with one first line are all listed, by number" {
  expect sorted(["Amen", "AMEN!", "Amen"]) == ["Amen 1", "AMEN! 2", "Amen 3"]
}

test "the index has the numbers from 1 on, and is in order" (sketches: List<Sketch>) {
  index = index_of(Layout.of(sketched(sketches)))
  hymns = sketches.count(sketch => sketch is not :reading(_))
  expect index.map(entry => Int(entry.number)).sorted() == List.filled_by(hymns, at => Int(at + 1))
  expect index.map(entry => entry.first_line).is_sorted()
}

test "a search finds a number, or words of a first line or a tune" {
  layout = Layout.of(book_of([
    hymn("Be thou my vision", 9, tune: Tune { name: "Slane", lines: 4 }),
    reading("Be still", 2),
    hymn("Abide with me", 9),
  ]))
  index = index_of(layout)
  for (query, numbers) in [("", "2 1"), ("2", "2"), ("BE, t", "1"), ("slane", "1"), ("still", "")] {
    expect search(index, layout, query).map(entry => "{entry.number}").join(" ") == numbers
  }
}
