// The index of first lines.
import unicode
import ./layout { Layout, Placement }

// `position` is the hymn's place in the running order, and `page` is where it starts.
pub data Entry { first_line: Text, number: Size, page: Size, position: Size }

// Each entry says what the layout says, and each hymn has exactly one.
pub spec fn agrees(index: [Entry], placements: [Placement]) -> Bool {
  (every entry in index {
    entry.position < placements.size and describes(entry, placements[entry.position])
  })
    and every at, placed in placements {
      index.count(entry => entry.position == at) == if placed.piece is :hymn(_) { 1 } else { 0 }
    }
}

spec fn describes(entry: Entry, placed: Placement) -> Bool {
  placed.piece is :hymn(hymn)
    and entry.first_line == hymn.first_line
    and placed.number == entry.number
    and entry.page == placed.first_page
}

// Hymns with the same first line are listed in order of their numbers.
pub fn index_of(layout: Layout) -> List<Entry> {
  claim agrees(result, layout.placements)

  var index = List<Entry>()
  for position, placed in layout.placements {
    invariant agrees(index, layout.placements[..position])

    :hymn(hymn) = placed.piece else continue
    number = placed.number else panic("a hymn has a number")
    index.push(Entry { first_line: hymn.first_line, number, page: placed.first_page, position })
  }

  keys = layout.placements.map(placed => sort_key(placed.piece.title()))
  index.sort_by(entry => keys[entry.position][..])
  index
}

// Indexes go word by word, and ignore case, accents and punctuation. So "'Tis" is under T, and
// "O, come" is before "Of the Father".
fn sort_key(line: Str) -> Text {
  // Marks are dropped before letters are split from their accents too, since that turns some of
  // them, such as ´, into a space.
  folded = unicode.fold_full(unicode.nfkd(without_marks(line)))
  unicode.words(without_marks(folded)).join(" ")
}

fn without_marks(line: Str) -> Text {
  var kept = ""
  for char in line.chars {
    if unicode.category(char) is :dash_punctuation {
      kept.push(' ')
    } else if not is_mark(char) {
      kept.push_char(char)
    }
  }

  kept
}

fn is_mark(char: Char) -> Bool {
  is_accent = char is '\u{300}'..='\u{36f}'
  is_apostrophe = char is '\u{2b9}'..='\u{2bf}'  // Unicode counts these, such as ʼ, as letters.
  is_accent
    or is_apostrophe
    or unicode.is_punctuation_or_symbol(char)
    or unicode.is_default_ignorable(char)
}

// Returns the entry with this number, and then those with these words in their first line or tune.
pub fn search(index: [Entry], layout: Layout, query: Str) -> List<Entry> {
  // Whoever types a hymn's number is offered that hymn first.
  claim if query.trim().to_int() is some(typed) and index.any(entry => entry.number == typed) {
    not result.is_empty() and result[0].number == typed
  }

  (words, number) = (sort_key(query), query.trim().to_int())
  numbered = index.filter(entry => number == entry.number)
  others = index.filter(entry => {
    tune = layout.placements[entry.position].piece.tune()?.name else ""
    number != entry.number
      and (words.is_empty()
        or sort_key(entry.first_line).contains(words)
        or sort_key(tune).contains(words))
  })

  numbered + others
}
