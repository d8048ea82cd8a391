// Measures an order by the same rules as a Layout, but keeps no placements and compares no names,
// so that a search can try millions of orders.
import ./book { Book }
import ./layout { unbroken_lines }
import ./pieces { Lines, Tune }

// What a search needs to know of a piece. Positions are those in the book that's being arranged.
pub data Block {
  position: Size,
  section: Size?,  // The position of its section's first hymn.
  hymns_before: Size,
  is_hymn: Bool,
  is_pinned: Bool,
  lines: Lines,
  lines_if_shared: Lines,
  // If these don't fit on the page, the piece starts the next, unless it shares its tune.
  unbroken_lines: Size,
  // The lines beyond any whole spreads. If these don't fit, the piece starts a fresh spread.
  remainder: Lines,
  // The position of the first hymn with this setting, or its own if it has no tune.
  setting: Size,
}

pub fn blocks_of(book: Book) -> List<Block> {
  var blocks = List<Block>(), settings = Map<Tune, Size>()
  var section: Size? = none, hymns: Size = 0
  for position, piece in book.pieces {
    if piece is :hymn(_)
        and section.map(start => book.pieces[start].theme() == piece.theme()) != true {
      section = position
    }

    blocks.push(Block {
      position,
      section,
      hymns_before: hymns,
      is_hymn: piece is :hymn(_),
      is_pinned: piece.is_pinned(),
      lines: piece.lines(),
      lines_if_shared: piece.lines() - (piece.tune()?.lines else 0),
      unbroken_lines: unbroken_lines(piece, book.setup),
      remainder: (piece.lines() - 1) % (2 * book.setup.page_lines) + 1,
      setting: if piece.tune() is some(tune) {
        settings.get_or_insert(tune, position)
      } else {
        position
      },
    })

    if piece is :hymn(_) { hymns += 1 }
  }

  blocks
}

// The room that a piece takes: a gap that's left before it, and then its own lines.
pub data Room { gap: Size = 0, lines: Size = 0, starts_spread: Bool = false }

pub type Typesetter {
  page_lines: Size,
  pub readonly spread_lines: Size,
  line: Size,  // The lines that are used on this spread.
  // A setting is printed on this spread if its entry has this stamp, so nothing has to be cleared.
  stamp: Int = 1,
  printed: List<Int>,
}

// Returns one that's at the top of the book's first page.
pub fn Typesetter.new(book: Book) -> Typesetter {
  Typesetter {
    page_lines: book.setup.page_lines,
    spread_lines: 2 * book.setup.page_lines,
    line: book.setup.first_page % 2 * book.setup.page_lines,
    printed: List.filled(book.pieces.size, 0),
  }
}

pub fn Typesetter.start_spread(edit self) {
  @line = 0
  @stamp += 1
}

pub fn Typesetter.set(edit self, block: Block) -> Room {
  free = @spread_lines - @line
  if @printed[block.setting] == @stamp and block.lines_if_shared <= free {
    @line += block.lines_if_shared
    return Room { lines: block.lines_if_shared }
  }

  foot = if @line < @page_lines { @page_lines } else { @spread_lines }
  skipped = if @line + block.unbroken_lines > foot { foot - @line } else { 0 }
  starts_spread = skipped + block.remainder > free
  if starts_spread { @start_spread() } else { @line += skipped }
  @line += block.remainder

  // A piece that crosses a turn ends on a spread that has no tune to lend.
  if block.lines > @spread_lines { @stamp += 1 } else { @printed[block.setting] = @stamp }
  Room { gap: if starts_spread { free } else { skipped }, lines: block.lines, starts_spread }
}

// Returns the lines that these take, including any gaps.
pub fn Typesetter.set_all(edit self, blocks: [Block]) -> Int {
  var length = 0
  for block in blocks {
    room = @set(block)
    length += room.gap + room.lines
  }

  length
}

// A place that a typesetter can go back to.
pub type Mark { line: Size, settings: List<Size> }

// The mark has only the settings of the blocks that are to come, so going back to it is quick.
pub fn Typesetter.mark(self, to_come: [Block]) -> Mark {
  settings = to_come.map(block => block.setting).filter(setting => @printed[setting] == @stamp)
  Mark { line: @line, settings: Set.of(settings).keys() }
}

pub fn Typesetter.go_back(edit self, mark: Mark) {
  @start_spread()
  @line = mark.line
  for setting in mark.settings { @printed[setting] = @stamp }
}
