// Looks for a shorter order. An order lists the book's positions as they should now come.
import ./annealing
import ./book { Book }
import ./typesetter { Block, Mark, Typesetter, blocks_of }

// Every order of this many pieces is tried.
const few_pieces = 7

// How far past a section to look when the whole book is arranged. A shared tune matters only until
// the next turn, and setting the rest of the book for each order of each section would be too slow.
const pieces_ahead = 16

// Returns the book's own order if it finds none that's shorter.
pub fn for_section(book: Book, start: Size, end: Size) -> List<Size> {
  require start < end <= book.pieces.size

  var blocks = blocks_of(book), typesetter = Typesetter.new(book)
  _ = typesetter.set_all(blocks[..start])
  best = best_order(typesetter, blocks[start..end], blocks[end..])
  (blocks[..start] + best + blocks[end..]).map(block => block.position)
}

// A section that ends earlier leaves more room for the rest, so a long book is taken a section at a
// time. That isn't sure to make it shorter, because of the tunes that neighbors may share.
pub fn for_book(book: Book) -> List<Size> {
  own = blocks_of(book)
  front = own.count(block => block.section is none)
  if 0 < own.size - front <= few_pieces { return for_section(book, front, own.size) }

  var blocks = copy own[..front], typesetter = Typesetter.new(book)
  _ = typesetter.set_all(blocks)
  for section in own[front..].chunks_by(block => block.section) {
    following = own[blocks.size + section.size..].first_items(pieces_ahead)
    best = best_order(typesetter, section, following)
    _ = typesetter.set_all(best)
    blocks.append(best)
  }

  without_needless_changes(Typesetter.new(book), blocks, own).map(block => block.position)
}

// Gives each section its own order back, unless that would make the book end later. The typesetter
// is at the start of the book.
fn without_needless_changes(
  take typesetter: Typesetter,
  changed: [Block],
  own: [Block],
) -> List<Block> {
  var kept = List<Block>()
  for section in own.chunks_by(block => block.section) {
    (start, end) = (kept.size, kept.size + section.size)
    (proposed, rest) = (changed[start..end], changed[end..])
    is_needed = proposed != section
      and length_of(copy typesetter, proposed, rest) < length_of(copy typesetter, section, rest)
    kept.extend(if is_needed { proposed } else { section })
    _ = typesetter.set_all(kept[start..])
  }

  kept
}

fn length_of(take typesetter: Typesetter, section: [Block], rest: [Block]) -> Int {
  typesetter.set_all(section) + typesetter.set_all(rest)
}

// The typesetter has reached the start of the run, which is one section unless its pieces are few.
fn best_order(typesetter: Typesetter, run: [Block], following: [Block]) -> List<Block> {
  var contest = Contest.new(typesetter, run, following)
  if run.size <= few_pieces {
    var order = List<Block>()
    try_every_order(edit contest, run, edit order)
  } else {
    annealing.search(typesetter, run, run.size + following.size, order => contest.enter(order))
  }

  contest.best
}

// Where the following pieces end, where the run ends, and how many hymns are renumbered. The run's
// end can't stand in for the first, since it may be printing a tune that they share.
type Score = (Int, Int, Size)

// Keeps the best order of a run of pieces. On a tie it keeps the earlier, and the first is the
// run's own.
type Contest {
  typesetter: Typesetter,
  start: Mark,
  hymns_before: Size,
  following: [Block],
  best: List<Block>,
  best_score: Score = (0, 0, 0),
}

fn Contest.new(take typesetter: Typesetter, run: [Block], following: [Block]) -> Contest {
  start = typesetter.mark(run + following)
  var contest = Contest {
    typesetter,
    start,
    hymns_before: run[0].hymns_before,
    following,
    best: run,
  }

  contest.best_score = contest.score(run)
  contest
}

fn Contest.enter(edit self, order: [Block]) {
  score = @score(order)
  if score < @best_score { (@best, @best_score) = (order, score) }
}

fn Contest.score(edit self, order: [Block]) -> Score {
  @typesetter.go_back(@start)
  run_end = @typesetter.set_all(order)
  (run_end + @typesetter.set_all(@following), run_end, renumbered(order, @hymns_before))
}

fn renumbered(order: [Block], hymns_before: Size) -> Size {
  var hymns = hymns_before, count: Size = 0
  for block in order {
    if not block.is_hymn { continue }
    if block.hymns_before != hymns { count += 1 }
    hymns += 1
  }

  count
}

// Enters each way of going on from `order` that keeps to the sections and the pins.
fn try_every_order(edit contest: Contest, run: [Block], edit order: List<Block>) {
  if order.size == run.size { return contest.enter(order) }
  for block in run {
    if not may_come_next(block, order, run) { continue }
    order.push(block)
    try_every_order(edit contest, run, edit order)
    _ = order.pop()
  }
}

fn may_come_next(block: Block, order: [Block], run: [Block]) -> Bool {
  place = run[order.size]
  if order.any(earlier => earlier.position == block.position) { return false }
  if block.section != place.section { return false }
  if place.section == place.position and not block.is_hymn { return false }
  if not block.is_pinned { return true }

  block.hymns_before == run[0].hymns_before + order.count(earlier => earlier.is_hymn)
    and not order.any(earlier => earlier.is_pinned and earlier.position > block.position)
}
