// Looks for a shorter order. An order lists the book's positions as they should now come.
import ./annealing
import ./book { Book }
import ./typesetter { Block, Mark, Typesetter, blocks_of }

// Every order of this many pieces is tried.
const few_pieces = 7

// Returns the book's own order if it finds none that's shorter.
pub fn for_section(book: Book, start: Size, end: Size) -> List<Size> {
  require start < end <= book.pieces.size

  var blocks = blocks_of(book), typesetter = Typesetter.new(book)
  _ = typesetter.set_all(blocks[..start])
  best = best_order(typesetter, blocks[start..end], blocks[end..])
  (blocks[..start] + best + blocks[end..]).map(block => block.position)
}

pub fn for_book(book: Book) -> List<Size> {
  size = book.pieces.size
  start =
    book.pieces.find_where(piece => piece is :hymn(_)) else return List.filled_by(size, at => at)
  if size - start <= few_pieces { return for_section(book, start, size) }
  List.filled_by(size, at => at)
}

// The typesetter has reached the start of the run, which is one section unless its pieces are few.
fn best_order(typesetter: Typesetter, run: [Block], following: [Block]) -> List<Block> {
  var contest = Contest.new(typesetter, run, following)
  if run.size <= few_pieces {
    var order = List<Block>()
    try_every_order(edit contest, run, edit order)
  } else {
    annealing.search(typesetter, run, run.size + following.size, order => contest.enter(order))
  }

  contest.best
}

// Where the following pieces end, where the run ends, and how many hymns are renumbered. The run's
// end can't stand in for the first, since it may be printing a tune that they share.
type Score = (Int, Int, Size)

// Keeps the best order of a run of pieces. On a tie it keeps the earlier, and the first is the
// run's own.
type Contest {
  typesetter: Typesetter,
  start: Mark,
  hymns_before: Size,
  following: [Block],
  best: List<Block>,
  best_score: Score = (0, 0, 0),
}

fn Contest.new(take typesetter: Typesetter, run: [Block], following: [Block]) -> Contest {
  start = typesetter.mark(run + following)
  var contest = Contest {
    typesetter,
    start,
    hymns_before: run[0].hymns_before,
    following,
    best: run,
  }

  contest.best_score = contest.score(run)
  contest
}

fn Contest.enter(edit self, order: [Block]) {
  score = @score(order)
  if score < @best_score { (@best, @best_score) = (order, score) }
}

fn Contest.score(edit self, order: [Block]) -> Score {
  @typesetter.go_back(@start)
  run_end = @typesetter.set_all(order)
  (run_end + @typesetter.set_all(@following), run_end, renumbered(order, @hymns_before))
}

fn renumbered(order: [Block], hymns_before: Size) -> Size {
  var hymns = hymns_before, count: Size = 0
  for block in order {
    if not block.is_hymn { continue }
    if block.hymns_before != hymns { count += 1 }
    hymns += 1
  }

  count
}

// Enters each way of going on from `order` that keeps to the sections and the pins.
fn try_every_order(edit contest: Contest, run: [Block], edit order: List<Block>) {
  if order.size == run.size { return contest.enter(order) }
  for block in run {
    if not may_come_next(block, order, run) { continue }
    order.push(block)
    try_every_order(edit contest, run, edit order)
    _ = order.pop()
  }
}

fn may_come_next(block: Block, order: [Block], run: [Block]) -> Bool {
  place = run[order.size]
  if order.any(earlier => earlier.position == block.position) { return false }
  if block.section != place.section { return false }
  if place.section == place.position and not block.is_hymn { return false }
  if not block.is_pinned { return true }

  block.hymns_before == run[0].hymns_before + order.count(earlier => earlier.is_hymn)
    and not order.any(earlier => earlier.is_pinned and earlier.position > block.position)
}
