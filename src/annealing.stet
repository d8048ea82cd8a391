// Searches the orders of a section that has too many to try, by simulated annealing: it makes small
// random changes, and undoes those that cost more than an allowance, which falls to nothing.
//
// Every machine has to find the same order, so this has a fixed seed, uses no floats, and counts
// its work in place of watching the clock.
import random
import ./typesetter { Block, Mark, Room, Typesetter }

// A unit of work is about what it takes to set one piece. These were chosen by trial. Four times
// the work saves about 1% more of a book's pages.
const work_per_piece = 40_000
const work_per_draw = 4
const pieces_shifted_per_unit = 4

// The first allowance is the cost of a whole spread, divided by this.
const allowance_divisor = 30

// A swap exchanges two pieces. A move takes one to another place, and shifts those between.
type Kind = swap | move

data Slot { block: Block, room: Room = Room {} }

// An order with its layout, which is kept up to date as it changes.
type Draft {
  typesetter: Typesetter,
  start: Mark,
  slots: List<Slot>,
  length: Int = 0,
  squared_gaps: Int = 0,
  work: Int = 0,
}

// Calls `found` with each order that ends earlier than any before it, which may take it
// `work_per_find`. The typesetter has reached the start of the section.
pub fn search(typesetter: Typesetter, section: [Block], work_per_find: Size, found: fn([Block])) {
  var draft = Draft.new(typesetter, section), rng = random.new(1), shortest = draft.length
  budget = work_per_piece * section.size
  first_allowance = typesetter.spread_lines.pow(2) / allowance_divisor
  while draft.work < budget {
    allowance = first_allowance * (budget - draft.work) / budget
    (kind, from, to) = draw_change(edit rng, section.size)
    draft.work += work_per_draw
    if not draft.may_change(kind, from, to) { continue }

    limit = draft.cost() + rng.below(allowance + 1)
    draft.change(kind, from, to)
    if draft.cost() > limit {
      draft.change(kind, to, from)
    } else if draft.length < shortest {
      shortest = draft.length
      found(draft.slots.map(slot => slot.block))
      draft.work += work_per_find
    }
  }
}

// The two places are usually near each other, but may be any distance apart.
fn draw_change(edit rng: random.Rng, size: Size) -> (Kind, Size, Size) {
  kind: Kind = if rng.below(3) == 0 { :move } else { :swap }
  from = rng.below(size)
  reach = 2 << rng.below(u64(size).bit_width())
  (kind, from, rng.between(max(from - reach, 0), min(from + reach, size - 1)))
}

fn Draft.new(take typesetter: Typesetter, section: [Block]) -> Draft {
  start = typesetter.mark(section)
  var draft = Draft { typesetter, start, slots: section.map(block => Slot { block }) }
  draft.set_again(0)
  draft
}

// Most changes only move waste about, and leave the length as it was. One large gap counts for less
// than several small ones, since a piece may fit into it, or its spread may be emptied.
fn Draft.cost(self) -> Int { @length * @typesetter.spread_lines - @squared_gaps }

// The section must still begin with a hymn, and each pin must have as many hymns before it.
fn Draft.may_change(edit self, kind: Kind, from: Size, to: Size) -> Bool {
  (block, other) = (@slots[from].block, @slots[to].block)
  if from == to or block.is_pinned { return false }
  if kind is :swap {
    return not other.is_pinned and other.is_hymn == block.is_hymn
  }

  @work += (to - from).abs() / pieces_shifted_per_unit
  if not block.is_hymn { return to > 0 }
  (from > 0 or @slots[1].block.is_hymn)
    and not @slots[min(from, to)..max(from, to) + 1].any(slot => slot.block.is_pinned)
}

fn Draft.change(edit self, kind: Kind, from: Size, to: Size) {
  match kind {
    :swap => @slots.swap(from, to)
    :move if from < to => @slots[from..to + 1].rotate_left(1)
    :move => @slots[to..from + 1].rotate_right(1)
  }

  @set_again(min(from, to))
  @set_again(max(from, to))
}

// Sets the pieces around a change. It begins with the spread before, which may now hold more, and
// stops at a piece that still starts a spread, since those that follow it are as they were.
fn Draft.set_again(edit self, changed: Size) {
  opener = @slots[..changed].find_last_where(slot => slot.room.starts_spread)
  if opener is some(at) {
    @typesetter.start_spread()
    _ = @typesetter.set(@slots[at].block)
  } else {
    @typesetter.go_back(@start)
  }

  for at in (opener else -1) + 1..@slots.size {
    room = @typesetter.set(@slots[at].block)
    was = replace(edit @slots[at].room, room)
    @length += room.gap + room.lines - was.gap - was.lines
    @squared_gaps += room.gap * room.gap - was.gap * was.gap
    @work += 1
    if at > changed and room.starts_spread and was.starts_spread { break }
  }
}
