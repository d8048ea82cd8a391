// Searches the orders of a section that has too many to try, by simulated annealing: it makes small
// random changes, and undoes those that cost more than an allowance, which falls to nothing.
//
// Every machine has to find the same order, so this has a fixed seed, uses no floats, and counts
// its work in place of watching the clock.
import random
import ./typesetter { Block, Mark, Room, Typesetter }

// A unit of work is about what it takes to set one piece. These were chosen by trial. Several
// times the work saves only a percent or two more of the pages.
const work_per_piece = 45_000
const work_per_draw = 4
const pieces_passed_per_unit = 3

// A swap exchanges two pieces. A move takes one to another place, and shifts those between.
type Kind = swap | move

data Slot { block: Block, room: Room = Room {} }

// An order with its layout, which is kept up to date as it changes.
type Draft {
  typesetter: Typesetter,
  start: Mark,
  slots: List<Slot>,
  length: Int = 0,
  squared_gaps: Int = 0,
  work: Int = 0,
}

// Calls `found` with each order that ends earlier than any before it, which may take it
// `work_per_find`. The typesetter has reached the start of the section.
pub fn search(typesetter: Typesetter, section: [Block], work_per_find: Size, found: fn([Block])) {
  var draft = Draft.new(typesetter, section), rng = random.new(1), shortest = draft.length
  budget = work_per_piece * section.size

  // A short section can be shaken hard. A long one would have no time to settle.
  first_allowance = typesetter.spread_lines.pow(2) / section.size.isqrt()
  while draft.work < budget {
    percent_left = 100 * (budget - draft.work) / budget
    allowance = first_allowance * percent_left.pow(2) / 100.pow(2)
    (kind, from, to) = draft.draw_change(edit rng)
    draft.work += work_per_draw
    if not draft.may_change(kind, from, to) { continue }

    limit = draft.cost() + rng.below(allowance + 1)
    draft.change(kind, from, to)
    if draft.cost() > limit {
      draft.change(kind, to, from)
    } else if draft.length < shortest {
      shortest = draft.length
      found(draft.slots.map(slot => slot.block))
      draft.work += work_per_find
    }
  }
}

fn Draft.new(take typesetter: Typesetter, section: [Block]) -> Draft {
  start = typesetter.mark(section)
  var draft = Draft { typesetter, start, slots: section.map(block => Slot { block }) }
  draft.set_again(0)
  draft
}

// Most changes only move waste about, and leave the length as it was. One large gap counts for less
// than several small ones, since a piece may fit into it, or its spread may be emptied.
fn Draft.cost(self) -> Int { @length * @typesetter.spread_lines - @squared_gaps }

// The two places are usually near each other, but may be any distance apart. A long move is slow,
// so a hymn seldom makes one. A reading has no other way to get in among distant hymns.
fn Draft.draw_change(self, edit rng: random.Rng) -> (Kind, Size, Size) {
  from = rng.below(@slots.size)
  scale = rng.below(u64(@slots.size).bit_width())
  reach = 2 << scale
  to = rng.between(max(from - reach, 0), min(from + reach, @slots.size - 1))
  swaps_per_move = if @slots[from].block.is_hymn { 1 + scale * scale / 4 } else { 1 }
  (if rng.below(swaps_per_move + 1) == 0 { :move } else { :swap }, from, to)
}

// The section must still begin with a hymn, and each pin must have as many hymns before it.
fn Draft.may_change(edit self, kind: Kind, from: Size, to: Size) -> Bool {
  (block, other) = (@slots[from].block, @slots[to].block)
  if from == to or block.is_pinned { return false }
  if kind is :swap {
    return not other.is_pinned and other.is_hymn == block.is_hymn
  }

  if not block.is_hymn { return to > 0 }
  if from == 0 and not @slots[1].block.is_hymn { return false }

  passed = @slots[min(from, to)..max(from, to) + 1]
  pin = passed.find_where(slot => slot.block.is_pinned)
  @work += (pin else passed.size) / pieces_passed_per_unit
  pin is none
}

fn Draft.change(edit self, kind: Kind, from: Size, to: Size) {
  match kind {
    :swap => @slots.swap(from, to)
    :move if from < to => @slots[from..to + 1].rotate_left(1)
    :move => @slots[to..from + 1].rotate_right(1)
  }

  if kind is :move { @work += (to - from).abs() / pieces_passed_per_unit }
  @set_again(min(from, to))
  @set_again(max(from, to))
}

// Sets the pieces around a change. It begins with the spread before, which may now hold more, and
// stops at a piece that still starts a spread, since those that follow it are as they were.
fn Draft.set_again(edit self, changed: Size) {
  opener = @slots[..changed].find_last_where(slot => slot.room.starts_spread)
  if opener is some(at) {
    @typesetter.start_spread()
    _ = @typesetter.set(@slots[at].block)
  } else {
    @typesetter.go_back(@start)
  }

  for at in (opener else -1) + 1..@slots.size {
    room = @typesetter.set(@slots[at].block)
    was = replace(edit @slots[at].room, room)
    @length += room.gap + room.lines - was.gap - was.lines
    @squared_gaps += room.gap * room.gap - was.gap * was.gap
    @work += 1
    if at > changed and room.starts_spread and was.starts_spread { break }
  }
}
