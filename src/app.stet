// The state of the interface, and what the user can do to it. It knows nothing of keys or files.
import cores
import ./arranging
import ./book { Book, Direction }
import ./edition { Edition }
import ./fields { Field }
import ./form { Form }
import ./gaps
import ./layout { Layout, Placement, end_of_all }
import ./search

// What has been typed into the index, and which of the hymns that it found is selected.
pub data IndexQuery { text: Text = "", selected: Size = 0 }

pub type Screen = order | index(IndexQuery) | form(Form) | help

// How things stood when a piece was picked up.
data Origin { edition: Frozen<Edition>, selected: Size }

// A step of the undo history.
data Version { book: Frozen<Book>, selected: Size }

// The event loop copies this at every key, so editions and books are frozen.
pub type App {
  pub readonly edition: Frozen<Edition>,
  // A position in the running order, or 0 while that's empty.
  pub readonly selected: Size = 0,
  pub screen: Screen = :order,
  origin: Origin? = none,
  past: List<Version> = [],
  undone: List<Version> = [],
  // A message for the status line, until the next key.
  pub readonly notice: Text = "",
}

pub fn App.new(take book: Book) -> App { App { edition: Frozen.of(Edition.of(book)) } }

pub fn App.book(self) -> read Book { @edition.layout.book }

pub fn App.current(self) -> read Placement? { @edition.layout.placements.get(@selected) }

// There's one notice at a time, so this replaces any other.
fn App.notify(edit self, take message: Text) { @notice = message }

pub fn App.clear_notice(edit self) { @notice.clear() }

fn App.show(edit self, take book: Book, selected: Size) {
  @edition = Frozen.of(Edition.of(book))
  @selected = selected
}

// Shows a changed book, as one step that can be undone.
fn App.change_to(edit self, take book: Book, selected: Size) {
  if book == @book() { return }
  @remember(@version())
  @show(book, selected)
}

fn App.version(self) -> Version { Version { book: Frozen.of(@book()), selected: @selected } }

fn App.remember(edit self, take version: Version) {
  @past.push(version)
  @undone.clear()
}

pub fn App.undo(edit self) {
  version = @past.pop() else return @notify("There's nothing to undo.")
  @undone.push(@version())
  @show(version.book.value, version.selected)
}

pub fn App.redo(edit self) {
  version = @undone.pop() else return @notify("There's nothing to redo.")
  @past.push(@version())
  @show(version.book.value, version.selected)
}

// The books have the same pages and the same pieces, in any order.
spec fn is_reordered(after: Book, before: Book) -> Bool {
  after.setup == before.setup and is_permutation(after.pieces, before.pieces)
}

// Selects a position. A piece that's being carried comes along, as far as it may.
pub fn App.go_to(edit self, position: Size) {
  claim is_reordered(@book(), (old self).book())

  if position == @selected { return }
  if not @is_carrying() {
    @selected = position
    return
  }

  var book = copy @book()
  reached = book.move(@selected, position)
  if reached != position { @notify("A hymn stays in its section.") }
  @show(book, reached)
}

// Goes to the first piece that starts on the previous spread, or on the next.
pub fn App.turn_page(edit self, direction: Direction) {
  claim is_reordered(@book(), (old self).book())

  spread = @current()?.start.spread else return
  placements = @edition.layout.placements
  neighbor = match direction {
    :earlier => placements.last_where(placed => placed.start.spread < spread)
    :later => placements.first_where(placed => placed.start.spread > spread)
  }

  wanted = neighbor?.start.spread else return
  @go_to(placements.partition_point(placed => placed.start.spread < wanted))
}

pub fn App.is_carrying(self) -> Bool { @origin is not none }

pub fn App.pick_up(edit self) {
  if @current() is not none { @origin = Origin { edition: @edition, selected: @selected } }
}

// However far a piece was carried, it's one step to undo.
pub fn App.put_down(edit self) {
  origin = @origin.take() else return
  before = origin.edition.layout.book
  if before != @book() {
    @remember(Version { book: Frozen.of(before), selected: origin.selected })
  }
}

pub fn App.put_back(edit self) {
  origin = @origin.take() else return
  (@edition, @selected) = (origin.edition, origin.selected)
}

// How many more lines are wasted than when the piece was picked up. It's negative for a saving.
pub fn App.extra_waste(self) -> Int? {
  @edition.wasted_lines() - (try @origin).edition.wasted_lines()
}

pub fn App.move_section(edit self, direction: Direction) {
  claim is_reordered(@book(), (old self).book())

  if @current() is none { return }
  var book = copy @book()
  if book.move_section(@selected, direction) is some(position) {
    @change_to(book, position)
  } else {
    @notify("There's no section to swap with.")
  }
}

pub fn App.go_to_gap(edit self) {
  claim is_reordered(@book(), (old self).book())

  position = gaps.next_gap(@edition.layout, @selected) else return @notify("There's no gap.")
  @go_to(position)
}

pub fn App.fill_gap(edit self) {
  claim is_reordered(@book(), (old self).book())

  if @current() is none { return }
  var book = copy @book()
  gap = gaps.next_gap_for(book, @selected)
    else return @notify("No other gap that it may go to is big enough.")
  position = book.move(@selected, gap)
  before = @edition.wasted_lines()
  @change_to(book, position)
  @notify("Moved into a gap. The waste was {before}, and is now {@edition.wasted_lines()}.")
}

pub fn App.toggle_pin(edit self) {
  if @current() is none { return }
  var book = copy @book()
  book.toggle_pin(@selected)
  @change_to(book, @selected)
}

// The book ends no later, and is the same but for an order that keeps the sections and the pins.
spec fn is_arranged(after: Layout, before: Layout) -> Bool {
  end_of_all(after.placements, after.book.setup) <= end_of_all(before.placements, before.book.setup)
    and (after.book == before.book
      or any order: [Size] { arranging.is_arranged_by(after.book, before.book, order) })
}

// This search and the next run on another thread, so that a signal can cut them short.
pub fn App.arrange_section(edit self) {
  claim is_arranged(@edition.layout, (old @edition).layout)

  if @current() is none { return }
  (start, end) =
    @book().section_at(@selected) else return @notify("This reading isn't in a section.")
  book = @book()
  @arrange(cores.compute(() => search.for_section(book, start, end)) else return, end)
}

pub fn App.arrange_book(edit self) {
  claim is_arranged(@edition.layout, (old @edition).layout)

  if @current() is none { return }
  book = @book()
  @arrange(cores.compute(() => search.for_book(book)) else return, book.pieces.size)
}

// Takes the order if it's shorter. `end` is the position after the pieces that were arranged.
fn App.arrange(edit self, order: [Size], end: Size) {
  claim is_arranged(@edition.layout, (old @edition).layout)

  before = @edition
  book = arranging.arranged(@book(), order) else panic("the search keeps to the rules")
  if not arranging.is_shorter(Layout.of(book), before.layout, end) {
    return @notify("No shorter order was found.")
  }

  @change_to(book, order.find(@selected) else panic("an order has every position"))
  @notify(
    "Arranged. Pages: {before.pages.size} to {@edition.pages.size}. "
      + "Wasted lines: {before.wasted_lines()} to {@edition.wasted_lines()}. "
      + "Renumbered: {arranging.renumbered(@edition.layout, before.layout, order)}."
  )
}

pub fn App.edit_selected(edit self) {
  if @current() is not none { @screen = :form(Form.editing(@book(), @selected)) }
}

// If there's a mistake, the form stays open, and this returns the field that has it.
pub fn App.submit_form(edit self) -> Field? {
  // The book is the one that the form makes, or else it's as it was.
  claim if (old @screen) is :form(form) and result is none {
    @book() == form.apply((old self).book()).0
  } else {
    @book() == (old self).book()
  }

  :form(form) = @screen else return none
  (book, position) = form.apply(@book()) catch mistake {
    @screen = :form(Form { ..form, mistake })
    return mistake.field
  }

  @change_to(book, position)
  @screen = :order
  none
}

pub fn App.remove_selected(edit self) {
  spec before = (old self).book()
  claim @book().setup == before.setup
  claim if old @selected < before.pieces.size {
    @book().pieces == before.pieces.without(old @selected)
  }

  placed = @current() else return
  @notify("Removed “{placed.piece.title()}”. Press u to bring it back.")
  var book = copy @book()
  book.remove(@selected)
  @change_to(book, min(@selected, max(book.pieces.size - 1, 0)))
}
