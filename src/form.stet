// A form that's being filled in, and what it does to the book.
import ./book { Book }
import ./fields { Field, Mistake, Names, Typed }

pub type Kind = hymn | reading | page_setup

// A new piece goes in at a position, and an edited one takes the place of the piece that's there.
pub data Form {
  kind: Kind,
  position: Size,
  is_new: Bool = false,
  typed: Typed,
  mistake: Mistake? = none,
}

// A new piece follows the selected one, and a hymn is offered the theme of the section that's
// there.
pub fn Form.adding(kind: Kind, book: Book, selected: Size) -> Form {
  position = if book.pieces.is_empty() { 0 } else { selected + 1 }
  var typed = Map<Field, Text>()
  if book.pieces[..position].last_where(piece => piece is :hymn(_))?.theme() is some(theme) {
    typed[:theme] = theme
  }

  Form { kind, position, is_new: true, typed }
}

pub fn Form.editing(book: Book, position: Size) -> Form {
  piece = book.pieces[position]
  Form {
    kind: if piece is :hymn(_) { :hymn } else { :reading },
    position,
    typed: fields.from_piece(piece),
  }
}

pub fn Form.page_setup(book: Book, selected: Size) -> Form {
  Form { kind: :page_setup, position: selected, typed: fields.from_setup(book.setup) }
}

pub fn Form.title(self) -> Text {
  if @kind is :page_setup { return "Page setup" }
  "{if @is_new { "Add a" } else { "Edit the" }} {@kind.name}"
}

pub fn Form.fields(self) -> List<Field> {
  match @kind {
    :hymn => [:first_line, :theme, :lines, :tune, :tune_lines]
    :reading => [:title, :lines]
    :page_setup => [:page_lines, :first_page, :keep_tunes_whole]
  }
}

// Returns the changed book, and the position to select in it.
pub fn Form.apply(self, take book: Book) -> (Book, Size) {
  // It changes only the page setup, or only the one piece that it adds or replaces.
  claim if succeeds and @kind is :page_setup { result.0.pieces == (old book).pieces }
  claim if succeeds and @kind is not :page_setup {
    others = if @is_new { (old book).pieces[..] } else { (old book).pieces.without(@position) }
    result.0.setup == (old book).setup
      and result.1 < result.0.pieces.size
      and result.0.pieces.without(result.1) == others
  }

  if @kind is :page_setup {
    book.setup = fields.parse_setup(@typed)
    return (book, @position)
  }

  piece = if @kind is :hymn {
    fields.parse_hymn(@typed, Names.of(book, edited: if @is_new { none } else { @position }))
  } else {
    fields.parse_reading(@typed)
  }

  pinned = not @is_new and book.pieces[@position].is_pinned()
  if not @is_new { book.remove(@position) }
  position = book.insert(@position, piece.with_pin(pinned))
  (book, position)
}
