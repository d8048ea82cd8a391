// The things that are put in order: hymns, and the readings that fill the gaps between them.
import json { Json }

pub const max_lines = 999

pub type Lines = Int where 1 <= it <= max_lines

// One line of text that's safe to show on a terminal.
pub type Label = Text
  where not it.is_blank() and not it.chars.any(char => char.is_unsafe_to_print()),
    "must be one line of text"

// One setting of a tune. The same name with another height is other music, and can't stand in for
// it.
pub data Tune { name: Label, lines: Lines }

// `lines` is the height of the whole hymn, including its tune.
pub data Hymn {
  first_line: Label,
  theme: Label,
  lines: Lines,
  tune: Tune? = none,
  pinned: Bool = false,
} where (tune?.lines else 0) < lines, "the tune must be shorter than the whole hymn"

// A reading has no theme, so it can go wherever there's a gap.
pub data Reading { title: Label, lines: Lines, pinned: Bool = false }

pub type Piece = hymn(Hymn) | reading(Reading)

// In book.json, a piece's "kind" is "hymn" or "reading". "pinned" is written only if it's true, and
// "tune" only if there is one.
pub Hymn is Json { omits_defaults = true }
pub Reading is Json { omits_defaults = true }
pub Piece is Json { tag = :member("kind") }

pub fn Piece.title(self) -> Str {
  match self {
    :hymn(hymn) => hymn.first_line
    :reading(reading) => reading.title
  }
}

// The height with nothing left out.
pub fn Piece.lines(self) -> Lines {
  // The layout's claims rely on these.
  claim if self is :hymn(hymn) { result == hymn.lines }
  claim if self is :reading(reading) { result == reading.lines }

  match self {
    :hymn(hymn) => hymn.lines
    :reading(reading) => reading.lines
  }
}

pub fn Piece.theme(self) -> Str? {
  if self is :hymn(hymn) { hymn.theme } else { none }
}

pub fn Piece.tune(self) -> read Tune? {
  if self is :hymn(hymn) and hymn.tune is some(tune) { tune } else { none }
}

pub fn Piece.is_pinned(self) -> Bool {
  match self {
    :hymn(hymn) => hymn.pinned
    :reading(reading) => reading.pinned
  }
}

pub fn Piece.with_pin(self, pinned: Bool) -> Piece {
  match self {
    :hymn(hymn) => :hymn(Hymn { ..hymn, pinned })
    :reading(reading) => :reading(Reading { ..reading, pinned })
  }
}
