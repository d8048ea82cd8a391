import ./form { Kind }
import ./orders { endings, keeps_the_rules }
import ./pieces { Piece }
import ./samples { Sketch, SmallSetup, sketched }

type Step =
  | select(u8)
  | carry(first_to: u8, then_to: u8, is_put_back: Bool)
  | move_section(Direction)
  | fill_gap
  | toggle_pin
  | arrange(is_whole_book: Bool)
  | add(Sketch)
  | retitle
  | remove
  | set_up(SmallSetup)
  | undo
  | redo

type Steps = List<Step> where it.size <= 30

fn pieces_of(app: App) -> List<Piece> { app.book().pieces.map(piece => piece.value) }

fn App.submit(edit self, take form: Form) {
  @screen = :form(form)
  expect @submit_form() is none and @screen is :order
}

// Takes a step, and expects it to do to the pieces just what the user asked for.
fn App.take_step(edit self, step: Step, title: Str) {
  (size, from, chosen) = (@book().pieces.size, @selected, @current()?.piece.value)
  var expected = pieces_of(self), setup = @book().setup
  match step {
    :select(to) => @go_to(to % max(size, 1))
    :carry(first_to, then_to, is_put_back) => if chosen is some(piece) {
      @pick_up()
      @go_to(first_to % size)
      @go_to(then_to % size)
      if is_put_back { @put_back() } else { @put_down() }
      expect not @is_carrying() and (@selected == from or not is_put_back)
      _ = expected.remove(from)
      expected.insert(@selected, piece)
    }
    :move_section(direction) => {
      var moved = copy @book()
      if size > 0 { _ = moved.move_section(from, direction) }
      expected = moved.pieces.map(piece => piece.value)
      @move_section(direction)
      expect @current()?.piece.value == chosen
    }
    :fill_gap => {
      @fill_gap()
      if chosen is some(piece) {
        _ = expected.remove(from)
        expected.insert(@selected, piece)
      }
    }
    :toggle_pin => {
      @toggle_pin()
      expect @selected == from
      if chosen is some(piece) {
        expected[from] = match piece {
          :hymn(hymn) => :hymn(pieces.Hymn { ..hymn, pinned: not hymn.pinned })
          :reading(reading) => :reading(pieces.Reading { ..reading, pinned: not reading.pinned })
        }
      }
    }
    :arrange(is_whole_book) => {
      before = copy @book()
      if is_whole_book { @arrange_book() } else { @arrange_section() }
      order: List<Size> = pieces_of(self).filter_map(piece => expected.find(piece))
      expect keeps_the_rules(before, order) and @current()?.piece.value == chosen
      if size > 0 { expect endings(@book(), size) <= endings(before, size) }
      expected = order.map(at => expected[at])
    }
    :add(sketch) => {
      piece = sketch.piece(title)
      kind: Kind = if piece is :hymn(_) { :hymn } else { :reading }
      @submit(Form { ..Form.adding(kind, @book(), from), typed: fields.from_piece(piece) })
      if kind is :reading { expect @selected == min(from + 1, size) }
      expected.insert(@selected, piece)
    }
    :retitle => if chosen is some(piece) {
      var form = Form.editing(@book(), from)
      form.typed[form.fields()[0]] = title
      @submit(form)
      expect @selected == from
      expected[from] = match piece {
        :hymn(hymn) => :hymn(pieces.Hymn { ..hymn, first_line: title })
        :reading(reading) => :reading(pieces.Reading { ..reading, title })
      }
    }
    :remove => {
      @remove_selected()
      if size > 0 { _ = expected.remove(from) }
    }
    :set_up(typed) => {
      setup = typed.page_setup()
      @submit(Form { ..Form.page_setup(@book(), from), typed: fields.from_setup(setup) })
    }
    :undo => return @undo()
    :redo => return @redo()
  }

  expect pieces_of(self) == expected and @book().setup == setup
}

test "each step changes only what it should, and undo and redo walk a plain list of versions" (
  sketches: List<Sketch>,
  steps: Steps,
) {
  var app = App.new(sketched(sketches))

  // Each book, with what was selected when we last left it.
  var versions: List<(Book, Size)> = [(app.book(), 0)], now = 0
  for count, step in steps {
    versions[now].1 = app.selected
    app.take_step(step, "Step {count}")
    if step is :undo | :redo {
      now = (if step is :undo { now - 1 } else { now + 1 }).clamp(0, versions.size - 1)
      expect app.book() == versions[now].0 and app.selected == versions[now].1
    } else if app.book() != versions[now].0 {
      now += 1
      versions.truncate(now)
      versions.push((app.book(), app.selected))
    }

    expect app.selected < max(app.book().pieces.size, 1)
  }
}

test "a new hymn is offered the theme of the section that it's added to" {
  book = sketched([:reading(1), :hymn(:advent, 5, none), :hymn(:easter, 5, none), :reading(1)])
  offered = [0, 1, 2, 3].map(at => Form.adding(:hymn, book, at).typed.get(:theme) else "")
  expect offered == ["", "advent", "easter", "easter"]
}
