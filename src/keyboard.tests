import ./keystrokes { Code, up }

fn events_in(bytes: [u8]) -> List<tui.Event> {
  var parser = tui.InputParser.new(max_paste_bytes), events = List<tui.Event>()
  parser.push(bytes)
  while parser.next() is some(event) { events.push(event) }

  // Otherwise the event loop would have a wait of its own.
  expect not parser.is_waiting()
  events
}

// Each part is followed by a pause. Returns what the event loop makes of them.
fn decoded(parts: [(List<u8>, Duration)]) -> List<tui.Event> {
  var decoder = Decoder.new(), now = Clock.monotonic(), events = List<tui.Event>()
  for (bytes, pause) in parts {
    decoder.receive(bytes, now)
    now += pause
    decoder.count_silence(pause)
    decoder.flush_if_due(now)
    events.append(events_in(decoder.take_ready(4096)))
  }

  // The event loop drops these.
  events.filter(event => event is not :unknown(_))
}

fn part(text: Str, pause: Duration = 2s) -> (List<u8>, Duration) { (copy text.bytes, pause) }

const escape: tui.Event = :key(:escape, :plain)

test "however a code is cut, it's its own key, Esc or nothing, and the keys around it are kept" {
  (code, pause) = (each(Code.all).bytes.bytes, each(0ms, 49ms, 50ms, 1s))
  (before, first) = each(("", []), ("u", events_in("u")), (up, events_in(up)))
  for cuts in 0..1 << min(code.size - 1, 9) {
    var parts = [part(before, pause)].filter(it => not it.0.is_empty()), start = 0
    for end in 1..code.size {
      if (cuts >> (end - 1)) & 1 == 0 { continue }
      parts.push((copy code[start..end], pause))
      start = end
    }

    parts.push((concat([code[start..], "D"]), 2s))
    (whole, found) = (events_in(code), decoded(parts))
    var allowed: List<List<tui.Event>> = [whole]
    if pause >= 50ms { allowed.extend([[], [escape]]) }
    if pause >= 50ms and whole[0] is :paste(_) { allowed = [whole, [escape] + whole] }
    expect allowed.any(middle => found == first + middle + events_in("D"))
  }
}

test "after Esc, any key but [ and O works at once, and they do after a second" {
  key = Char(u8(each(32..127)))
  typed = events_in("{key}")
  expect decoded([part("\x1b", 100ms), part("{key}")])
    == if key is '[' | 'O' { [escape] } else { [escape] + typed }
  expect decoded([part("\x1b", 1100ms), part("{key}")]) == [escape] + typed
}

test "so does a key that has a code of its own" {
  code = each(Code.all).bytes
  expect decoded([part("\x1b", 100ms), part(code)]) == [escape] + events_in(code)
}

test "a slow key may come straight after Esc" {
  expect decoded([part("\x1b\x1b", 100ms), part("[D")]) == [escape, escape]
  expect decoded([part("\x1b\x1b[", 100ms), part("D")]) == [escape]
}

test "a code that's never finished holds nothing up for much more than a second" {
  front = each("\x1b[", "\x1bO", "\x1b[1;", "\x1bO1")
  expect decoded([part(front, 1100ms), part("u")]) == events_in("u")
}

test "a paste is still a paste if it's held up for longer" {
  expect decoded([part("\x1b"), part("[200~D\x1b"), part("[201~")]) == [escape, :paste("D")]
}

test "no more is passed on at once than was asked for" {
  var decoder = Decoder.new()
  decoder.receive("abc", Clock.monotonic())
  expect decoder.take_ready(2) == "ab".bytes and decoder.take_ready(2) == "c".bytes
}
