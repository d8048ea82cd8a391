// Stands between the terminal and the event loop, and passes on only whole keys.
//
// An arrow's code begins with Esc, and a slow connection may hold up the rest. The event loop waits
// just 50 ms for that, so that Esc is quick, and would then take each late byte for a key.
import screen_io { ScreenIo }
import tasks
import extra/tui

// How long after one part of a key's code the next may come. It's a second, and a little more in
// case the program wakes late.
const max_delay = 1050ms

// The event loop splits a paste at this size too.
const max_paste_bytes = 16 << 20

// This is the Esc key in kitty's protocol. Unlike the byte Esc, it can't begin a longer code.
const whole_escape = "\x1b[27u"

// Wraps the terminal's own provider.
pub data WholeKeys {}

pub WholeKeys is ScreenIo {
  forward size, palette, is_full_screen, hold, release, draw, write, wait_for_resize, suspend

  // The caller's own deadline may end this at any wait, and the next call goes on from there.
  fn read(self, max_bytes: Size) -> ScreenIo.read {
    loop {
      ready = Keys.take_ready(max_bytes)
      if not ready.is_empty() { return :bytes(ready) }

      start = Clock.monotonic()
      patience = Keys.deadline().map(deadline => max(deadline - start, 1ms)) else forever
      answer = tasks.limit_waits(patience, () => ScreenIo.read(max_bytes))
      now = Clock.monotonic()
      Keys.count_silence(now - start)
      match answer {
        :bytes(bytes) => Keys.receive(bytes, now)
        :timed_out => {
          Keys.flush_if_due(now)
          if tasks.is_canceled() { return :timed_out }
        }
        else => return answer
      }
    }
  }
}

pub type Decoder {
  parser: tui.InputParser = tui.InputParser.new(max_paste_bytes),
  // When the parser has to stop waiting for the rest of a code.
  flush_at: MonotonicTime? = none,
  // How long we've listened since the last bytes. Time that's spent saving or searching doesn't
  // count, since the next bytes may have been there all along.
  silence: Duration = 0s,
  // The codes that haven't been passed on yet.
  ready: List<u8> = [],
  // The last bytes that the parser stopped waiting on, if nothing has come since.
  cut_off: List<u8> = [],
  // The parser has been given those again, so its next key has already had its turn.
  is_next_late: Bool = false,
}

pub fn Decoder.new() -> Decoder { Decoder {} }

// The event loop's tasks share the provider above, so its state is kept here.
pub shared port Keys = Decoder { take_ready, deadline, count_silence, receive, flush_if_due }

fn Decoder.take_ready(edit self, max_bytes: Size) -> List<u8> {
  taken = copy @ready.first_items(max_bytes)
  @ready.remove_range(0, taken.size)
  taken
}

fn Decoder.deadline(self) -> MonotonicTime? { @flush_at }

fn Decoder.count_silence(edit self, waited: Duration) { @silence += waited }

fn Decoder.receive(edit self, bytes: [u8], now: MonotonicTime) {
  front = replace(edit @cut_off, [])
  if @silence <= max_delay and continues(front, bytes) {
    @parser.push(front)
    @is_next_late = true
  }

  @parser.push(bytes)
  while @parser.next() is some(event) { @pass_on(event) }
  (@flush_at, @silence) = (@parser.next_timeout().map(timeout => now + timeout), 0s)
}

// Any other byte after Esc is a key of its own.
fn continues(front: [u8], bytes: [u8]) -> Bool {
  code = concat([front, bytes])
  not front.is_empty() and (code.starts_with("\x1b[") or code.starts_with("\x1bO"))
}

fn Decoder.flush_if_due(edit self, now: MonotonicTime) {
  if now < (@flush_at else return) { return }
  @parser.flush()
  while @parser.next() is some(event) {
    // The rest are fronts of codes, which the event loop would wait on in its turn.
    if event is :key(_, :plain) { @pass_on(event) }
    @cut_off = copy @parser.last_bytes()
  }

  (@flush_at, @is_next_late) = (none, false)
}

fn Decoder.pass_on(edit self, event: tui.Event) {
  is_late = replace(edit @is_next_late, false)
  match event {
    :paste(text) => @ready.extend("\x1b[200~{text}\x1b[201~")
    _ if is_late => {}
    :key(:escape, :plain) => @ready.extend(whole_escape)
    else => @ready.extend(@parser.last_bytes())
  }
}
