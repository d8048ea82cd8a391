// Keys for the other tests to press.
pub const up = "\x1b[A"
pub const down = "\x1b[B"
pub const right = "\x1b[C"
pub const left = "\x1b[D"
pub const home = "\x1b[H"
pub const end = "\x1b[F"
pub const delete = "\x1b[3~"
pub const clear_field = "\x15"  // Ctrl-U
pub const escape = "\x1b"
pub const ctrl_c = "\x03"
pub const ctrl_z = "\x1a"

// Each shape of code that terminals send for a key, a click or a paste.
pub table Code | bytes: Str {
  left         | left
  down         | down
  keypad_left  | "\x1bOD"
  ctrl_left    | "\x1b[1;5D"
  shift_left   | "\x1bO1;2D"
  rxvt_up      | "\x1bOa"
  delete       | delete
  console_f4   | "\x1b[[D"
  click        | "\x1b[<0;9;15M"
  old_click    | "\x1b[M D*"
  paste        | "\x1b[200~Deo]\x1b[201~"
  accent       | "é"
}
