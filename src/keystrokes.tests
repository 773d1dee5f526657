// What a terminal sends for each key, and the runs of keys that the tests share. Positions count
// from 1, as they do on the screen.

pub const left = "\x1b[D"
pub const right = "\x1b[C"
pub const up = "\x1b[A"
pub const down = "\x1b[B"
pub const home = "\x1b[H"
pub const end = "\x1b[F"
pub const page_up = "\x1b[5~"
pub const page_down = "\x1b[6~"
pub const insert = "\x1b[2~"
pub const delete = "\x1b[3~"
pub const backspace = "\x7f"
pub const escape = "\x1b"
pub const f1 = "\x1bOP"

pub const shift_left = "\x1b[1;2D"
pub const shift_right = "\x1b[1;2C"
pub const shift_end = "\x1b[1;2F"
pub const shift_page_up = "\x1b[5;2~"
pub const shift_page_down = "\x1b[6;2~"

pub const ctrl_home = "\x1b[1;5H"
pub const ctrl_end = "\x1b[1;5F"
pub const ctrl_shift_end = "\x1b[1;6F"
pub const ctrl_c = "\x03"
pub const ctrl_d = "\x04"
pub const ctrl_e = "\x05"
pub const ctrl_g = "\x07"
pub const ctrl_h = "\x08"
pub const ctrl_l = "\x0c"
pub const ctrl_n = "\x0e"
pub const ctrl_q = "\x11"
pub const ctrl_r = "\x12"
pub const ctrl_s = "\x13"
pub const ctrl_t = "\x14"
pub const ctrl_u = "\x15"
pub const ctrl_y = "\x19"
pub const ctrl_z = "\x1a"

pub fn pasted(text: Str) -> Text { "\x1b[200~{text}\x1b[201~" }

pub fn go_to(position: Int) -> Text { "{ctrl_g}{position}\r" }

pub fn selecting(first: Int, last: Int) -> Text {
  go_to(first) + shift_right.repeat(last - first + 1)
}

pub fn removing(first: Int, last: Int) -> Text { selecting(first, last) + delete }

// Keys that edit, move, and open and fill in the dialogs, for generated tests to choose from.
pub const any_keys: List<Text> = [
  "a",
  "n",
  "3",
  "2..9",
  " ",
  "e",
  "?",
  "\t",
  "\r",
  backspace,
  right,
  down,
  shift_right,
  ctrl_end,
  page_down,
  delete,
  home,
  escape,
  ctrl_e,
  ctrl_g,
  ctrl_l,
  ctrl_n,
  ctrl_r,
  ctrl_y,
  ctrl_z,
  ctrl_n + "b\t2..9\t \r",
]
