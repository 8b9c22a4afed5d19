// What a terminal sends for the keys that aren't characters. Enter is "\r", and Tab is "\t".
pub const up = "\x1b[A"
pub const down = "\x1b[B"
pub const right = "\x1b[C"
pub const left = "\x1b[D"
pub const delete = "\x1b[3~"
pub const page_down = "\x1b[6~"
pub const escape = "\x1b"
pub const backspace = "\x7f"

pub const ctrl_a = "\x01"
pub const ctrl_c = "\x03"
pub const ctrl_h = "\x08"
pub const ctrl_q = "\x11"
pub const ctrl_r = "\x12"
pub const ctrl_u = "\x15"

pub fn pasted(text: Str) -> Text { "\x1b[200~{text}\x1b[201~" }
