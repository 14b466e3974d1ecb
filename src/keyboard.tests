// What a terminal sends for the keys that aren't letters.
pub const down = "\x1b[B"
pub const left = "\x1b[D"
pub const right = "\x1b[C"
pub const home = "\x1b[H"
pub const end = "\x1b[F"
pub const page_down = "\x1b[6~"
pub const enter = "\r"
pub const escape = "\x1b"
pub const control_c = "\x03"

// The keys that open a pair by its row in the list.
pub fn open_row(row: Size) -> Text { "l{home}{down.repeat(row)}{enter}" }
