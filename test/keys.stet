// What a terminal sends for the keys that have no character, for the tests and the scripts to
// share. Enter is "\r".
pub const up = "\x1b[A"
pub const down = "\x1b[B"
pub const right = "\x1b[C"
pub const left = "\x1b[D"
pub const escape = "\x1b"
pub const ctrl_c = "\x03"
pub const ctrl_z = "\x1a"

// The mouse's columns and rows count from 1.
pub fn click(column: Int, row: Int) -> Text { "\x1b[<0;{column};{row}M\x1b[<0;{column};{row}m" }

pub fn wheel_up(column: Int, row: Int) -> Text { "\x1b[<64;{column};{row}M" }
