// What a terminal sends for each key that the tests press.
pub const left = "\x1b[D"
pub const up = "\x1b[A"
pub const page_down = "\x1b[6~"
pub const f1 = "\x1bOP"
pub const f2 = "\x1bOQ"
pub const shift_tab = "\x1b[Z"
pub const backspace = "\x7f"
pub const escape = "\x1b"
pub const ctrl_c = "\x03"
pub const ctrl_d = "\x04"
pub const ctrl_g = "\x07"
pub const ctrl_k = "\x0b"
pub const ctrl_o = "\x0f"
pub const ctrl_q = "\x11"
pub const ctrl_r = "\x12"
pub const ctrl_s = "\x13"
pub const ctrl_w = "\x17"
pub const ctrl_y = "\x19"
pub const ctrl_z = "\x1a"
