// What a file starts with, from "The session" in FORMAT.md.

pub const signature = "DOGS"

// Version 1 has no list of legs, since each has just one joint. Version 3 may have exact stretches,
// which a reader of version 2 would take for damage.
pub type Version = u8 where 1 <= it <= 3

// Samples in a second.
pub type Rate = Int where 1 <= it < 1 << 32
