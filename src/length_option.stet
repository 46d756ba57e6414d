// What `--crossings` asks for: the number of crossings in a match.

pub type Length = Int where it >= 1, "must be at least 1"

pub const default_length = 5
