// Names and amounts. Each one's range is part of its type, so it's checked once, where it's read
// from a request or from the disk.

pub type Watts = Int where 0 <= it <= 1_000_000
pub type Joules = Int where 0 <= it <= 1_000_000_000_000
pub type ByteCount = Int where 0 <= it <= 1_000_000_000_000_000
