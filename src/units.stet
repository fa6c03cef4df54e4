// Names and amounts. Each one's range is part of its type, so it's checked once, where it's read
// from a request or from the disk.
import time

pub type Watts = Int where 0 <= it <= 1_000_000
pub type Joules = Int where 0 <= it <= 1_000_000_000_000
pub type ByteCount = Int where 0 <= it <= 1_000_000_000_000_000
pub type PictureSize = Int where 1 <= it <= 1_000_000_000_000  // in bytes
pub type ByteRate = Int where 1 <= it <= 1_000_000_000_000     // per second

// How far the satellite leans to one side, in degrees. 0 is straight down.
pub type Roll = Int where -90 <= it <= 90

// A time, in seconds since 1970 began in UTC. The last is the end of the year 9999.
pub type Second = Int where 0 <= it <= 253_402_300_799

pub type Name = Text where is_name(it)

fn is_name(text: Str) -> Bool {
  1 <= text.size <= 64
    and text.bytes.all(c => c is 'a'..='z' | 'A'..='Z' | '0'..='9' | '-' | '_' | '.')
}

// Reads an RFC 3339 time that's a whole second.
pub fn parse_time(text: Str) -> Second? {
  (seconds, nanoseconds) = (time.Timestamp.parse(text) catch _ { return none }).to_parts()
  if nanoseconds == 0 { Second.of(seconds) } else { none }
}

pub fn time_text(at: Second) -> Text { "{time.Timestamp.of(Moment.from_seconds(at))}" }
