// Names and quantities. Each one's range is part of its type, so it's checked once, where it's read
// from a request or from the disk. The ranges are far beyond what a site needs.

const max_time = 253_402_300_799  // The end of the year 9999.
const max_seconds = 7 * 24 * 3_600

pub type Name = Text where is_name(it)
pub type Time = Int where 0 <= it <= max_time  // In seconds since 1970.
pub type Seconds = Int where 1 <= it <= max_seconds
pub type Patience = Int where 0 <= it <= max_seconds  // In seconds.
pub type Deadline = Int where 0 <= it <= max_time + max_seconds
pub type Litres = Int where 0 <= it <= 100_000
pub type LitresPerMinute = Int where 1 <= it <= 100_000

fn is_name(text: Str) -> Bool {
  1 <= text.size <= 32
    and text.bytes.all(c => c is 'a'..='z' | 'A'..='Z' | '0'..='9' | '-' | '_' | '.')
}
