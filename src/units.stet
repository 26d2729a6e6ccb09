// Names and quantities. Each one's range is part of its type, so it's checked once, where it's read
// from a request or from the disk. The ranges are far beyond what a site needs.

pub type Name = Text where is_name(it)
pub type Time = Int where 0 <= it <= 253_402_300_799  // Seconds since 1970, up to the year 9999.
pub type Seconds = Int where 1 <= it <= 7 * 24 * 3_600
pub type LitresPerMinute = Int where 1 <= it <= 100_000

fn is_name(text: Str) -> Bool {
  1 <= text.size <= 32
    and text.bytes.all(c => c is 'a'..='z' | 'A'..='Z' | '0'..='9' | '-' | '_' | '.')
}
