// Names and measures. Each one's range is part of its type, so it's checked where it's read.

pub const max_lux = 100_000  // Direct sunlight.
pub const max_allowance = 1_000_000_000
pub const max_openings = 1_000

pub type Lux = Int where 0 <= it <= max_lux

pub type LuxHours = Int where 0 <= it <= max_allowance

// How long the lamps are on in one day.
pub type Minutes = u16 where it <= 24 * 60

// A pair of facing pages in a book. An object that isn't a book has only opening 1.
pub type Opening = Int where 1 <= it <= max_openings

pub type Name = Text where is_name(it)

fn is_name(text: Str) -> Bool {
  1 <= text.size <= 64 and text.bytes.all(c => c is 'a'..='z' | '0'..='9' | '-' | '.' | '_')
}
