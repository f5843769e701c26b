// Names and measures. Each one's range is part of its type, so it's checked where it's read.

pub const max_lux = 100_000  // Direct sunlight.

pub type Lux = Int where 0 <= it <= max_lux

pub type Name = Text where is_name(it)

fn is_name(text: Str) -> Bool {
  1 <= text.size <= 64 and text.bytes.all(c => c is 'a'..='z' | '0'..='9' | '-' | '.' | '_')
}
