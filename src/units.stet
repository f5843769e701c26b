// Names and measures. Each one's range is part of its type, so it's checked where it's read.
import bytes { Bytes }

pub const max_lux = 100_000  // Direct sunlight.
pub const max_allowance = 1_000_000_000
pub const max_openings = 1_000

pub type Lux = Int where 0 <= it <= max_lux

pub type LuxHours = Int where 0 <= it <= max_allowance

// How long the lamps are on in one day.
pub type Minutes = u16 where it <= 24 * 60

// A pair of facing pages in a book. An object that isn't a book has only opening 1.
pub type Opening = Int where 1 <= it <= max_openings

pub type Name = Text where is_name(it)

fn is_name(text: Str) -> Bool {
  1 <= text.size <= 64 and text.bytes.all(c => c is 'a'..='z' | '0'..='9' | '-' | '.' | '_')
}

// The lamps' time on each day of the week, from Monday.
pub type Week = [Minutes; 7]

// An object, or one opening of it.
pub data Item { object: Name, opening: Opening? }

pub Item is Bytes

pub Item is Shown {
  fn text(self) -> Text {
    if @opening is some(number) { "{@object}/{number}" } else { @object }
  }
}

// An object, or the first and last of a range of its openings.
pub data Pick { object: Name, openings: (Opening, Opening)? }

// Rounds up, so that light is never understated.
pub fn lux_hours(lux_minutes: Int) -> Int {
  claim 0 <= result * 60 - lux_minutes < 60

  lux_minutes.ceil_div(60)
}

// Writes 450 minutes as 7h30.
pub fn hours_text(minutes: Int) -> Text {
  if minutes % 60 == 0 { "{minutes / 60}" } else { "{minutes / 60}h{(minutes % 60).zero_pad(2)}" }
}
