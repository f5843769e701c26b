// Days, ranges of days, and rolling periods. A day is a number, counted from 1970-01-01.
import bytes { Bytes }
import time
import ./units { Minutes, Week }

pub const earliest = -62_091  // 1800-01-01
pub const latest = 120_529    // 2299-12-31
pub const max_years = 100

pub type Day = Int where earliest <= it <= latest

// Today's date by the machine's clock, which may be wrong, and even outside the calendar.
pub data ClockDate { today: Int }

pub ClockDate is Shown {
  fn text(self) -> Text { "{date(@today)}" }
}

// The length of a rolling period.
pub type Years = Int where 1 <= it <= max_years

// Both days are included.
pub data Span { first: Day, last: Day } where first <= last

pub Span is Bytes

pub Span is Shown {
  fn text(self) -> Text { "{date(@first)} to {date(@last)}" }
}

pub fn Span.size(self) -> Size { @last - @first + 1 }

pub fn Span.has(self, day: Int) -> Bool { @first <= day <= @last }

pub fn Span.covers(self, other: Span) -> Bool { @first <= other.first and other.last <= @last }

pub fn Span.overlaps(self, other: Span) -> Bool {
  claim result == any day in @first..@last + 1 { other.first <= day <= other.last }

  @first <= other.last and other.first <= @last
}

// Returns the part that comes before a day, if there's any.
pub fn Span.before(self, day: Day) -> Span? {
  if @first < day { Span { first: @first, last: min(@last, day - 1) } } else { none }
}

pub fn Span.minutes_each_day(self, week: Week) -> List<Minutes> {
  claim result.size == @last - @first + 1
  claim every i in 0..result.size { result[i] == minutes_on(@first + i, week) }

  List.filled_by(@size(), i => minutes_on(@first + i, week))
}

pub fn minutes_on(day: Day, week: Week) -> Minutes {
  claim result == week[(day + 3).floor_mod(7)]  // Day 0 was a Thursday.

  week[date(day).weekday() - 1]
}

pub fn parse(text: Str) -> Day? { Day.of((try time.Date.parse(text)).day_number()) }

pub fn date(day: time.DayNumber) -> time.Date { time.Date.from_day_number(day) }

// Returns the day after the last one of the rolling period that begins on `first`. That's the same
// date some years later, or 1 March if there's no 29 February in that year.
pub fn period_end(first: Day, years: Years) -> Int {
  claim first + 365 * years <= result <= first + 366 * years
  claim is_before_anniversary(result - 1, first, years)
    and not is_before_anniversary(result, first, years)

  start = date(first)
  month_later = time.Date { year: start.year + years, month: start.month, day: 1 }
  month_later.day_number() + start.day - 1
}

spec fn is_before_anniversary(day: time.DayNumber, first: Day, years: Years) -> Bool {
  (on, start) = (date(day), date(first))
  (on.year - years, Int(on.month), Int(on.day))
    < (Int(start.year), Int(start.month), Int(start.day))
}
