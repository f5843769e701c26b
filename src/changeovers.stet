// An exhibition's rules for when the technicians may change what a case shows.
import bytes { Bytes }
import ./days { Day, date }

pub const max_shortest = 3_653
pub const weekday_names: [Str; 7] = ["mon", "tue", "wed", "thu", "fri", "sat", "sun"]

// The fewest days in a stint.
pub type Shortest = Int where 1 <= it <= max_shortest

// The defaults allow anything.
pub data Changeovers {
  shortest: Shortest = 1,
  weekdays: [Bool; 7] = [true; 7],  // From Monday.
  dates: List<Day> = [],
  ruled_out: List<Day> = [],
}

pub Changeovers is Bytes

pub Changeovers is Shown {
  fn text(self) -> Text {
    var words = List<Text>()
    for at, name in weekday_names {
      if @weekdays[at] { words.push(name) }
    }

    if words.size == 7 { words = ["any"] }
    for day in Set.of(@dates).keys().sorted() { words.push("{date(day)}") }
    for day in Set.of(@ruled_out).keys().sorted() { words.push("-{date(day)}") }
    "shortest {@shortest}, on {words.join(" ")}"
  }
}

pub fn Changeovers.allows(self, day: Day) -> Bool {
  // Day 0 was a Thursday.
  claim result
    == (not @ruled_out.has(day) and (@weekdays[(day + 3).floor_mod(7)] or @dates.has(day)))

  (@weekdays[date(day).weekday() - 1] or @dates.has(day)) and not @ruled_out.has(day)
}
