// A plain model of NOTES.md's rules, which keeps a line for each day that an object spends
// anywhere. It uses none of the desk's code. Days are counted from 2024-01-01, which was a Monday.
import time

pub const items: [Str; 5] = ["iris", "rose", "book/1", "book/2", "book/3"]
pub const day_count = 4_000

pub fn date(day: Int) -> time.Date {
  time.Date { year: 2024, month: 1, day: 1 }.plus_days(day) else panic("the test's days are few")
}

pub fn day_of(text: Str) -> Int {
  time.days_between(date(0), time.Date.parse(text) else panic("not a date"))
}

pub fn object_of(item: Str) -> Text { item.cut('/').0 }

// For periods of one to three years, the first day that each day's period leaves out.
pub const anniversaries: List<List<Int>> = List.filled_by(4, years => find_anniversaries(years))

fn find_anniversaries(years: Int) -> List<Int> {
  dates = List.filled_by(day_count, day => date(day)).map(on => (on.year + 0, on.month, on.day))
  dates.map(((year, month, day)) => dates.partition_point(on => on < (year + years, month, day)))
}

pub data Terms { allowance: Int, years: Int, dimmest: Int = 30, brightest: Int = 50 }

// A display and a loan have their own minutes, and an exhibition is lit for the museum's.
pub type Use = display(minutes: Int) | loan(minutes: Int) | exhibition(name: Text, case: Text)

// `start` is the first day of the booking that this day belongs to.
pub data Entry { item: Text, day: Int, start: Int, lux: Int, use: Use }

pub fn Entry.is_in(self, exhibition: Str) -> Bool {
  @use is :exhibition(name, _) and name == exhibition
}

pub fn Entry.case(self) -> Text? {
  if @use is :exhibition(_, case) { case } else { none }
}

pub data Model {
  terms: Map<Text, Terms>,
  today: Int = 1_103,  // 2027-01-08
  minutes: List<Int> = List.filled(day_count, 480),
  entries: List<Entry> = [],
}

fn Model.minutes_of(self, entry: Entry) -> Int {
  match entry.use {
    :display(minutes) | :loan(minutes) => minutes
    :exhibition(_, _) => @minutes[entry.day]
  }
}

// In lux-minutes.
fn Model.light(self, entry: Entry) -> Int { entry.lux * @minutes_of(entry) }

// Item i is the light before day i.
fn Model.running_light(self, item: Str) -> List<Int> {
  var light = List.filled(day_count + 1, 0)
  object = object_of(item)
  for entry in @entries {
    if entry.item == item or entry.item == object { light[entry.day + 1] += @light(entry) }
  }

  for day in 0..day_count { light[day + 1] += light[day] }
  light
}

pub fn Model.keeps_the_rules(self) -> Bool {
  places = @entries.map(entry => (object_of(entry.item), entry.day))
  cases = @entries.filter_map(entry => (try entry.case(), entry.day))
  Set.of(places).size == places.size
    and Set.of(cases).size == cases.size
    and @entries.all(e => e.day <= @today or e.lux <= @terms[object_of(e.item)].brightest)
    and items.all(item => @is_within_allowance(item))
}

fn Model.is_within_allowance(self, item: Str) -> Bool {
  (light, terms) = (@running_light(item), @terms[object_of(item)])
  for first, end in anniversaries[terms.years] {
    has_light_to_come = light[end] > light[max(first, @today + 1)]
    if has_light_to_come and light[end] - light[first] > 60 * terms.allowance { return false }
  }

  true
}

// Returns the first day and the lux-hours of the fullest period that hasn't ended.
pub fn Model.fullest(self, item: Str) -> (Int, Int) {
  light = @running_light(item)
  var best = (0, 0)
  for first, end in anniversaries[@terms[object_of(item)].years] {
    if end > @today + 1 and light[end] - light[first] > best.1 {
      best = (first, light[end] - light[first])
    }
  }

  (best.0, rounded_up(best.1))
}

fn rounded_up(lux_minutes: Int) -> Int { (lux_minutes + 59) / 60 }

// The row that LIGHT has to print, with one space between its words.
pub fn Model.light_row(self, item: Str) -> Text {
  (light, terms) = (@running_light(item), @terms[object_of(item)])
  (received, reserved) = (light[@today + 1], light[day_count] - light[@today + 1])
  (first, used) = @fullest(item)
  last = anniversaries[terms.years][first] - 1
  period: Text = if used == 0 { "-" } else { "{date(first)} to {date(last)}" }
  "{item} {rounded_up(received)} {rounded_up(reserved)} {period} {used} {terms.allowance - used}"
}

// Names the booking that first lights the item after today, on any of these days.
pub fn Model.next_light(self, item: Str, first: Int, last: Int) -> Text? {
  lit = @entries.filter(entry => {
    is_shown = entry.item == item or entry.item == object_of(item)
    is_shown and max(first, @today + 1) <= entry.day <= last and @light(entry) > 0
  })

  next = try lit.min_by(entry => entry.day)
  "{next.use.purpose()}, from {date(next.start)}"
}

fn Use.purpose(self) -> Text {
  match self {
    :display(_) => "display in hall"
    :loan(_) => "loan to tate"
    :exhibition(name, case) => "exhibition {name}, case {case}"
  }
}

// The rows that DIARY has to print.
pub fn Model.diary(self, object: Str) -> List<Text> {
  entries = @entries.filter(entry => object_of(entry.item) == object).sorted_by(entry => entry.day)
  var rows = List<Text>()
  for days in entries.chunks_by(entry => entry.start) {
    Entry { item, day, lux, use, .. } = days[0]
    minutes = days.sum(entry => @minutes_of(entry))
    hours = "{minutes / 60}h{(minutes % 60).zero_pad(2)}".trim_suffix("h00")
    dates = "{date(day)} {date(days[days.size - 1].day)}"
    rows.push("{dates} {item} {lux} {hours} {rounded_up(lux * minutes)} {use.purpose()}")
  }

  rows
}

// The rows that CALENDAR has to print: a job for each day on which a case differs from the last.
pub fn Model.calendar(self, exhibition: Str) -> List<Text> {
  shown =
    Map.of(@entries.filter(entry => entry.is_in(exhibition)), e => ((e.day, e.case() else ""), e))
  var jobs = List<(Int, Text)>()
  for (day, case), entry in shown {
    object = object_of(entry.item)
    if not shown.has((day + 1, case)) { jobs.push((day + 1, "{case} remove {object}")) }
    if entry.start != day { continue }

    if shown.get((day - 1, case)) is some(earlier) and earlier.item == entry.item {
      if earlier.lux != entry.lux {
        jobs.push((day, "{case} set {entry.item} to {entry.lux} lux"))
      }

      continue
    }

    verb: Text = match shown.get((day - 1, case)).map(earlier => object_of(earlier.item)) {
      none => "install"
      some(outgoing) => if outgoing == object { "turn to" } else { "replace {outgoing} with" }
    }

    jobs.push((day, "{case} {verb} {entry.item} at {entry.lux} lux"))
  }

  weekdays = ["Mon", "Tue", "Wed", "Thu", "Fri", "Sat", "Sun"]
  jobs.sorted().map(((day, job)) => "{date(day)} {weekdays[day % 7]} {job}")
}
