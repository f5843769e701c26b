import random
import ./bookings { Booking }
import ./ledger { Terms }

const tomorrow = 20_819
const week: units.Week = [0, 60, 60, 60, 60, 90, 30]

fn lit(first: Int, size: Int, lux: units.Lux) -> Booking {
  span = Span { first, last: first + size - 1 }
  Booking { span, purpose: :loan("tate"), opening: none, lux, minutes: span.minutes_each_day(week) }
}

fn accepts(ledger: Ledger, booking: Booking) -> Bool {
  var trial = copy ledger
  trial.book([booking], tomorrow) catch _ { return false }
  true
}

test "a budget affords just the days that the ledger accepts" {
  var rng = random.new(each(0..200))
  var ledger = Ledger(Terms { allowance: rng.below(1_500), years: 1, dimmest: 1, brightest: 50 }, 1)
  span = Span { first: tomorrow, last: tomorrow + rng.below(700) }
  history = lit(tomorrow - 400 + rng.below(300), 1 + rng.below(100), 10)
  loan = lit(span.last + 1 + rng.below(300), 1 + rng.below(100), 10)
  for booking in [history, loan] {
    if accepts(ledger, booking) { ledger.book([booking], tomorrow) }
  }

  timetable = Timetable(span.minutes_each_day(week))
  var budget = Budget(ledger, 1, span), first = rng.below(20)
  var light_left = budget.most_light()
  while first < span.size() {
    lux = 1 + rng.below(50)
    found = budget.affordable(timetable, Stretch { first, end: span.size() }, lux)
    expect found.end == span.size()
      or not accepts(ledger, lit(tomorrow + first, found.size() + 1, lux))
    for end in found.end..=min(found.end + 1, span.size()) {
      expect budget.can_afford(timetable, Stretch { first, end }, lux) == (end == found.end)
    }

    if found.size() > 0 {
      ledger.book([lit(tomorrow + first, found.size(), lux)], tomorrow)
      budget.spend(timetable, found, lux)
      light_left -= lux * timetable.minutes(found)
      expect light_left >= 0
    }

    first = found.end + 1 + rng.below(200)
  }
}

test "a stretch's start runs through its first open day, or to its end if it has none" {
  minutes: List<units.Minutes> = [0, 0, 60, 1, 0, 60, 0, 0]
  first = each(0..8)
  for end in first + 1..=8 {
    size = minutes[first..end].find_where(open => open > 0).map(at => at + 1) else (end - first)
    expect Timetable(minutes).through_first_open_day(Stretch { first, end })
      == Stretch { first, end: first + size }
  }
}
