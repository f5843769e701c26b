// How much light one opening can take during an exhibition. This guides the planner, whose answers
// the ledgers check for themselves. Days are counted from the exhibition's first.
import ./days { Span }
import ./exposure
import ./ledger { Ledger }
import ./units { Minutes, Opening }

// The days from `first` up to, but not including, `end`.
pub data Stretch { first: Int, end: Int }

pub fn Stretch.size(self) -> Int { @end - @first }

pub fn Stretch.within(self, other: Stretch) -> Stretch? {
  (first, end) = (max(@first, other.first), min(@end, other.end))
  if first < end { Stretch { first, end } } else { none }
}

// Item i is the minutes of light before day i.
pub type Timetable { elapsed: List<Int> }

pub fn Timetable.new(minutes_each_day: [Minutes]) -> Timetable {
  var elapsed: List<Int> = [0]
  for day, minutes in minutes_each_day { elapsed.push(elapsed[day] + minutes) }
  Timetable { elapsed }
}

pub fn Timetable.minutes(self, stretch: Stretch) -> Int {
  @elapsed[stretch.end] - @elapsed[stretch.first]
}

// Returns the whole stretch if it has no open day.
pub fn Timetable.through_first_open_day(self, stretch: Stretch) -> Stretch {
  end = @elapsed.partition_point(minutes => minutes <= @elapsed[stretch.first])
  Stretch { first: stretch.first, end: min(end, stretch.end) }
}

// The part of a rolling period that's in the exhibition, and the lux-minutes that it has left.
type Limit { days: Stretch, spare: Int }

// The limits are in order of their first days, and of their ends too.
pub type Budget { limits: List<Limit> }

// Thousands of periods overlap an exhibition, but one that lies within another, and has no less to
// spare, can be left out. That usually leaves a few.
pub fn Budget.new(ledger: Ledger, opening: Opening, span: Span) -> Budget {
  var limits = List<Limit>()
  for period in exposure.periods(ledger.bookings, opening, ledger.terms.years, span) {
    first = max(period.first - span.first, 0)
    end = min(period.end - span.first, span.size())
    spare = max(ledger.terms.lux_minutes() - period.light, 0)  // History may have overspent.
    while limits.last() is some(earlier)
        and earlier.days.first == first
        and earlier.spare >= spare {
      _ = limits.pop()
    }

    if limits.last() is some(earlier) and earlier.days.end == end and earlier.spare <= spare {
      continue
    }

    limits.push(Limit { days: Stretch { first, end }, spare })
  }

  Budget { limits }
}

// The most work that one of the other methods can be.
pub fn Budget.size(self) -> Size { @limits.size }

// Roughly, the work of finding that this stretch is what's affordable.
pub fn Budget.effort(self, shown: Stretch) -> Int {
  searches = 50
  searches
    + @limits.partition_point(limit => limit.days.first <= shown.end)
    - @first_limit_in(shown)
}

// No choice of days can give the opening more lux-minutes than this.
pub fn Budget.most_light(self) -> Int {
  var light = 0, day = 0
  loop {
    limit = @limits[@limits.partition_point(earlier => earlier.days.first <= day) - 1]
    if limit.days.end == day { return light }
    (light, day) = (light + limit.spare, limit.days.end)
  }
}

// Returns the longest start of the stretch for which the opening can be lit at this level.
pub fn Budget.affordable(self, timetable: Timetable, wanted: Stretch, lux: Int) -> Stretch {
  var end = wanted.end
  for limit in @limits[@first_limit_in(wanted)..] {
    lit = limit.days.within(Stretch { first: wanted.first, end }) else break
    if lux * timetable.minutes(lit) <= limit.spare { continue }

    cutoff = timetable.elapsed[lit.first] + limit.spare / lux
    end = timetable.elapsed.partition_point(minutes => minutes <= cutoff) - 1
  }

  Stretch { first: wanted.first, end }
}

pub fn Budget.can_afford(self, timetable: Timetable, wanted: Stretch, lux: Int) -> Bool {
  start = @first_limit_in(wanted)

  // Neighboring limits are alike, so a sample of them usually finds any that's broken.
  for step in [64, 1] {
    for at in start..@limits.size by step {
      lit = @limits[at].days.within(wanted) else break
      if lux * timetable.minutes(lit) > @limits[at].spare { return false }
    }
  }

  true
}

// A negative level gives the light back.
pub fn Budget.spend(edit self, timetable: Timetable, stretch: Stretch, lux: Int) {
  start = @first_limit_in(stretch)
  for edit limit in @limits[start..] {
    lit = limit.days.within(stretch) else break
    limit.spare -= lux * timetable.minutes(lit)
  }
}

fn Budget.first_limit_in(self, stretch: Stretch) -> Size {
  @limits.partition_point(limit => limit.days.end <= stretch.first)
}
