// Totals one opening's light in time that grows only with its booked days. Every ledger is checked
// this way as the store loads it or compacts its journal, while the clients wait.
import ./bookings { Booking, are_apart }
import ./days { Day, Years, period_end }
import ./exposure { Period, light_in, light_on }
import ./units { Opening }

// The days on which the opening is shown, in order. `totals[i]` is its light on the first i of
// them.
type Tally { shown: List<Day> = [], totals: List<Int> = [0] }

// Whether it has counted the days before `end`.
spec fn Tally.is_right(self, bookings: [Booking], opening: Opening, end: Int) -> Bool {
  @totals.size == @shown.size + 1
    and (every later in 0..@shown.size {
      @shown[later] < end and every earlier in 0..later { @shown[earlier] < @shown[later] }
    })
    and (every day in days.earliest..end {
      @shown.has(day) or light_on(bookings, opening, day) == 0
    })
    and (every i, day in @shown {
      @totals[i] == light_in(bookings, opening, days.earliest, day)
    })
    and @totals[@shown.size] == light_in(bookings, opening, days.earliest, end)
}

fn Tally.new(bookings: [Booking], opening: Opening) -> Tally {
  proved require are_apart(bookings)
  claim result.is_right(bookings, opening, days.latest + 1)

  var tally = Tally {}
  for done, booking in bookings {
    invariant tally.is_right(
      bookings,
      opening,
      if done == 0 { days.earliest } else { bookings[done - 1].span.last + 1 },
    )

    if not booking.lights(opening) { continue }
    for i, minutes in booking.minutes {
      invariant tally.is_right(bookings, opening, booking.span.first + i)

      tally.totals.push(tally.totals[tally.shown.size] + booking.lux * minutes)
      tally.shown.push(booking.span.first + i)
    }
  }

  tally
}

fn Tally.light_before(self, end: Int) -> Int { @totals[@shown.partition_point(day => day < end)] }

// Returns the periods that begin on a day when the opening is shown, and have a day from `from` on.
// Their `ahead` counts from there.
pub fn periods(bookings: [Booking], opening: Opening, years: Years, from: Day) -> List<Period> {
  proved require are_apart(bookings)
  claim every period in result { period.is_right(bookings, opening, years, from) }

  // No other period need be checked, since moving one up to its first lit day loses no light.
  claim every first: Day {
    end = period_end(first, years)
    light_in(bookings, opening, max(first, from), end) == 0 or any period in result {
      period.ahead != 0 and period.light >= light_in(bookings, opening, first, end)
    }
  }

  tally = Tally(bookings, opening)
  proof counts_any_day(tally, bookings, opening, from)
  received = tally.light_before(from)
  var found = List<Period>()
  for i, first in tally.shown {
    invariant every period in found { period.is_right(bookings, opening, years, from) }
    invariant every day in tally.shown[..i] {
      period_end(day, years) <= from or any period in found { period.first == day }
    }

    if first + 366 * years <= from { continue }  // Old history needn't wait for the calendar.
    end = period_end(first, years)
    if end <= from { continue }

    proof adds_up(bookings, opening, days.earliest, first, end)
    proof adds_up(bookings, opening, days.earliest, from, end)
    proof adds_up(bookings, opening, days.earliest, min(first, from), max(first, from))
    (before, through) = (tally.totals[i], tally.light_before(end))
    ahead = through - max(before, received)
    found.push(Period { first, end, light: through - before, ahead })
  }

  prove every first: Day {
    end = period_end(first, years)
    light_in(bookings, opening, max(first, from), end) == 0 or any period in found {
      period.ahead != 0 and period.light >= light_in(bookings, opening, first, end)
    }
  } by {
    end = period_end(first, years)
    if light_in(bookings, opening, max(first, from), end) != 0 {
      if tally.shown.find_where(day => day >= first) is some(at) {
        moving_up_loses_nothing(bookings, opening, years, from, first, tally.shown[at])
      } else {
        none_between(tally, bookings, opening, max(first, from), end)
      }
    }
  }

  found
}

// ## Proofs

proof fn adds_up(bookings: [Booking], opening: Opening, first: Int, middle: Int, end: Int) {
  require first <= middle <= end
  claim light_in(bookings, opening, first, end)
    == light_in(bookings, opening, first, middle) + light_in(bookings, opening, middle, end)
  claim light_in(bookings, opening, first, middle) >= 0
    and light_in(bookings, opening, middle, end) >= 0
}

proof fn none_between(tally: Tally, bookings: [Booking], opening: Opening, first: Int, end: Int) {
  require tally.is_right(bookings, opening, days.latest + 1), first >= days.earliest
  require every day in tally.shown { day < first or day >= end }
  claim light_in(bookings, opening, first, end) == 0
}

proof fn counts_any_day(tally: Tally, bookings: [Booking], opening: Opening, end: Int) {
  require tally.is_right(bookings, opening, days.latest + 1), end >= days.earliest
  claim tally.light_before(end) == light_in(bookings, opening, days.earliest, end)

  at = tally.shown.partition_point(day => day < end)
  next = if at < tally.shown.size { Int(tally.shown[at]) } else { days.latest + 1 }
  none_between(tally, bookings, opening, min(end, next), max(end, next))
}

proof fn moving_up_loses_nothing(
  bookings: [Booking],
  opening: Opening,
  years: Years,
  from: Day,
  first: Day,
  later: Day,
) {
  require first <= later, light_in(bookings, opening, first, later) == 0
  require light_in(bookings, opening, max(first, from), period_end(first, years)) != 0
  claim period_end(later, years) > from
  claim light_in(bookings, opening, max(later, from), period_end(later, years)) != 0
  claim light_in(bookings, opening, later, period_end(later, years))
    >= light_in(bookings, opening, first, period_end(first, years))

  (end, later_end) = (period_end(first, years), period_end(later, years))
  adds_up(bookings, opening, first, max(first, from), end)
  if end <= later { adds_up(bookings, opening, first, end, later) }
  adds_up(bookings, opening, later, end, later_end)
}
