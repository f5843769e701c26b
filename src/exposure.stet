// Adds up the light that one opening receives. Light is counted in lux-minutes, so sums are exact.
import ./bookings { Booking }
import ./days { Day, Span, Years, period_end }
import ./units { Opening }

// ## What the totals mean

// Brightness multiplied by time, if the booking covers this day and this opening.
pub spec fn dose(booking: Booking, opening: Opening, day: Int) -> Int {
  claim result >= 0

  if day < booking.span.first or day > booking.span.last { return 0 }
  if booking.opening is some(shown) and shown != opening { return 0 }
  booking.lux * booking.minutes[day - booking.span.first]
}

pub spec fn light_on(bookings: [Booking], opening: Opening, day: Int) -> Int {
  claim result >= 0

  bookings.sum(booking => dose(booking, opening, day))
}

// The light on the days from `first` up to, but not including, `end`.
pub spec fn light_in(bookings: [Booking], opening: Opening, first: Int, end: Int) -> Int {
  range_list(first, end).sum(day => light_on(bookings, opening, day))
}

pub proof fn includes_each_day(
  bookings: [Booking],
  opening: Opening,
  first: Int,
  end: Int,
  day: Int,
) {
  require first <= day < end
  claim light_in(bookings, opening, first, end) >= light_on(bookings, opening, day)

  prove range_list(first, end)[day - first] == day
}

// ## Working them out

// Returns the light on each day from `first` up to `end`.
pub fn daily_light(bookings: [Booking], opening: Opening, first: Int, end: Int) -> List<Int> {
  require first <= end
  claim result.size == end - first
  claim every i in 0..result.size { result[i] == light_on(bookings, opening, first + i) }

  var light = List.filled(end - first, 0)
  for booking in bookings {
    if booking.lights(opening) { add_doses(edit light, first, booking, opening) }
  }

  light
}

fn add_doses(edit light: List<Int>, first: Int, booking: Booking, opening: Opening) {
  require booking.lights(opening)
  claim light.size == old light.size
  claim every i in 0..light.size {
    light[i] == (old light)[i] + dose(booking, opening, first + i)
  }

  offset = booking.span.first - first
  for i in max(offset, 0)..min(offset + booking.minutes.size, light.size) {
    light[i] += booking.lux * booking.minutes[i - offset]
  }
}

// Returns the light from `first` up to `end`, in time that doesn't grow with the unbooked days.
pub fn total_light(bookings: [Booking], opening: Opening, first: Int, end: Int) -> Int {
  require first <= end
  claim result == light_in(bookings, opening, first, end)

  var total = 0
  for done, booking in bookings {
    invariant total == light_in(bookings[..done], opening, first, end)

    total += total_dose(booking, opening, first, end)
  }

  total
}

pub fn total_dose(booking: Booking, opening: Opening, first: Int, end: Int) -> Int {
  require first <= end
  claim result == range_list(first, end).sum(day => dose(booking, opening, day))

  if not booking.lights(opening) { return 0 }

  var total = 0
  (from, to) = (booking.span.first.clamp(first, end), (booking.span.last + 1).clamp(first, end))
  for day in from..to {
    invariant total == range_list(first, day).sum(earlier => dose(booking, opening, earlier))

    total += booking.lux * booking.minutes[day - booking.span.first]
  }

  total
}

// Item i is the light in the i days that begin on `first`.
fn running_totals(bookings: [Booking], opening: Opening, first: Int, end: Int) -> List<Int> {
  require first <= end
  claim result.size == end - first + 1
  claim every i in 0..result.size { result[i] == light_in(bookings, opening, first, first + i) }

  var totals: List<Int> = [0]
  for done, light in daily_light(bookings, opening, first, end) {
    totals.push(totals[done] + light)
  }

  totals
}

// One rolling period. `ahead` is the part of its light that falls on or after some chosen day.
pub data Period { first: Day, end: Int, light: Int, ahead: Int }

pub fn Period.dates(self) -> Text { "{days.date(@first)} to {days.date(@end - 1)}" }

pub spec fn Period.is_right(
  self,
  bookings: [Booking],
  opening: Opening,
  years: Years,
  chosen: Day,
) -> Bool {
  @end == period_end(@first, years)
    and @light == light_in(bookings, opening, @first, @end)
    and @ahead == light_in(bookings, opening, max(@first, chosen), @end)
}

// Returns each period that has a day of the span, earliest first. Their `ahead` counts from the
// span's first day.
pub fn periods(bookings: [Booking], opening: Opening, years: Years, span: Span) -> List<Period> {
  claim every period in result {
    period.is_right(bookings, opening, years, span.first) and period.end > span.first
  }

  claim every first: Day {
    if first <= span.last and period_end(first, years) > span.first {
      any period in result { period.first == first }
    }
  }

  origin = max(span.first - 366 * years, days.earliest)
  totals = running_totals(bookings, opening, origin, span.last + 366 * years)
  var found = List<Period>()
  for first in origin..span.last + 1 {
    end = period_end(first, years)
    if end <= span.first { continue }

    light = totals[end - origin] - totals[first - origin]
    ahead = totals[end - origin] - totals[max(first, span.first) - origin]
    found.push(Period { first, end, light, ahead })
  }

  found
}
