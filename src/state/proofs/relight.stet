// Why the calendar and the bookings still agree after RELIGHT.
part of state

// ## What happens to the calendar

// Whether one stint of the rotation at `at` has been split, and the calendars are otherwise the
// same.
spec fn State.is_calendar_split(
  self,
  was: State,
  name: Name,
  at: Int,
  whole: Stint,
  day: Day,
  lux: Lux,
) -> Bool {
  (now, earlier) = (@calendar(name), was.calendar(name))
  (every other: Name { other == name or @calendar(other) == was.calendar(other) })
    and 0 <= at < earlier.size
    and now.size == earlier.size
    and (every i in 0..now.size {
      i == at or (now[i] == earlier[i] and earlier[i].case != earlier[at].case)
    })
    and now[at].case == earlier[at].case
    and earlier[at].stints.has(whole)
    and whole.span.has(day)
    and is_one_stint_split(now[at].stints, earlier[at].stints, whole, day, lux)
}

// ## What happens to the bookings

// Whether the stint's booking has given way to its part before `day` and one for the rest.
spec fn State.is_rebooked(
  self,
  was: State,
  name: Name,
  case: Name,
  whole: Stint,
  day: Day,
  lux: Lux,
) -> Bool {
  (now, earlier) = (@bookings(whole.item.object), was.bookings(whole.item.object))
  is_nothing_lost = every old_booking in earlier {
    if old_booking.span != whole.span {
      now.has(old_booking)
    } else if whole.span.first < day {
      any booking in now { booking.is_part_before(old_booking, day) }
    }
  }

  is_nothing_lost
    and (any booking in now { is_booking_of_rest(booking, name, case, whole, day, lux) })
    and every booking in now {
      is_booking_of_rest(booking, name, case, whole, day, lux) or any old_booking in earlier {
        if old_booking.span == whole.span {
          booking.is_part_before(old_booking, day)
        } else {
          booking == old_booking
        }
      }
    }
}

spec fn is_booking_of_rest(
  booking: Booking,
  name: Name,
  case: Name,
  whole: Stint,
  day: Day,
  lux: Lux,
) -> Bool {
  booking.purpose == :exhibition(name, case)
    and booking.opening == whole.item.opening
    and booking.lux == lux
    and booking.span.first == day
    and booking.span.last == whole.span.last
}

// ## The two together

proof fn relight_keeps_agreement(
  state: State,
  was: State,
  name: Name,
  at: Int,
  whole: Stint,
  day: Day,
  lux: Lux,
) {
  require was.are_stints_booked(), was.are_bookings_planned()
  require state.is_calendar_split(was, name, at, whole, day, lux)
  require state.is_rebooked(was, name, was.calendar(name)[at].case, whole, day, lux)
  require every other: Name {
    other == whole.item.object or state.bookings(other) == was.bookings(other)
  }

  claim state.are_stints_booked()
  claim state.are_bookings_planned()

  prove was.is_booked(name, was.calendar(name)[at].case, whole)
}
