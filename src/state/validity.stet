// What's true of the records between changes. `State.rules` proves that every change keeps it true.
part of state

pub spec fn State.is_valid(self) -> Bool {
  @is_all_light_checked()
    and @are_cases_filled()
    and @are_pins_and_rules_kept()
    and @are_cases_unshared()
    and @are_stints_booked()
    and @are_bookings_planned()
    and @are_hours_followed()
}

pub proof fn new_state_is_valid() { claim State.new().is_valid() }

// A ledger is safe for its own openings, from the day of its latest check. That has to cover all of
// the light that's still to come.
spec fn State.is_all_light_checked(self) -> Bool {
  every object: Name {
    if @objects.row(object) is some(found) {
      found.safe_from <= @tomorrow
        and every booking in found.bookings { (booking.opening else 1) <= found.openings }
    }
  }
}

spec fn State.are_cases_filled(self) -> Bool {
  every name: Name {
    if @exhibitions.row(name) is some(exhibition) { exhibition.is_well_filled() }
  }
}

// If it has a plan, each of its cases has one rotation, which shows just what's listed for it.
spec fn Exhibition.is_well_filled(self) -> Bool {
  plan = @plan() else return true
  plan.rotations.size == @lists.size and every at, rotation in plan.rotations {
    rotation.case == @lists[at].case
      and (every earlier in 0..at { @lists[earlier].case != rotation.case })
      and are_exact(rotation.stints, @span.first, @span.last + 1)
      and every stint in rotation.stints { @lists[at].accepts(stint.item) }
  }
}

spec fn State.are_pins_and_rules_kept(self) -> Bool {
  every name: Name {
    if @exhibitions.row(name) is some(exhibition) { exhibition.keeps_pins_and_rules(@tomorrow) }
  }
}

// If it has a plan, that has every pin, and its other stints keep the changeover rules.
spec fn Exhibition.keeps_pins_and_rules(self, tomorrow: Day) -> Bool {
  plan = @plan() else return true
  plan.rotations.size == @lists.size and every at, rotation in plan.rotations {
    pins = @lists[at].pins
    (every pin in pins { rotation.stints.has(pin) }) and every stint in rotation.stints {
      pins.has(stint) or @keeps_rules(stint.span, pins, tomorrow)
    }
  }
}

// CANCEL may have cut short the last stint of an exhibition that has closed.
spec fn Exhibition.keeps_rules(self, stint: Span, pins: [Stint], tomorrow: Day) -> Bool {
  is_last_of_closed = @stage is :confirmed(_) and @span.last < tomorrow and stint.last == @span.last
  is_long_enough = stint.last - stint.first + 1 >= @rules.shortest or is_last_of_closed
  if stint.first == @span.first or any pin in pins { pin.span.last == stint.first - 1 } {
    is_long_enough
      or stint.last == @span.last
      or any pin in pins { pin.span.first == stint.last + 1 }
  } else {
    is_long_enough and @rules.allows(stint.first)
  }
}

spec fn State.are_cases_unshared(self) -> Bool {
  every one: Name {
    every other: Name {
      if one != other
          and @exhibitions.row(one) is some(exhibition)
          and @is_running(other, exhibition.span) {
        every mine in @calendar(one) {
          every theirs in @calendar(other) { mine.case != theirs.case }
        }
      }
    }
  }
}

spec fn State.is_running(self, name: Name, span: Span) -> Bool {
  @exhibitions.row(name) is some(exhibition) and exhibition.span.overlaps(span)
}

// ## A confirmed plan is kept twice: as the stints that CALENDAR prints, and as bookings

spec fn is_booking_of(
  booking: Booking,
  object: Name,
  name: Name,
  case: Name,
  stint: Stint,
) -> Bool {
  booking.purpose == :exhibition(name, case)
    and stint.span == booking.span
    and stint.item.object == object
    and stint.item.opening == booking.opening
    and stint.lux == booking.lux
}

// An exhibition that isn't confirmed has none.
spec fn State.calendar(self, name: Name) -> [Rotation] {
  if @exhibitions.row(name)?.stage is some(:confirmed(plan)) { plan.rotations } else { [] }
}

spec fn State.bookings(self, object: Name) -> [Booking] {
  if @objects.row(object) is some(found) { found.bookings } else { [] }
}

spec fn State.are_stints_booked(self) -> Bool {
  every name: Name {
    every rotation in @calendar(name) {
      every stint in rotation.stints { @is_booked(name, rotation.case, stint) }
    }
  }
}

spec fn State.is_booked(self, name: Name, case: Name, stint: Stint) -> Bool {
  object = stint.item.object
  any booking in @bookings(object) { is_booking_of(booking, object, name, case, stint) }
}

spec fn State.are_bookings_planned(self) -> Bool {
  every object: Name {
    every booking in @bookings(object) {
      if booking.purpose is :exhibition(name, _) { is_in(@calendar(name), name, object, booking) }
    }
  }
}

spec fn is_in(rotations: [Rotation], name: Name, object: Name, booking: Booking) -> Bool {
  any rotation in rotations {
    any stint in rotation.stints { is_booking_of(booking, object, name, rotation.case, stint) }
  }
}

// An exhibition's bookings are lit for the museum's hours, whenever those were set.
spec fn State.are_hours_followed(self) -> Bool {
  every object: Name {
    every booking in @bookings(object) {
      booking.purpose is not :exhibition(_, _) or @has_opening_hours(booking)
    }
  }
}

spec fn State.has_opening_hours(self, booking: Booking) -> Bool {
  every day in booking.span.first..booking.span.last + 1 {
    @hours.row(day) == some(booking.minutes[day - booking.span.first])
  }
}

// ## What a change may do to the date

// Whether the date has neither gone back nor jumped. A new desk has none yet, and may take any.
pub spec fn State.is_within_a_week_of(self, was: State) -> Bool {
  was.tomorrow == days.earliest or was.tomorrow <= @tomorrow <= was.tomorrow + 7
}

// ## What a change may do to the bookings

// Each of these four says what has to be left of the bookings that there were before a change.
//
//                              ended display or loan   any other booking   holds after
//   keeps_bookings_of          all of it               all of it           SHOWN, LOAN, CONFIRM
//   keeps_past_of              all of it               its past days       all but ERASE
//   keeps_promises_of          nothing                 all of it           ERASE
//   keeps_all_but_erasable_of  nothing                 its past days       every change
//
// So the first is the strongest, and the last is what the middle two have in common.
pub proof fn keeping_more_implies_less(state: State, was: State) {
  claim if state.keeps_bookings_of(was) {
    state.keeps_past_of(was) and state.keeps_promises_of(was)
  }

  claim if state.keeps_past_of(was) or state.keeps_promises_of(was) {
    state.keeps_all_but_erasable_of(was)
  }
}

// Whether every booking is still there, with all of its days.
pub spec fn State.keeps_bookings_of(self, was: State) -> Bool {
  every object: Name {
    every earlier in was.bookings(object) { @bookings(object).has(earlier) }
  }
}

// Whether each day that an object has had, up to today, is still on record with the same light.
pub spec fn State.keeps_past_of(self, was: State) -> Bool {
  every object: Name {
    every earlier in was.bookings(object) { @has_past_days_of(object, earlier) }
  }
}

// Whether every exhibition's booking, and every other with a day still to come, is there whole.
pub spec fn State.keeps_promises_of(self, was: State) -> Bool {
  every object: Name {
    every earlier in was.bookings(object) {
      if earlier.purpose is :exhibition(_, _) or earlier.span.last >= @tomorrow {
        @bookings(object).has(earlier)
      }
    }
  }
}

// Like `keeps_past_of`, except for what ERASE may remove.
pub spec fn State.keeps_all_but_erasable_of(self, was: State) -> Bool {
  every object: Name {
    every earlier in was.bookings(object) {
      is_erasable(earlier, @tomorrow) or @has_past_days_of(object, earlier)
    }
  }
}

// Only the registrar can know what light a past display or an ended loan really gave.
spec fn is_erasable(booking: Booking, tomorrow: Day) -> Bool {
  booking.purpose is :display(_) | :loan(_) and booking.span.last < tomorrow
}

spec fn State.has_past_days_of(self, object: Name, earlier: Booking) -> Bool {
  earlier.span.first >= @tomorrow
    or any booking in @bookings(object) { has_past_of(booking, earlier, @tomorrow) }
}

spec fn has_past_of(booking: Booking, was: Booking, tomorrow: Day) -> Bool {
  last = min(was.span.last, tomorrow - 1)
  booking.purpose == was.purpose
    and booking.opening == was.opening
    and booking.lux == was.lux
    and booking.span.first == was.span.first
    and booking.span.last >= last
    and every i in 0..last - was.span.first + 1 { booking.minutes[i] == was.minutes[i] }
}
