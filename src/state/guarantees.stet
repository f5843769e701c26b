// SPEC.md's promises, which follow from the State's being valid.
part of state

// Whether a confirmed exhibition's calendar has the stint in this case on this day.
spec fn State.shows(self, name: Name, case: Name, stint: Stint, day: Day) -> Bool {
  stint.span.has(day)
    and any rotation in @calendar(name) { rotation.case == case and rotation.stints.has(stint) }
}

// A ledger counts just the light that the calendar and the opening hours give, and charges no other
// opening for it.
pub proof fn calendar_is_counted(state: State, name: Name, case: Name, stint: Stint, day: Day) {
  require state.is_valid(), state.shows(name, case, stint, day)
  claim state.hours.row(day) is some(minutes) and every opening: Opening {
    is_lit = stint.item.opening is none or stint.item.opening == opening
    light_on(state.bookings(stint.item.object), opening, day)
      == if is_lit { stint.lux * minutes } else { 0 }
  }

  object = stint.item.object
  prove state.is_booked(name, case, stint)
  if state.objects.row(object) is some(found)
      and found.bookings.find_where(booking => is_booking_of(booking, object, name, case, stint))
        is some(at) {
    ledger.only_one_lights_a_day(found, at, day)
  }
}

// A period in which an exhibition or a loan has light still to come is within the allowance, with
// all of its displays, loans and exhibitions counted.
pub proof fn nothing_is_overexposed(
  state: State,
  object: Name,
  found: Ledger,
  opening: Opening,
  first: Day,
  day: Day,
) {
  require state.is_valid(), state.objects.row(object) == some(found), opening <= found.openings
  require first <= day < period_end(first, found.terms.years), day >= state.tomorrow
  require light_on(found.bookings, opening, day) > 0
  claim light_in(found.bookings, opening, first, period_end(first, found.terms.years))
    <= found.terms.allowance * 60

  end = period_end(first, found.terms.years)
  exposure.includes_each_day(found.bookings, opening, max(first, found.safe_from), end, day)
}

// SPEC.md's first promise, which puts those two together.
pub proof fn no_plan_is_over(state: State, name: Name, case: Name, stint: Stint, day: Day) {
  require state.is_valid(), state.shows(name, case, stint, day), day >= state.tomorrow
  require stint.lux > 0, state.hours.row(day) != some(0)
  claim state.objects.row(stint.item.object) is some(found)
    and stint.lux <= found.terms.brightest
    and every first: Day {
      end = period_end(first, found.terms.years)
      not (first <= day < end)
        or light_in(found.bookings, stint.item.opening else 1, first, end)
          <= found.terms.allowance * 60
    }

  calendar_is_counted(state, name, case, stint, day)
  prove state.is_booked(name, case, stint)
  if state.objects.row(stint.item.object) is some(found) {
    opening = stint.item.opening else 1
    prove every first: Day {
      end = period_end(first, found.terms.years)
      not (first <= day < end)
        or light_in(found.bookings, opening, first, end) <= found.terms.allowance * 60
    } by {
      if first <= day < period_end(first, found.terms.years) {
        nothing_is_overexposed(state, stint.item.object, found, opening, first, day)
      }
    }
  }
}

// An object that's on one calendar is nowhere else that day: on no loan, and in no other case.
pub proof fn object_is_in_one_place(state: State, name: Name, case: Name, stint: Stint, day: Day) {
  require state.is_valid(), state.shows(name, case, stint, day)
  claim every booking in state.bookings(stint.item.object) {
    not booking.span.has(day) or booking.purpose == :exhibition(name, case)
  }

  claim every other: Name {
    every rotation in state.calendar(other) {
      every theirs in rotation.stints {
        if theirs.item.object == stint.item.object and theirs.span.has(day) {
          other == name and rotation.case == case
        }
      }
    }
  }

  prove state.is_booked(name, case, stint)
}

// A case shows nothing else that day, for this exhibition or any other.
pub proof fn case_shows_one_thing(state: State, name: Name, case: Name, stint: Stint, day: Day) {
  require state.is_valid(), state.shows(name, case, stint, day)
  claim every other: Name {
    every theirs: Stint {
      if state.shows(other, case, theirs, day) { other == name and theirs == stint }
    }
  }
}

// Each case of a confirmed exhibition shows something that was listed for it, on each of its days.
pub proof fn no_case_is_empty(state: State, name: Name, exhibition: Exhibition, day: Day) {
  require state.is_valid(), state.exhibitions.row(name) == some(exhibition)
  require exhibition.stage is :confirmed(_), exhibition.span.has(day)
  claim every at, list in exhibition.lists {
    any stint in state.calendar(name)[at].stints {
      state.shows(name, list.case, stint, day) and list.accepts(stint.item)
    }
  }
}

// A confirmed exhibition shows each pin as it was given, so all of the above holds of pins too.
pub proof fn pins_are_shown(state: State, name: Name, exhibition: Exhibition, day: Day) {
  require state.is_valid(), state.exhibitions.row(name) == some(exhibition)
  require exhibition.stage is :confirmed(_)
  claim every list in exhibition.lists {
    every pin in list.pins { state.shows(name, list.case, pin, day) == pin.span.has(day) }
  }
}
