// Describes the steps of a change, for the proofs that each command keeps the State valid.
part of state

// Whether only ledgers were edited, and they're as well checked as they were.
spec fn State.differs_in_bookings(self, was: State) -> Bool {
  identical(self, State { ..was, objects: @objects })
    and (not was.is_all_light_checked() or @is_all_light_checked())
}

spec fn State.differs_in_bookings_of(self, was: State, object: Name) -> Bool {
  @differs_in_bookings(was)
    and every other: Name { other == object or @bookings(other) == was.bookings(other) }
}

spec fn is_joined(all: [Booking], earlier: [Booking], added: [Booking]) -> Bool {
  (every booking in all { earlier.has(booking) or added.has(booking) })
    and (every booking in earlier { all.has(booking) })
    and every booking in added { all.has(booking) }
}

// Whether `kept` is `earlier` without the exhibition's days from tomorrow on.
spec fn is_released(kept: [Booking], earlier: [Booking], name: Name, tomorrow: Day) -> Bool {
  is_nothing_lost = every was in earlier {
    if not was.is_for(name) {
      kept.has(was)
    } else if was.span.first < tomorrow {
      any booking in kept { booking.is_part_before(was, tomorrow) }
    }
  }

  is_nothing_lost and every booking in kept {
    any was in earlier {
      if was.is_for(name) { booking.is_part_before(was, tomorrow) } else { booking == was }
    }
  }
}

// Whether the exhibition's days from tomorrow on have gone from its calendar and from the ledgers.
spec fn State.is_canceled(self, was: State, name: Name) -> Bool {
  (every other: Name { other == name or @calendar(other) == was.calendar(other) })
    and is_cut(@calendar(name), was.calendar(name), @tomorrow)
    and every object: Name {
      is_released(@bookings(object), was.bookings(object), name, @tomorrow)
    }
}

spec fn is_cut(kept: [Rotation], earlier: [Rotation], tomorrow: Day) -> Bool {
  is_nothing_lost = every was in earlier {
    every whole in was.stints {
      whole.span.first >= tomorrow or any rotation in kept {
        rotation.case == was.case
          and any stint in rotation.stints { stint.is_part_before(whole, tomorrow) }
      }
    }
  }

  is_nothing_lost and every rotation in kept {
    every stint in rotation.stints {
      any was in earlier {
        rotation.case == was.case
          and any whole in was.stints { stint.is_part_before(whole, tomorrow) }
      }
    }
  }
}

proof fn cancel_keeps_agreement(state: State, was: State, canceled: Name) {
  claim if state.is_canceled(was, canceled) and was.are_stints_booked() {
    state.are_stints_booked()
  }

  claim if state.is_canceled(was, canceled) and was.are_bookings_planned() {
    state.are_bookings_planned()
  }
}

spec fn are_cut(kept: [Stint], earlier: [Stint], tomorrow: Day) -> Bool {
  (every stint in kept {
    any whole in earlier { stint.is_part_before(whole, tomorrow) }
  })
    and every whole in earlier {
      whole.span.first >= tomorrow or any stint in kept { stint.is_part_before(whole, tomorrow) }
    }
}

spec fn Exhibition.is_closing_of(self, was: Exhibition, tomorrow: Day) -> Bool {
  :confirmed(plan) = @stage else return false
  :confirmed(whole) = was.stage else return false
  was.span.before(tomorrow) == some(@span)
    and was.span.last >= tomorrow
    and @rules == was.rules
    and @lists.size == was.lists.size
    and plan.rotations.size == whole.rotations.size
    and (every at, list in @lists { are_cut(list.pins, was.lists[at].pins, tomorrow) })
    and every at, rotation in plan.rotations {
      are_cut(rotation.stints, whole.rotations[at].stints, tomorrow)
    }
}

proof fn closing_keeps_pins_and_rules(closed: Exhibition, was: Exhibition, tomorrow: Day) {
  require closed.is_closing_of(was, tomorrow)
  claim if was.keeps_pins_and_rules(tomorrow) { closed.keeps_pins_and_rules(tomorrow) }
}

// Whether the stint's booking has given way to its part before `day` and one for the rest.
spec fn State.is_rebooked(
  self,
  was: State,
  name: Name,
  case: Name,
  whole: Stint,
  day: Day,
  lux: Lux,
) -> Bool {
  (now, earlier) = (@bookings(whole.item.object), was.bookings(whole.item.object))
  is_nothing_lost = every old_booking in earlier {
    if old_booking.span != whole.span {
      now.has(old_booking)
    } else if whole.span.first < day {
      any booking in now { booking.is_part_before(old_booking, day) }
    }
  }

  is_nothing_lost
    and (any booking in now { is_booking_of_rest(booking, name, case, whole, day, lux) })
    and every booking in now {
      is_booking_of_rest(booking, name, case, whole, day, lux) or any old_booking in earlier {
        if old_booking.span == whole.span {
          booking.is_part_before(old_booking, day)
        } else {
          booking == old_booking
        }
      }
    }
}

spec fn is_booking_of_rest(
  booking: Booking,
  name: Name,
  case: Name,
  whole: Stint,
  day: Day,
  lux: Lux,
) -> Bool {
  booking.purpose == :exhibition(name, case)
    and booking.opening == whole.item.opening
    and booking.lux == lux
    and booking.span.first == day
    and booking.span.last == whole.span.last
}

// Whether one stint of the rotation at `at` has been split, and the calendars are otherwise the
// same.
spec fn State.is_split(
  self,
  was: State,
  name: Name,
  at: Int,
  whole: Stint,
  day: Day,
  lux: Lux,
) -> Bool {
  (now, earlier) = (@calendar(name), was.calendar(name))
  (every other: Name { other == name or @calendar(other) == was.calendar(other) })
    and 0 <= at < earlier.size
    and now.size == earlier.size
    and (every i in 0..now.size {
      i == at or (now[i] == earlier[i] and earlier[i].case != earlier[at].case)
    })
    and now[at].case == earlier[at].case
    and earlier[at].stints.has(whole)
    and whole.span.has(day)
    and are_split(now[at].stints, earlier[at].stints, whole, day, lux)
}

proof fn relight_keeps_agreement(
  state: State,
  was: State,
  name: Name,
  at: Int,
  whole: Stint,
  day: Day,
  lux: Lux,
) {
  require was.are_stints_booked(), was.are_bookings_planned()
  require state.is_split(was, name, at, whole, day, lux)
  require state.is_rebooked(was, name, was.calendar(name)[at].case, whole, day, lux)
  require every other: Name {
    other == whole.item.object or state.bookings(other) == was.bookings(other)
  }

  claim state.are_stints_booked()
  claim state.are_bookings_planned()

  prove was.is_booked(name, was.calendar(name)[at].case, whole)
}

// Whether `objects` has every one that the rotations show during the span.
spec fn are_all_among(rotations: [Rotation], span: Span, objects: Set<Name>) -> Bool {
  every rotation in rotations {
    every stint in rotation.stints {
      objects.has(stint.item.object) or not stint.span.overlaps(span)
    }
  }
}
