// What CANCEL does, and why that keeps the State valid.
part of state

// ## The calendar and the bookings still agree

// Whether the exhibition's days from tomorrow on have gone from its calendar and from the ledgers.
spec fn State.is_canceled(self, was: State, name: Name) -> Bool {
  (every other: Name { other == name or @calendar(other) == was.calendar(other) })
    and is_calendar_cut_short(@calendar(name), was.calendar(name), @tomorrow)
    and every object: Name {
      is_released(@bookings(object), was.bookings(object), name, @tomorrow)
    }
}

// Whether `kept` is `earlier` without its days from tomorrow on.
spec fn is_calendar_cut_short(kept: [Rotation], earlier: [Rotation], tomorrow: Day) -> Bool {
  is_nothing_lost = every was in earlier {
    every whole in was.stints {
      whole.span.first >= tomorrow or any rotation in kept {
        rotation.case == was.case
          and any stint in rotation.stints { stint.is_part_before(whole, tomorrow) }
      }
    }
  }

  is_nothing_lost and every rotation in kept {
    every stint in rotation.stints {
      any was in earlier {
        rotation.case == was.case
          and any whole in was.stints { stint.is_part_before(whole, tomorrow) }
      }
    }
  }
}

// Whether `kept` is `earlier` without the exhibition's days from tomorrow on.
spec fn is_released(kept: [Booking], earlier: [Booking], name: Name, tomorrow: Day) -> Bool {
  is_nothing_lost = every was in earlier {
    if not was.is_for(name) {
      kept.has(was)
    } else if was.span.first < tomorrow {
      any booking in kept { booking.is_part_before(was, tomorrow) }
    }
  }

  is_nothing_lost and every booking in kept {
    any was in earlier {
      if was.is_for(name) { booking.is_part_before(was, tomorrow) } else { booking == was }
    }
  }
}

proof fn cancel_keeps_agreement(state: State, was: State, canceled: Name) {
  claim if state.is_canceled(was, canceled) and was.are_stints_booked() {
    state.are_stints_booked()
  }

  claim if state.is_canceled(was, canceled) and was.are_bookings_planned() {
    state.are_bookings_planned()
  }
}

// ## An exhibition that closes early keeps its pins and its rules

// Whether it's `was`, with its run, its pins and its stints all ending today at the latest.
spec fn Exhibition.is_closing_of(self, was: Exhibition, tomorrow: Day) -> Bool {
  :confirmed(plan) = @stage else return false
  :confirmed(whole) = was.stage else return false
  was.span.before(tomorrow) == some(@span)
    and was.span.last >= tomorrow
    and @rules == was.rules
    and @lists.size == was.lists.size
    and plan.rotations.size == whole.rotations.size
    and (every at, list in @lists {
      are_stints_cut_short(list.pins, was.lists[at].pins, tomorrow)
    })
    and every at, rotation in plan.rotations {
      are_stints_cut_short(rotation.stints, whole.rotations[at].stints, tomorrow)
    }
}

// Like `is_calendar_cut_short`, for one case's stints or pins.
spec fn are_stints_cut_short(kept: [Stint], earlier: [Stint], tomorrow: Day) -> Bool {
  (every stint in kept {
    any whole in earlier { stint.is_part_before(whole, tomorrow) }
  })
    and every whole in earlier {
      whole.span.first >= tomorrow or any stint in kept { stint.is_part_before(whole, tomorrow) }
    }
}

proof fn closing_keeps_pins_and_rules(closed: Exhibition, was: Exhibition, tomorrow: Day) {
  require closed.is_closing_of(was, tomorrow)
  claim if was.keeps_pins_and_rules(tomorrow) { closed.keeps_pins_and_rules(tomorrow) }
}
