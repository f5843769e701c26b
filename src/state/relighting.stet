// Changes a confirmed stint's level, in its calendar and in its object's ledger.
part of state

// Sets the level of the stint that the case shows on `day`, from that day to the stint's end.
pub fn State.relight(edit self, name: Name, case: Name, day: Day, lux: Lux, clock: ClockDate) {
  claim if fails or clock.today + 1 < @tomorrow { identical(self, old self) }
  claim if succeeds and (old self).is_valid() { @is_relit(old self, name, case, day, lux) }
  claim if succeeds { @keeps_past_of(old self) }
  claim if succeeds and (old self).is_valid() { @is_valid() }

  exhibition = @exhibition(name)
  plan = exhibition.confirmed_plan(name)
  at = exhibition.place_of_case(name, case)
  if not exhibition.span.has(day) { refuse(:date, "{name} runs from {exhibition.span}") }

  index = plan.rotations[at].stints.find_where(stint => stint.span.has(day))
    else panic("a confirmed case is never empty")
  stint = copy plan.rotations[at].stints[index]
  @check_level(case, Stint { ..stint, lux }, :relight)
  if lux == stint.lux { return }

  if day < @tomorrow {
    refuse(:date, "a level can be set from tomorrow, {days.date(@tomorrow)}")
  }

  @check_clock(clock)

  pins = exhibition.lists[at].pins
  if pins.has(stint) { refuse_to_disturb(case, stint) }

  for Stint { span, item, .. } in stint.relit(day, lux) {
    if not exhibition.verify_keeps_rules(span, pins, @tomorrow) {
      refuse(:clash, "a stint of {item} from {span} would break {name}'s changeover rules")
    }
  }

  @rebook(name, case, stint, day, lux)
  spec was = exhibition
  var rotations = plan.rotations
  rotations[at].relight(index, day, lux)
  relit = Exhibition { ..exhibition, stage: :confirmed(Plan { ..plan, rotations }) }
  prove if was.is_well_filled() { relit.is_well_filled() }
  prove if was.is_well_filled() and was.keeps_pins_and_rules(@tomorrow) {
    relit.keeps_pins_and_rules(@tomorrow)
  }

  @exhibitions.put(name, relit)
  proof if (old self).is_valid() {
    relight_keeps_agreement(self, old self, name, at, stint, day, lux)
  }
}

// Whether all is as it was, but for the level from `day` on of the stint that the case shows then.
spec fn State.is_relit(self, was: State, name: Name, case: Name, day: Day, lux: Lux) -> Bool {
  are_others_kept = (every other: Name { other == name or @calendar(other) == was.calendar(other) })
    and every object: Name {
      every booking in was.bookings(object) {
        @bookings(object).has(booking)
          or (booking.purpose == :exhibition(name, case) and booking.span.has(day))
      }
    }

  are_others_kept
    and @calendar(name).size == was.calendar(name).size
    and every at, earlier in was.calendar(name) {
      now = @calendar(name)[at]
      if earlier.case == case { now.is_relit(earlier, day, lux) } else { now == earlier }
    }
}

// Books the stint's days from `day` on at the new level, if the object can bear that.
fn State.rebook(edit self, name: Name, case: Name, stint: Stint, day: Day, lux: Lux) {
  require stint.span.has(day)
  claim if fails { identical(self, old self) }
  claim if succeeds { @differs_in_bookings_of(old self, stint.item.object) }
  claim if succeeds { @is_rebooked(old self, name, case, stint, day, lux) }
  claim if succeeds and day >= @tomorrow { @keeps_past_of(old self) }
  claim if succeeds and (old self).are_hours_followed() { @are_hours_followed() }

  span = Span { first: day, last: stint.span.last }
  rest = @booking_for(name, case, Stint { ..stint, span, lux })
  @edit_ledger(stint.item.object, (found, tomorrow) => {
    check_opening(stint.item, found)
    found.release(day, booking => booking.span == stint.span)
    found.book([rest], tomorrow)
  })
}
