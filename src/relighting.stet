// Changes the level of a stint that's already confirmed, in its calendar and in its object's
// ledger.
part of state

// Sets the level of the stint that the case shows on `day`, from that day to the stint's end.
pub fn State.relight(edit self, name: Name, case: Name, day: Day, lux: Lux, by_clock: Int) {
  exhibition = @exhibition(name)
  :confirmed(plan) = exhibition.stage else refuse(:missing, "{name} isn't confirmed")
  at = plan.rotations.find_where(rotation => rotation.case == case)
    else refuse(:missing, "{name} doesn't use case {case}")
  if not exhibition.span.has(day) { refuse(:date, "{name} runs from {exhibition.span}") }

  index = plan.rotations[at].stints.find_where(stint => stint.span.has(day))
    else panic("a confirmed case is never empty")
  stint = plan.rotations[at].stints[index]
  @check_level(case, Stint { ..stint, lux }, @ledger(stint.item.object).terms, "RELIGHT")
  if lux == stint.lux { return }

  if day < @tomorrow {
    refuse(:date, "a level can be set from tomorrow, {days.date(@tomorrow)}")
  }

  @check_clock(by_clock)

  pins = exhibition.lists[at].pins
  if pins.has(stint) { refuse_to_disturb(case, stint.item, stint.span) }

  parts = stint.relit(day, lux)
  for Stint { span, item, .. } in parts {
    if not exhibition.allows(span, pins, @tomorrow) {
      refuse(:clash, "a stint of {item} from {span} would break {name}'s changeover rules")
    }
  }

  @rebook(name, case, stint, day, lux)
  var rotations = plan.rotations
  rotations[at].stints.replace_range(index, index + 1, parts)
  @exhibitions.put(name, Exhibition { ..exhibition, stage: :confirmed(Plan { ..plan, rotations }) })
}

// Gives up the stint's days from `day` on and books them at the new level, if the object can bear
// it.
fn State.rebook(edit self, name: Name, case: Name, stint: Stint, day: Day, lux: Lux) {
  span = Span { first: day, last: stint.span.last }
  rest = Booking {
    span,
    purpose: :exhibition(name, case),
    opening: stint.item.opening,
    lux,
    minutes: @minutes_each_day(span),
  }

  @edit_ledger(stint.item.object, (found, tomorrow) => {
    found.release(day, booking => booking.span == stint.span)
    found.book([rest], tomorrow)
  })
}
