// Confirmed exhibitions, whose stints are booked in their objects' ledgers.
part of state

// Only confirmed exhibitions are indexed, so a search needn't read proposals or closed ones.
data ExhibitionIndexes { last_day: store.Index<Day> }

ExhibitionIndexes is store.Indexes<Name, Exhibition> {
  fn add_keys(edit self, _name: Name, exhibition: Exhibition) {
    if exhibition.stage is :confirmed(_) { @last_day.add(exhibition.span.last) }
  }
}

// Reserves the plan with this number. Much may have changed since it was made, so it's all checked
// again. Confirming it a second time does nothing, so a client that lost the reply can ask again.
pub fn State.confirm(edit self, name: Name, number: Int) {
  claim if succeeds {
    (old @exhibitions).row(name)?.stage is some(:planned(plan) | :confirmed(plan))
      and plan.number == number
      and @exhibitions.row(name)?.stage == some(:confirmed(plan))
  }

  claim if (old @exhibitions).row(name)?.stage is some(:confirmed(_)) { identical(self, old self) }
  claim if succeeds { @keeps_bookings_of(old self) }
  claim if succeeds { @keeps_past_of(old self) }
  claim if succeeds and (old self).is_valid() { @is_valid() }

  exhibition = @exhibition(name)
  plan = match exhibition.stage {
    :planned(latest) if latest.number == number => latest
    :confirmed(reserved) if reserved.number == number => return
    :confirmed(_) => refuse(:confirmed, "{name} is already confirmed, with another plan")
    :proposed | :planned(_) => refuse(:stale, "that isn't the current plan, so PLAN {name} again")
  }

  check_dates(exhibition.span, @tomorrow)
  holders = @case_holders(exhibition.span)
  for rotation in plan.rotations {
    @check_case_is_free(rotation.case, holders)
    @check_lamps(rotation)
  }

  prove every mine in plan.rotations { not holders.has(mine.case) }
  prove every other: Name {
    every theirs in @calendar(other) {
      not @is_running(other, exhibition.span)
        or every mine in plan.rotations { mine.case != theirs.case }
    }
  }

  @book_all(@bookings_for(name, plan.rotations))
  @exhibitions.put(name, Exhibition { ..exhibition, stage: :confirmed(plan) })
}

fn State.book_all(edit self, by_object: Map<Name, List<Booking>>) {
  claim if succeeds { @differs_in_bookings(old self) }
  claim if succeeds {
    every object: Name {
      is_joined(@bookings(object), (old self).bookings(object), by_object.get(object) else [])
    }
  }

  for object, added in by_object {
    invariant every other: Name {
      if _rest.has(other) or not by_object.has(other) {
        @bookings(other) == (old self).bookings(other)
      } else {
        is_joined(@bookings(other), (old self).bookings(other), by_object[other])
      }
    }

    @book(object, added) catch Fault(fault) { @refuse_for(object, fault) }
  }
}

// Gives up the exhibition's days from tomorrow on. One that has opened is kept, with today as its
// last day, and any other becomes a proposal again.
pub fn State.cancel(edit self, name: Name, clock: ClockDate) {
  claim if succeeds and (old self).is_valid() { @is_canceled(old self, name) }
  claim if succeeds { @keeps_past_of(old self) }
  claim if succeeds and (old self).is_valid() { @is_valid() }

  exhibition = @exhibition(name)
  Exhibition { span, lists, rules, .. } = exhibition
  plan = exhibition.confirmed_plan(name)
  if span.last < @tomorrow { refuse(:date, "{name} has no days left") }
  @check_clock(clock)

  @release_all(name, plan.objects_during(span))
  prove if (old self).is_valid() {
    every object: Name {
      is_released(@bookings(object), (old self).bookings(object), name, @tomorrow)
    }
  }

  if span.before(@tomorrow) is some(shown) {
    rotations = plan.rotations.map(rotation => rotation.before(@tomorrow))
    closed = Exhibition {
      span: shown,
      lists: lists.map(list => list.before(@tomorrow)),
      rules,
      stage: :confirmed(Plan { ..plan, rotations }),
    }

    proof closing_keeps_pins_and_rules(closed, exhibition, @tomorrow)
    @exhibitions.put(name, closed)
  } else {
    @exhibitions.put(name, Exhibition { span, lists, rules })
  }

  prove if (old self).is_valid() { @is_canceled(old self, name) }
  proof cancel_keeps_agreement(self, old self, name)
}

fn State.release_all(edit self, name: Name, objects: Set<Name>) {
  claim if succeeds { @differs_in_bookings(old self) }
  claim if succeeds {
    every object: Name {
      if objects.has(object) {
        is_released(@bookings(object), (old self).bookings(object), name, @tomorrow)
      } else {
        @bookings(object) == (old self).bookings(object)
      }
    }
  }

  for object in objects { @release(name, object) }
}

fn State.release(edit self, name: Name, object: Name) {
  claim if succeeds { @differs_in_bookings_of(old self, object) }
  claim if succeeds {
    is_released(@bookings(object), (old self).bookings(object), name, @tomorrow)
  }

  @edit_ledger(
    object,
    (found, tomorrow) => found.release(tomorrow, booking => booking.is_for(name)),
  )
}

// For each case that's taken on any day of the span, returns the first exhibition to have it.
fn State.case_holders(self, span: Span) -> Map<Name, Name> {
  claim every name: Name {
    every rotation in @calendar(name) { result.has(rotation.case) or not @is_running(name, span) }
  }

  var holders = Map<Name, Name>()
  names = @confirmed_during(span)
  for done, name in names {
    invariant every earlier in names[..done] {
      every rotation in @calendar(earlier) { holders.has(rotation.case) }
    }

    for rotation in @indexed_plan(name).rotations { _ = holders.get_or_insert(rotation.case, name) }
  }

  holders
}

// Returns the confirmed exhibitions that have a day of the span, in the order that they close.
fn State.confirmed_during(self, span: Span) -> List<Name> {
  claim every name: Name {
    result.has(name) or @calendar(name).is_empty() or not @is_running(name, span)
  }

  @exhibitions
    .all_by(it => it.last_day)
    .from(span.first)
    .keys()
    .filter(name => @exhibitions.read(name, found => found.span.first <= span.last) == true)
}

fn State.indexed_plan(self, name: Name) -> Plan {
  some(:confirmed(plan)) =
    @exhibitions.get(name)?.stage else panic("only confirmed exhibitions are indexed")
  plan
}

fn State.check_case_is_free(self, case: Name, holders: Map<Name, Name>) {
  claim succeeds == not holders.has(case)

  holder = holders.get(case) else return
  refuse(:clash, "{holder} has case {case} from {@exhibition(holder).span}")
}

fn State.check_lamps(self, rotation: Rotation) {
  lamps = @case(rotation.case).lamps
  for Stint { item, lux, .. } in rotation.stints {
    if not lamps.has(lux) or not @terms_of(item.object).suits(lux) {
      refuse(:stale, "{item} can no longer be shown at {lux} lux in {rotation.case}")
    }
  }
}

// Returns the booking for an exhibition's stint, at the current opening hours.
fn State.booking_for(self, name: Name, case: Name, stint: Stint) -> Booking {
  Booking {
    span: stint.span,
    purpose: :exhibition(name, case),
    opening: stint.item.opening,
    lux: stint.lux,
    minutes: @minutes_each_day(stint.span),
  }
}

// Returns the bookings for all of the stints, by object.
fn State.bookings_for(self, name: Name, rotations: [Rotation]) -> Map<Name, List<Booking>> {
  claim if succeeds {
    every rotation in rotations {
      every stint in rotation.stints {
        result.get(stint.item.object) is some(added) and any booking in added {
          is_booking_of(booking, stint.item.object, name, rotation.case, stint)
        }
      }
    }
  }

  claim if succeeds {
    every object, added in result {
      every booking in added {
        is_in(rotations, name, object, booking) and @has_opening_hours(booking)
      }
    }
  }

  var by_object = Map<Name, List<Booking>>()
  for rotation in rotations {
    for stint in rotation.stints {
      by_object.get_or_insert(stint.item.object, []).push(@booking_for(name, rotation.case, stint))
    }
  }

  by_object
}

// Returns the objects that a confirmed exhibition shows on any day of the span.
fn State.objects_on_show(self, span: Span) -> Set<Name> {
  claim if @are_cases_filled() {
    every name: Name { are_all_among(@calendar(name), span, result) }
  }

  var objects = Set<Name>()
  names = @confirmed_during(span)
  for done, name in names {
    invariant every earlier in names[..done] { are_all_among(@calendar(earlier), span, objects) }

    objects.add_all(@indexed_plan(name).objects_during(span))
  }

  objects
}

fn Plan.objects_during(self, span: Span) -> Set<Name> {
  claim are_all_among(@rotations, span, result)

  var objects = Set<Name>()
  for rotation in @rotations {
    for stint in rotation.stints {
      if stint.span.overlaps(span) { objects.add(stint.item.object) }
    }
  }

  objects
}
