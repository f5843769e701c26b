// Confirmed exhibitions, whose stints are booked in their objects' ledgers.
part of state

// Only confirmed exhibitions are in these indexes.
data ExhibitionIndexes { case_and_last_day: store.Index<(Name, Day)>, last_day: store.Index<Day> }

ExhibitionIndexes is store.Indexes<Name, Exhibition> {
  fn add_keys(edit self, _name: Name, exhibition: Exhibition) {
    :confirmed(plan) = exhibition.stage else return
    @last_day.add(exhibition.span.last)
    for rotation in plan.rotations {
      @case_and_last_day.add((rotation.case, exhibition.span.last))
    }
  }
}

// Reserves the plan with this number. Much may have changed since it was made, so it's all checked
// again. Confirming it a second time does nothing, so a client that lost the reply can ask again.
pub fn State.confirm(edit self, name: Name, number: Int) {
  claim if succeeds and (old self).is_valid() { @is_valid() }

  exhibition = @exhibition(name)
  plan = match exhibition.stage {
    :planned(latest) if latest.number == number => latest
    :confirmed(reserved) if reserved.number == number => return
    :confirmed(_) => refuse(:confirmed, "{name} is already confirmed, with another plan")
    :proposed | :planned(_) => refuse(:stale, "that isn't the current plan, so PLAN {name} again")
  }

  check_dates(exhibition.span, @tomorrow)
  for rotation in plan.rotations {
    @check_case_is_free(rotation.case, exhibition.span)
    @check_lamps(rotation)
  }

  @book_all(@bookings_for(name, plan))
  @exhibitions.put(name, Exhibition { ..exhibition, stage: :confirmed(plan) })
}

fn State.book_all(edit self, by_object: Map<Name, List<Booking>>) {
  claim if succeeds { @differs_in_bookings(old self) }
  claim if succeeds {
    every object: Name {
      is_joined(@bookings(object), (old self).bookings(object), by_object.get(object) else [])
    }
  }

  for object, added in by_object {
    invariant @differs_in_bookings(old self)
    invariant every other: Name {
      if _rest.has(other) or not by_object.has(other) {
        @bookings(other) == (old self).bookings(other)
      } else {
        is_joined(@bookings(other), (old self).bookings(other), by_object[other])
      }
    }

    @book(object, added)
  }
}

// Gives up the exhibition's days from tomorrow on. One that has opened is kept, with today as its
// last day, and any other becomes a proposal again.
pub fn State.cancel(edit self, name: Name) {
  claim if succeeds and (old self).is_valid() { @is_valid() }

  Exhibition { span, lists, stage } = @exhibition(name)
  :confirmed(plan) = stage else refuse(:missing, "{name} isn't confirmed")
  if span.last < @tomorrow { refuse(:date, "{name} has no days left") }

  @release_all(name, plan.objects_during(span))
  prove if (old self).is_valid() {
    every object: Name {
      is_released(@bookings(object), (old self).bookings(object), name, @tomorrow)
    }
  }

  if span.before(@tomorrow) is some(shown) {
    rotations = plan.rotations.map(rotation => rotation.before(@tomorrow))
    stage_now: Stage = :confirmed(Plan { ..plan, rotations })
    @exhibitions.put(name, Exhibition { span: shown, lists, stage: stage_now })
  } else {
    @exhibitions.put(name, Exhibition { span, lists })
  }

  prove if (old self).is_valid() { @is_canceled(old self, name) }
  proof cancel_keeps_agreement(self, old self, name)
}

fn State.release_all(edit self, name: Name, objects: Set<Name>) {
  claim if succeeds { @differs_in_bookings(old self) }
  claim if succeeds {
    every object: Name {
      if objects.has(object) {
        is_released(@bookings(object), (old self).bookings(object), name, @tomorrow)
      } else {
        @bookings(object) == (old self).bookings(object)
      }
    }
  }

  for object in objects {
    invariant @differs_in_bookings(old self)
    invariant every other: Name {
      if objects.has(other) and not _rest.has(other) {
        is_released(@bookings(other), (old self).bookings(other), name, @tomorrow)
      } else {
        @bookings(other) == (old self).bookings(other)
      }
    }

    @release(name, object)
  }
}

fn State.release(edit self, name: Name, object: Name) {
  claim if succeeds { @differs_in_bookings_of(old self, object) }
  claim if succeeds {
    is_released(@bookings(object), (old self).bookings(object), name, @tomorrow)
  }

  @edit_ledger(
    object,
    (found, tomorrow) => found.release(tomorrow, booking => booking.is_for(name)),
  )
}

// A case's exhibitions don't overlap, so only the first that hasn't closed by then can clash.
fn State.check_case_is_free(self, case: Name, span: Span) {
  var later = @exhibitions.all_by(it => it.case_and_last_day).under(case).from((case, span.first))
  row = later.next() else return
  taken = row.value().span
  if taken.overlaps(span) { refuse(:clash, "{row.key()} has case {case} from {taken}") }
}

fn State.check_lamps(self, rotation: Rotation) {
  lamps = @case(rotation.case).lamps
  for Stint { item, lux, .. } in rotation.stints {
    terms = @objects.read(item.object, found => found.terms) else panic("no object is ever removed")
    if not lamps.has(lux) or not terms.suits(lux) {
      refuse(:stale, "{item} can no longer be shown at {lux} lux in {rotation.case}")
    }
  }
}

// Returns each object's bookings, at the current opening hours.
fn State.bookings_for(self, name: Name, plan: Plan) -> Map<Name, List<Booking>> {
  claim if succeeds {
    every rotation in plan.rotations {
      every stint in rotation.stints {
        result.get(stint.item.object) is some(added) and any booking in added {
          is_booking_of(booking, stint.item.object, name, rotation.case, stint)
        }
      }
    }
  }

  claim if succeeds {
    every object, added in result {
      every booking in added { is_in(plan.rotations, name, object, booking) }
    }
  }

  var by_object = Map<Name, List<Booking>>()
  for rotation in plan.rotations {
    for Stint { span, item, lux } in rotation.stints {
      by_object.get_or_insert(item.object, []).push(Booking {
        span,
        purpose: :exhibition(name, rotation.case),
        opening: item.opening,
        lux,
        minutes: @minutes_each_day(span),
      })
    }
  }

  by_object
}

// Returns the objects that a confirmed exhibition shows on any day of the span.
fn State.objects_on_show(self, span: Span) -> Set<Name> {
  var objects = Set<Name>()
  for row in @exhibitions.all_by(it => it.last_day).from(span.first) {
    :confirmed(plan) = row.value().stage else panic("only confirmed exhibitions are indexed")
    objects.add_all(plan.objects_during(span))
  }

  objects
}

fn Plan.objects_during(self, span: Span) -> Set<Name> {
  claim every rotation in @rotations {
    every stint in rotation.stints {
      result.has(stint.item.object) or not stint.span.overlaps(span)
    }
  }

  var objects = Set<Name>()
  for rotation in @rotations {
    for stint in rotation.stints {
      if stint.span.overlaps(span) { objects.add(stint.item.object) }
    }
  }

  objects
}
