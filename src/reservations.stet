// Confirmed exhibitions, whose stints are booked in their objects' ledgers.
part of state

// Only confirmed exhibitions are in these indexes.
data ExhibitionIndexes { case_and_last_day: store.Index<(Name, Day)>, last_day: store.Index<Day> }

ExhibitionIndexes is store.Indexes<Name, Exhibition> {
  fn add_keys(edit self, _name: Name, exhibition: Exhibition) {
    :confirmed(plan) = exhibition.stage else return
    @last_day.add(exhibition.span.last)
    for rotation in plan.rotations {
      @case_and_last_day.add((rotation.case, exhibition.span.last))
    }
  }
}

// Reserves the plan with this number. Much may have changed since it was made, so it's all checked
// again. Confirming it a second time does nothing, so a client that lost the reply can ask again.
pub fn State.confirm(edit self, name: Name, number: Int) {
  claim if succeeds and (old self).is_valid() { @is_valid() }

  exhibition = @exhibition(name)
  plan = match exhibition.stage {
    :planned(latest) if latest.number == number => latest
    :confirmed(reserved) if reserved.number == number => return
    :confirmed(_) => refuse(:confirmed, "{name} is already confirmed, with another plan")
    :proposed | :planned(_) => refuse(:stale, "that isn't the current plan, so PLAN {name} again")
  }

  check_dates(exhibition.span, @tomorrow)
  for rotation in plan.rotations {
    @check_case_is_free(rotation.case, exhibition.span)
    @check_lamps(rotation)
  }

  for object, added in @bookings_for(name, plan) { @book(object, added) }
  @exhibitions.put(name, Exhibition { ..exhibition, stage: :confirmed(plan) })
}

// Gives up the exhibition's days from tomorrow on. One that has opened is kept, with today as its
// last day, and any other becomes a proposal again.
pub fn State.cancel(edit self, name: Name) {
  claim if succeeds and (old self).is_valid() { @is_valid() }

  Exhibition { span, lists, stage } = @exhibition(name)
  :confirmed(plan) = stage else refuse(:missing, "{name} isn't confirmed")
  if span.last < @tomorrow { refuse(:date, "{name} has no days left") }

  for object in plan.objects_during(span) {
    @edit_ledger(
      object,
      (found, tomorrow) => found.release(
        tomorrow,
        booking => booking.purpose is :exhibition(holder, _) and holder == name,
      ),
    )
  }

  shown = span.before(@tomorrow) else return @exhibitions.put(name, Exhibition { span, lists })
  rotations = plan.rotations.map(rotation => rotation.before(@tomorrow))
  @exhibitions.put(name, Exhibition {
    span: shown,
    lists,
    stage: :confirmed(Plan { ..plan, rotations }),
  })
}

// A case's exhibitions don't overlap, so only the first that hasn't closed by then can clash.
fn State.check_case_is_free(self, case: Name, span: Span) {
  var later = @exhibitions.all_by(it => it.case_and_last_day).under(case).from((case, span.first))
  row = later.next() else return
  taken = row.value().span
  if taken.overlaps(span) { refuse(:clash, "{row.key()} has case {case} from {taken}") }
}

fn State.check_lamps(self, rotation: Rotation) {
  lamps = @case(rotation.case).lamps
  for Stint { item, lux, .. } in rotation.stints {
    terms = @objects.read(item.object, found => found.terms) else panic("no object is ever removed")
    if not lamps.has(lux) or not terms.suits(lux) {
      refuse(:stale, "{item} can no longer be shown at {lux} lux in {rotation.case}")
    }
  }
}

// Returns each object's bookings, at the current opening hours.
fn State.bookings_for(self, name: Name, plan: Plan) -> Map<Name, List<Booking>> {
  var by_object = Map<Name, List<Booking>>()
  for rotation in plan.rotations {
    for Stint { span, item, lux } in rotation.stints {
      by_object.get_or_insert(item.object, []).push(Booking {
        span,
        purpose: :exhibition(name, rotation.case),
        opening: item.opening,
        lux,
        minutes: @minutes_each_day(span),
      })
    }
  }

  by_object
}

// Returns the objects that a confirmed exhibition shows on any day of the span.
fn State.objects_on_show(self, span: Span) -> Set<Name> {
  var objects = Set<Name>()
  for row in @exhibitions.all_by(it => it.last_day).from(span.first) {
    :confirmed(plan) = row.value().stage else panic("only confirmed exhibitions are indexed")
    objects.add_all(plan.objects_during(span))
  }

  objects
}

fn Plan.objects_during(self, span: Span) -> Set<Name> {
  var objects = Set<Name>()
  for rotation in @rotations {
    for stint in rotation.stints {
      if stint.span.overlaps(span) { objects.add(stint.item.object) }
    }
  }

  objects
}
