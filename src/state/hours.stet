// The museum's opening hours, during which every case is lit.
part of state

// Confirmed exhibitions follow the new hours, so those are refused if an object can't bear them.
pub fn State.set_hours(edit self, span: Span, week: Week, clock: ClockDate) {
  claim if succeeds { @has_new_hours(old self, span, week) }
  claim if succeeds and (old self).is_valid() {
    every object: Name {
      are_retimed(@bookings(object), (old self).bookings(object), span, week)
    }
  }

  claim if succeeds { @keeps_past_of(old self) }
  claim if succeeds and (old self).is_valid() { @is_valid() }

  if span.first < @tomorrow {
    refuse(:date, "hours can be set from tomorrow, {days.date(@tomorrow)}")
  }

  @put_hours(span, week)
  @retime_all(@objects_on_show(span), span, week)

  // Too much light is reported before a clock that's behind, and only the edit can find it.
  @check_clock(clock)
}

spec fn State.has_new_hours(self, was: State, span: Span, week: Week) -> Bool {
  every day: Day {
    @hours.row(day)
      == if span.has(day) { some(days.minutes_on(day, week)) } else { was.hours.row(day) }
  }
}

fn State.put_hours(edit self, span: Span, week: Week) {
  claim identical(self, State { ..old self, hours: @hours })
  claim @has_new_hours(old self, span, week)

  for i, minutes in span.minutes_each_day(week) {
    invariant every day: Day {
      @hours.row(day)
        == if span.first <= day < span.first + i {
          some(days.minutes_on(day, week))
        } else {
          (old @hours).row(day)
        }
    }

    @hours.put(span.first + i, minutes)
  }
}

fn State.retime_all(edit self, objects: Set<Name>, span: Span, week: Week) {
  claim if succeeds { @differs_in_bookings(old self) }
  claim if succeeds {
    every object: Name {
      if objects.has(object) {
        are_retimed(@bookings(object), (old self).bookings(object), span, week)
      } else {
        @bookings(object) == (old self).bookings(object)
      }
    }
  }

  for object in objects { @retime(object, span, week) }
}

fn State.retime(edit self, object: Name, span: Span, week: Week) {
  claim if succeeds { @differs_in_bookings_of(old self, object) }
  claim if succeeds {
    are_retimed(@bookings(object), (old self).bookings(object), span, week)
  }

  @edit_ledger(object, (found, tomorrow) => found.retime(span, week, tomorrow))
}

// A day whose hours haven't been set isn't taken to be dark.
pub fn State.minutes_each_day(self, span: Span) -> List<Minutes> {
  claim if succeeds {
    result.size == span.last - span.first + 1 and every day in span.first..span.last + 1 {
      @hours.row(day) == some(result[day - span.first])
    }
  }

  var found = List<Minutes>()
  for day in span.first..span.last + 1 {
    found.push(
      @hours.get(day) else refuse(:missing, "there are no opening hours for {days.date(day)}")
    )
  }

  found
}
