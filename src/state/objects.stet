// The objects, with their past displays and their loans.
part of state

pub fn State.add_object(edit self, name: Name, terms: Terms, openings: Opening) {
  claim if succeeds { @keeps_past_of(old self) }
  claim if succeeds and (old self).is_valid() { @is_valid() }

  if @objects.has(name) { refuse(:exists, "there's already an object called {name}") }
  if @objects.size() >= max_objects {
    refuse(:full, "the desk holds {max_objects} objects at most")
  }

  @objects.insert(name, Ledger(terms, openings))
}

pub fn State.ledger(self, name: Name) -> Ledger {
  @objects.get(name) else refuse(:missing, "there's no object called {name}")
}

// Like `ledger`, but also checks that the object has the item's opening.
pub fn State.ledger_for(self, item: Item) -> Ledger {
  found = @ledger(item.object)
  check_opening(item, found)
  found
}

// For an object that's known to exist. Unlike `ledger`, it doesn't copy the bookings.
fn State.terms_of(self, name: Name) -> Terms {
  @objects.read(name, found => found.terms) else panic("no object is ever removed")
}

// It leaves its caller to word a Fault, since SHOWN has more to say than the others.
fn State.book(edit self, name: Name, added: [Booking]) fails Fault | Refusal {
  claim if succeeds { @keeps_past_of(old self) }
  claim if succeeds { @differs_in_bookings_of(old self, name) }
  claim if succeeds { is_joined(@bookings(name), (old self).bookings(name), added) }
  claim if succeeds
      and (old self).is_valid()
      and added.all(booking => booking.purpose is not :exhibition(_, _)) {
    @is_valid()
  }

  var found = @ledger(name)
  for booking in added {
    check_opening(Item { object: name, opening: booking.opening }, found)
  }

  found.book(added, @tomorrow)
  @objects.put(name, found)
}

pub fn State.record_display(edit self, name: Name, display: Booking) {
  require display.purpose is :display(_)
  claim if succeeds { @keeps_past_of(old self) and @keeps_bookings_of(old self) }
  claim if succeeds {
    is_joined(@bookings(name), (old self).bookings(name), [display])
  }

  claim if succeeds and (old self).is_valid() { @is_valid() }

  if display.span.last >= @tomorrow { refuse(:date, "a past display ends today at the latest") }

  @book(name, [display]) catch Fault(fault) { @refuse_display(name, fault) }
}

// A refusal leaves out light that the object really had, so it warns of the booking that's at risk.
fn State.refuse_display(self, name: Name, fault: Fault) -> never {
  :overexposed(opening, period, allowance) = fault else @refuse_for(name, fault)
  found = @ledger(name)
  next = found.first_to_light(opening, max(period.first, @tomorrow), period.end)
    else panic("only a period with light to come is refused")
  excess = excess_text(found.item(name, opening), period, allowance)
  refuse(
    :light,
    "{excess}, so this display isn't on record; the next light to come is {next.purpose}, from {days.date(next.span.first)}",
  )
}

pub fn State.promise_loan(edit self, name: Name, loan: Booking) {
  require loan.purpose is :loan(_)
  claim if succeeds { @keeps_past_of(old self) and @keeps_bookings_of(old self) }
  claim if succeeds {
    is_joined(@bookings(name), (old self).bookings(name), [loan])
  }

  claim if succeeds and (old self).is_valid() { @is_valid() }

  if loan.span.first < @tomorrow {
    refuse(:date, "a loan starts tomorrow at the earliest, so record its past days with SHOWN")
  }

  @book(name, [loan]) catch Fault(fault) { @refuse_for(name, fault) }
}

pub fn State.revise(edit self, name: Name, terms: Terms) {
  claim if succeeds { @objects.row(name)?.terms == some(terms) }
  claim if succeeds { @keeps_past_of(old self) }
  claim if succeeds and (old self).is_valid() { @is_valid() }

  @edit_ledger(name, (found, tomorrow) => found.revise(terms, tomorrow))
}

// Removes a past display or an ended loan, so that SHOWN can record what really happened.
pub fn State.erase(edit self, name: Name, first: Day) {
  claim succeeds == any was in (old self).bookings(name) {
    was.span.first == first and is_erasable(was, @tomorrow)
  }

  claim if succeeds { @differs_in_bookings_of(old self, name) }
  claim if succeeds {
    (every was in (old self).bookings(name) { was.span.first == first or @bookings(name).has(was) })
      and every booking in @bookings(name) {
        booking.span.first != first and (old self).bookings(name).has(booking)
      }
  }

  claim if succeeds { @keeps_all_but_erasable_of(old self) }
  claim if succeeds and (old self).is_valid() { @is_valid() }

  index = @ledger(name).bookings.find_where(
    booking => booking.span.first == first
      and booking.span.last < @tomorrow
      and booking.purpose is not :exhibition(_, _)
  ) else refuse(:missing, "no past display or ended loan of {name} begins on {days.date(first)}")
  @edit_ledger(name, (found, _) => found.erase(index))
}

pub fn State.recall_loan(edit self, name: Name, first: Day, clock: ClockDate) {
  claim if succeeds { @differs_in_bookings_of(old self, name) }
  claim if succeeds {
    (every was in (old self).bookings(name) { was.span.first == first or @bookings(name).has(was) })
      and every booking in @bookings(name) {
        booking.span.first != first or booking.span.last < @tomorrow
      }
  }

  claim if succeeds { @keeps_past_of(old self) }
  claim if succeeds and (old self).is_valid() { @is_valid() }

  loan = @ledger(name).bookings
      .first_where(booking => booking.purpose is :loan(_) and booking.span.first == first)
    else refuse(:missing, "no loan of {name} begins on {days.date(first)}")
  if loan.span.last < @tomorrow { refuse(:date, "that loan has no days left") }
  @check_clock(clock)

  @edit_ledger(
    name,
    (found, tomorrow) => found.release(tomorrow, booking => booking.span.first == first),
  )
}

// `make_edit` is given tomorrow's date.
fn State.edit_ledger(edit self, name: Name, make_edit: fn(edit Ledger, Day) fails Fault | Refusal) {
  var found = @ledger(name)
  make_edit(edit found, @tomorrow) catch Fault(fault) { @refuse_for(name, fault) }
  @objects.put(name, found)
}
