// The saved records.
part proposals, pins, reservations, relighting, validity, guarantees, proofs/changes

import server/saved_state
import server/store
import ./bookings { Booking }
import ./changeovers { Changeovers }
import ./days { Day, Span, period_end }
import ./exposure { Period, light_in, light_on }
import ./ledger { Fault, Ledger, Terms, are_retimed }
import ./reply { Refusal, refuse }
import ./rotation { Brief, CaseBrief, Choice, Rotation, Stint, are_exact, are_split }
import ./units { Item, Lux, LuxHours, Minutes, Name, Opening, Pick, Week }

const max_cases = 10_000
const max_objects = 100_000
const max_exhibitions = 100_000

// How many days the desk's date will follow the clock at once.
const max_step = 7

// A display case, with the levels that its lamps can be set to, dimmest first.
pub data Case { lamps: List<Lux> }

pub type State {
  pub readonly cases: store.Table<Name, Case> = store.Table(max_rows: max_cases),
  pub readonly objects: store.Table<Name, Ledger> = store.Table(max_rows: max_objects),
  pub readonly hours: store.Table<Day, Minutes> = store.Table(),
  pub readonly exhibitions: store.Table<Name, Exhibition, store.InMemory, ExhibitionIndexes> =
    store.Table(max_rows: max_exhibitions),
  plans_made: Int = 0,
  pub readonly tomorrow: Day = days.earliest,  // The day after the desk's date.
}

pub State is store.Tables

pub const database = saved_state.Database<State>.new()

pub fn State.new() -> State { State {} }

pub State is saved_state.Stored {
  // This runs after every change, and nothing is saved if a rule is broken.
  fn rules(before: State, after: State, edit tx: saved_state.Tx) {
    are_filled = after.exhibitions.all_changes(
      before.exhibitions,
      (_, _, exhibition) => exhibition?.is_filled_if_planned() else true,
    )
    tx.guard_rule("a plan has one listed object in each case every day", are_filled)

    are_obeyed = after.exhibitions.all_changes(
      before.exhibitions,
      (_, _, exhibition) => exhibition?.is_obeyed_if_planned(after.tomorrow) else true,
    )
    tx.guard_rule("a plan keeps its pins and its changeover rules", are_obeyed)

    kept_date = tx.keeps_rule("the date never goes back", after.tomorrow >= before.tomorrow)
    proved require kept_date

    are_as_shown = after.plans_made >= before.plans_made
      and after.exhibitions.all_changes(
        before.exhibitions,
        (_, was, now) => now?.has_plan_as_shown(was, before.plans_made, after.plans_made) else true,
      )
    kept_plans = tx.keeps_rule("a plan's number stands for the plan that was shown", are_as_shown)
    proved require kept_plans

    // These are only proved, since they're about every row.
    proved require tx.skips_proof or after.keeps_all_but_erasable_of(before)
    proved require tx.skips_proof or if before.is_valid() { after.is_valid() }
  }
}

// ## The date

// In this section, `by_clock` is tomorrow's date going by the machine's clock, which may be wrong,
// and even outside the calendar.

// A new desk has no date yet, so it takes the clock's.
fn State.is_clock_far_ahead(self, by_clock: Int) -> Bool {
  by_clock > days.latest or (@tomorrow != days.earliest and by_clock > @tomorrow + max_step)
}

pub fn State.has_new_date(self, by_clock: Int) -> Bool {
  by_clock > @tomorrow and not @is_clock_far_ahead(by_clock)
}

// The clock or the time zone may be set back. If the desk followed, light that has been received
// could be canceled, and days that the ledgers no longer check would be still to come. So a step
// forward can't be undone, and a long one is refused.
fn State.tomorrow_given(self, by_clock: Int) -> Day {
  if @is_clock_far_ahead(by_clock) {
    (desk, clock) = (days.date(@tomorrow - 1), days.date(by_clock - 1))
    refuse(
      :date,
      "the desk's date is {desk} and the clock's is {clock}, so put the clock right, or send TODAY {clock} if it is right",
    )
  }

  max(@tomorrow, by_clock)
}

pub fn State.catch_up(edit self, by_clock: Int) {
  claim @is_within_a_week_of(old self)
  claim if by_clock <= min(old @tomorrow + 7, days.latest) { succeeds }
  claim if succeeds { @tomorrow == max(old @tomorrow, by_clock) }

  @tomorrow = @tomorrow_given(by_clock)
}

// Takes the registrar's word that the clock is right, however far ahead it is.
pub fn State.vouch(edit self, today: Day, by_clock: Int) {
  claim succeeds == (by_clock == today + 1 and old @tomorrow <= by_clock <= days.latest)
  claim @tomorrow == if succeeds { by_clock } else { old @tomorrow }

  if by_clock != today + 1 {
    refuse(:date, "the clock's date is {days.date(by_clock - 1)}, and TODAY takes no other")
  }

  if by_clock < @tomorrow {
    refuse(:date, "the desk's date is {days.date(@tomorrow - 1)}, and it never goes back")
  }

  @tomorrow = Day.of(by_clock) else refuse(:date, "the calendar has no day after that")
}

// If the clock is behind the desk's date, any number of days may have passed since that was saved,
// so a command that gives up or alters booked days is refused.
pub fn State.check_clock(self, by_clock: Int) {
  if by_clock < @tomorrow {
    refuse(
      :date,
      "the machine's clock is behind {days.date(@tomorrow - 1)}, so it isn't known which days are past",
    )
  }
}

// ## Cases

pub fn State.set_case(edit self, name: Name, lamps: [Lux]) {
  if not @cases.has(name) and @cases.size() >= max_cases {
    refuse(:full, "the desk holds {max_cases} cases at most")
  }

  var levels = lamps.sorted()
  levels.dedup()
  @cases.put(name, Case { lamps: levels })
}

fn State.case(self, name: Name) -> Case {
  @cases.get(name) else refuse(:missing, "there's no case called {name}")
}

// ## Opening hours

// Confirmed exhibitions follow the new hours, so those are refused if an object can't bear them.
pub fn State.set_hours(edit self, span: Span, week: Week) {
  claim if succeeds { @has_new_hours(old self, span, week) }
  claim if succeeds and (old self).is_valid() {
    every object: Name {
      are_retimed(@bookings(object), (old self).bookings(object), span, week)
    }
  }

  claim if succeeds { @keeps_past_of(old self) }
  claim if succeeds and (old self).is_valid() { @is_valid() }

  if span.first < @tomorrow {
    refuse(:date, "hours can be set from tomorrow, {days.date(@tomorrow)}")
  }

  @put_hours(span, week)
  @retime_all(@objects_on_show(span), span, week)
}

spec fn State.has_new_hours(self, was: State, span: Span, week: Week) -> Bool {
  every day: Day {
    @hours.row(day)
      == if span.has(day) { some(days.minutes_on(day, week)) } else { was.hours.row(day) }
  }
}

fn State.put_hours(edit self, span: Span, week: Week) {
  claim identical(self, State { ..old self, hours: @hours })
  claim @has_new_hours(old self, span, week)

  for i, minutes in span.minutes_each_day(week) {
    invariant every day: Day {
      @hours.row(day)
        == if span.first <= day < span.first + i {
          some(days.minutes_on(day, week))
        } else {
          (old @hours).row(day)
        }
    }

    @hours.put(span.first + i, minutes)
  }
}

fn State.retime_all(edit self, objects: Set<Name>, span: Span, week: Week) {
  claim if succeeds { @differs_in_bookings(old self) }
  claim if succeeds {
    every object: Name {
      if objects.has(object) {
        are_retimed(@bookings(object), (old self).bookings(object), span, week)
      } else {
        @bookings(object) == (old self).bookings(object)
      }
    }
  }

  for object in objects { @retime(object, span, week) }
}

fn State.retime(edit self, object: Name, span: Span, week: Week) {
  claim if succeeds { @differs_in_bookings_of(old self, object) }
  claim if succeeds {
    are_retimed(@bookings(object), (old self).bookings(object), span, week)
  }

  @edit_ledger(object, (found, tomorrow) => found.retime(span, week, tomorrow))
}

// A day whose hours haven't been set isn't taken to be dark.
pub fn State.minutes_each_day(self, span: Span) -> List<Minutes> {
  claim if succeeds {
    result.size == span.last - span.first + 1 and every day in span.first..span.last + 1 {
      @hours.row(day) == some(result[day - span.first])
    }
  }

  var found = List<Minutes>()
  for day in span.first..span.last + 1 {
    found.push(
      @hours.get(day) else refuse(:missing, "there are no opening hours for {days.date(day)}")
    )
  }

  found
}

// ## Objects

pub fn State.add_object(edit self, name: Name, terms: Terms, openings: Opening) {
  claim if succeeds { @keeps_past_of(old self) }
  claim if succeeds and (old self).is_valid() { @is_valid() }

  if @objects.has(name) { refuse(:exists, "there's already an object called {name}") }
  if @objects.size() >= max_objects {
    refuse(:full, "the desk holds {max_objects} objects at most")
  }

  @objects.insert(name, Ledger(terms, openings))
}

pub fn State.ledger(self, name: Name) -> Ledger {
  @objects.get(name) else refuse(:missing, "there's no object called {name}")
}

// Like `ledger`, but also checks that the object has the item's opening.
pub fn State.ledger_for(self, item: Item) -> Ledger {
  found = @ledger(item.object)
  check_opening(item, found)
  found
}

fn check_opening(item: Item, found: Ledger) {
  opening = item.opening else return
  if not found.is_book() { refuse(:missing, "{item.object} isn't a book") }
  if opening > found.openings {
    refuse(:missing, "{item.object} has {found.openings} openings")
  }
}

pub fn State.book(edit self, name: Name, added: [Booking]) {
  claim if succeeds { @keeps_past_of(old self) }
  claim if succeeds { @differs_in_bookings_of(old self, name) }
  claim if succeeds { is_joined(@bookings(name), (old self).bookings(name), added) }
  claim if succeeds
      and (old self).is_valid()
      and added.all(booking => booking.purpose is not :exhibition(_, _)) {
    @is_valid()
  }

  @edit_ledger(name, (found, tomorrow) => {
    for booking in added {
      check_opening(Item { object: name, opening: booking.opening }, found)
    }

    found.book(added, tomorrow)
  })
}

// A refusal leaves out light that the object really had, so it warns of the booking that's at risk.
pub fn State.record_display(edit self, name: Name, display: Booking) {
  require display.purpose is :display(_)
  claim if succeeds { @keeps_past_of(old self) and @keeps_bookings_of(old self) }
  claim if succeeds {
    is_joined(@bookings(name), (old self).bookings(name), [display])
  }

  claim if succeeds and (old self).is_valid() { @is_valid() }

  @edit_ledger(name, (found, tomorrow) => {
    check_opening(Item { object: name, opening: display.opening }, found)
    found.book([display], tomorrow) catch :overexposed(opening, period, allowance) {
      next = found.first_to_light(opening, max(period.first, tomorrow), period.end)
        else panic("only a period with light to come is refused")
      excess = excess_text(found.item(name, opening), period, allowance)
      refuse(
        :light,
        "{excess}, so this display isn't on record; the next light to come is {next.purpose}, from {days.date(next.span.first)}",
      )
    }
  })
}

pub fn State.revise(edit self, name: Name, terms: Terms) {
  claim if succeeds { @objects.row(name)?.terms == some(terms) }
  claim if succeeds { @keeps_past_of(old self) }
  claim if succeeds and (old self).is_valid() { @is_valid() }

  @edit_ledger(name, (found, tomorrow) => found.revise(terms, tomorrow))
}

// Removes a past display or an ended loan, so that SHOWN can record what really happened.
pub fn State.erase(edit self, name: Name, first: Day) {
  claim succeeds == any was in (old self).bookings(name) {
    was.span.first == first and is_erasable(was, @tomorrow)
  }

  claim if succeeds { @differs_in_bookings_of(old self, name) }
  claim if succeeds {
    (every was in (old self).bookings(name) { was.span.first == first or @bookings(name).has(was) })
      and every booking in @bookings(name) {
        booking.span.first != first and (old self).bookings(name).has(booking)
      }
  }

  claim if succeeds { @keeps_all_but_erasable_of(old self) }
  claim if succeeds and (old self).is_valid() { @is_valid() }

  index = @ledger(name).bookings.find_where(
    booking => booking.span.first == first
      and booking.span.last < @tomorrow
      and booking.purpose is not :exhibition(_, _)
  ) else refuse(:missing, "no past display or ended loan of {name} begins on {days.date(first)}")
  @edit_ledger(name, (found, _) => found.erase(index))
}

pub fn State.recall_loan(edit self, name: Name, first: Day) {
  claim if succeeds { @differs_in_bookings_of(old self, name) }
  claim if succeeds {
    (every was in (old self).bookings(name) { was.span.first == first or @bookings(name).has(was) })
      and every booking in @bookings(name) {
        booking.span.first != first or booking.span.last < @tomorrow
      }
  }

  claim if succeeds { @keeps_past_of(old self) }
  claim if succeeds and (old self).is_valid() { @is_valid() }

  loan = @ledger(name).bookings
      .first_where(booking => booking.purpose is :loan(_) and booking.span.first == first)
    else refuse(:missing, "no loan of {name} begins on {days.date(first)}")
  if loan.span.last < @tomorrow { refuse(:date, "that loan has no days left") }
  @edit_ledger(
    name,
    (found, tomorrow) => found.release(tomorrow, booking => booking.span.first == first),
  )
}

// `make_edit` is given tomorrow's date.
fn State.edit_ledger(edit self, name: Name, make_edit: fn(edit Ledger, Day) fails Fault | Refusal) {
  var found = @ledger(name)
  make_edit(edit found, @tomorrow) catch Fault(fault) { explain(fault, name, found) }
  @objects.put(name, found)
}

fn explain(fault: Fault, name: Name, found: Ledger) -> never {
  match fault {
    :clash(earlier, later) => refuse(
      :clash,
      "{name} would be in two places on {days.date(later.span.first)}: {earlier.purpose} and {later.purpose}",
    )
    :too_bright(booking, brightest) =>
      refuse(:light, "{name} can take {brightest} lux, and {booking.purpose} has {booking.lux}")
    :overexposed(opening, period, allowance) =>
      refuse(:light, excess_text(found.item(name, opening), period, allowance))
  }
}

fn excess_text(item: Item, period: Period, allowance: LuxHours) -> Text {
  total = units.lux_hours(period.light)
  "{item} would get {total} lux-hours from {period.dates()}, and is allowed {allowance}"
}
