// One object's bookings. No other module can build or edit a Ledger, so its claims hold for every
// object that the desk has.
import ./bookings { Booking, are_apart }
import ./days { Day, Span, Years, period_end }
import ./exposure { Period, light_in, light_on }
import ./tally
import ./units { Item, Lux, LuxHours, Name, Opening, Week }

// What the conservator allows, for each opening.
pub data Terms { allowance: LuxHours, years: Years, dimmest: Lux, brightest: Lux }

pub fn Terms.lux_minutes(self) -> Int { @allowance * 60 }

// Whether an object can be seen at this level, and can bear it.
pub fn Terms.suits(self, lux: Lux) -> Bool { @dimmest <= lux <= @brightest }

pub type Ledger {
  pub readonly terms: Terms,
  pub readonly openings: Opening,
  pub readonly bookings: List<Booking>,
  pub readonly safe_from: Day,  // The first day that was still to come at the latest check.
}
  // The bookings are in order, and no two share a day.
  claim are_apart(@bookings)
  // No light that's still to come falls in a period that's over the allowance.
  claim is_safe(@terms, @openings, @bookings, @safe_from)
  // No booking with a day still to come is brighter than the object can bear.
  claim every booking in @bookings {
    booking.span.last < @safe_from or booking.lux <= @terms.brightest
  }

pub spec fn is_safe(terms: Terms, openings: Opening, bookings: [Booking], from: Day) -> Bool {
  every opening: Opening {
    opening > openings or is_opening_safe(terms, opening, bookings, from)
  }
}

// History may be over the allowance, so this leaves out the periods with no light from `from` on.
pub spec fn is_opening_safe(
  terms: Terms,
  opening: Opening,
  bookings: [Booking],
  from: Day,
) -> Bool {
  every first: Day {
    light_in(bookings, opening, max(first, from), period_end(first, terms.years)) == 0
      or light_in(bookings, opening, first, period_end(first, terms.years)) <= terms.allowance * 60
  }
}

pub type Fault =
  | clash(Booking, Booking)
  | too_bright(booking: Booking, brightest: Lux)
  | overexposed(opening: Opening, period: Period, allowance: LuxHours)

pub fn Ledger.is_book(self) -> Bool { @openings > 1 }

// Names an opening as a registrar would.
pub fn Ledger.item(self, object: Name, opening: Opening) -> Item {
  Item { object, opening: if @is_book() { opening } else { none } }
}

// ## Totals

// One opening's light, in lux-minutes unless its name says otherwise.
pub data Totals { received: Int, reserved: Int, fullest: Period, spare_lux_hours: Int }

pub fn Ledger.totals(self, opening: Opening, tomorrow: Day) -> Totals {
  claim result.received == light_in(@bookings, opening, days.earliest, tomorrow)
  claim result.reserved == light_in(@bookings, opening, tomorrow, days.latest + 1)
  claim @is_fullest(result.fullest, opening, tomorrow)
  claim 0 <= @terms.allowance * 60 - result.fullest.light - result.spare_lux_hours * 60 < 60

  // A registrar who uses all that's said to be spare takes no period over the allowance.
  claim every first: Day {
    period_end(first, @terms.years) <= tomorrow
      or light_in(@bookings, opening, first, period_end(first, @terms.years))
          + result.spare_lux_hours * 60
        <= @terms.allowance * 60
  }

  fullest = @fullest_period(opening, tomorrow)
  Totals {
    received: exposure.total_light(@bookings, opening, days.earliest, tomorrow),
    reserved: exposure.total_light(@bookings, opening, tomorrow, days.latest + 1),
    fullest,
    spare_lux_hours: @terms.allowance - units.lux_hours(fullest.light),
  }
}

// Whether the period has a day still to come, and no other that does has more light.
pub spec fn Ledger.is_fullest(self, period: Period, opening: Opening, tomorrow: Day) -> Bool {
  period.is_right(@bookings, opening, @terms.years, tomorrow)
    and period.end > tomorrow
    and every first: Day {
      period_end(first, @terms.years) <= tomorrow
        or light_in(@bookings, opening, first, period_end(first, @terms.years)) <= period.light
    }
}

// If several are equally full, it returns the earliest.
fn Ledger.fullest_period(self, opening: Opening, tomorrow: Day) -> Period {
  claim @is_fullest(result, opening, tomorrow)

  last = max(last_day_shown(@bookings, opening), tomorrow)
  prove every first: Day {
    if first > last {
      light_in(@bookings, opening, first, period_end(first, @terms.years)) == 0
    }
  }

  exposure.periods(@bookings, opening, @terms.years, Span { first: tomorrow, last })
      .min_by(period => -period.light)
    else panic("a period begins tomorrow")
}

// Returns the earliest booking that gives the opening any light from `first` up to `end`.
pub fn Ledger.first_to_light(self, opening: Opening, first: Int, end: Int) -> Booking? {
  require first <= end

  @bookings.first_where(booking => exposure.total_dose(booking, opening, first, end) > 0)
}

// ## Changes

// Light that has been received stays on the record.
pub spec fn has_same_past(bookings: [Booking], earlier: [Booking], tomorrow: Day) -> Bool {
  every opening: Opening {
    every day in days.earliest..tomorrow {
      light_on(bookings, opening, day) == light_on(earlier, opening, day)
    }
  }
}

// Whether the two differ only in their bookings.
pub spec fn Ledger.has_terms_of(self, other: Ledger) -> Bool {
  @terms == other.terms and @openings == other.openings and @safe_from == other.safe_from
}

pub fn Ledger.new(terms: Terms, openings: Opening) -> Ledger {
  Ledger { terms, openings, bookings: [], safe_from: days.earliest }
}

// Adds all of the bookings or none of them.
pub fn Ledger.book(edit self, added: [Booking], tomorrow: Day) fails Fault {
  claim if succeeds {
    is_permutation(@bookings, old @bookings + added) and @safe_from == tomorrow
  }

  claim @terms == old @terms and @openings == old @openings
  claim if fails { identical(self, old self) }

  // Showing one opening costs the others nothing.
  claim every opening: Opening {
    if added.all(booking => booking.opening is some(shown) and shown != opening) {
      every day: Day {
        light_on(@bookings, opening, day) == light_on(old @bookings, opening, day)
      }
    }
  }

  bookings = (@bookings + added).sorted_by(booking => booking.span.first)
  self = checked(@terms, @openings, bookings, tomorrow)
}

pub fn Ledger.revise(edit self, terms: Terms, tomorrow: Day) fails Fault {
  claim if succeeds { @terms == terms and @safe_from == tomorrow }
  claim identical(@bookings, old @bookings) and @openings == old @openings
  claim if fails { identical(self, old self) }

  self = checked(terms, @openings, copy @bookings, tomorrow)
}

// Gives the exhibitions' days in the span new opening hours. A loan keeps the borrower's.
pub fn Ledger.retime(edit self, span: Span, week: Week, tomorrow: Day) fails Fault {
  require span.first >= tomorrow
  claim @terms == old @terms and @openings == old @openings
  claim if fails { identical(self, old self) }
  claim if succeeds { @safe_from == tomorrow }
  claim if succeeds { are_retimed(@bookings, old @bookings, span, week) }
  claim has_same_past(@bookings, old @bookings, tomorrow)

  var bookings = copy @bookings
  for edit booking in bookings {
    if booking.purpose is :exhibition(_, _) { booking.set_hours(span, week) }
  }

  self = checked(@terms, @openings, bookings, tomorrow)
}

pub spec fn are_retimed(bookings: [Booking], earlier: [Booking], span: Span, week: Week) -> Bool {
  bookings.size == earlier.size and every i, was in earlier {
    if was.purpose is :exhibition(_, _) {
      bookings[i].is_retimed(was, span, week)
    } else {
      bookings[i] == was
    }
  }
}

// Gives up the days from `from` on in the bookings that `is_chosen` picks.
pub fn Ledger.release(edit self, from: Day, is_chosen: pure fn(Booking) -> Bool) {
  claim @has_terms_of(old self)
  claim has_same_past(@bookings, old @bookings, from)

  // The other bookings are kept whole, and a chosen one keeps its earlier days.
  claim every was in old @bookings {
    if not is_chosen(was) {
      @bookings.has(was)
    } else if was.span.first < from {
      any booking in @bookings { booking.is_part_before(was, from) }
    }
  }

  // Nothing else is left, so the chosen days are free again.
  claim every booking in @bookings {
    any was in old @bookings {
      if is_chosen(was) { booking.is_part_before(was, from) } else { booking == was }
    }
  }

  var kept = List<Booking>()
  for booking in @bookings {
    if not is_chosen(booking) {
      kept.push(booking)
    } else if booking.before(from) is some(past) {
      kept.push(past)
    }
  }

  @lessen_to(kept)
}

// Removes a booking altogether, as if it had never been made.
pub fn Ledger.erase(edit self, index: Size) {
  require index < @bookings.size
  claim @has_terms_of(old self)
  claim @bookings == (old @bookings).without(index)

  var kept = copy @bookings
  _ = kept.remove(index)
  @lessen_to(kept)
}

// Taking days away can't cause a fault, so this needs no check and is never refused.
fn Ledger.lessen_to(edit self, take kept: List<Booking>) {
  proved require are_apart(kept)
  proved require every booking in kept {
    booking.span.last < @safe_from or booking.lux <= @terms.brightest
  }

  proved require every opening: Opening { has_no_more_light(kept, @bookings, opening) }
  claim identical(@bookings, kept) and @has_terms_of(old self)

  prove every opening: Opening {
    opening > @openings or is_opening_safe(@terms, opening, kept, @safe_from)
  } by {
    if opening <= @openings { less_is_safe(@terms, opening, kept, @bookings, @safe_from) }
  }

  @bookings = kept
}

spec fn has_no_more_light(less: [Booking], more: [Booking], opening: Opening) -> Bool {
  every day: Int { light_on(less, opening, day) <= light_on(more, opening, day) }
}

proof fn less_is_safe(terms: Terms, opening: Opening, less: [Booking], more: [Booking], from: Day) {
  require has_no_more_light(less, more, opening), is_opening_safe(terms, opening, more, from)
  claim is_opening_safe(terms, opening, less, from)
}

// ## Checks

fn checked(terms: Terms, openings: Opening, take bookings: List<Booking>, from: Day) -> Ledger
    fails Fault {
  // Nothing that's allowed is refused.
  claim succeeds
    == (are_apart(bookings)
      and is_safe(terms, openings, bookings, from)
      and not bookings.any(booking => booking.span.last >= from and booking.lux > terms.brightest))
  claim if succeeds { result.terms == terms and result.openings == openings }
  claim if succeeds {
    identical(result.bookings, bookings) and result.safe_from == from
  }

  for i in 1..bookings.size {
    // Comparing neighbors is enough, since each booking ends after all the earlier ones.
    invariant are_apart(bookings[..min(i, bookings.size)])

    if bookings[i].span.first <= bookings[i - 1].span.last {
      fail Fault.clash(bookings[i - 1], bookings[i])
    }
  }

  for booking in bookings {
    if booking.span.last >= from and booking.lux > terms.brightest {
      fail Fault.too_bright(booking, terms.brightest)
    }
  }

  // An opening that no booking names has only the light that they all get, so no more than the
  // first.
  named = Set.of(bookings.filter_map(booking => booking.opening))
  for opening in 1..openings + 1 {
    invariant every earlier: Opening {
      earlier >= opening or is_opening_safe(terms, earlier, bookings, from)
    }

    if opening > 1 and not named.has(opening) {
      proof unnamed_is_safe(terms, opening, bookings, from)
      continue
    }

    if worst_excess(terms, opening, bookings, from) is some(period) {
      fail Fault.overexposed(opening, period, terms.allowance)
    }
  }

  Ledger { terms, openings, bookings, safe_from: from }
}

proof fn unnamed_is_safe(terms: Terms, opening: Opening, bookings: [Booking], from: Day) {
  require every booking in bookings { booking.opening != some(opening) }
  require is_opening_safe(terms, 1, bookings, from)
  claim is_opening_safe(terms, opening, bookings, from)

  prove every day: Int {
    light_on(bookings, opening, day) <= light_on(bookings, 1, day)
  }
}

// Returns the period that's furthest over the allowance, among those with light from `from` on.
fn worst_excess(terms: Terms, opening: Opening, bookings: [Booking], from: Day) -> Period? {
  proved require are_apart(bookings)
  claim (result is none) == is_opening_safe(terms, opening, bookings, from)

  last = last_day_shown(bookings, opening)
  prove every first: Day {
    if max(first, from) > last {
      light_in(bookings, opening, max(first, from), period_end(first, terms.years)) == 0
    }
  }

  if last < from { return none }
  tally.periods(bookings, opening, terms.years, from)
    .filter(period => period.ahead != 0 and period.light > terms.lux_minutes())
    .max_by(period => period.light)
}

// Returns a number below every day if the opening is never shown.
fn last_day_shown(bookings: [Booking], opening: Opening) -> Int {
  claim result <= days.latest
  claim every booking in bookings { booking.span.last <= result or not booking.lights(opening) }

  var last = days.earliest - 1
  for booking in bookings {
    if booking.lights(opening) { last = max(last, booking.span.last) }
  }

  last
}

// ## Saving

pub data SavedLedger { terms: Terms, openings: Opening, bookings: List<Booking>, safe_from: Day }

// A ledger that's read from the disk is checked as a changed one is.
pub Ledger is StandIn {
  fn stand_in(self) -> SavedLedger {
    SavedLedger { terms: @terms, openings: @openings, bookings: @bookings, safe_from: @safe_from }
  }

  fn from_stand_in(take saved: SavedLedger) -> Ledger? {
    checked(saved.terms, saved.openings, saved.bookings, saved.safe_from) catch _ { none }
  }
}

// ## What follows

// An object is never in two places on one day.
pub proof fn one_place_a_day(ledger: Ledger, day: Day) {
  claim ledger.bookings.count(booking => booking.span.first <= day <= booking.span.last) <= 1
}

// So a day's light is that of the one booking which has the day.
pub proof fn only_one_lights_a_day(ledger: Ledger, at: Int, day: Day) {
  require 0 <= at < ledger.bookings.size, ledger.bookings[at].span.has(day)
  claim every opening: Opening {
    light_on(ledger.bookings, opening, day) == exposure.dose(ledger.bookings[at], opening, day)
  }
}

// However the periods are drawn, an opening never gets more than its allowance in 365 days for each
// year of its terms, if it's lit on one of those that's still to come. `nothing_is_overexposed` in
// state/guarantees.stet doesn't cover this, which counts the days without `period_end`, and also
// holds for light that has been received since the ledger's latest check.
pub proof fn never_overexposed(ledger: Ledger, opening: Opening, span: Span, lit_day: Day) {
  require opening <= ledger.openings, span.last - span.first < 365 * ledger.terms.years
  require span.first <= lit_day <= span.last, lit_day >= ledger.safe_from
  require light_on(ledger.bookings, opening, lit_day) > 0
  claim light_in(ledger.bookings, opening, span.first, span.last + 1) <= ledger.terms.allowance * 60

  end = period_end(span.first, ledger.terms.years)
  exposure.includes_each_day(
    ledger.bookings,
    opening,
    max(span.first, ledger.safe_from),
    end,
    lit_day,
  )
}
