// The checks and the refusals that several commands share.
part of state

fn check_opening(item: Item, found: Ledger) {
  opening = item.opening else return
  if not found.is_book() { refuse(:missing, "{item.object} isn't a book") }
  if opening > found.openings {
    refuse(:missing, "{item.object} has {found.openings} openings")
  }
}

fn check_dates(span: Span, tomorrow: Day) {
  if span.first < tomorrow {
    refuse(:date, "an exhibition opens tomorrow at the earliest")
  }

  if span.size() > max_exhibition_days {
    refuse(:full, "an exhibition runs for {max_exhibition_days} days at most")
  }
}

pub fn Exhibition.confirmed_plan(self, name: Name) -> read Plan {
  :confirmed(plan) = @stage else refuse(:missing, "{name} isn't confirmed")
  plan
}

// Returns the place of the case's list, which is also that of its rotation in any plan.
fn Exhibition.place_of_case(self, name: Name, case: Name) -> Size {
  @lists.find_where(list => list.case == case)
    else refuse(:missing, "{name} doesn't use case {case}")
}

// Where a level that the registrar chose comes from.
table LevelSource | wording: Str {
  pin             | "its pin"
  relight         | "RELIGHT"
}

// The level has to suit both the case's lamps and the object.
fn State.check_level(self, case: Name, stint: Stint, source: LevelSource) {
  Stint { item, lux, .. } = stint
  if not @case(case).lamps.has(lux) {
    refuse(:light, "{case} has no level of {lux} lux for {item}")
  }

  terms = @terms_of(item.object)
  if not terms.suits(lux) {
    refuse(
      :light,
      "{item} needs {terms.dimmest}-{terms.brightest} lux, and {source.wording} has {lux}",
    )
  }
}

fn refuse_to_disturb(case: Name, pin: Stint) -> never {
  refuse(:clash, "{pin.item} is pinned in case {case} from {pin.span}")
}

// Words a fault that the object's ledger has found.
fn State.refuse_for(self, name: Name, fault: Fault) -> never {
  match fault {
    :clash(earlier, later) => refuse(
      :clash,
      "{name} would be in two places on {days.date(later.span.first)}: {earlier.purpose} and {later.purpose}",
    )
    :too_bright(booking, brightest) =>
      refuse(:light, "{name} can take {brightest} lux, and {booking.purpose} has {booking.lux}")
    :overexposed(opening, period, allowance) =>
      refuse(:light, excess_text(@ledger(name).item(name, opening), period, allowance))
  }
}

fn excess_text(item: Item, period: Period, allowance: LuxHours) -> Text {
  total = units.lux_hours(period.light)
  "{item} would get {total} lux-hours from {period.dates()}, and is allowed {allowance}"
}
