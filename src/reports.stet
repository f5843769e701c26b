// The commands that only read.
import ./days { ClockDate, Span, date }
import ./ledger { Totals }
import ./printouts
import ./protocol { Query, Verb }
import ./reply { listing, refuse }
import ./state { State }
import ./units { Item, Name, hours_text, lux_hours }

// Returns the reply.
pub fn run(state: State, query: Query, clock: ClockDate) -> Text {
  match query {
    :help => help()
    :today => today(state, clock)
    :cases => cases(state)
    :hours(span) => hours(state, span)
    :objects => objects(state)
    :diary(object) => diary(state, object)
    :light(item) => light(state, item)
    :exhibitions => exhibitions(state)
    :lists(name) => lists(state, name)
    :changeovers(name) => "OK {state.exhibition(name).rules}"
    :pins(name) => pins(state, name)
    :calendar(name) => calendar(state, name)
  }
}

fn help() -> Text {
  listing(["command", "purpose"], Verb.all.map(verb => [verb.usage(), verb.purpose]), "OK")
}

pub fn today(state: State, clock: ClockDate) -> Text {
  "OK desk {date(state.today())}, clock {clock}"
}

fn cases(state: State) -> Text {
  var rows = List<List<Text>>()
  for row in state.cases.all() {
    rows.push([row.key(), row.value().lamps.map(lux => "{lux}").join(",")])
  }

  listing(["case", "lux"], rows, "OK {rows.size.with_noun("case", "cases")}")
}

// A row for each week. A dot is a day outside the span, and a question mark one that isn't set.
fn hours(state: State, span: Span) -> Text {
  var rows = List<List<Text>>()
  for monday in date(span.first).monday().day_number()..=span.last by 7 {
    var row: List<Text> = ["{date(monday)}"]
    for day in monday..monday + 7 {
      row.push(
        if not span.has(day) {
          "."
        } else {
          state.hours.get(day).map(minutes => hours_text(minutes)) else "?"
        }
      )
    }

    rows.push(row)
  }

  listing(["week of", "mon", "tue", "wed", "thu", "fri", "sat", "sun"], rows, "OK")
}

fn objects(state: State) -> Text {
  var rows = List<List<Text>>()
  for row in state.objects.all() {
    ledger = row.value()
    terms = ledger.terms
    rows.push([
      row.key(),
      "{terms.allowance}",
      "{terms.years}",
      "{terms.dimmest}-{terms.brightest}",
      if ledger.is_book() { "{ledger.openings}" } else { "-" },
    ])
  }

  headings: List<Text> = ["object", "lux-hours", "years", "lux", "openings"]
  listing(headings, rows, "OK {rows.size.with_noun("object", "objects")}")
}

fn diary(state: State, object: Name) -> Text {
  rows: List<List<Text>> = state.ledger(object).bookings.map(booking => [
    "{date(booking.span.first)}",
    "{date(booking.span.last)}",
    "{Item { object, opening: booking.opening }}",
    "{booking.lux}",
    hours_text(booking.total_minutes()),
    "{lux_hours(booking.light())}",
    "{booking.purpose}",
  ])
  headings: List<Text> = ["first", "last", "item", "lux", "hours", "lux-hours", "for"]
  listing(headings, rows, "OK {rows.size.with_noun("booking", "bookings")}")
}

fn light(state: State, item: Item) -> Text {
  ledger = state.ledger_for(item)
  var rows = List<List<Text>>()
  for opening in (item.opening else 1)..=(item.opening else ledger.openings) {
    Totals { received, reserved, fullest, spare_lux_hours } = ledger.totals(opening, state.tomorrow)
    rows.push([
      "{ledger.item(item.object, opening)}",
      "{lux_hours(received)}",
      "{lux_hours(reserved)}",
      if fullest.light > 0 { fullest.dates() } else { "-" },
      "{lux_hours(fullest.light)}",
      "{spare_lux_hours}",
    ])
  }

  span = ledger.terms.years.with_noun("year", "years")
  listing(
    ["item", "received", "reserved", "fullest period", "used", "spare"],
    rows,
    "OK allowed {ledger.terms.allowance} lux-hours in any {span}",
  )
}

fn exhibitions(state: State) -> Text {
  var rows = List<List<Text>>()
  for row in state.exhibitions.all() {
    exhibition = row.value()
    stage: Text = match exhibition.stage {
      :proposed => "proposed"
      :planned(_) => "planned"
      :confirmed(_) => "confirmed"
    }

    rows.push([row.key(), "{date(exhibition.span.first)}", "{date(exhibition.span.last)}", stage])
  }

  listing(
    ["exhibition", "first", "last", "stage"],
    rows,
    "OK {rows.size.with_noun("exhibition", "exhibitions")}",
  )
}

fn lists(state: State, name: Name) -> Text {
  exhibition = state.exhibition(name)
  var rows = List<List<Text>>()
  for list in exhibition.lists {
    for choice in list.choices {
      openings = choice.openings.map(opening => "{opening}").join(",")
      rows.push([
        list.case,
        choice.object,
        if state.ledger(choice.object).is_book() { openings } else { "-" },
      ])
    }
  }

  listing(["case", "object", "openings"], rows, "OK {exhibition.span}")
}

fn pins(state: State, name: Name) -> Text {
  var rows = List<List<Text>>()
  for list in state.exhibition(name).lists.sorted_by(list => list.case[..]) {
    for pin in list.pins {
      rows.push([
        list.case,
        "{date(pin.span.first)}",
        "{date(pin.span.last)}",
        "{pin.item}",
        "{pin.lux}",
      ])
    }
  }

  listing(["case", "first", "last", "item", "lux"], rows, "OK {rows.size.with_noun("pin", "pins")}")
}

pub fn calendar(state: State, name: Name) -> Text {
  printouts.calendar(name, state.exhibition(name).confirmed_plan(name).rotations)
}
