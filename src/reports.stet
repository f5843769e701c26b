// The commands that only read.
import ./days { date }
import ./protocol { Query, Verb }
import ./reply { listing }
import ./state { State }
import ./units { Item, Name, hours_text, lux_hours }

// Returns the reply.
pub fn run(state: State, query: Query) -> Text {
  match query {
    :help => help()
    :cases => cases(state)
    :objects => objects(state)
    :diary(object) => diary(state, object)
  }
}

fn help() -> Text {
  listing(["command", "purpose"], Verb.all.map(verb => [verb.usage(), verb.purpose]), "OK")
}

fn cases(state: State) -> Text {
  var rows = List<List<Text>>()
  for row in state.cases.all() {
    rows.push([row.key(), row.value().lamps.map(lux => "{lux}").join(",")])
  }

  listing(["case", "lux"], rows, "OK {rows.size.with_noun("case", "cases")}")
}

fn objects(state: State) -> Text {
  var rows = List<List<Text>>()
  for row in state.objects.all() {
    ledger = row.value()
    terms = ledger.terms
    rows.push([
      row.key(),
      "{terms.allowance}",
      "{terms.years}",
      "{terms.dimmest}-{terms.brightest}",
      if ledger.is_book() { "{ledger.openings}" } else { "-" },
    ])
  }

  headings: List<Text> = ["object", "lux-hours", "years", "lux", "openings"]
  listing(headings, rows, "OK {rows.size.with_noun("object", "objects")}")
}

fn diary(state: State, object: Name) -> Text {
  rows: List<List<Text>> = state.ledger(object).bookings.map(booking => [
    "{date(booking.span.first)}",
    "{date(booking.span.last)}",
    "{Item { object, opening: booking.opening }}",
    "{booking.lux}",
    hours_text(booking.total_minutes()),
    "{lux_hours(booking.light())}",
    "{booking.purpose}",
  ])
  headings: List<Text> = ["first", "last", "item", "lux", "hours", "lux-hours", "for"]
  listing(headings, rows, "OK {rows.size.with_noun("booking", "bookings")}")
}
