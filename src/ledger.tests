import ./helpers { on }

const tomorrow = 20_819  // 2027-01-01

// An hour a day at 10 lux.
fn lit(first: Str, last: Str, opening: Opening? = 1) -> Booking {
  span = Span { first: on(first), last: on(last) }
  minutes = List<units.Minutes>.filled(span.size(), 60)
  Booking { span, purpose: :loan("tate"), opening, lux: 10, minutes }
}

// Each of its two openings can take ten such days a year.
fn book_with(booked: List<Booking>) -> Ledger {
  var ledger = Ledger(Terms { allowance: 100, years: 1, dimmest: 5, brightest: 10 }, 2)
  ledger.book(booked, tomorrow)
  ledger
}

test "the whole allowance can be used, and no more" {
  var ledger = book_with([lit("2027-03-01", "2027-03-10")])
  expect ledger.book([lit("2027-06-01", "2027-06-01")], tomorrow) fails :overexposed(1, _, _)
  expect ledger.book([lit("2028-02-29", "2028-02-29")], tomorrow) fails :overexposed(1, _, _)
  ledger.book([lit("2028-03-01", "2028-03-10")], tomorrow)
}

test "a later promise limits what comes before it" {
  var ledger = book_with([lit("2028-01-01", "2028-01-10")])
  expect ledger.book([lit("2027-01-11", "2027-01-11")], tomorrow) fails :overexposed(1, _, _)
  ledger.book([lit("2027-01-01", "2027-01-10")], tomorrow)
}

test "openings don't share an allowance, but do share the book's days" {
  var ledger = book_with([lit("2027-03-01", "2027-03-10")])
  expect ledger.book([lit("2027-03-10", "2027-03-11", 2)], tomorrow) fails :clash(_, _)
  expect ledger.book([lit("2027-03-11", "2027-03-11", none)], tomorrow) fails :overexposed(1, _, _)
  ledger.book([lit("2027-03-11", "2027-03-20", 2)], tomorrow)
}

test "history may be over the allowance, and then nothing more is shown until it has rolled out" {
  var ledger = book_with([lit("2026-06-01", "2026-06-30")])
  expect ledger.book([lit("2027-06-20", "2027-06-20")], tomorrow) fails :overexposed(1, _, _)
  ledger.book([Booking { ..lit("2027-02-01", "2027-02-28"), lux: 0 }], tomorrow)
  ledger.book([lit("2027-06-21", "2027-06-21")], tomorrow)
}

test "only the days to come are held to the brightest level" {
  var ledger = book_with([Booking { ..lit("2026-12-31", "2026-12-31"), lux: 11 }])
  expect ledger.book(
    [Booking { ..lit("2027-01-01", "2027-01-01"), lux: 11 }],
    tomorrow,
  ) fails :too_bright(_, _)
}
