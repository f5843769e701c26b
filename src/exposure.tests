import ./helpers { on }

// Ten minutes a day.
fn lit(first: Str, last: Str, opening: Opening?, lux: units.Lux) -> Booking {
  span = Span { first: on(first), last: on(last) }
  minutes = List<units.Minutes>.filled(span.size(), 10)
  Booking { span, purpose: :display("hall"), opening, lux, minutes }
}

test "each opening has its own light, and an unknown opening is charged to all" {
  shown = [lit("2027-01-01", "2027-01-02", 1, 5), lit("2027-01-04", "2027-01-09", none, 7)]
  (first, end) = (on("2027-01-02"), on("2027-01-06"))
  expect daily_light(shown, 1, first, end) == [50, 0, 70, 70]
  expect daily_light(shown, 2, first, end) == [0, 0, 70, 70]
}

test "light leaves the period on its anniversary" {
  shown = [lit("2026-03-01", "2026-03-02", 1, 1), lit("2027-03-01", "2027-03-05", 1, 100)]
  found = periods(shown, 1, 1, Span { first: on("2027-03-01"), last: on("2027-03-01") })
  expect found.size == 365
  expect found[0].dates() == "2026-03-02 to 2027-03-01"
  expect found[..2].map(period => (period.light, period.ahead)) == [(1_010, 1_000), (2_000, 2_000)]
  expect found[364].light == 5_000
}

test "periods at the ends of the calendar" {
  shown = [lit("1800-01-01", "1800-01-01", 1, 1), lit("2299-12-31", "2299-12-31", 1, 2)]
  found = periods(shown, 1, 100, Span { first: days.earliest, last: days.latest })
  expect found[0].light == 10 and found[found.size - 1].light == 20
}
