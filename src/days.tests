import ./helpers { on }

expect on("1800-01-01") == earliest and on("2299-12-31") == latest
expect parse("1799-12-31") is none and parse("2300-01-01") is none and parse("2027-02-29") is none

expect period_end(on("2027-03-01"), 1) == on("2028-03-01")
expect period_end(on("2028-02-29"), 1) == on("2029-03-01")
expect period_end(on("2028-02-29"), 4) == on("2032-02-29")

// The claims about allowances rely on period_end, so it's compared with the calendar on every day.
test "a period holds just the days before its first day's anniversary" {
  years = each(1, 3, 4, 100)
  for first in earliest..=latest {
    start = date(first)
    anniversary = (start.year + years, Int(start.month), Int(start.day))
    end = period_end(first, years)
    (last, next) = (date(end - 1), date(end))
    expect (Int(last.year), Int(last.month), Int(last.day)) < anniversary
    expect (Int(next.year), Int(next.month), Int(next.day)) >= anniversary
  }
}
