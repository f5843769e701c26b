import ../helpers { desk_after }
import ../replies { reason_for }

test "displays and loans go in an object's diary, in order" {
  var desk = desk_after(["BOOK psalter 9000 3 30-50 12", "OBJECT iris 15000 5 50"])
  expect desk.send("LOAN psalter 2027-03-01 2027-03-08 40 0,7,7,7,7,9h30,5 tate")
    == "OK 1700 lux-hours"
  expect desk.send("SHOWN psalter/3 2027-01-08 2027-01-08 70 0h01 hall") == "OK 2 lux-hours"
  expect desk.send("DIARY psalter") == """
      first       last        item       lux  hours  lux-hours  for
      2027-01-08  2027-01-08  psalter/3  70   0h01   2          display in hall
      2027-03-01  2027-03-08  psalter    40   42h30  1700       loan to tate
    OK 2 bookings
    """
  expect desk.send("OBJECTS") == """
      object   lux-hours  years  lux    openings
      iris     15000      5      50-50  -
      psalter  9000       3      30-50  12
    OK 2 objects
    """
}

test "a booking that would do harm is refused, with the reason" {
  var desk =
    desk_after(["BOOK psalter 1000 1 30-50 2", "LOAN psalter/2 2027-03-01 2027-03-02 50 10 tate"])
  expect desk.send("LOAN psalter/1 2027-03-02 2027-03-03 0 0 met")
    == "ERR clash: psalter would be in two places on 2027-03-02: loan to tate and loan to met"
  expect desk.send("LOAN psalter/1 2027-04-01 2027-04-01 51 1 met")
    == "ERR light: psalter can take 50 lux, and loan to met has 51"
  expect desk.send("SHOWN psalter/2 2026-03-03 2026-03-03 1 0h01 hall")
    == "ERR light: psalter/2 would get 1001 lux-hours from 2026-03-03 to 2027-03-02, and is allowed 1000, so this display isn't on record; the next light to come is loan to tate, from 2027-03-01"
  desk.accept(["SHOWN psalter/2 2026-03-02 2026-03-02 50 10 hall"])
}

test "SHOWN's and LOAN's days are checked first, and only a SHOWN with too much light warns" {
  var desk =
    desk_after(["BOOK psalter 1000 5 50 3", "LOAN psalter/2 2030-03-01 2030-03-02 50 10 tate"])
  expect reason_for(desk.send("SHOWN lily 2030-01-01 2030-01-01 50 7 hall")) == "date"
  expect reason_for(desk.send("LOAN lily 2026-01-01 2026-01-01 50 7 tate")) == "date"
  expect desk.send("SHOWN psalter 2026-09-01 2026-09-01 50 7 hall")
    == "ERR light: psalter/2 would get 1350 lux-hours from 2026-09-01 to 2031-08-31, and is allowed 1000, so this display isn't on record; the next light to come is loan to tate, from 2030-03-01"
  expect desk.send("SHOWN psalter/1 2026-09-01 2026-09-01 50 7 hall") == "OK 350 lux-hours"
  expect desk.send("SHOWN psalter/2 2026-09-01 2026-09-01 50 7 annex")
    == "ERR clash: psalter would be in two places on 2026-09-01: display in hall and display in annex"
}

test "a late SHOWN that's refused says that it isn't on record, and which booking is next" {
  var desk = desk_after([
    "HOURS 2030-01-01 2030-12-31 10",
    "CASE north 30,50",
    "OBJECT iris 12000 5 30-50",
    "PROPOSE e 2030-03-04 2030-03-21",
    "LIST e north iris",
    "PLAN e",
    "CONFIRM e 1",
    "LOAN iris 2030-02-01 2030-02-10 0 0 carrier",
    "LOAN iris 2030-06-01 2030-06-06 50 10 tate",
  ])
  late = "SHOWN iris 2026-09-01 2026-09-12 50 10 hall"
  refusal = "ERR light: iris would get 18000 lux-hours from 2026-09-01 to 2031-08-31, and is allowed 12000, so this display isn't on record; the next light to come is exhibition e, case north, from 2030-03-04"
  expect desk.send(late) == refusal
  expect desk.light_of("iris") == [(0, 12_000)]

  desk.accept(["RELIGHT e north 2030-03-04 30"])
  expect desk.send(late) == refusal.replace("18000", "14400")

  desk.accept(["RECALL iris 2030-06-01"])
  expect desk.send(late) == "OK 6000 lux-hours"
  expect desk.abridged("LIGHT iris").lines()[0].ends_with(" 600")
  expect desk.send("LOAN iris 2030-07-01 2030-07-02 50 10 tate")
    == "ERR light: iris would get 12400 lux-hours from 2026-09-01 to 2031-08-31, and is allowed 12000"
}

test "the warning passes over bookings that give that opening no more light" {
  var desk = desk_after([
    "BOOK psalter 2000 1 30-50 2",
    "LOAN psalter/2 2027-01-09 2027-01-11 50 0,0,0,0,0,10,0 tate",  // It's lit only on the 9th.
    "LOAN psalter/1 2027-02-01 2027-02-01 50 10 met",
    "LOAN psalter/2 2027-02-02 2027-02-02 0 10 carrier",
    "LOAN psalter 2027-03-01 2027-03-02 50 10 prado",
  ])
  desk.wait_until(each("2027-01-09", "2027-03-01"))
  expect desk.send("SHOWN psalter/2 2026-12-01 2026-12-02 50 10 hall")
    == "ERR light: psalter/2 would get 2500 lux-hours from 2026-12-01 to 2027-11-30, and is allowed 2000, so this display isn't on record; the next light to come is loan to prado, from 2027-03-01"
}

test "an allowance can't be revised to less than what's promised" {
  var desk = desk_after([
    "OBJECT iris 2000 1 30-50",
    "SHOWN iris 2025-06-01 2025-06-01 50 10 hall",
    "LOAN iris 2027-03-01 2027-03-02 50 10 tate",
  ])
  for terms in ["999 1 30-50", "1000 2 30-50", "1000 1 30-49"] {
    expect desk.send("REVISE iris {terms}").starts_with("ERR light")
  }

  desk.accept(["REVISE iris 1000 1 30-50"])
  expect desk.send("LOAN iris 2027-04-01 2027-04-01 1 1 met").starts_with("ERR light")

  desk.wait_until("2027-03-02")
  desk.accept(["REVISE iris 0 100 1"])
}

test "recalling a loan keeps its days up to today, and a loan that's running can't be erased" {
  var desk = desk_after([
    "OBJECT iris 9000 1 30-50",
    "SHOWN iris 2026-06-01 2026-06-01 50 10 hall",
    "LOAN iris 2027-03-01 2027-03-09 50 10 tate",
    "LOAN iris 2027-04-01 2027-04-02 50 10 met",
    "LOAN iris 2027-05-01 2027-05-01 50 10 prado",
  ])
  desk.wait_until("2027-03-02")
  expect desk.send("RECALL iris 2026-06-01").starts_with("ERR missing")
  expect desk.send("ERASE iris 2027-03-01").starts_with("ERR missing")
  desk.accept(["ERASE iris 2026-06-01", "RECALL iris 2027-03-01", "RECALL iris 2027-04-01"])
  expect desk.send("RECALL iris 2027-03-01") == "ERR date: that loan has no days left"
  expect desk.send("DIARY iris") == """
      first       last        item  lux  hours  lux-hours  for
      2027-03-01  2027-03-02  iris  50   20     1000       loan to tate
      2027-05-01  2027-05-01  iris  50   10     500        loan to prado
    OK 2 bookings
    """
}
