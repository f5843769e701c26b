import ./helpers { desk_after }

test "displays and loans go in an object's diary, in order" {
  var desk = desk_after(["BOOK psalter 9000 3 30-50 12", "OBJECT iris 15000 5 50"])
  expect desk.send("LOAN psalter 2027-03-01 2027-03-08 40 0,7,7,7,7,9h30,5 tate")
    == "OK 1700 lux-hours"
  expect desk.send("SHOWN psalter/3 2027-01-08 2027-01-08 70 0h01 hall") == "OK 2 lux-hours"
  expect desk.send("DIARY psalter") == """
      first       last        item       lux  hours  lux-hours  for
      2027-01-08  2027-01-08  psalter/3  70   0h01   2          display in hall
      2027-03-01  2027-03-08  psalter    40   42h30  1700       loan to tate
    OK 2 bookings
    """
  expect desk.send("OBJECTS") == """
      object   lux-hours  years  lux    openings
      iris     15000      5      50-50  -
      psalter  9000       3      30-50  12
    OK 2 objects
    """
}

test "a booking that would do harm is refused, with the reason" {
  var desk =
    desk_after(["BOOK psalter 1000 1 30-50 2", "LOAN psalter/2 2027-03-01 2027-03-02 50 10 tate"])
  expect desk.send("LOAN psalter/1 2027-03-02 2027-03-03 0 0 met")
    == "ERR clash: psalter would be in two places on 2027-03-02: loan to tate and loan to met"
  expect desk.send("LOAN psalter/1 2027-04-01 2027-04-01 51 1 met")
    == "ERR light: psalter can take 50 lux, and loan to met has 51"
  expect desk.send("SHOWN psalter/2 2026-03-03 2026-03-03 1 0h01 hall")
    == "ERR light: psalter/2 would get 1001 lux-hours from 2026-03-03 to 2027-03-02, and is allowed 1000"
  desk.accept(["SHOWN psalter/2 2026-03-02 2026-03-02 50 10 hall"])
}

test "a malformed or impossible request is refused" {
  var desk = desk_after(["OBJECT iris 1000 1 30-50", "BOOK psalter 1000 1 30-50 2"])
  for (line, reason) in [
    ("OBJECT iris 1 1 50", "exists"),
    ("OBJECT rosé 1 1 50", "bad"),
    ("OBJECT rose -1 1 50", "bad"),
    ("OBJECT rose 99999999999999999999 1 50", "bad"),
    ("OBJECT rose 1 0 50", "bad"),
    ("OBJECT rose 1 1 50-30", "bad"),
    ("BOOK rose 1 1 50 1", "bad"),
    ("DIARY rose", "missing"),
    ("SHOWN iris/1 2026-01-01 2026-01-01 50 8 hall", "missing"),
    ("SHOWN psalter/3 2026-01-01 2026-01-01 50 8 hall", "missing"),
    ("SHOWN iris 2026-01-02 2026-01-01 50 8 hall", "bad"),
    ("SHOWN iris 2026-02-29 2026-03-01 50 8 hall", "bad"),
    ("SHOWN iris 2026-01-01 2026-01-01 50 24h01 hall", "bad"),
    ("SHOWN iris 2026-01-01 2026-01-01 50 7h5 hall", "bad"),
    ("SHOWN iris 2026-01-01 2026-01-01 50 8,8 hall", "bad"),
    ("SHOWN iris 2027-01-08 2027-01-09 50 8 hall", "date"),
    ("LOAN iris 2027-01-08 2027-01-09 50 8 tate", "date"),
  ] {
    expect desk.send(line).cut(':').0 == "ERR {reason}"
  }
}
