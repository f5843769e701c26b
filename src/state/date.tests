import ../helpers { desk_after, gallery, on, planned_spring }
import ../replies { reason_for }

test "weeks of light aren't lost if the clock is reset after nothing has been saved for a while" {
  (line, object) = each(
    ("CANCEL spring", "rose"),
    ("HOURS 2027-03-01 2027-04-29 5", "rose"),
    ("RECALL psalter 2027-02-01", "psalter/9"),
  )
  var desk = planned_spring()
  desk.accept(["CONFIRM spring 1", "LOAN psalter/9 2027-02-01 2027-02-20 30 10 tate"])
  var unharmed = copy desk
  unharmed.wait_until("2027-03-21")
  light = unharmed.send("LIGHT {object}")

  desk.today = on("2000-01-01")
  expect desk.send(line)
    == "ERR date: the machine's clock is behind 2027-01-08, so it isn't known which days are past"

  desk.today = unharmed.today
  desk.accept(["TODAY 2027-03-21"])
  expect desk.send("LIGHT {object}") == light
}

test "TODAY takes just the clock's date, and only if that isn't before the desk's" {
  for (clock, line, reply) in [
    ("2027-01-08", "TODAY 2027-01-08", "OK desk 2027-01-08, clock 2027-01-08"),
    ("2299-12-30", "today 2299-12-30", "OK desk 2299-12-30, clock 2299-12-30"),
    (
      "2027-01-08",
      "TODAY 2027-01-09",
      "ERR date: the clock's date is 2027-01-08, and TODAY takes no other",
    ),
    (
      "2027-01-07",
      "TODAY 2027-01-08",
      "ERR date: the clock's date is 2027-01-07, and TODAY takes no other",
    ),
    (
      "2027-01-07",
      "TODAY 2027-01-07",
      "ERR date: the desk's date is 2027-01-08, and it never goes back",
    ),
    ("2299-12-31", "TODAY 2299-12-31", "ERR date: the calendar has no day after that"),
    ("2027-01-08", "TODAY 2027-01-08 noon", "ERR usage: TODAY [date]"),
  ] {
    var desk = gallery()
    desk.today = on(clock)
    expect desk.send(line) == reply
  }
}

test "a clock that's past the end of the calendar is just another that's far ahead" {
  (days_past, clock) = each((0, "2299-12-31"), (1, "2300-01-01"), (36_525, "2400-01-01"))
  var desk = gallery()
  desk.today = days.latest + days_past
  expect desk.send("TODAY") == "OK desk 2027-01-08, clock {clock}"
  expect desk.send("CASE east 50").starts_with("ERR date: the desk's date is 2027-01-08")
  desk.accept(["LIGHT rose"])
}

test "a clock that's far ahead is named before anything else that's wrong with a change or a plan" {
  var desk = gallery()
  desk.accept(["LIST spring north iris"])  // It can't last the whole run.
  desk.today = on("2027-01-16")
  expect desk.send(each("PLAN spring", "PLAN winter", "CANCEL spring", "OBJECT iris 1 1 50"))
    .starts_with("ERR date: the desk's date is 2027-01-08 and the clock's is 2027-01-16")
}

test "a clock that's behind is named only if nothing else is wrong, and doesn't hold up ERASE" {
  var desk = desk_after([
    "HOURS 2030-01-01 2030-12-31 10",
    "CASE north 50",
    "OBJECT iris 5700 5 50",
    "LOAN iris 2027-01-09 2027-01-09 50 7 tate",
    "LOAN iris 2030-06-01 2030-06-01 50 7 met",
    "PROPOSE e 2030-03-04 2030-03-13",
    "LIST e north iris",
    "PLAN e",
    "CONFIRM e 1",
  ])
  desk.wait_until("2027-01-09")
  desk.today = on("2027-01-08")
  for line in ["CANCEL winter", "RECALL iris 2030-06-02"] {
    expect reason_for(desk.send(line)) == "missing"
  }

  expect reason_for(desk.send("HOURS 2030-03-04 2030-03-04 11")) == "light"
  for line in ["HOURS 2030-03-04 2030-03-04 9", "RECALL iris 2030-06-01", "CANCEL e"] {
    expect desk.send(line)
      == "ERR date: the machine's clock is behind 2027-01-09, so it isn't known which days are past"
  }

  expect desk.send("ERASE iris 2027-01-09") == "OK"
  expect desk.light_of("iris") == [(0, 5_350)]
}
