import ../helpers { planned_spring }
import ../replies { reason_for }

const spring_calendar = """
    date        day  case   before opening
    2027-03-01  Mon  north  install psalter/4 at 30 lux
    2027-03-01  Mon  south  install rose at 50 lux
    2027-03-21  Sun  north  turn to psalter/5 at 30 lux
    2027-04-10  Sat  north  replace psalter with iris at 30 lux
    2027-04-30  Fri  north  remove iris
    2027-04-30  Fri  south  remove rose
  OK spring is confirmed, with 4 changeover days
  """

test "confirming prints the calendar, and reserves the light once however often it's sent" {
  var desk = planned_spring()
  expect desk.send("CALENDAR spring") == "ERR missing: spring isn't confirmed"
  for line in ["CONFIRM spring 1", "CONFIRM spring 1", "CALENDAR spring"] {
    expect desk.send(line) == spring_calendar
  }

  expect desk.send("DIARY psalter") == """
      first       last        item       lux  hours  lux-hours  for
      2027-03-01  2027-03-20  psalter/4  30   200    6000       exhibition spring, case north
      2027-03-21  2027-04-09  psalter/5  30   200    6000       exhibition spring, case north
    OK 2 bookings
    """
  expect desk.send("LOAN rose 2029-01-01 2029-01-01 1 1 met").starts_with("ERR light")
}

test "a plan that no longer holds isn't confirmed, even in part" {
  (meanwhile, reason) = each(
    ("LOAN rose 2027-04-29 2027-05-01 0 0 met", "clash"),
    ("LOAN rose 2029-01-01 2029-01-01 1 1 met", "light"),
    ("SHOWN rose 2026-01-01 2026-01-01 1 1 hall", "light"),
    ("HOURS 2027-04-29 2027-04-29 10h01", "light"),
    ("REVISE rose 29999 3 30-50", "light"),
    ("REVISE iris 12000 3 40-50", "stale"),
    ("CASE south 40", "stale"),
    ("UNLIST spring south", "stale"),
    ("MOVE spring 2027-03-02 2027-04-29", "stale"),
    ("PLAN spring", "stale"),
  )
  var desk = planned_spring()
  desk.accept([meanwhile])
  expect reason_for(desk.send("CONFIRM spring 1")) == reason
  expect desk.send("DIARY psalter") == "OK 0 bookings"
}

test "a plan can't be confirmed once its opening day has come" {
  var desk = planned_spring()
  desk.wait_until("2027-03-01")
  expect desk.send("CONFIRM spring 1").starts_with("ERR date")
}

test "a confirmed exhibition can't be edited, and has its cases to itself" {
  var desk = planned_spring()
  desk.accept([
    "PROPOSE summer 2027-04-29 2027-05-05",
    "LIST summer north psalter/1",
    "PLAN summer",
    "CONFIRM spring 1",
  ])
  for line in [
    "DROP spring",
    "PLAN spring",
    "LIST spring north rose",
    "UNLIST spring north",
    "MOVE spring 2027-03-02 2027-04-29",
    "CONFIRM spring 2",
  ] {
    expect desk.send(line).starts_with("ERR confirmed")
  }

  for line in ["CONFIRM summer 2", "PLAN summer"] {
    expect desk.send(line) == "ERR clash: spring has case north from 2027-03-01 to 2027-04-29"
  }

  desk.accept(["MOVE summer 2027-04-30 2027-05-05", "PLAN summer", "CONFIRM summer 3"])
}

test "canceling before the opening frees the light and the cases, and leaves loans alone" {
  var desk = planned_spring()
  desk.accept(["CONFIRM spring 1"])
  desk.wait_until("2027-02-28")
  expect desk.send("CANCEL spring") == "OK spring is a proposal again"
  expect desk.send("CANCEL spring") == "ERR missing: spring isn't confirmed"
  expect desk.send("CONFIRM spring 1").starts_with("ERR stale")
  desk.accept(["PLAN spring"])
  expect desk.send("CONFIRM spring 2") == spring_calendar
}

test "canceling after the opening keeps the light so far, and frees only that exhibition's days" {
  var desk = planned_spring()
  desk.accept([
    "CONFIRM spring 1",
    "PROPOSE autumn 2027-10-01 2027-10-02",
    "LIST autumn north psalter/9",
    "PLAN autumn",
    "CONFIRM autumn 2",
  ])
  desk.wait_until("2027-03-21")
  expect desk.send("CANCEL spring") == "OK spring closes today"
  expect desk.send("CANCEL spring") == "ERR date: spring has no days left"
  expect desk.send("DIARY psalter") == """
      first       last        item       lux  hours  lux-hours  for
      2027-03-01  2027-03-20  psalter/4  30   200    6000       exhibition spring, case north
      2027-03-21  2027-03-21  psalter/5  30   10     300        exhibition spring, case north
      2027-10-01  2027-10-02  psalter/9  40   20     800        exhibition autumn, case north
    OK 3 bookings
    """
  expect desk.send("CALENDAR spring").contains("2027-03-22  Mon  north  remove psalter\n")
  expect desk.send("ERASE psalter 2027-03-01").starts_with("ERR missing")
  expect desk.send("DROP spring").starts_with("ERR confirmed")

  desk.accept([
    "PROPOSE next 2027-03-22 2027-04-10",
    "LIST next north iris",
    "PLAN next",
    "CONFIRM next 3",
  ])
}
