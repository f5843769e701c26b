import ./helpers { Desk, broken_rule, gallery, on }
import ./replies { reason_for }

test "a proposal's dates and lists can be changed" {
  var desk = gallery()
  desk.accept([
    "LIST spring north rose",
    "LIST spring south rose",
    "LIST spring north psalter/7 iris psalter/2-4 iris psalter/3",
    "MOVE spring 2027-01-09 2027-01-09",
  ])
  expect desk.send("LISTS spring") == """
      case   object   openings
      north  psalter  7,2,3,4
      north  iris     -
      south  rose     -
    OK 2027-01-09 to 2027-01-09
    """

  desk.accept(["UNLIST spring north", "UNLIST spring south"])
  expect desk.send("LISTS spring") == "OK 2027-01-09 to 2027-01-09"
  desk.accept(["DROP spring"])
  expect desk.send("EXHIBITIONS") == "OK 0 exhibitions"
}

test "a proposal that makes no sense is refused" {
  var desk = gallery()
  for (line, reason) in [
    ("PROPOSE spring 2027-03-01 2027-03-02", "exists"),
    ("PROPOSE winter 2027-01-08 2027-03-02", "date"),
    ("MOVE spring 2027-01-08 2027-03-02", "date"),
    ("PROPOSE winter 2027-03-01 2037-03-01", "full"),
    ("LIST spring north", "usage"),
    ("LIST winter north iris", "missing"),
    ("LIST spring east iris", "missing"),
    ("LIST spring north lily", "missing"),
    ("LIST spring north iris/1", "missing"),
    ("LIST spring north psalter/8-10", "missing"),
    ("LIST spring north psalter/3-2", "bad"),
    ("LIST spring south psalter", "light"),
    ("UNLIST spring north", "missing"),
  ] {
    expect reason_for(desk.send(line)) == reason
  }
}

const spring_calendar = """
    date        day  case   before opening
    2027-03-01  Mon  north  install psalter/4 at 30 lux
    2027-03-01  Mon  south  install rose at 50 lux
    2027-03-21  Sun  north  turn to psalter/5 at 30 lux
    2027-04-10  Sat  north  replace psalter with iris at 30 lux
    2027-04-30  Fri  north  remove iris
    2027-04-30  Fri  south  remove rose
  OK spring is confirmed, with 4 changeover days
  """

// Its plan is number 1, and prints `spring_calendar`.
fn planned_spring() -> Desk {
  var desk = gallery()
  desk.accept([
    "LOAN iris 2028-06-01 2028-06-20 30 10 tate",
    "LIST spring north psalter/4-5 iris",
    "LIST spring south rose",
    "PLAN spring",
  ])
  desk
}

test "confirming prints the calendar, and reserves the light once however often it's sent" {
  var desk = planned_spring()
  expect desk.send("CALENDAR spring") == "ERR missing: spring isn't confirmed"
  for line in ["CONFIRM spring 1", "CONFIRM spring 1", "CALENDAR spring"] {
    expect desk.send(line) == spring_calendar
  }

  expect desk.send("DIARY psalter") == """
      first       last        item       lux  hours  lux-hours  for
      2027-03-01  2027-03-20  psalter/4  30   200    6000       exhibition spring, case north
      2027-03-21  2027-04-09  psalter/5  30   200    6000       exhibition spring, case north
    OK 2 bookings
    """
  expect desk.send("LOAN rose 2029-01-01 2029-01-01 1 1 met").starts_with("ERR light")
}

test "a plan that no longer holds isn't confirmed, even in part" {
  (meanwhile, reason) = each(
    ("LOAN rose 2027-04-29 2027-05-01 0 0 met", "clash"),
    ("LOAN rose 2029-01-01 2029-01-01 1 1 met", "light"),
    ("SHOWN rose 2026-01-01 2026-01-01 1 1 hall", "light"),
    ("HOURS 2027-04-29 2027-04-29 10h01", "light"),
    ("REVISE rose 29999 3 30-50", "light"),
    ("REVISE iris 12000 3 40-50", "stale"),
    ("CASE south 40", "stale"),
    ("UNLIST spring south", "stale"),
    ("MOVE spring 2027-03-02 2027-04-29", "stale"),
    ("PLAN spring", "stale"),
  )
  var desk = planned_spring()
  desk.accept([meanwhile])
  expect reason_for(desk.send("CONFIRM spring 1")) == reason
  expect desk.send("DIARY psalter") == "OK 0 bookings"
}

test "a plan can't be confirmed once its opening day has come" {
  var desk = planned_spring()
  desk.wait_until("2027-03-01")
  expect desk.send("CONFIRM spring 1").starts_with("ERR date")
}

test "a confirmed exhibition can't be edited, and has its cases to itself" {
  var desk = planned_spring()
  desk.accept([
    "PROPOSE summer 2027-04-29 2027-05-05",
    "LIST summer north psalter/1",
    "PLAN summer",
    "CONFIRM spring 1",
  ])
  for line in [
    "DROP spring",
    "PLAN spring",
    "LIST spring north rose",
    "UNLIST spring north",
    "MOVE spring 2027-03-02 2027-04-29",
    "CONFIRM spring 2",
  ] {
    expect desk.send(line).starts_with("ERR confirmed")
  }

  for line in ["CONFIRM summer 2", "PLAN summer"] {
    expect desk.send(line) == "ERR clash: spring has case north from 2027-03-01 to 2027-04-29"
  }

  desk.accept(["MOVE summer 2027-04-30 2027-05-05", "PLAN summer", "CONFIRM summer 3"])
}

test "new opening hours change what's reserved, and are refused if that would be too much" {
  var desk = planned_spring()
  desk.accept(["CONFIRM spring 1"])
  expect desk.send("HOURS 2027-04-29 2027-05-09 11")
    == "ERR light: iris would get 12030 lux-hours from 2027-04-10 to 2030-04-09, and is allowed 12000"

  desk.accept(["HOURS 2027-04-28 2027-04-28 0", "HOURS 2027-04-29 2028-12-31 11"])
  expect desk.send("DIARY iris") == """
      first       last        item  lux  hours  lux-hours  for
      2027-04-10  2027-04-29  iris  30   191    5730       exhibition spring, case north
      2028-06-01  2028-06-20  iris  30   200    6000       loan to tate
    OK 2 bookings
    """
}

test "canceling before the opening frees the light and the cases, and leaves loans alone" {
  var desk = planned_spring()
  desk.accept(["CONFIRM spring 1"])
  desk.wait_until("2027-02-28")
  expect desk.send("CANCEL spring") == "OK spring is a proposal again"
  expect desk.send("CANCEL spring") == "ERR missing: spring isn't confirmed"
  expect desk.send("CONFIRM spring 1").starts_with("ERR stale")
  desk.accept(["PLAN spring"])
  expect desk.send("CONFIRM spring 2") == spring_calendar
}

test "canceling after the opening keeps the light so far, and frees only that exhibition's days" {
  var desk = planned_spring()
  desk.accept([
    "CONFIRM spring 1",
    "PROPOSE autumn 2027-10-01 2027-10-02",
    "LIST autumn north psalter/9",
    "PLAN autumn",
    "CONFIRM autumn 2",
  ])
  desk.wait_until("2027-03-21")
  expect desk.send("CANCEL spring") == "OK spring closes today"
  expect desk.send("CANCEL spring") == "ERR date: spring has no days left"
  expect desk.send("DIARY psalter") == """
      first       last        item       lux  hours  lux-hours  for
      2027-03-01  2027-03-20  psalter/4  30   200    6000       exhibition spring, case north
      2027-03-21  2027-03-21  psalter/5  30   10     300        exhibition spring, case north
      2027-10-01  2027-10-02  psalter/9  40   20     800        exhibition autumn, case north
    OK 3 bookings
    """
  expect desk.send("CALENDAR spring").contains("2027-03-22  Mon  north  remove psalter\n")
  expect desk.send("ERASE psalter 2027-03-01").starts_with("ERR missing")
  expect desk.send("DROP spring").starts_with("ERR confirmed")

  desk.accept([
    "PROPOSE next 2027-03-22 2027-04-10",
    "LIST next north iris",
    "PLAN next",
    "CONFIRM next 3",
  ])
}

test "weeks of light aren't lost if the clock is reset after nothing has been saved for a while" {
  (line, object) = each(
    ("CANCEL spring", "rose"),
    ("HOURS 2027-03-01 2027-04-29 5", "rose"),
    ("RECALL psalter 2027-02-01", "psalter/9"),
  )
  var desk = planned_spring()
  desk.accept(["CONFIRM spring 1", "LOAN psalter/9 2027-02-01 2027-02-20 30 10 tate"])
  var unharmed = copy desk
  unharmed.wait_until("2027-03-21")
  light = unharmed.send("LIGHT {object}")

  desk.today = on("2000-01-01")
  expect desk.send(line)
    == "ERR date: the machine's clock is behind 2027-01-08, so it isn't known which days are past"

  desk.today = unharmed.today
  desk.accept(["TODAY 2027-03-21"])
  expect desk.send("LIGHT {object}") == light
}

test "TODAY takes just the clock's date, and only if that isn't before the desk's" {
  for (clock, line, reply) in [
    ("2027-01-08", "TODAY 2027-01-08", "OK desk 2027-01-08, clock 2027-01-08"),
    ("2299-12-30", "today 2299-12-30", "OK desk 2299-12-30, clock 2299-12-30"),
    (
      "2027-01-08",
      "TODAY 2027-01-09",
      "ERR date: the clock's date is 2027-01-08, and TODAY takes no other",
    ),
    (
      "2027-01-07",
      "TODAY 2027-01-08",
      "ERR date: the clock's date is 2027-01-07, and TODAY takes no other",
    ),
    (
      "2027-01-07",
      "TODAY 2027-01-07",
      "ERR date: the desk's date is 2027-01-08, and it never goes back",
    ),
    ("2299-12-31", "TODAY 2299-12-31", "ERR date: the calendar has no day after that"),
    ("2027-01-08", "TODAY 2027-01-08 noon", "ERR usage: TODAY [date]"),
  ] {
    var desk = gallery()
    desk.today = on(clock)
    expect desk.send(line) == reply
  }
}

test "a clock that's past the end of the calendar is just another that's far ahead" {
  (days_past, clock) = each((0, "2299-12-31"), (1, "2300-01-01"), (36_525, "2400-01-01"))
  var desk = gallery()
  desk.today = days.latest + days_past
  expect desk.send("TODAY") == "OK desk 2027-01-08, clock {clock}"
  expect desk.send("CASE east 50").starts_with("ERR date: the desk's date is 2027-01-08")
  desk.accept(["LIGHT rose"])
}

test "a clock that's far ahead is named before anything else that's wrong with a change or a plan" {
  var desk = gallery()
  desk.accept(["LIST spring north iris"])  // It can't last the whole run.
  desk.today = on("2027-01-16")
  expect desk.send(each("PLAN spring", "PLAN winter", "CANCEL spring", "OBJECT iris 1 1 50"))
    .starts_with("ERR date: the desk's date is 2027-01-08 and the clock's is 2027-01-16")
}

// ## Changes that no command makes

fn rule_broken_by(desk: Desk, make_edit: fn(edit State) fails reply.Refusal) -> Text? {
  var after = copy desk.state
  make_edit(edit after)
  broken_rule(desk.state, after)
}

test "the date can't go back" {
  expect rule_broken_by(gallery(), state => { state.tomorrow -= 1 }) == "the date never goes back"
}

// In the north case, it shows psalter/4, psalter/5 and the iris, and in the south the rose.
test "an exhibition isn't saved unless it has one listed object in each case every day" {
  var desk = planned_spring()
  desk.accept(["CONFIRM spring 1"])
  var spring = desk.state.exhibition("spring")
  :confirmed(reserved) = spring.stage else panic("it was just confirmed")
  var rotations = copy reserved.rotations
  edit north = rotations[0].stints
  match each(0..11) {
    0 => north[1].span.first += 1
    1 => north[1].span.first -= 1
    2 => north[0].span.first -= 1
    3 => north[2].span.last += 1
    4 => north[2].span.last -= 1
    5 => north.push(north[2])
    6 => north.clear()
    7 => north[0].item.opening = 6
    8 => north[2].item.object = "rose"
    9 => _ = rotations.pop()
    else => (rotations[1].case, spring.lists[1].case) = ("north", "north")
  }

  spring.stage = :confirmed(Plan { ..reserved, rotations })
  expect rule_broken_by(desk, state => state.exhibitions.put("spring", spring))
    == "a plan has one listed object in each case every day"
}

// Its stints in the north case last 20 days, and begin on a Monday, a Sunday and a Saturday.
test "an exhibition isn't saved if its plan lacks a pin or breaks a changeover rule" {
  var desk = planned_spring()
  desk.accept(["CONFIRM spring 1"])
  desk.wait_until(each("2027-01-08", "2027-05-01"))
  var spring = desk.state.exhibition("spring")
  :confirmed(reserved) = copy spring.stage else panic("it was just confirmed")
  stint = reserved.rotations[0].stints[0]
  match each(0..6) {
    0 => spring.rules.shortest = 21
    1 => spring.rules.weekdays[6] = false
    2 => spring.rules.ruled_out = [on("2027-04-10")]
    3 => spring.lists[0].pins = [Stint { ..stint, lux: 40 }]
    4 => spring.lists[0].pins = [
      Stint { ..stint, span: Span { ..stint.span, last: stint.span.first } },
    ]
    else => spring.lists[1].pins = [stint]
  }

  expect rule_broken_by(desk, state => state.exhibitions.put("spring", spring))
    == "a plan keeps its pins and its changeover rules"
}

test "a plan can't be altered under its number, or confirmed without being shown" {
  desk = planned_spring()
  var spring = desk.state.exhibition("spring"), name: Name = "spring", plans_made = 1
  :planned(shown) = spring.stage else panic("it was just planned")
  var plan = copy shown
  match each(0..6) {
    0 => plan.rotations[1].stints[0].lux = 40
    1 => spring.lists[1].choices.push(Choice { object: "iris", openings: [1] })
    2 => plan.number = 3
    3 => name = "summer"
    4 => spring.rules.shortest = 2
    else => plans_made = 0
  }

  spring.stage = each(Stage.planned(plan), :confirmed(plan))
  expect rule_broken_by(desk, state => {
    state.exhibitions.put(name, spring)
    state.plans_made = plans_made
  }) == "a plan's number stands for the plan that was shown"
}
