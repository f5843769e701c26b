import ../helpers { Desk, confirmed_with_new_lamps, desk_after, on, two_cases_lines }
import ../replies { last_line, reason_for }

const dim_the_iris = "RELIGHT spring north 2030-04-22 30"

fn confirmed_after(edits: [Str]) -> Desk {
  var desk = desk_after(two_cases_lines)
  desk.accept(edits)
  desk.accept(["PLAN spring", "CONFIRM spring 1"])
  desk
}

test "from its first day, the whole stint takes the new level" {
  var desk = confirmed_after([])
  calendar = desk.send("CALENDAR spring")
  expect desk.send("RELIGHT spring north 2030-04-11 40")
    == calendar.replace("replace rose with iris at 50 lux", "replace rose with iris at 40 lux")
  expect desk.light_of("iris") == [(0, 6_400)] and desk.light_of("rose") == [(0, 9_600)]
}

test "from a later day it becomes two stints, and repeating CONFIRM undoes nothing" {
  var desk = confirmed_after([])
  for line in [dim_the_iris, "CALENDAR spring", "CONFIRM spring 1", dim_the_iris] {
    expect desk.send(line) == """
        date        day  case     before opening
        2030-03-04  Mon  lectern  install psalter/1 at 30 lux
        2030-03-04  Mon  north    install rose at 30 lux
        2030-04-06  Sat  lectern  turn to psalter/2 at 40 lux
        2030-04-11  Thu  north    replace rose with iris at 50 lux
        2030-04-22  Mon  north    set iris to 30 lux
        2030-04-29  Mon  lectern  remove psalter
        2030-04-29  Mon  north    remove iris
      OK spring is confirmed, with 5 changeover days
      """
  }

  expect desk.abridged("DIARY iris") == """
    04-11 04-21 iris 50 100 5000 exhibition spring, case north
    04-22 04-28 iris 30 60 1800 exhibition spring, case north
    OK 2 bookings
    """
}

test "a new level ends with its stint, and stints are never joined" {
  var desk = confirmed_after([])
  calendar = desk.send("CALENDAR spring")
  desk.accept([dim_the_iris, "RELIGHT spring north 2030-04-11 40"])
  expect desk.light_of("iris") == [(0, 5_800)]
  expect desk.send("RELIGHT spring north 2030-04-22 40")
    == calendar.replace("iris at 50 lux", "iris at 40 lux")
  expect desk.light_of("iris") == [(0, 6_400)]
  expect last_line(desk.send("DIARY iris")) == "OK 2 bookings"
}

test "only the opening that's shown is relit" {
  var desk = confirmed_after([])
  expect desk.abridged("RELIGHT spring lectern 2030-04-16 30")
    .contains("\n04-16 Tue lectern set psalter/2 to 30 lux\n")
  expect desk.light_of("psalter") == [(0, 8_400), (0, 6_800)]
}

test "freed light can be promised at once, and both stints follow new hours" {
  var desk = confirmed_after([])
  loan = "LOAN iris 2031-06-01 2031-06-04 50 10 tate"
  expect desk.send(loan).starts_with("ERR light:")
  desk.accept([dim_the_iris])
  expect desk.send(loan) == "OK 2000 lux-hours"
  desk.accept(["HOURS 2030-04-21 2030-04-23 5"])
  expect desk.light_of("iris") == [(0, 8_550)]
  expect desk.send("RELIGHT spring north 2030-04-22 40").starts_with("ERR light: iris would get")
}

test "the level that a stint has changes nothing, and nor does a refusal" {
  var desk = confirmed_after([])
  desk.accept(["CASE east 30", "PROPOSE summer 2030-06-01 2030-06-09", "LIST summer east iris"])
  calendar = desk.send("CALENDAR spring")
  expect desk.send("RELIGHT spring north 2030-04-22 50") == calendar
  for (words, reason) in [
    ("spring north 2030-04-22 35", "light"),
    ("spring north 2030-04-22 20", "light"),
    ("spring north 2030-04-22 0", "light"),
    ("spring north 2030-04-10 40", "light"),  // The rose has none to spare.
    ("spring north 2030-04-22 dim", "bad"),
    ("spring north 2030-04-31 30", "bad"),
    ("spring north 2030-04-22", "usage"),
    ("spring north 2030-04-29 35", "date"),
    ("spring north 2030-03-03 35", "date"),
    ("spring south 2030-04-29 35", "missing"),
    ("spring east 2030-04-22 30", "missing"),
    ("summer east 2030-06-01 30", "missing"),
    ("autumn north 2030-04-22 30", "missing"),
  ] {
    expect reason_for(desk.send("RELIGHT {words}")) == reason
  }

  expect desk.send("CALENDAR spring") == calendar
  expect last_line(desk.send("DIARY iris")) == "OK 1 booking"
  expect desk.light_of("iris") == [(0, 8_000)] and desk.light_of("rose") == [(0, 9_600)]
}

test "the level has to suit the lamps as they are now, even if the stint already has it" {
  var desk = confirmed_with_new_lamps()
  expect desk.send("RELIGHT e north 2030-03-08 50")
    == "ERR light: north has no level of 50 lux for iris"
  expect desk.send("RELIGHT e north 2030-03-08 100")
    == "ERR light: iris needs 30-50 lux, and RELIGHT has 100"
  expect last_line(desk.send("RELIGHT e north 2030-03-08 40"))
    == "OK e is confirmed, with 3 changeover days"
  expect desk.light_of("iris") == [(0, 4_400)]
}

test "CANCEL frees both stints, and the next plan is as the first was" {
  var desk = confirmed_after([])
  desk.accept([dim_the_iris])
  expect desk.send("CANCEL spring") == "OK spring is a proposal again"
  expect desk.light_of("iris") == [(0, 0)]
  expect desk.send(dim_the_iris).starts_with("ERR missing:")
  expect desk.abridged("PLAN spring") == """
    north 03-04 04-10 rose 30 9600 install, dim from 50
    north 04-11 04-28 iris 50 8000 change the object
    lectern 03-04 04-05 psalter/1 30 8400 install, dim from 50
    lectern 04-06 04-28 psalter/2 40 8000 turn the page, dim from 50
    OK to reserve this, send CONFIRM spring 2
    """
}

test "an object may be given the last of its allowance, and no more" {
  var desk = confirmed_after([])
  expect desk.send("RELIGHT spring lectern 2030-04-24 50")
    .starts_with("ERR light: psalter/2 would get 8500 lux-hours")
  desk.accept(["RELIGHT spring lectern 2030-04-25 50"])
  expect desk.light_of("psalter") == [(0, 8_400), (0, 8_400)]
}

test "days up to today keep their level, and so do all days while the clock is behind" {
  var desk = confirmed_after([])
  desk.wait_until("2030-04-21")
  for day in ["2030-04-11", "2030-04-21"] {
    expect desk.send("RELIGHT spring north {day} 30")
      == "ERR date: a level can be set from tomorrow, 2030-04-22"
    expect desk.send("RELIGHT spring north {day} 35").starts_with("ERR light:")
    desk.accept(["RELIGHT spring north {day} 50"])
  }

  desk.today = on("2030-04-20")
  expect desk.send(dim_the_iris).starts_with("ERR date: the machine's clock is behind")

  desk.today = on("2030-04-21")
  desk.accept([dim_the_iris])
  expect desk.light_of("iris") == [(5_000, 1_800)]
}

test "a pin keeps its level, and the stints around it can be relit" {
  var desk = confirmed_after(["PIN spring north iris 2030-04-08 2030-04-14 50"])
  for day in ["2030-04-08", "2030-04-14"] {
    expect desk.send("RELIGHT spring north {day} 30")
      == "ERR clash: iris is pinned in case north from 2030-04-08 to 2030-04-14"
    desk.accept(["RELIGHT spring north {day} 50"])
  }

  expect desk.abridged("RELIGHT spring north 2030-04-15 30")
    .contains("04-15 Mon north set iris to 30")
}

test "both parts of a stint have to keep the changeover rules" {
  var desk = confirmed_after(["CHANGEOVERS spring 7 any -2030-04-20"])
  for (day, broken) in [
    ("2030-04-17", "2030-04-11 to 2030-04-16"),
    ("2030-04-20", "2030-04-20 to 2030-04-28"),
    ("2030-04-23", "2030-04-23 to 2030-04-28"),
  ] {
    expect desk.send("RELIGHT spring north {day} 30")
      == "ERR clash: a stint of iris from {broken} would break spring's changeover rules"
    desk.accept(["RELIGHT spring north {day} 50"])
  }

  desk.accept(["RELIGHT spring north {each("2030-04-11", "2030-04-18", "2030-04-22")} 30"])
}
