import ../helpers { Desk, eight_weeks, on }
import ../replies { number_in, reason_for, rows_of }

fn with_iris_pinned() -> Desk {
  var desk = eight_weeks()
  desk.accept(["PIN spring north iris 2030-03-04 2030-03-06 50"])
  desk
}

test "PINS lists the pins by case and date, and UNPIN and UNLIST remove just theirs" {
  var desk = with_iris_pinned()
  desk.accept([
    "CASE east 30",
    "LIST spring east psalter/2-3 iris",
    "PIN spring east iris 2030-03-07 2030-04-28 30",
    "PIN spring east psalter/3 2030-03-04 2030-03-06 30",
    "LIST spring north iris",
    "MOVE spring 2030-03-01 2030-04-28",
    "CHANGEOVERS spring 14 mon",
  ])
  expect desk.send("PINS spring") == """
      case   first       last        item       lux
      east   2030-03-04  2030-03-06  psalter/3  30
      east   2030-03-07  2030-04-28  iris       30
      north  2030-03-04  2030-03-06  iris       50
    OK 3 pins
    """

  expect desk.send("UNPIN spring east 2030-03-04") == "OK"
  expect desk.abridged("PINS spring")
    == "east 03-07 04-28 iris 30\nnorth 03-04 03-06 iris 50\nOK 2 pins"
  desk.accept(["UNLIST spring east", "LIST spring east iris"])
  expect desk.abridged("PINS spring") == "north 03-04 03-06 iris 50\nOK 1 pin"
  desk.accept(["UNPIN spring north 2030-03-04"])
  expect desk.send("PINS spring") == "OK 0 pins"
}

test "a pin that makes no sense is refused, and so is an edit that would strand one" {
  var desk = with_iris_pinned()
  desk.accept([
    "CASE east 20,30,60",
    "LIST spring east psalter/2-3 iris",
    "PIN spring east psalter/2 2030-04-01 2030-04-07 30",
    "CASE west 30",
    "LIST spring west psalter",
  ])
  for (line, reason) in [
    ("PIN spring north psalter/1 2030-04-20 2030-04-28 30", "missing"),
    ("PIN spring north psalter 2030-04-20 2030-04-28 30", "missing"),
    ("PIN spring east psalter/1 2030-04-20 2030-04-28 30", "missing"),
    ("PIN spring north rose/1 2030-04-20 2030-04-28 30", "missing"),
    ("PIN spring north lily 2030-04-20 2030-04-28 30", "missing"),
    ("PIN spring south rose 2030-04-20 2030-04-28 30", "missing"),
    ("PIN winter north rose 2030-04-20 2030-04-28 30", "missing"),
    ("PIN spring west psalter 2030-03-04 2030-03-10 30", "bad"),
    ("PIN spring east psalter 2030-03-04 2030-03-10 30", "bad"),
    ("PIN spring east psalter/2-3 2030-03-04 2030-03-10 30", "bad"),
    ("PIN spring north rose 2030-04-20 2030-04-19 30", "bad"),
    ("PIN spring north rose 2030-04-20 2030-04-29 30", "date"),
    ("PIN spring east iris 2030-03-03 2030-03-03 30", "date"),
    ("PIN spring north rose 2030-04-20 2030-04-28 40", "light"),
    ("PIN spring east iris 2030-04-20 2030-04-28 20", "light"),
    ("PIN spring east iris 2030-04-20 2030-04-28 60", "light"),
    ("PIN spring north rose 2030-03-06 2030-03-10 30", "clash"),
    ("PIN spring east iris 2030-03-06 2030-03-10 30", "clash"),
    ("PIN spring west psalter/5 2030-03-20 2030-04-01 30", "clash"),
    ("PIN spring north rose 2030-04-20 2030-04-28", "usage"),
    ("LIST spring north rose", "clash"),
    ("LIST spring east psalter/3-6", "clash"),
    ("MOVE spring 2030-03-05 2030-04-28", "clash"),
    ("MOVE spring 2030-03-04 2030-04-06", "clash"),
    ("UNPIN spring north 2030-03-05", "missing"),
    ("UNPIN spring east 2030-03-04", "missing"),
    ("PINS winter", "missing"),
  ] {
    expect reason_for(desk.send(line)) == reason
  }
}

test "an exhibition has 1,000 pins at most, counting all of its cases" {
  var desk = eight_weeks()
  desk.accept(["MOVE spring 2030-03-04 2033-03-04", "CASE east 30", "LIST spring east rose"])
  for n in 0..=1_000 {
    day = days.date(on("2030-03-04") + n)
    expect desk.send("PIN spring {["north", "east"][n % 2]} rose {day} {day} 30")
      == if n < 1_000 { "OK" } else { "ERR full: an exhibition has 1000 pins at most" }
  }
}

test "PIN and UNPIN are edits of a proposal" {
  line = each("PIN spring north rose 2030-04-20 2030-04-28 30", "UNPIN spring north 2030-03-04")
  var desk = with_iris_pinned()
  desk.accept(["PLAN spring", "CONFIRM spring 1"])
  expect desk.send(line).starts_with("ERR confirmed:")
  desk.accept(["CANCEL spring", "PLAN spring", line])
  expect desk.send("CONFIRM spring 2").starts_with("ERR stale:")
}

test "when CANCEL closes an exhibition, its pins are cut short" {
  var desk = with_iris_pinned()
  desk.accept([
    "PIN spring north rose 2030-03-11 2030-03-17 30",
    "PIN spring north rose 2030-04-22 2030-04-28 30",
    "PLAN spring",
    "CONFIRM spring 1",
  ])
  desk.wait_until("2030-03-11")
  expect desk.send("CANCEL spring") == "OK spring closes today"
  expect desk.abridged("PINS spring")
    == "north 03-04 03-06 iris 50\nnorth 03-11 03-11 rose 30\nOK 2 pins"
}

test "a run that's all pinned is planned as it was given, whatever the rules" {
  var desk = eight_weeks()
  desk.accept([
    "CHANGEOVERS spring 28 mon",
    "PIN spring north rose 2030-03-04 2030-03-20 30",
    "PIN spring north rose 2030-03-21 2030-04-10 30",
    "PIN spring north iris 2030-04-11 2030-04-28 30",
  ])
  expect desk.abridged("PLAN spring") == """
    north 03-04 03-20 rose 30 4200 install, dim from 50, pinned
    north 03-21 04-10 rose 30 5400 leave in place, dim from 50, pinned
    north 04-11 04-28 iris 30 4800 change the object, dim from 50, pinned
    OK to reserve this, send CONFIRM spring 1
    """
  expect desk.abridged("CONFIRM spring 1") == """
    03-04 Mon north install rose at 30 lux
    04-11 Thu north replace rose with iris at 30 lux
    04-29 Mon north remove iris
    OK spring is confirmed, with 3 changeover days
    """
}

test "a stint may begin on the day after a pin, and be short if it fills the days between two" {
  var desk = with_iris_pinned()
  desk.accept([
    "CHANGEOVERS spring 14 mon",
    "MOVE spring 2030-03-02 2030-03-15",
    "LIST spring north psalter iris",
    "PIN spring north psalter/1 2030-03-09 2030-03-13 30",
  ])
  expect desk.abridged("PLAN spring") == """
    north 03-02 03-03 psalter/1 50 1000 install
    north 03-04 03-06 iris 50 1000 change the object, pinned
    north 03-07 03-08 psalter/1 50 1000 change the object
    north 03-09 03-13 psalter/1 30 1200 leave in place, dim from 50, pinned
    north 03-14 03-15 psalter/1 30 600 leave in place, dim from 50
    OK to reserve this, send CONFIRM spring 1
    """
}

test "a pin's light is counted, even against an earlier stint in another case" {
  var desk = eight_weeks()
  desk.accept([
    "LIST spring north iris",
    "CASE east 30,50",
    "LIST spring east psalter iris",
    "PIN spring east iris 2030-04-22 2030-04-28 50",
  ])
  reply = desk.send("PLAN spring")
  expect rows_of(reply).filter(row => row[3] == "iris").sum(row => number_in(row[5])) == 6_000
  expect reply.ends_with("change the dates, or ease the rules or pins")
}

test "a pin reserves nothing, and PLAN names its object if it can no longer be kept" {
  var desk = with_iris_pinned()
  expect desk.light_of("iris") == [(0, 0)]
  desk.accept(["PLAN spring", "LOAN iris 2030-03-05 2030-03-05 0 0 away"])
  for line in ["PLAN spring", "CONFIRM spring 1"] {
    expect desk.send(line).starts_with("ERR clash: iris would be in two places on 2030-03-05")
  }

  desk.accept(["RECALL iris 2030-03-05", "LOAN iris 2031-06-01 2031-06-11 50 10 tate"])
  for line in ["PLAN spring", "CONFIRM spring 1"] {
    expect desk.send(line).starts_with("ERR light: iris would get ")
  }
}

test "PLAN refuses a pin whose level or light no longer suits" {
  (change, refusal) = each(
    ("CASE north 30,40", "north has no level of 50 lux for iris"),
    ("REVISE iris 6000 3 30-49", "iris needs 30-49 lux, and its pin has 50"),
    ("REVISE iris 6000 3 51-60", "iris needs 51-60 lux, and its pin has 50"),
    ("REVISE iris 999 3 30-50", "iris would get 1000 lux-hours"),
  )
  var desk = with_iris_pinned()
  desk.accept([change])
  expect desk.send("PLAN spring").starts_with("ERR light: {refusal}")
}
