import ./helpers { eight_weeks }
import ./replies { reason_for }

test "CHANGEOVERS replaces the rules, and shows each day once and in order" {
  var desk = eight_weeks()
  expect desk.send("CHANGEOVERS spring") == "OK shortest 1, on any"
  for (typed, shown) in [
    ("1 -2030-04-22 2030-04-23 MON mon", "1, on mon 2030-04-23 -2030-04-22"),
    ("3653 sun 2299-12-31 wed 1800-01-01 2299-12-31", "3653, on wed sun 1800-01-01 2299-12-31"),
    ("7 sun sat fri thu wed tue mon", "7, on any"),
    ("7 2030-04-01 -2030-04-01 any tue", "7, on any 2030-04-01 -2030-04-01"),
    ("2 -2030-04-02 -2030-04-01 -2030-04-02", "2, on -2030-04-01 -2030-04-02"),
  ] {
    expect desk.send("CHANGEOVERS spring {typed}") == "OK"
    expect desk.send("CHANGEOVERS spring") == "OK shortest {shown}"
  }
}

test "rules that make no sense are refused" {
  var desk = eight_weeks()
  for (words, reason) in [
    ("spring 0 mon", "bad"),
    ("spring 3654 mon", "bad"),
    ("spring 7 monday", "bad"),
    ("spring 7 -mon", "bad"),
    ("spring 7 2030-02-30", "bad"),
    ("spring 7 --2030-04-01", "bad"),
    ("spring 7 -2300-01-01", "bad"),
    ("spring 7", "usage"),
    ("winter 7 mon", "missing"),
    ("winter", "missing"),
  ] {
    expect reason_for(desk.send("CHANGEOVERS {words}")) == reason
  }
}

test "setting the rules is an edit of a proposal" {
  var desk = eight_weeks()
  desk.accept(["PLAN spring", "CHANGEOVERS spring 1 mon"])
  expect desk.send("CONFIRM spring 1").starts_with("ERR stale:")
  desk.accept(["PLAN spring", "CONFIRM spring 2"])
  expect desk.send("CHANGEOVERS spring 1 any").starts_with("ERR confirmed:")
}

test "the rules outlast other edits, and CANCEL" {
  var desk = eight_weeks()
  desk.accept([
    "CHANGEOVERS spring 14 mon",
    "MOVE spring 2030-03-04 2030-03-31",
    "UNLIST spring north",
    "LIST spring north rose",
    "PLAN spring",
    "CONFIRM spring 1",
  ])
  desk.wait_until(each("2030-03-03", "2030-03-04"))
  desk.accept(["CANCEL spring"])
  expect desk.send("CHANGEOVERS spring") == "OK shortest 14, on mon"
}

test "PLAN changes objects only on the allowed days" {
  var desk = eight_weeks()
  expect desk.abridged("PLAN spring").contains("north 04-11 04-28 iris")
  desk.accept(["CHANGEOVERS spring 1 mon"])
  expect desk.abridged("PLAN spring") == """
    north 03-04 04-07 rose 30 9000 install, dim from 50
    north 04-08 04-28 iris 30 5400 change the object, dim from 50
    OK to reserve this, send CONFIRM spring 2
    """

  desk.accept(["REVISE rose 13000 3 30-50", "CHANGEOVERS spring 1 -2030-04-22 2030-04-23 MON mon"])
  expect desk.abridged("PLAN spring") == """
    north 03-04 04-22 rose 30 12600 install, dim from 50
    north 04-23 04-28 iris 50 3000 change the object
    OK to reserve this, send CONFIRM spring 3
    """
}

test "a changeover is brought forward to avoid a short last stint, or a day that's ruled out" {
  var desk = eight_weeks()
  rules = each("14 mon", "8 mon", "14 any", "1 mon -2030-04-22", "1 mon -2030-04-22 2030-04-22")
  desk.accept(["REVISE rose 13000 3 30-50", "CHANGEOVERS spring {rules}"])
  expect desk.abridged("PLAN spring") == """
    north 03-04 04-14 rose 30 10800 install, dim from 50
    north 04-15 04-28 iris 50 6000 change the object
    OK to reserve this, send CONFIRM spring 1
    """
}

test "days that can't be filled within the rules are empty, and PLAN suggests easing them" {
  var desk = eight_weeks()
  desk.accept(["CHANGEOVERS spring 1 2030-04-15"])
  expect desk.abridged("PLAN spring") == """
    north 03-04 04-10 rose 30 9600 install, dim from 50
    north 04-11 04-14 - - - EMPTY
    north 04-15 04-28 iris 50 6000 install
    ERR gaps: found nothing for 4 days, so list more objects or change the dates, or ease the rules or pins
    """
}

// Every day is open here, since otherwise two stints can fill more days with the same light.
test "an object stays as long as it can if nothing could follow it" {
  var desk = eight_weeks()
  desk.accept([
    "HOURS 2030-03-04 2030-04-28 10",
    "LIST spring north rose",
    "CHANGEOVERS spring 14 mon",
  ])
  expect desk.abridged("PLAN spring").lines()[..2]
    == ["north 03-04 04-04 rose 30 9600 install, dim from 50", "north 04-05 04-28 - - - EMPTY"]
}

test "a stint may be shorter than the shortest if it fills the whole run" {
  var desk = eight_weeks()
  desk.accept(["REVISE rose 14400 3 30-50", "CHANGEOVERS spring 100 {each("mon", "-2030-03-04")}"])
  expect desk.abridged("PLAN spring") == """
    north 03-04 04-28 rose 30 14400 install, dim from 50
    OK to reserve this, send CONFIRM spring 1
    """
}

test "page turns obey the rules" {
  var desk = eight_weeks()
  desk.accept(["LIST spring north psalter", "CHANGEOVERS spring 14 mon"])
  expect desk.abridged("PLAN spring") == """
    north 03-04 03-17 psalter/1 30 3600 install, dim from 50
    north 03-18 03-31 psalter/2 30 3600 turn the page, dim from 50
    north 04-01 04-14 psalter/3 30 3600 turn the page, dim from 50
    north 04-15 04-28 psalter/4 30 3600 turn the page, dim from 50
    OK to reserve this, send CONFIRM spring 1
    """

  desk.accept(["CHANGEOVERS spring 15 mon"])
  expect desk.send("PLAN spring").contains("\nERR gaps:")
}
