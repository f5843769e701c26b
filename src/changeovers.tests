import ./helpers { eight_weeks }

test "CHANGEOVERS replaces the rules, and shows each day once and in order" {
  var desk = eight_weeks()
  expect desk.send("CHANGEOVERS spring") == "OK shortest 1, on any"
  for (typed, shown) in [
    ("1 -2030-04-22 2030-04-23 MON mon", "1, on mon 2030-04-23 -2030-04-22"),
    ("3653 sun 2299-12-31 wed 1800-01-01 2299-12-31", "3653, on wed sun 1800-01-01 2299-12-31"),
    ("7 sun sat fri thu wed tue mon", "7, on any"),
    ("7 2030-04-01 -2030-04-01 any tue", "7, on any 2030-04-01 -2030-04-01"),
    ("2 -2030-04-02 -2030-04-01 -2030-04-02", "2, on -2030-04-01 -2030-04-02"),
  ] {
    expect desk.send("CHANGEOVERS spring {typed}") == "OK"
    expect desk.send("CHANGEOVERS spring") == "OK shortest {shown}"
  }
}

test "rules that make no sense are refused" {
  var desk = eight_weeks()
  for (words, reason) in [
    ("spring 0 mon", "bad"),
    ("spring 3654 mon", "bad"),
    ("spring 7 monday", "bad"),
    ("spring 7 -mon", "bad"),
    ("spring 7 2030-02-30", "bad"),
    ("spring 7 --2030-04-01", "bad"),
    ("spring 7 -2300-01-01", "bad"),
    ("spring 7", "usage"),
    ("winter 7 mon", "missing"),
    ("winter", "missing"),
  ] {
    expect desk.send("CHANGEOVERS {words}").cut(':').0 == "ERR {reason}"
  }
}

test "setting the rules is an edit of a proposal" {
  var desk = eight_weeks()
  desk.accept(["PLAN spring", "CHANGEOVERS spring 1 mon"])
  expect desk.send("CONFIRM spring 1").starts_with("ERR stale:")
  desk.accept(["PLAN spring", "CONFIRM spring 2"])
  expect desk.send("CHANGEOVERS spring 1 any").starts_with("ERR confirmed:")
}

test "the rules outlast other edits, and CANCEL" {
  var desk = eight_weeks()
  desk.accept([
    "CHANGEOVERS spring 14 mon",
    "MOVE spring 2030-03-04 2030-03-31",
    "UNLIST spring north",
    "LIST spring north rose",
    "PLAN spring",
    "CONFIRM spring 1",
  ])
  desk.wait_until(each("2030-03-03", "2030-03-04"))
  desk.accept(["CANCEL spring"])
  expect desk.send("CHANGEOVERS spring") == "OK shortest 14, on mon"
}
