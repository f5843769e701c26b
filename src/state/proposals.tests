import ../helpers { desk_after, gallery }
import ../replies { reason_for }

test "a proposal's dates and lists can be changed" {
  var desk = gallery()
  desk.accept([
    "LIST spring north rose",
    "LIST spring south rose",
    "LIST spring north psalter/7 iris psalter/2-4 iris psalter/3",
    "MOVE spring 2027-01-09 2027-01-09",
  ])
  expect desk.send("LISTS spring") == """
      case   object   openings
      north  psalter  7,2,3,4
      north  iris     -
      south  rose     -
    OK 2027-01-09 to 2027-01-09
    """

  desk.accept(["UNLIST spring north", "UNLIST spring south"])
  expect desk.send("LISTS spring") == "OK 2027-01-09 to 2027-01-09"
  desk.accept(["DROP spring"])
  expect desk.send("EXHIBITIONS") == "OK 0 exhibitions"
}

test "a proposal that makes no sense is refused" {
  var desk = gallery()
  for (line, reason) in [
    ("PROPOSE spring 2027-03-01 2027-03-02", "exists"),
    ("PROPOSE winter 2027-01-08 2027-03-02", "date"),
    ("MOVE spring 2027-01-08 2027-03-02", "date"),
    ("PROPOSE winter 2027-03-01 2037-03-01", "full"),
    ("LIST spring north", "usage"),
    ("LIST winter north iris", "missing"),
    ("LIST spring east iris", "missing"),
    ("LIST spring north lily", "missing"),
    ("LIST spring north iris/1", "missing"),
    ("LIST spring north psalter/8-10", "missing"),
    ("LIST spring north psalter/3-2", "bad"),
    ("LIST spring south psalter", "light"),
    ("UNLIST spring north", "missing"),
  ] {
    expect reason_for(desk.send(line)) == reason
  }
}

test "an exhibition has 100 cases at most, and their lists can still be replaced" {
  var desk = desk_after(["OBJECT iris 1000 1 50", "PROPOSE e 2030-03-04 2030-03-13"])
  for n in 1..=101 { desk.accept(["CASE c{n} 50"]) }
  for n in 1..=100 { desk.accept(["LIST e c{n} iris"]) }
  expect desk.send("LIST e c101 iris") == "ERR full: an exhibition has 100 cases at most"
  expect desk.send("LIST e c100 iris") == "OK"
}
