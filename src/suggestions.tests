import ./helpers { gallery }

test "PLAN suggests dimmer lamps, page turns and changes of object, and reserves nothing" {
  var desk = gallery()
  desk.accept(["LIST spring north psalter/4-5 iris", "LIST spring south rose"])
  expect desk.send("PLAN spring") == """
      case   first       last        item       lux  lux-hours  advice
      north  2027-03-01  2027-03-20  psalter/4  30   6000       install, dim from 50
      north  2027-03-21  2027-04-29  iris       30   12000      change the object, dim from 50
      south  2027-03-01  2027-04-29  rose       50   30000      install, dim from 100
    OK to reserve this, send CONFIRM spring 1
    """
  expect desk.send("DIARY rose") == "OK 0 bookings"
}

test "PLAN shows the days that it can't fill, and offers nothing to confirm" {
  var desk = gallery()
  desk.accept(["LIST spring north iris", "LOAN iris 2027-03-11 2027-03-15 0 0 workshop"])
  expect desk.send("PLAN spring") == """
      case   first       last        item  lux  lux-hours  advice
      north  2027-03-01  2027-03-10  iris  30   3000       install, dim from 50
      north  2027-03-11  2027-03-15  -     -    -          EMPTY
      north  2027-03-16  2027-04-14  iris  30   9000       install, dim from 50
      north  2027-04-15  2027-04-29  -     -    -          EMPTY
    ERR gaps: found nothing for 20 days, so list more objects or change the dates
    """
  expect desk.send("EXHIBITIONS").contains("proposed")
}

test "PLAN needs a case, opening hours for every day, and an opening day that's still to come" {
  var desk = gallery()
  expect desk.send("PLAN spring")
    == "ERR missing: spring has no cases yet, so choose some with LIST"
  desk.accept(["LIST spring north rose", "MOVE spring 2028-12-01 2029-01-01"])
  expect desk.send("PLAN spring") == "ERR missing: there are no opening hours for 2029-01-01"
  desk.wait_until("2028-12-01")
  expect desk.send("PLAN spring") == "ERR date: an exhibition opens tomorrow at the earliest"
}

test "a plan isn't kept if its proposal was edited during the search" {
  var desk = gallery()
  desk.accept(["LIST spring north rose"])
  found = search(desk.state, "spring", desk.today + 1)
  desk.accept([each("LIST spring north iris", "MOVE spring 2027-03-01 2027-04-30")])
  expect found.offer(edit desk.state, "spring", desk.today + 1) fails Refusal { reason: :stale, .. }
}
