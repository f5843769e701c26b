import ../helpers { desk_after, planned_spring }

test "later hours replace earlier ones, and past days can't be set" {
  var desk =
    desk_after(["HOURS 2027-01-09 2027-01-19 0,7,7,7,9h30,7,5", "HOURS 2027-01-13 2027-01-13 0"])
  expect desk.send("HOURS 2027-01-08 2027-01-09 8")
    == "ERR date: hours can be set from tomorrow, 2027-01-09"
  expect desk.send("HOURS 2027-01-08 2027-01-20") == """
      week of     mon  tue  wed  thu  fri   sat  sun
      2027-01-04  .    .    .    .    ?     7    5
      2027-01-11  0    7    0    7    9h30  7    5
      2027-01-18  0    7    ?    .    .     .    .
    OK
    """
}

test "new opening hours change what's reserved, and are refused if that would be too much" {
  var desk = planned_spring()
  desk.accept(["CONFIRM spring 1"])
  expect desk.send("HOURS 2027-04-29 2027-05-09 11")
    == "ERR light: iris would get 12030 lux-hours from 2027-04-10 to 2030-04-09, and is allowed 12000"

  desk.accept(["HOURS 2027-04-28 2027-04-28 0", "HOURS 2027-04-29 2028-12-31 11"])
  expect desk.send("DIARY iris") == """
      first       last        item  lux  hours  lux-hours  for
      2027-04-10  2027-04-29  iris  30   191    5730       exhibition spring, case north
      2028-06-01  2028-06-20  iris  30   200    6000       loan to tate
    OK 2 bookings
    """
}
