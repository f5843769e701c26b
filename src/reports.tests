import ./helpers { confirmed_with_new_lamps, desk_after }

test "LIGHT totals each opening, and moves light from reserved to received as days pass" {
  var desk = desk_after([
    "BOOK psalter 5000 2 30-50 3",
    "SHOWN psalter/1 2010-01-01 2010-01-10 50 10 hall",
    "SHOWN psalter/1 2026-01-01 2026-01-02 50 10 hall",
    "LOAN psalter/1 2027-03-01 2027-03-04 50 10 tate",
    "SHOWN psalter/2 2026-02-01 2026-02-11 50 10 hall",
  ])
  expect desk.send("LIGHT psalter") == """
      item       received  reserved  fullest period            used  spare
      psalter/1  6000      2000      2025-03-05 to 2027-03-04  3000  2000
      psalter/2  5500      0         2025-01-10 to 2027-01-09  5500  -500
      psalter/3  0         0         -                         0     5000
    OK allowed 5000 lux-hours in any 2 years
    """

  desk.wait_until("2027-03-01")
  expect desk.send("LIGHT psalter/1") == """
      item       received  reserved  fullest period            used  spare
      psalter/1  6500      1500      2025-03-05 to 2027-03-04  3000  2000
    OK allowed 5000 lux-hours in any 2 years
    """
}

test "EXHIBITIONS lists them by name, each with its stage" {
  var desk = confirmed_with_new_lamps()
  desk.accept([
    "RELIGHT e north 2030-03-08 40",
    "PROPOSE g 2030-05-01 2030-05-02",
    "PROPOSE f 2030-04-01 2030-04-02",
    "LIST f north iris",
    "PLAN f",
  ])
  listed = desk.send("EXHIBITIONS")
  expect listed == """
      exhibition  first       last        stage
      e           2030-03-04  2030-03-13  confirmed
      f           2030-04-01  2030-04-02  planned
      g           2030-05-01  2030-05-02  proposed
    OK 3 exhibitions
    """

  desk.accept(["CHANGEOVERS f 1 any"])
  expect desk.send("EXHIBITIONS") == listed.replace("planned", "proposed")
}
