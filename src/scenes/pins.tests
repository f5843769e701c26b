// Pins and changeover rules, when clients race or the machine fails.
import server/scenarios { power_loss, start }
import ../helpers { eight_weeks_lines }
import ../main { accept, ask, light_of, race, with_server }
import ../replies { is_ok }

with scenarios

test "a plan is made around a pin, and the rules and the pin survive a crash and CANCEL" {
  with_server(() => {
    accept(eight_weeks_lines)
    expect ask("CHANGEOVERS spring 14 mon") == "OK"
    expect ask("PIN spring north iris 2030-03-04 2030-03-06 50") == "OK"
    expect ask("PLAN spring") == """
        case   first       last        item  lux  lux-hours  advice
        north  2030-03-04  2030-03-06  iris  50   1000       install, pinned
        north  2030-03-07  2030-03-24  iris  30   4800       leave in place, dim from 50
        north  2030-03-25  2030-04-28  rose  30   9000       change the object, dim from 50
      OK to reserve this, send CONFIRM spring 1
      """
    expect ask("CONFIRM spring 1") == """
        date        day  case   before opening
        2030-03-04  Mon  north  install iris at 50 lux
        2030-03-07  Thu  north  set iris to 30 lux
        2030-03-25  Mon  north  replace iris with rose at 30 lux
        2030-04-29  Mon  north  remove rose
      OK spring is confirmed, with 4 changeover days
      """
    expect light_of("iris") == [(0, 5_800)]

    power_loss()
    start([])
    expect ask("CANCEL spring") == "OK spring is a proposal again"
    expect ask("CHANGEOVERS spring") == "OK shortest 14, on mon"
    expect ask("PINS spring") == """
        case   first       last        item  lux
        north  2030-03-04  2030-03-06  iris  50
      OK 1 pin
      """
  })
}

test "a PIN or new rules that race with PLAN and CONFIRM are refused, or are in the calendar" {
  (edit_line, job) = each(
    ("PIN spring north iris 2030-03-04 2030-03-06 50", "install iris at 50 lux"),
    ("CHANGEOVERS spring 14 mon", "2030-04-08  Mon"),
  )
  with_server(() => {
    accept(eight_weeks_lines)
    replies = race(["PLAN spring\nCONFIRM spring 1", edit_line])
    calendar = ask("CALENDAR spring")
    if is_ok(replies[0]) {
      expect calendar.contains(job) == is_ok(replies[1])
    } else {
      expect replies[0].contains("ERR stale:") and is_ok(replies[1]) and not is_ok(calendar)
    }
  })
}
