// RELIGHT, when clients race or the machine fails.
import server/scenarios { power_loss, start }
import ../helpers { two_cases_lines }
import ../main { accept, ask, light_of, race, send, with_server }
import ../replies { is_ok }

with scenarios

// The iris has 8000 of its 9000 lux-hours reserved, at 50 lux from 11 April.
fn confirm_two_cases() {
  accept(two_cases_lines)
  accept(["PLAN spring", "CONFIRM spring 1"])
}

test "a new level survives a crash, and repeating CONFIRM prints it" {
  with_server(() => {
    confirm_two_cases()
    expect ask("HELP").contains("\n  RELIGHT exhibition case day lux ")
    calendar = ask("RELIGHT spring north 2030-04-22 30")
    expect calendar.contains("2030-04-22  Mon  north    set iris to 30 lux\n")

    power_loss()
    start([])
    expect ask("CONFIRM spring 1") == calendar
    expect light_of("iris") == [(0, 6_800)]
  })
}

test "a RELIGHT that's refused for its light leaves the saved records as they were" {
  with_server(() => {
    confirm_two_cases()
    saved = scenarios.stored_rows()
    expect ask("RELIGHT spring north 2030-04-01 40").starts_with("ERR light: rose")
    expect scenarios.stored_rows() == saved
    expect light_of("rose") == [(0, 9_600)]
  })
}

test "whatever fails, a new level is in both the calendar and the ledger, or in neither" {
  with_server(() => {
    confirm_two_cases()
    reply = simulate(() => send("ann", "RELIGHT spring north 2030-04-22 30"))

    was_saved = ask("CALENDAR spring").contains("set iris to 30 lux")
    expect was_saved or not reply.contains("OK spring is confirmed")
    expect not was_saved or not reply.contains("wasn't saved")
    expect light_of("iris") == [(0, if was_saved { 6_800 } else { 8_000 })]
  })
}

test "when a brighter lamp, a loan and longer hours want the same light at once, just one gets it" {
  with_server(() => {
    confirm_two_cases()
    replies = race([
      "RELIGHT spring lectern 2030-04-25 50",
      "LOAN psalter/2 2030-06-01 2030-06-01 40 10 tate",
      "HOURS 2030-04-27 2030-04-27 20",
    ])
    expect replies.count(reply => is_ok(reply)) == 1
    expect replies.count(reply => reply.starts_with("ERR light: psalter/2")) == 2
    expect light_of("psalter/2") == [(0, 8_400)]
  })
}

test "RELIGHTs that race with CANCEL leave nothing booked" {
  with_server(() => {
    confirm_two_cases()
    replies = race([
      "RELIGHT spring north 2030-04-22 30",
      "RELIGHT spring north 2030-04-15 40",
      "CANCEL spring",
    ])
    expect replies.all(reply => is_ok(reply) or reply == "ERR missing: spring isn't confirmed")
    expect ask("DIARY iris") == "OK 0 bookings"
  })
}
