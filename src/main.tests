// These tests run the real main on a simulated network, disk and clock.
import tasks
import time
import server/scenarios {
  checkpoint, move_clock, power_loss, send_sigterm, set_disk_fault, start, wait, write_bytes,
}
import ./days
import ./helpers { eight_weeks_lines, on, two_cases_lines }
import ./protocol { Verb }
import ./replies { expect_accepted, is_ok, last_line, totals_in }

with scenarios

// A new desk starts at noon UTC on 2027-01-08.
fn with_server(scenario: fn()) {
  scenarios.run(main, autostart: false, settings: ["--port", "8090"], () => {
    set_clock("2027-01-08")
    start([])
    scenario()
  })
}

fn time_until_noon(date: Str) -> Duration {
  time.Date.parse(date).map(day => day.start_of_day() + 12h - Moment.from_ms(checkpoint().at))
    else panic("not a date")
}

fn set_clock(date: Str) { move_clock(time_until_noon(date)) }

fn restart_on(date: Str) {
  send_sigterm()
  set_clock(date)
  start([])
}

// Sends a line on the named connection, which stays open. Returns the reply, if there is one.
fn send(connection: Str, line: Str) -> Text {
  write_bytes(connection, "{line}\n", 10s).bytes().utf8_lossy().trim_end()
}

// Like `send`, on a connection of its own, since a long wait or a restart closes the others.
fn ask(line: Str) -> Text {
  reply = send("registrar", line)
  scenarios.close("registrar")
  reply
}

// Each of the lines has to be accepted.
fn accept(lines: [Str]) {
  for line in lines { expect_accepted(line, ask(line)) }
}

// Sends each line from a client of its own, with the tasks in any order, and returns the replies.
fn race(lines: [Str]) -> List<Text> {
  simulate(only: [], () => tasks.map_index(lines.size, at => send("client-{at}", lines[at])))
}

fn light_of(item: Str) -> List<(Int, Int)> { totals_in(ask("LIGHT {item}")) }

test "a case is shared between clients, and survives a power failure" {
  with_server(() => {
    expect send("ann", "case North 50,30,50\r") == "OK"
    expect send("bo", "\nCASES") == "  case   lux\n  north  30,50\nOK 1 case"

    power_loss()
    start([])
    expect send("cy", "CASES") == "  case   lux\n  north  30,50\nOK 1 case"
  })
}

test "a mistake in a command is explained, and the connection stays open" {
  with_server(() => {
    expect send("ann", "CASE north") == "ERR usage: CASE name lux,lux,..."
    expect send("ann", "CASE north 0") == "ERR bad: a lamp level is a whole number from 1 to 100000"
    expect send("ann", "HELP").contains("\n  QUIT ")
  })
}

test "QUIT, an unknown word or an overlong line closes the connection, and no later line runs" {
  with_server(() => {
    for (line, expected) in [
      ("QUIT", "OK goodbye\n"),
      ("EHLO there", "ERR unknown: HELP lists the commands\n"),
      ("x".repeat(8_193), "ERR bad: a line is 8192 bytes at most\n"),
    ] {
      reply = write_bytes("{line.size}", "{line}\nCASE north 50\n", 5s)
      expect reply.bytes() == expected
      expect reply.is_closed()
    }

    expect send("ann", "CASES") == "OK 0 cases"
  })
}

test "a change that can't be saved is reported, and isn't seen" {
  with_server(() => {
    set_disk_fault(:full)
    expect send("ann", "CASE north 50") == "ERR down: the change wasn't saved"
    expect send("ann", "CASES") == "OK 0 cases"
  })
}

test "a shutdown doesn't wait for an idle client" {
  with_server(() => {
    expect send("ann", "CASES") == "OK 0 cases"
    since = checkpoint()
    send_sigterm()
    expect since.exit_codes() == [0]
    expect checkpoint().at - since.at < 1000
  })
}

test "today is the date in the museum's time zone" {
  with_server(() => {
    line = "SHOWN iris 2027-01-09 2027-01-09 50 2 hall"
    expect send("ann", "OBJECT iris 1000 1 50") == "OK"
    expect send("ann", line) == "ERR date: a past display ends today at the latest"

    send_sigterm()
    start(["TZ=NZDT-13"])
    expect send("bo", line) == "OK 100 lux-hours"
  })
}

test "the desk's date moves on at midnight" {
  with_server(() => {
    expect send("ann", "HOURS 2027-01-09 2027-01-09 7") == "OK"
    move_clock(11h + 59m)
    expect send("bo", "HOURS 2027-01-09 2027-01-09 8") == "OK"
    move_clock(1m)
    expect send("cy", "HOURS 2027-01-09 2027-01-09 9")
      == "ERR date: hours can be set from tomorrow, 2027-01-10"
  })
}

test "a day that has passed stays past, even if the server restarts in an earlier time zone" {
  with_server(() => {
    expect send("ann", "OBJECT iris 1000 1 50") == "OK"
    expect send("ann", "LOAN iris 2027-01-09 2027-01-09 50 2 tate") == "OK 100 lux-hours"
    send_sigterm()
    start(["TZ=NZDT-13"])
    expect send("bo", "REVISE iris 0 1 50") == "OK"

    // If the loan were still to come, it would be over the allowance, and could be recalled.
    send_sigterm()
    start(["TZ=UTC0"])
    expect send("cy", "RECALL iris 2027-01-09") == "ERR date: that loan has no days left"
    expect send("cy", "LIGHT iris").contains("iris  100       0 ")
  })
}

test "light that was received before a PLAN stays received when the clock is set back" {
  with_server(() => {
    plan_two_exhibitions()
    expect send("ann", "LOAN iris 2027-01-09 2027-01-09 50 2 tate") == "OK 100 lux-hours"
    move_clock(24h)
    expect is_ok(send("bo", "PLAN autumn"))

    move_clock(-24h)
    expect send("cy", "RECALL iris 2027-01-09") == "ERR date: that loan has no days left"
    expect send("cy", "LIGHT iris").contains("iris  100       0 ")
  })
}

// Spring (plan 1) shows the iris and the rose. Autumn (plan 2) wants the last of the rose's light.
fn plan_two_exhibitions() {
  lines = """
    HOURS 2027-03-01 2027-10-31 10
    CASE north 50
    CASE south 50
    OBJECT iris 5000 1 50
    OBJECT rose 5000 1 50
    PROPOSE spring 2027-03-01 2027-03-10
    LIST spring north iris
    LIST spring south rose
    PROPOSE autumn 2027-10-01 2027-10-10
    LIST autumn south rose
    """
  expect send("setup", lines).lines() == List<Str>.filled(10, "OK")
  accept(["PLAN spring", "PLAN autumn"])
}

// A way to save a change with each verb, or none if it only reads. TODAY has tests of its own.
table saving_line(verb: Verb) -> Str? {
  :case        => "CASE east 50"
  :hours       => "HOURS 2027-11-01 2027-11-01 7"
  :object      => "OBJECT tulip 1 1 50"
  :book        => "BOOK psalter 1 1 50 2"
  :revise      => "REVISE iris 6000 1 50"
  :shown       => "SHOWN lily 2026-02-01 2026-02-01 0 0 hall"
  :loan        => "LOAN lily 2027-07-01 2027-07-01 0 0 tate"
  :erase       => "ERASE lily 2026-01-01"
  :recall      => "RECALL lily 2027-06-01"
  :propose     => "PROPOSE winter 2027-12-01 2027-12-01"
  :move        => "MOVE spring 2027-03-02 2027-03-10"
  :list        => "LIST spring north lily"
  :unlist      => "UNLIST spring south"
  :changeovers => "CHANGEOVERS spring 7 mon"
  :pin         => "PIN summer north lily 2027-08-02 2027-08-02 50"
  :unpin       => "UNPIN summer north 2027-08-01"
  :plan        => "PLAN spring"
  :confirm     => "CONFIRM spring 1"
  :relight     => "RELIGHT autumn south 2027-10-05 40"
  :cancel      => "CANCEL autumn"
  :drop        => "DROP spring"
  :cases or :objects or :diary or :light or :lists or :pins => none
  :calendar or :exhibitions or :today or :help or :quit => none
}

fn prepare_for_saving_lines() {
  plan_two_exhibitions()
  accept([
    "REVISE rose 10000 1 40-50",
    "CASE south 40,50",
    "CONFIRM autumn 2",
    "OBJECT lily 5000 1 50",
    "SHOWN lily 2026-01-01 2026-01-01 0 0 hall",
    "LOAN lily 2027-06-01 2027-06-01 0 0 tate",
    "PROPOSE summer 2027-08-01 2027-08-02",
    "LIST summer north lily",
    "PIN summer north lily 2027-08-01 2027-08-01 50",
  ])
}

test "every command that saves waits for a clock that's over a week ahead to be put right" {
  line = saving_line(each(Verb.all)) else return
  with_server(() => {
    prepare_for_saving_lines()
    saved = scenarios.stored_rows()
    set_clock("2027-01-16")
    expect send("ann", line)
      == "ERR date: the desk's date is 2027-01-08 and the clock's is 2027-01-16, so put the clock right, or send TODAY 2027-01-16 if it is right"
    expect scenarios.stored_rows() == saved

    set_clock("2027-01-15")
    expect is_ok(send("ann", line))
  })
}

test "every command that's saved keeps its date when the clock is set back" {
  line = saving_line(each(Verb.all)) else return
  with_server(() => {
    prepare_for_saving_lines()
    move_clock(24h)
    expect is_ok(send("ann", line))

    move_clock(-24h)
    expect send("bo", "SHOWN lily 2027-01-09 2027-01-09 50 2 hall") == "OK 100 lux-hours"
  })
}

test "when three clients want the same light at once, just one gets it" {
  with_server(() => {
    plan_two_exhibitions()
    replies =
      race(["CONFIRM spring 1", "CONFIRM autumn 2", "LOAN rose 2027-06-01 2027-06-10 50 10 tate"])
    expect replies.count(reply => is_ok(reply)) == 1
    expect replies.count(reply => reply.starts_with("ERR light")) == 2
    expect last_line(send("reader", "DIARY rose")) == "OK 1 booking"
    expect (send("reader", "DIARY iris") != "OK 0 bookings") == is_ok(replies[0])
  })
}

test "a confirmation and longer hours at once can't both go through" {
  with_server(() => {
    plan_two_exhibitions()
    replies = race(["CONFIRM spring 1", "HOURS 2027-03-10 2027-03-10 10h01"])
    expect replies.count(reply => is_ok(reply)) == 1
    expect replies.count(reply => reply.starts_with("ERR light: iris")) == 1
  })
}

test "of two exhibitions that want one case at once, just one gets it" {
  with_server(() => {
    plan_two_exhibitions()
    accept([
      "OBJECT lily 5000 1 50",
      "MOVE autumn 2027-03-10 2027-03-12",
      "LIST autumn south lily",
      "PLAN autumn",
    ])

    replies = race(["CONFIRM spring 1", "CONFIRM autumn 3"])
    expect replies.count(reply => is_ok(reply)) == 1
    expect replies.count(reply => reply.starts_with("ERR clash")) == 1
  })
}

test "a plan can't be confirmed if its list was replaced while it was being made" {
  with_server(() => {
    plan_two_exhibitions()
    _ = race(["PLAN autumn", "LIST autumn south iris"])
    _ = send("ann", "CONFIRM autumn 3")
    expect send("ann", "DIARY rose") == "OK 0 bookings"
  })
}

test "a confirmation that's refused for its second object doesn't reserve its first" {
  with_server(() => {
    plan_two_exhibitions()
    expect is_ok(send("ann", "CONFIRM autumn 2"))
    expect send("ann", "CONFIRM spring 1").starts_with("ERR light: rose")
    expect send("ann", "DIARY iris") == "OK 0 bookings"
  })
}

// Each run has a crash, a power loss, a full disk or a failed sync at some step.
test "whatever fails, a plan is reserved whole or not at all, and a confirmed one is kept" {
  with_server(() => {
    plan_two_exhibitions()
    reply = simulate(() => send("ann", "CONFIRM spring 1"))

    was_saved = is_ok(send("bo", "CALENDAR spring"))
    expect was_saved or not reply.contains("OK spring is confirmed")
    expect not was_saved or not reply.contains("wasn't saved")
    for object in ["iris", "rose"] {
      count = last_line(send("bo", "DIARY {object}"))
      expect count == if was_saved { "OK 1 booking" } else { "OK 0 bookings" }
    }
  })
}

test "whatever fails, a cancellation frees all of a plan or none of it" {
  with_server(() => {
    plan_two_exhibitions()
    expect is_ok(send("setup", "CONFIRM spring 1"))
    reply = simulate(() => send("ann", "CANCEL spring"))

    is_kept = is_ok(send("bo", "CALENDAR spring"))
    expect not is_kept or not reply.contains("OK spring is a proposal again")
    expect is_kept or not reply.contains("wasn't saved")
    for object in ["iris", "rose"] {
      count = last_line(send("bo", "DIARY {object}"))
      expect count == if is_kept { "OK 1 booking" } else { "OK 0 bookings" }
    }
  })
}

// ## A wrong clock

// The rose gets 300 lux-hours a day, from 1 March to 29 April.
fn confirm_spring() {
  accept([
    "HOURS 2027-01-09 2028-12-31 10",
    "CASE north 30",
    "OBJECT rose 30000 3 30-50",
    "PROPOSE spring 2027-03-01 2027-04-29",
    "LIST spring north rose",
    "PLAN spring",
    "CONFIRM spring 1",
  ])
}

test "light that's received while nobody sends a command is kept when the clock is set back" {
  with_server(() => {
    confirm_spring()
    wait(time_until_noon("2027-03-21"))
    set_clock("2027-02-21")
    for _ in 0..2 {
      expect ask("CANCEL spring").starts_with("ERR date:")
      expect light_of("rose") == [(6_300, 11_700)]
      power_loss()
      start([])
    }

    set_clock("2027-03-21")
    expect ask("CANCEL spring") == "OK spring closes today"
    expect light_of("rose") == [(6_300, 0)]
  })
}

test "a clock that's years ahead doesn't move the desk's date" {
  with_server(() => {
    confirm_spring()
    set_clock("2037-01-08")
    wait(2h)
    for _ in 0..2 {
      expect ask("CASE south 50").starts_with("ERR date:")
      expect ask("TODAY") == "OK desk 2027-01-08, clock 2037-01-08"
      expect light_of("rose") == [(0, 18_000)]
      send_sigterm()
      start([])
    }

    set_clock("2027-01-08")
    expect ask("CANCEL spring") == "OK spring is a proposal again"
  })
}

test "the desk catches up by itself after a week's stop, and needs TODAY after a longer one" {
  with_server(() => {
    confirm_spring()
    restart_on("2027-01-15")
    expect ask("TODAY") == "OK desk 2027-01-15, clock 2027-01-15"

    restart_on("2027-01-23")
    for line in ["CASE south 50", "TODAY 2027-01-22"] { expect ask(line).starts_with("ERR date:") }
    expect ask("TODAY 2027-01-23") == "OK desk 2027-01-23, clock 2027-01-23"
    expect ask("CASE south 50") == "OK"
  })
}

test "a date that's vouched for is saved, and TODAY can't set it back" {
  with_server(() => {
    confirm_spring()
    restart_on("2027-03-21")
    expect is_ok(ask("TODAY 2027-03-21"))

    set_clock("2027-02-21")
    for _ in 0..2 {
      expect ask("TODAY 2027-02-21").starts_with("ERR date:")
      expect ask("TODAY") == "OK desk 2027-03-21, clock 2027-02-21"
      power_loss()
      start([])
    }
  })
}

test "a CANCEL that races with TODAY is refused or keeps the light, and never goes by the old date" {
  with_server(() => {
    confirm_spring()
    restart_on("2027-03-21")
    replies = race(["CANCEL spring", "TODAY 2027-03-21", "today 2027-03-21"])
    expect replies[1..].all(reply => reply == "OK desk 2027-03-21, clock 2027-03-21")
    expect replies[0] == "OK spring closes today" or replies[0].starts_with("ERR date:")
    expect light_of("rose") == [(6_300, if is_ok(replies[0]) { 0 } else { 11_700 })]
  })
}

// Each of the ways in which the desk comes to look at the clock.
type Occasion = startup | quiet_hour | report | refusal | change | plan

// Where the clock is put, in days from the desk's date.
type Offset = Int where -9 <= it <= 16

test "the desk's date follows the clock by up to a week, and never goes back" (
  steps: List<(Offset, Occasion)>,
) {
  with_server(() => {
    // The meter gets one lux-hour a day, so what it has received tells the desk's date.
    accept([
      "OBJECT meter 1000 1 1",
      "LOAN meter 2027-01-09 2028-01-08 1 1 tate",
      "HOURS 2029-01-01 2029-01-01 1",
      "CASE north 1",
      "PROPOSE later 2029-01-01 2029-01-01",
      "LIST later north meter",
    ])

    var days_passed = 0
    for (offset, occasion) in steps.first_items(6) {
      if occasion is :startup { power_loss() }
      set_clock("{days.date(on("2027-01-08") + days_passed + offset)}")
      is_believed = offset <= 7
      match occasion {
        :startup => start([])
        :quiet_hour => wait(1h, jumps: 2)
        :report => expect is_ok(ask("CASES"))
        :refusal => expect not is_ok(ask("DROP nothing"))
        :change => expect is_ok(ask("CASE south 1")) == is_believed
        :plan => expect is_ok(ask("PLAN later")) == is_believed
      }

      if is_believed { days_passed += max(offset, 0) }
      power_loss()
      set_clock("2026-01-01")
      start([])
      expect light_of("meter") == [(days_passed, 365 - days_passed)]
    }
  })
}

test "reports go by the saved date while the disk is full, and the new one is saved afterwards" {
  with_server(() => {
    accept(["OBJECT iris 1000 1 50", "LOAN iris 2027-01-09 2027-01-10 50 2 tate"])
    set_disk_fault(:full)
    set_clock("2027-01-09")
    expect light_of("iris") == [(0, 200)]

    set_disk_fault(:ok)
    wait(1h)
    set_clock("2027-01-08")
    expect light_of("iris") == [(100, 100)]
  })
}

test "whatever fails, light that LIGHT has shown as received stays received" {
  with_server(() => {
    accept(["OBJECT iris 1000 1 50", "LOAN iris 2027-01-09 2027-01-10 50 2 tate"])
    set_clock("2027-01-09")
    reply = simulate(() => {
      reply = send("ann", "LIGHT iris")
      set_clock("2027-01-08")
      reply
    })

    if reply.contains("iris  100 ") { expect light_of("iris") == [(100, 100)] }
  })
}

test "a plan is made around a pin, and the rules and the pin survive a crash and CANCEL" {
  with_server(() => {
    accept(eight_weeks_lines)
    expect ask("CHANGEOVERS spring 14 mon") == "OK"
    expect ask("PIN spring north iris 2030-03-04 2030-03-06 50") == "OK"
    expect ask("PLAN spring") == """
        case   first       last        item  lux  lux-hours  advice
        north  2030-03-04  2030-03-06  iris  50   1000       install, pinned
        north  2030-03-07  2030-03-24  iris  30   4800       leave in place, dim from 50
        north  2030-03-25  2030-04-28  rose  30   9000       change the object, dim from 50
      OK to reserve this, send CONFIRM spring 1
      """
    expect ask("CONFIRM spring 1") == """
        date        day  case   before opening
        2030-03-04  Mon  north  install iris at 50 lux
        2030-03-07  Thu  north  set iris to 30 lux
        2030-03-25  Mon  north  replace iris with rose at 30 lux
        2030-04-29  Mon  north  remove rose
      OK spring is confirmed, with 4 changeover days
      """
    expect light_of("iris") == [(0, 5_800)]

    power_loss()
    start([])
    expect ask("CANCEL spring") == "OK spring is a proposal again"
    expect ask("CHANGEOVERS spring") == "OK shortest 14, on mon"
    expect ask("PINS spring") == """
        case   first       last        item  lux
        north  2030-03-04  2030-03-06  iris  50
      OK 1 pin
      """
  })
}

test "a PIN or new rules that race with PLAN and CONFIRM are refused, or are in the calendar" {
  (edit_line, job) = each(
    ("PIN spring north iris 2030-03-04 2030-03-06 50", "install iris at 50 lux"),
    ("CHANGEOVERS spring 14 mon", "2030-04-08  Mon"),
  )
  with_server(() => {
    accept(eight_weeks_lines)
    replies = race(["PLAN spring\nCONFIRM spring 1", edit_line])
    calendar = ask("CALENDAR spring")
    if is_ok(replies[0]) {
      expect calendar.contains(job) == is_ok(replies[1])
    } else {
      expect replies[0].contains("ERR stale:") and is_ok(replies[1]) and not is_ok(calendar)
    }
  })
}

// ## RELIGHT

// The iris has 8000 of its 9000 lux-hours reserved, at 50 lux from 11 April.
fn confirm_two_cases() {
  accept(two_cases_lines)
  accept(["PLAN spring", "CONFIRM spring 1"])
}

test "a new level survives a crash, and repeating CONFIRM prints it" {
  with_server(() => {
    confirm_two_cases()
    expect ask("HELP").contains("\n  RELIGHT exhibition case day lux ")
    calendar = ask("RELIGHT spring north 2030-04-22 30")
    expect calendar.contains("2030-04-22  Mon  north    set iris to 30 lux\n")

    power_loss()
    start([])
    expect ask("CONFIRM spring 1") == calendar
    expect light_of("iris") == [(0, 6_800)]
  })
}

test "a RELIGHT that's refused for its light leaves the saved records as they were" {
  with_server(() => {
    confirm_two_cases()
    saved = scenarios.stored_rows()
    expect ask("RELIGHT spring north 2030-04-01 40").starts_with("ERR light: rose")
    expect scenarios.stored_rows() == saved
    expect light_of("rose") == [(0, 9_600)]
  })
}

test "whatever fails, a new level is in both the calendar and the ledger, or in neither" {
  with_server(() => {
    confirm_two_cases()
    reply = simulate(() => send("ann", "RELIGHT spring north 2030-04-22 30"))

    was_saved = ask("CALENDAR spring").contains("set iris to 30 lux")
    expect was_saved or not reply.contains("OK spring is confirmed")
    expect not was_saved or not reply.contains("wasn't saved")
    expect light_of("iris") == [(0, if was_saved { 6_800 } else { 8_000 })]
  })
}

test "when a brighter lamp, a loan and longer hours want the same light at once, just one gets it" {
  with_server(() => {
    confirm_two_cases()
    replies = race([
      "RELIGHT spring lectern 2030-04-25 50",
      "LOAN psalter/2 2030-06-01 2030-06-01 40 10 tate",
      "HOURS 2030-04-27 2030-04-27 20",
    ])
    expect replies.count(reply => is_ok(reply)) == 1
    expect replies.count(reply => reply.starts_with("ERR light: psalter/2")) == 2
    expect light_of("psalter/2") == [(0, 8_400)]
  })
}

test "RELIGHTs that race with CANCEL leave nothing booked" {
  with_server(() => {
    confirm_two_cases()
    replies = race([
      "RELIGHT spring north 2030-04-22 30",
      "RELIGHT spring north 2030-04-15 40",
      "CANCEL spring",
    ])
    expect replies.all(reply => is_ok(reply) or reply == "ERR missing: spring isn't confirmed")
    expect ask("DIARY iris") == "OK 0 bookings"
  })
}

// ## Changes that are too large

// Every object has ten years of history, each proposal rules out 600 dates, and spring has plan 3.
fn prepare_large_records() {
  prepare_for_saving_lines()
  for object in ["iris", "rose", "lily"] {
    expect is_ok(ask("SHOWN {object} 2009-01-01 2018-12-31 50 7 hall"))
  }

  ruled_out = List.filled_by(600, n => "-{days.date(on("2040-01-01") + n)}").join(" ")
  for name in ["spring", "summer"] { expect ask("CHANGEOVERS {name} 1 any {ruled_out}") == "OK" }
  expect is_ok(ask("PLAN spring"))
}

fn run_with_limit_from_env() -> u8 {
  most = Env.get("MOST_BYTES")?.to_int() else system.no_limit
  run_desk(saved_state.Options { max_change_bytes: most }) catch _ { return 1 }
  0
}

test "a change that's too large to save gets ERR full, changes nothing, and holds nothing up" {
  verb = each(Verb.all)
  line: Str = match verb {
    :hours => "HOURS 2027-10-01 2027-10-01 7"
    :confirm => "CONFIRM spring 3"
    else => saving_line(verb) else return
  }

  scenarios.run(run_with_limit_from_env, autostart: false, settings: ["--port", "8090"], () => {
    set_clock("2027-01-08")
    start([])
    prepare_large_records()
    send_sigterm()
    start(["MOST_BYTES=1024"])
    if verb is :case | :object | :book | :propose | :drop | :changeovers {
      expect ask(line) == "OK"  // These write little.
      return
    }

    saved = scenarios.stored_rows()
    expect ask(line).starts_with("ERR full: that change is too large to save")
    expect scenarios.stored_rows() == saved
    expect ask("CASE east 50") == "OK"

    send_sigterm()
    start(["MOST_BYTES=unlimited"])
    expect is_ok(ask(line))
  })
}

// ## Correcting a loan

test "an ended loan can be erased and recorded as it really was, which survives a crash" {
  with_server(() => {
    expect ask("OBJECT iris 1000 5 50-100") == "OK"
    expect ask("LOAN iris 2027-01-09 2027-01-09 50 7 tate") == "OK 350 lux-hours"
    expect ask("ERASE iris 2027-01-09").starts_with("ERR missing:")

    set_clock("2027-01-09")
    expect ask("ERASE iris 2027-01-09") == "OK"
    expect ask("SHOWN iris 2027-01-09 2027-01-09 100 7 tate") == "OK 700 lux-hours"

    power_loss()
    start([])
    expect light_of("iris") == [(700, 0)]
    expect ask("LIGHT iris").lines()[1].ends_with(" 300")
    expect ask("LOAN iris 2030-01-01 2030-01-01 50 13 louvre").starts_with("ERR light:")
    expect ask("LOAN iris 2030-01-01 2030-01-01 50 6 louvre") == "OK 300 lux-hours"
    expect ask("HELP").contains(" remove a mistaken past display or ended loan\n")
  })
}

test "a loan that's running has to be recalled before it's erased, and a stint can't be erased" {
  with_server(() => {
    accept([
      "HOURS 2027-01-09 2027-01-31 7",
      "CASE north 50",
      "OBJECT iris 5000 5 50",
      "OBJECT rose 5000 5 50",
      "LOAN iris 2027-01-09 2027-01-12 50 7 tate",
      "PROPOSE e 2027-01-09 2027-01-09",
      "LIST e north rose",
      "PLAN e",
      "CONFIRM e 1",
    ])

    set_clock("2027-01-10")
    expect ask("ERASE iris 2027-01-09").starts_with("ERR missing:")
    expect light_of("iris") == [(700, 700)]
    for verb in ["RECALL", "ERASE"] { expect ask("{verb} iris 2027-01-09") == "OK" }
    expect light_of("iris") == [(0, 0)]
    expect ask("ERASE rose 2027-01-09").starts_with("ERR missing:")
    expect light_of("rose") == [(350, 0)]
  })
}
