// The desk's date, as the clock moves on, is set back or jumps ahead.
import server/scenarios { move_clock, power_loss, send_sigterm, set_disk_fault, start, wait }
import ../days
import ../helpers { on }
import ../main {
  accept, ask, light_of, race, restart_on, send, set_clock, time_until_noon, with_server,
}
import ../protocol { Verb }
import ../replies { is_ok }
import ./setups { plan_two_exhibitions, prepare_for_saving_lines, saving_line }

with scenarios

test "today is the date in the museum's time zone" {
  with_server(() => {
    line = "SHOWN iris 2027-01-09 2027-01-09 50 2 hall"
    expect send("ann", "OBJECT iris 1000 1 50") == "OK"
    expect send("ann", line) == "ERR date: a past display ends today at the latest"

    send_sigterm()
    start(["TZ=NZDT-13"])
    expect send("bo", line) == "OK 100 lux-hours"
  })
}

test "the desk's date moves on at midnight" {
  with_server(() => {
    expect send("ann", "HOURS 2027-01-09 2027-01-09 7") == "OK"
    move_clock(11h + 59m)
    expect send("bo", "HOURS 2027-01-09 2027-01-09 8") == "OK"
    move_clock(1m)
    expect send("cy", "HOURS 2027-01-09 2027-01-09 9")
      == "ERR date: hours can be set from tomorrow, 2027-01-10"
  })
}

// ## A wrong clock

// The rose gets 300 lux-hours a day, from 1 March to 29 April.
fn confirm_spring() {
  accept([
    "HOURS 2027-01-09 2028-12-31 10",
    "CASE north 30",
    "OBJECT rose 30000 3 30-50",
    "PROPOSE spring 2027-03-01 2027-04-29",
    "LIST spring north rose",
    "PLAN spring",
    "CONFIRM spring 1",
  ])
}

test "a day that has passed stays past, even if the server restarts in an earlier time zone" {
  with_server(() => {
    expect send("ann", "OBJECT iris 1000 1 50") == "OK"
    expect send("ann", "LOAN iris 2027-01-09 2027-01-09 50 2 tate") == "OK 100 lux-hours"
    send_sigterm()
    start(["TZ=NZDT-13"])
    expect send("bo", "REVISE iris 0 1 50") == "OK"

    // If the loan were still to come, it would be over the allowance, and could be recalled.
    send_sigterm()
    start(["TZ=UTC0"])
    expect send("cy", "RECALL iris 2027-01-09") == "ERR date: that loan has no days left"
    expect send("cy", "LIGHT iris").contains("iris  100       0 ")
  })
}

test "light that was received before a PLAN stays received when the clock is set back" {
  with_server(() => {
    plan_two_exhibitions()
    expect send("ann", "LOAN iris 2027-01-09 2027-01-09 50 2 tate") == "OK 100 lux-hours"
    move_clock(24h)
    expect is_ok(send("bo", "PLAN autumn"))

    move_clock(-24h)
    expect send("cy", "RECALL iris 2027-01-09") == "ERR date: that loan has no days left"
    expect send("cy", "LIGHT iris").contains("iris  100       0 ")
  })
}

test "every command that's saved keeps its date when the clock is set back" {
  line = saving_line(each(Verb.all)) else return
  with_server(() => {
    prepare_for_saving_lines()
    move_clock(24h)
    expect is_ok(send("ann", line))

    move_clock(-24h)
    expect send("bo", "SHOWN lily 2027-01-09 2027-01-09 50 2 hall") == "OK 100 lux-hours"
  })
}

test "light that's received while nobody sends a command is kept when the clock is set back" {
  with_server(() => {
    confirm_spring()
    wait(time_until_noon("2027-03-21"))
    set_clock("2027-02-21")
    for _ in 0..2 {
      expect ask("CANCEL spring").starts_with("ERR date:")
      expect light_of("rose") == [(6_300, 11_700)]
      power_loss()
      start([])
    }

    set_clock("2027-03-21")
    expect ask("CANCEL spring") == "OK spring closes today"
    expect light_of("rose") == [(6_300, 0)]
  })
}

test "every command that saves waits for a clock that's over a week ahead to be put right" {
  line = saving_line(each(Verb.all)) else return
  with_server(() => {
    prepare_for_saving_lines()
    saved = scenarios.stored_rows()
    set_clock("2027-01-16")
    expect send("ann", line)
      == "ERR date: the desk's date is 2027-01-08 and the clock's is 2027-01-16, so put the clock right, or send TODAY 2027-01-16 if it is right"
    expect scenarios.stored_rows() == saved

    set_clock("2027-01-15")
    expect is_ok(send("ann", line))
  })
}

test "a clock that's years ahead doesn't move the desk's date" {
  with_server(() => {
    confirm_spring()
    set_clock("2037-01-08")
    wait(2h)
    for _ in 0..2 {
      expect ask("CASE south 50").starts_with("ERR date:")
      expect ask("TODAY") == "OK desk 2027-01-08, clock 2037-01-08"
      expect light_of("rose") == [(0, 18_000)]
      send_sigterm()
      start([])
    }

    set_clock("2027-01-08")
    expect ask("CANCEL spring") == "OK spring is a proposal again"
  })
}

// Each of the ways in which the desk comes to look at the clock.
type Occasion = startup | quiet_hour | report | refusal | change | plan

// Where the clock is put, in days from the desk's date.
type Offset = Int where -9 <= it <= 16

test "the desk's date follows the clock by up to a week, and never goes back" (
  steps: List<(Offset, Occasion)>,
) {
  with_server(() => {
    // The meter gets one lux-hour a day, so what it has received tells the desk's date.
    accept([
      "OBJECT meter 1000 1 1",
      "LOAN meter 2027-01-09 2028-01-08 1 1 tate",
      "HOURS 2029-01-01 2029-01-01 1",
      "CASE north 1",
      "PROPOSE later 2029-01-01 2029-01-01",
      "LIST later north meter",
    ])

    var days_passed = 0
    for (offset, occasion) in steps.first_items(6) {
      if occasion is :startup { power_loss() }
      set_clock("{days.date(on("2027-01-08") + days_passed + offset)}")
      is_believed = offset <= 7
      match occasion {
        :startup => start([])
        :quiet_hour => wait(1h, jumps: 2)
        :report => expect is_ok(ask("CASES"))
        :refusal => expect not is_ok(ask("DROP nothing"))
        :change => expect is_ok(ask("CASE south 1")) == is_believed
        :plan => expect is_ok(ask("PLAN later")) == is_believed
      }

      if is_believed { days_passed += max(offset, 0) }
      power_loss()
      set_clock("2026-01-01")
      start([])
      expect light_of("meter") == [(days_passed, 365 - days_passed)]
    }
  })
}

// ## TODAY

test "the desk catches up by itself after a week's stop, and needs TODAY after a longer one" {
  with_server(() => {
    confirm_spring()
    restart_on("2027-01-15")
    expect ask("TODAY") == "OK desk 2027-01-15, clock 2027-01-15"

    restart_on("2027-01-23")
    for line in ["CASE south 50", "TODAY 2027-01-22"] { expect ask(line).starts_with("ERR date:") }
    expect ask("TODAY 2027-01-23") == "OK desk 2027-01-23, clock 2027-01-23"
    expect ask("CASE south 50") == "OK"
  })
}

test "a date that's vouched for is saved, and TODAY can't set it back" {
  with_server(() => {
    confirm_spring()
    restart_on("2027-03-21")
    expect is_ok(ask("TODAY 2027-03-21"))

    set_clock("2027-02-21")
    for _ in 0..2 {
      expect ask("TODAY 2027-02-21").starts_with("ERR date:")
      expect ask("TODAY") == "OK desk 2027-03-21, clock 2027-02-21"
      power_loss()
      start([])
    }
  })
}

test "a CANCEL that races with TODAY is refused or keeps the light, and never goes by the old date" {
  with_server(() => {
    confirm_spring()
    restart_on("2027-03-21")
    replies = race(["CANCEL spring", "TODAY 2027-03-21", "today 2027-03-21"])
    expect replies[1..].all(reply => reply == "OK desk 2027-03-21, clock 2027-03-21")
    expect replies[0] == "OK spring closes today" or replies[0].starts_with("ERR date:")
    expect light_of("rose") == [(6_300, if is_ok(replies[0]) { 0 } else { 11_700 })]
  })
}

// ## A date that can't be saved

test "reports go by the saved date while the disk is full, and the new one is saved afterwards" {
  with_server(() => {
    accept(["OBJECT iris 1000 1 50", "LOAN iris 2027-01-09 2027-01-10 50 2 tate"])
    set_disk_fault(:full)
    set_clock("2027-01-09")
    expect light_of("iris") == [(0, 200)]

    set_disk_fault(:ok)
    wait(1h)
    set_clock("2027-01-08")
    expect light_of("iris") == [(100, 100)]
  })
}

test "whatever fails, light that LIGHT has shown as received stays received" {
  with_server(() => {
    accept(["OBJECT iris 1000 1 50", "LOAN iris 2027-01-09 2027-01-10 50 2 tate"])
    set_clock("2027-01-09")
    reply = simulate(() => {
      reply = send("ann", "LIGHT iris")
      set_clock("2027-01-08")
      reply
    })

    if reply.contains("iris  100 ") { expect light_of("iris") == [(100, 100)] }
  })
}
