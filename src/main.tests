// Runs the real main on a simulated network, disk and clock. The tests here are about connections,
// and those in scenes/ use the same helpers for the other subjects.
import tasks
import time
import server/scenarios { checkpoint, move_clock, power_loss, send_sigterm, start, write_bytes }
import ./replies { expect_accepted, totals_in }

with scenarios

// A new desk starts at noon UTC on 2027-01-08.
pub fn with_server(scenario: fn()) {
  scenarios.run(main, autostart: false, settings: ["--port", "8090"], () => {
    set_clock("2027-01-08")
    start([])
    scenario()
  })
}

// The same, but MOST_BYTES in the server's environment sets the most that one change may save.
pub fn with_limited_server(scenario: fn()) {
  scenarios.run(run_with_limit_from_env, autostart: false, settings: ["--port", "8090"], () => {
    set_clock("2027-01-08")
    start([])
    scenario()
  })
}

fn run_with_limit_from_env() -> u8 {
  most = Env.get("MOST_BYTES")?.to_int() else system.no_limit
  run_desk(saved_state.Options { max_change_bytes: most }) catch _ { return 1 }
  0
}

pub fn time_until_noon(date: Str) -> Duration {
  time.Date.parse(date).map(day => day.start_of_day() + 12h - Moment.from_ms(checkpoint().at))
    else panic("not a date")
}

pub fn set_clock(date: Str) { move_clock(time_until_noon(date)) }

pub fn restart_on(date: Str) {
  send_sigterm()
  set_clock(date)
  start([])
}

// Sends a line on the named connection, which stays open. Returns the reply, if there is one.
pub fn send(connection: Str, line: Str) -> Text {
  write_bytes(connection, "{line}\n", 10s).bytes().utf8_lossy().trim_end()
}

// Like `send`, on a connection of its own, since a long wait or a restart closes the others.
pub fn ask(line: Str) -> Text {
  reply = send("registrar", line)
  scenarios.close("registrar")
  reply
}

// Each of the lines has to be accepted.
pub fn accept(lines: [Str]) {
  for line in lines { expect_accepted(line, ask(line)) }
}

// Sends each line from a client of its own, with the tasks in any order, and returns the replies.
pub fn race(lines: [Str]) -> List<Text> {
  simulate(only: [], () => tasks.map_index(lines.size, at => send("client-{at}", lines[at])))
}

pub fn light_of(item: Str) -> List<(Int, Int)> { totals_in(ask("LIGHT {item}")) }

// ## Connections

test "a case is shared between clients, and survives a power failure" {
  with_server(() => {
    expect send("ann", "case North 50,30,50\r") == "OK"
    expect send("bo", "\nCASES") == "  case   lux\n  north  30,50\nOK 1 case"

    power_loss()
    start([])
    expect send("cy", "CASES") == "  case   lux\n  north  30,50\nOK 1 case"
  })
}

test "a mistake in a command is explained, and the connection stays open" {
  with_server(() => {
    expect send("ann", "CASE north") == "ERR usage: CASE name lux,lux,..."
    expect send("ann", "CASE north 0") == "ERR bad: a lamp level is a whole number from 1 to 100000"
    expect send("ann", "HELP").contains("\n  QUIT ")
  })
}

test "QUIT, an unknown word or an overlong line closes the connection, and no later line runs" {
  with_server(() => {
    for (line, expected) in [
      ("QUIT", "OK goodbye\n"),
      ("EHLO there", "ERR unknown: HELP lists the commands\n"),
      ("x".repeat(8_193), "ERR bad: a line is 8192 bytes at most\n"),
    ] {
      reply = write_bytes("{line.size}", "{line}\nCASE north 50\n", 5s)
      expect reply.bytes() == expected
      expect reply.is_closed()
    }

    expect send("ann", "CASES") == "OK 0 cases"
  })
}

test "a shutdown doesn't wait for an idle client" {
  with_server(() => {
    expect send("ann", "CASES") == "OK 0 cases"
    since = checkpoint()
    send_sigterm()
    expect since.exit_codes() == [0]
    expect checkpoint().at - since.at < 1000
  })
}
