// These tests run the real main on a simulated network, disk and clock.
import server/scenarios {
  checkpoint, move_clock, power_loss, send_sigterm, set_disk_fault, start, write_bytes,
}
import ./days
import ./helpers { on }

with scenarios

// The clock starts at noon UTC on 2027-01-08.
fn with_server(scenario: fn()) {
  scenarios.run(main, settings: ["--port", "8090"], () => {
    move_clock(days.date(on("2027-01-08")).start_of_day() + 12h - Moment.from_ms(checkpoint().at))
    scenario()
  })
}

// Sends a line on the named connection, which stays open. Returns the reply, if there is one.
fn send(connection: Str, line: Str) -> Text {
  write_bytes(connection, "{line}\n", 10s).bytes().utf8_lossy().trim_end()
}

test "a case is shared between clients, and survives a power failure" {
  with_server(() => {
    expect send("ann", "case North 50,30,50\r") == "OK"
    expect send("bo", "\nCASES") == "  case   lux\n  north  30,50\nOK 1 case"

    power_loss()
    start([])
    expect send("cy", "CASES") == "  case   lux\n  north  30,50\nOK 1 case"
  })
}

test "a mistake in a command is explained, and the connection stays open" {
  with_server(() => {
    expect send("ann", "CASE north") == "ERR usage: CASE name lux,lux,..."
    expect send("ann", "CASE north 0") == "ERR bad: a lamp level is a whole number from 1 to 100000"
    expect send("ann", "HELP").contains("\n  QUIT ")
  })
}

test "QUIT, an unknown word or an overlong line closes the connection, and no later line runs" {
  with_server(() => {
    for (line, expected) in [
      ("QUIT", "OK goodbye\n"),
      ("EHLO there", "ERR unknown: HELP lists the commands\n"),
      ("x".repeat(8_193), "ERR bad: a line is 8192 bytes at most\n"),
    ] {
      reply = write_bytes("{line.size}", "{line}\nCASE north 50\n", 5s)
      expect reply.bytes() == expected
      expect reply.is_closed()
    }

    expect send("ann", "CASES") == "OK 0 cases"
  })
}

test "a change that can't be saved is reported, and isn't seen" {
  with_server(() => {
    set_disk_fault(:full)
    expect send("ann", "CASE north 50") == "ERR down: the change wasn't saved"
    expect send("ann", "CASES") == "OK 0 cases"
  })
}

test "a shutdown doesn't wait for an idle client" {
  with_server(() => {
    expect send("ann", "CASES") == "OK 0 cases"
    since = checkpoint()
    send_sigterm()
    expect since.exit_codes() == [0]
    expect checkpoint().at - since.at < 1000
  })
}

test "today is the date in the museum's time zone" {
  with_server(() => {
    line = "SHOWN iris 2027-01-09 2027-01-09 50 2 hall"
    expect send("ann", "OBJECT iris 1000 1 50") == "OK"
    expect send("ann", line) == "ERR date: a past display ends today at the latest"

    send_sigterm()
    start(["TZ=NZDT-13"])
    expect send("bo", line) == "OK 100 lux-hours"
  })
}
