// Changes that can't be saved.
import server/scenarios { send_sigterm, set_disk_fault, start }
import ../days
import ../helpers { on }
import ../main { ask, send, with_limited_server, with_server }
import ../protocol { Verb }
import ../replies { is_ok }
import ./setups { prepare_for_saving_lines, saving_line }

with scenarios

test "a change that can't be saved is reported, and isn't seen" {
  with_server(() => {
    set_disk_fault(:full)
    expect send("ann", "CASE north 50") == "ERR down: the change wasn't saved"
    expect send("ann", "CASES") == "OK 0 cases"
  })
}

// Every object has ten years of history, each proposal rules out 600 dates, and spring has plan 3.
fn prepare_large_records() {
  prepare_for_saving_lines()
  for object in ["iris", "rose", "lily"] {
    expect is_ok(ask("SHOWN {object} 2009-01-01 2018-12-31 50 7 hall"))
  }

  ruled_out = List.filled_by(600, n => "-{days.date(on("2040-01-01") + n)}").join(" ")
  for name in ["spring", "summer"] { expect ask("CHANGEOVERS {name} 1 any {ruled_out}") == "OK" }
  expect is_ok(ask("PLAN spring"))
}

test "a change that's too large to save gets ERR full, changes nothing, and holds nothing up" {
  verb = each(Verb.all)
  line: Str = match verb {
    :hours => "HOURS 2027-10-01 2027-10-01 7"
    :confirm => "CONFIRM spring 3"
    else => saving_line(verb) else return
  }

  with_limited_server(() => {
    prepare_large_records()
    send_sigterm()
    start(["MOST_BYTES=1024"])
    if verb is :case | :object | :book | :propose | :drop | :changeovers {
      expect ask(line) == "OK"  // These write little.
      return
    }

    saved = scenarios.stored_rows()
    expect ask(line).starts_with("ERR full: that change is too large to save")
    expect scenarios.stored_rows() == saved
    expect ask("CASE east 50") == "OK"

    send_sigterm()
    start(["MOST_BYTES=unlimited"])
    expect is_ok(ask(line))
  })
}
