// Correcting a loan with ERASE and SHOWN.
import server/scenarios { power_loss, start }
import ../main { accept, ask, light_of, set_clock, with_server }

with scenarios

test "an ended loan can be erased and recorded as it really was, which survives a crash" {
  with_server(() => {
    expect ask("OBJECT iris 1000 5 50-100") == "OK"
    expect ask("LOAN iris 2027-01-09 2027-01-09 50 7 tate") == "OK 350 lux-hours"
    expect ask("ERASE iris 2027-01-09").starts_with("ERR missing:")

    set_clock("2027-01-09")
    expect ask("ERASE iris 2027-01-09") == "OK"
    expect ask("SHOWN iris 2027-01-09 2027-01-09 100 7 tate") == "OK 700 lux-hours"

    power_loss()
    start([])
    expect light_of("iris") == [(700, 0)]
    expect ask("LIGHT iris").lines()[1].ends_with(" 300")
    expect ask("LOAN iris 2030-01-01 2030-01-01 50 13 louvre").starts_with("ERR light:")
    expect ask("LOAN iris 2030-01-01 2030-01-01 50 6 louvre") == "OK 300 lux-hours"
    expect ask("HELP").contains(" remove a mistaken past display or ended loan\n")
  })
}

test "a loan that's running has to be recalled before it's erased, and a stint can't be erased" {
  with_server(() => {
    accept([
      "HOURS 2027-01-09 2027-01-31 7",
      "CASE north 50",
      "OBJECT iris 5000 5 50",
      "OBJECT rose 5000 5 50",
      "LOAN iris 2027-01-09 2027-01-12 50 7 tate",
      "PROPOSE e 2027-01-09 2027-01-09",
      "LIST e north rose",
      "PLAN e",
      "CONFIRM e 1",
    ])

    set_clock("2027-01-10")
    expect ask("ERASE iris 2027-01-09").starts_with("ERR missing:")
    expect light_of("iris") == [(700, 700)]
    for verb in ["RECALL", "ERASE"] { expect ask("{verb} iris 2027-01-09") == "OK" }
    expect light_of("iris") == [(0, 0)]
    expect ask("ERASE rose 2027-01-09").starts_with("ERR missing:")
    expect light_of("rose") == [(350, 0)]
  })
}
