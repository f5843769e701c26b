// Runs README.md's examples, each of which carries on from the one before.
import ./helpers { Desk, desk_after, on }

const readme: [u8] = embed "../README.md"

// Sends each typed line, and compares its reply with the indented lines below it.
fn Desk.follow(edit self, page: Str) {
  examples = page.split_text("\n    > ").list()[1..]
  expect not examples.is_empty()
  for example in examples {
    lines = example.cut_text("\n\n").0.lines()
    expect @send(lines[0]) == lines[1..].map(line => line.trim_prefix("    ")).join("\n")
  }
}

test "README.md's examples run as shown" {
  page = readme.utf8_lossy()
  (before_the_stop, after_it) = page.cut_text("is started again on 3 March 2031")
  var desk = desk_after([])
  desk.follow(before_the_stop)

  desk.today = on("2031-03-03")
  desk.follow(after_it else panic("README.md no longer stops the desk"))
}
