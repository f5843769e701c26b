import random
import ./helpers { desk_after, gallery }
import ./replies { reason_for }

test "a malformed or impossible request is refused" {
  var desk = desk_after(["OBJECT iris 1000 1 30-50", "BOOK psalter 1000 1 30-50 2"])
  for (line, reason) in [
    ("OBJECT iris 1 1 50", "exists"),
    ("OBJECT rosé 1 1 50", "bad"),
    ("OBJECT rose -1 1 50", "bad"),
    ("OBJECT rose 99999999999999999999 1 50", "bad"),
    ("OBJECT rose 1 0 50", "bad"),
    ("OBJECT rose 1 1 50-30", "bad"),
    ("BOOK rose 1 1 50 1", "bad"),
    ("DIARY rose", "missing"),
    ("SHOWN iris/1 2026-01-01 2026-01-01 50 8 hall", "missing"),
    ("SHOWN psalter/3 2026-01-01 2026-01-01 50 8 hall", "missing"),
    ("SHOWN iris 2026-01-02 2026-01-01 50 8 hall", "bad"),
    ("SHOWN iris 2026-02-29 2026-03-01 50 8 hall", "bad"),
    ("SHOWN iris 2026-01-01 2026-01-01 50 24h01 hall", "bad"),
    ("SHOWN iris 2026-01-01 2026-01-01 50 7h5 hall", "bad"),
    ("SHOWN iris 2026-01-01 2026-01-01 50 8,8 hall", "bad"),
    ("SHOWN iris 2027-01-08 2027-01-09 50 8 hall", "date"),
    ("LOAN iris 2027-01-08 2027-01-09 50 8 tate", "date"),
  ] {
    expect reason_for(desk.send(line)) == reason
  }
}

test "a case has 100 lamp levels at most" {
  var desk = desk_after(["CASE c1 50"])
  levels = List.filled_by(100, n => "{n + 1}").join(",")
  expect desk.send("CASE c1 {levels}") == "OK"
  expect desk.send("CASE c1 {levels},101") == "ERR bad: a case has 100 lamp levels at most"
}

// Odd and extreme words, which are drawn for any position of any command.
const odd_words = """
  iris psalter psalter/9 psalter/0 psalter/1-9 / spring north é 0 1 2 -1 24 24h00 h 100 30-50 -
  1-100000 30,50 , 1000000000 9223372036854775807
  1800-01-01 2027-01-08 2027-01-09 2027-03-01 2028-02-29 2299-12-31
  """

test "any line gets a reply that ends with OK or ERR, and no other line of it looks like the end" {
  var rng = random.new(each(0..20)), desk = gallery()
  desk.accept(["LIST spring north iris psalter"])
  words = odd_words.words().list()
  for _ in 0..2_000 {
    verb = protocol.Verb.all[rng.below(protocol.Verb.all.size)]
    var line: Text = verb.name
    for _ in verb.arguments.words() { line.add(" {words[rng.below(words.size)]}") }

    lines = desk.send(line).lines()
    expect lines[..lines.size - 1].all(row => row.starts_with("  "))
    expect lines[lines.size - 1].words().first() is some("OK" | "ERR")
  }
}
