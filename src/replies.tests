// Takes the desk's replies apart, for all of the tests.

pub fn last_line(reply: Str) -> Text { reply.lines().last() else panic("the reply is empty") }

pub fn is_ok(reply: Str) -> Bool { last_line(reply).starts_with("OK") }

pub fn expect_accepted(line: Str, reply: Str) {
  if not is_ok(reply) { panic("{line} gave {reply}") }
}

// Returns the word after ERR, if the reply begins with that.
pub fn reason_for(reply: Str) -> Text? { try reply.cut(':').0.strip_prefix("ERR ") }

// Returns the words of each row, without the headings or the last line.
pub fn rows_of(reply: Str) -> List<List<Text>> {
  lines = reply.lines()
  lines[min(1, lines.size - 1)..lines.size - 1].map(line => line.words().map(word => "{word}"))
}

// Returns the reply without its headings, the year 2030 or the spaces that line up its columns.
pub fn abridged(reply: Str) -> Text {
  (rows_of(reply).map(row => row.join(" ")) + [last_line(reply)]).join("\n").replace("2030-", "")
}

// Returns the lux-hours that LIGHT's reply shows as received and as reserved, for each opening.
pub fn totals_in(reply: Str) -> List<(Int, Int)> {
  rows_of(reply).map(row => (number_in(row[1]), number_in(row[2])))
}

pub fn number_in(word: Str) -> Int { word.to_int() else panic("{word} isn't a number") }
