import random
import ./days
import ./helpers { Desk, desk_after, gallery, on }
import ./replies { is_ok, last_line, rows_of }

test "PLAN suggests dimmer lamps, page turns and changes of object, and reserves nothing" {
  var desk = gallery()
  desk.accept(["LIST spring north psalter/4-5 iris", "LIST spring south rose"])
  expect desk.send("PLAN spring") == """
      case   first       last        item       lux  lux-hours  advice
      north  2027-03-01  2027-03-20  psalter/4  30   6000       install, dim from 50
      north  2027-03-21  2027-04-29  iris       30   12000      change the object, dim from 50
      south  2027-03-01  2027-04-29  rose       50   30000      install, dim from 100
    OK to reserve this, send CONFIRM spring 1
    """
  expect desk.send("DIARY rose") == "OK 0 bookings"
}

test "PLAN shows the days that it can't fill, and offers nothing to confirm" {
  var desk = gallery()
  desk.accept(["LIST spring north iris", "LOAN iris 2027-03-11 2027-03-15 0 0 workshop"])
  expect desk.send("PLAN spring") == """
      case   first       last        item  lux  lux-hours  advice
      north  2027-03-01  2027-03-10  iris  30   3000       install, dim from 50
      north  2027-03-11  2027-03-15  -     -    -          EMPTY
      north  2027-03-16  2027-04-14  iris  30   9000       install, dim from 50
      north  2027-04-15  2027-04-29  -     -    -          EMPTY
    ERR gaps: found nothing for 20 days, so list more objects or change the dates
    """
  expect desk.send("EXHIBITIONS").contains("proposed")
}

test "PLAN needs a case, opening hours for every day, and an opening day that's still to come" {
  var desk = gallery()
  expect desk.send("PLAN spring")
    == "ERR missing: spring has no cases yet, so choose some with LIST"
  desk.accept(["LIST spring north rose", "MOVE spring 2028-12-01 2029-01-01"])
  expect desk.send("PLAN spring") == "ERR missing: there are no opening hours for 2029-01-01"
  desk.wait_until("2028-12-01")
  expect desk.send("PLAN spring") == "ERR date: an exhibition opens tomorrow at the earliest"
}

test "a plan isn't kept if its proposal was edited during the search" {
  var desk = gallery()
  desk.accept(["LIST spring north rose"])
  found = search(desk.state, "spring", desk.clock())
  desk.accept([
    each(
      "LIST spring north iris",
      "MOVE spring 2027-03-01 2027-04-30",
      "CHANGEOVERS spring 1 mon",
      "PIN spring north rose 2027-03-01 2027-03-02 30",
    ),
  ])
  expect found.offer(edit desk.state, "spring", desk.clock()) fails Refusal { reason: :stale, .. }
}

// Each case prefers the next one's object, and the last has only its own.
fn Desk.add_row(edit self, exhibition: Str, count: Int, terms: Str) {
  for n in 1..=count { @accept(["CASE c{n} 50", "OBJECT o{n} {terms}"]) }
  for n in 1..count { @accept(["LIST {exhibition} c{n} o{n + 1} o{n}"]) }
  @accept(["LIST {exhibition} c{count} o{count}"])
}

fn row_of(count: Int) -> Desk {
  var desk = desk_after(["HOURS 2030-03-01 2030-03-31 7", "PROPOSE row 2030-03-01 2030-03-31"])
  desk.add_row("row", count, "100000 5 50-50")
  desk
}

test "PLAN fills a row of cases that each prefer the object which the next one needs" {
  count = each(21, 100)
  var desk = row_of(count)
  reply = desk.send("PLAN row")
  expect last_line(reply) == "OK to reserve this, send CONFIRM row 1"
  expect rows_of(reply).map(row => row.join(" "))
    == List.filled_by(count, i => "c{i + 1} 2030-03-01 2030-03-31 o{i + 1} 50 10850 install")
  desk.accept(["CONFIRM row 1"])
}

test "PLAN leaves a gap in the row on a day that has too few objects" {
  var desk = row_of(21)
  desk.accept(["LOAN o1 2030-03-10 2030-03-10 0 0 away"])
  expect last_line(desk.send("PLAN row")).starts_with("ERR gaps:")
}

test "a book with a loan next year doesn't make PLAN leave another case empty" {
  count = each(21, 99)
  var desk = desk_after([
    "HOURS 2030-01-01 2030-12-31 0,10,10,10,10,10,10",
    "PROPOSE e 2030-03-04 2030-04-28",
    "CASE lectern 50",
    "BOOK psalter 20000 1 50 2",
    "LOAN psalter/2 2031-03-04 2031-04-12 50 10 tate",
    "LIST e lectern psalter",
  ])
  desk.add_row("e", count, "50000 1 50")
  rows = desk.abridged("PLAN e")
  for n in 1..=count {
    expect rows.lines().has("c{n} 03-04 04-28 o{n} 50 24000 install")
  }

  desk.accept(["CONFIRM e 1"])
}

test "without rules, PLAN finds the page turns for an unused book with little light to spare" {
  (book, dates) =
    each(("1550 1 50 2", "2030-03-06 2030-03-16"), ("1250 1 50 6", "2030-03-07 2030-04-03"))
  var desk = lectern_with(book, dates)
  expect last_line(desk.send("PLAN e")) == "OK to reserve this, send CONFIRM e 1"
  desk.accept(["CONFIRM e 1"])
}

// Each has up to 15% more light than its weeks need, at 1700 lux-hours a week.
test "a book that PLAN can make last under rules for short stints also lasts without them" {
  set_time_limit(480s)
  var rng = random.new(0), filled = 0
  for _ in 0..300 {
    (openings, weeks, first) = (2 + rng.below(7), 2 + rng.below(7), on("2030-03-04") + rng.below(7))
    book = "{17 * weeks * (100 + rng.below(16)) / openings} 1 50 {openings}"
    dates = "{days.date(first)} {days.date(first + 7 * weeks - 1)}"
    var desk = lectern_with(book, dates)
    if is_ok(desk.send("PLAN e")) {
      desk.accept(["CONFIRM e 1"])
      filled += 1
      continue
    }

    for rules in ["2 any", "3 any"] {
      desk.accept(["CHANGEOVERS e {rules}"])
      if is_ok(desk.send("PLAN e")) { panic("{book} lasts {dates} only under {rules}") }
    }
  }

  expect filled >= 200
}

fn lectern_with(book: Str, dates: Str) -> Desk {
  desk_after([
    "HOURS 2030-01-01 2030-12-31 0,0,6,6,6,8,8",
    "CASE lectern 50",
    "BOOK psalter {book}",
    "PROPOSE e {dates}",
    "LIST e lectern psalter",
  ])
}

// The lines that add an object with just enough light for the weeks, at `weekly` lux-hours each.
fn just_enough(edit rng: random.Rng, name: Str, weekly: Int, weeks: Int) -> List<Text> {
  needed = weekly * weeks
  match rng.below(6) {
    0 => [
      "OBJECT {name} {needed + 700} 5 30-50",
      "SHOWN {name} 2027-01-01 2027-01-01 50 7 hall",
      "LOAN {name} 2031-01-01 2031-01-01 50 7 tate",
    ]
    1 => ["BOOK {name} {needed} 5 30-50 2", "SHOWN {name}/1 2027-01-01 2027-01-01 50 7 hall"]
    2 => ["BOOK {name} {weekly} 5 30-50 {weeks}"]  // Its pages have to be turned.
    else => ["OBJECT {name} {needed} 5 30-50"]
  }
}

// Each case has an object of its own, which it lists after some of the other cases', and perhaps
// after one that can't last and one that's away for a day.
fn cases_with_their_own(seed: Int, count: Int) -> Desk {
  var rng = random.new(seed)
  weeks = 2 + rng.below(8)
  dates = "2030-03-01 {days.date(on("2030-03-01") + 7 * weeks - 1)}"
  var desk = desk_after([
    "HOURS {dates} 0,7,7,7,9,7,5",
    "PROPOSE all {dates}",
    "OBJECT frail 1000 5 30-50",
    "OBJECT away 1000000 5 30-50",
    "LOAN away 2030-03-10 2030-03-10 0 0 tate",
  ])
  for n in 0..count {
    dimmest = if rng.below(8) == 0 { 40 } else { 30 }
    desk.accept(["CASE c{n} 20,{dimmest},50"])
    desk.accept(just_enough(edit rng, "o{n}", 42 * dimmest, weeks).map(line => line[..]))
  }

  var order = List.filled_by(count, n => n)
  if rng.below(2) == 0 { rng.shuffle(edit order) }
  for n in order {
    var listed = ["frail", "away"].filter(_ => rng.below(8) == 0).map(name => "{name}")
    listed.push("o{min(n + 1, count - 1)}")
    for _ in 0..rng.below(3) { listed.push("o{rng.below(count)}") }
    desk.accept(["LIST all c{n} {listed.join(" ")} o{n}"])
  }

  desk
}

test "PLAN fills every case if each can have an object of its own for the whole run" {
  set_time_limit(120s)
  var desk = cases_with_their_own(each(0..25), each(1, 3, 30, 100))
  expect last_line(desk.send("PLAN all")) == "OK to reserve this, send CONFIRM all 1"
  desk.accept(["CONFIRM all 1"])
}
