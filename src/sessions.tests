// Sends random commands to the desk and to the model, which knows only what was typed and printed.
import random
import ./helpers { Desk, desk_after, is_ok }
import ./model { Entry, Model, Terms, anniversaries, date, day_count, day_of, items, object_of }

type Offer { name: Text, line: Text, first: Int, entries: List<Entry> }

type Session {
  rng: random.Rng,
  desk: Desk,
  model: Model,
  offers: List<Offer> = [],
  confirmed: List<Text> = [],
  outcomes: List<Text> = [],  // Such as "LOAN OK" or "LOAN light".
}

fn Session.new(seed: Int) -> Session {
  var rng = random.new(seed), terms = Map<Text, Terms>()
  var desk =
    desk_after(["HOURS 2027-01-09 {date(day_count)} 8", "CASE north 30,40,50", "CASE south 30,50"])
  for (object, allowance) in [("iris", 12_000), ("rose", 20_000), ("book", 6_000)] {
    years = 1 + rng.below(3)
    terms[object] = Terms { allowance, years }
    words = "{object} {allowance} {years} 30-50"
    desk.accept([if object == "book" { "BOOK {words} 3" } else { "OBJECT {words}" }])
  }

  Session { rng, desk, model: Model { terms } }
}

// The desk has to accept the line just when it's fair, and the model that follows keeps the rules.
fn Session.attempt(edit self, line: Str, next: Model, is_fair: Bool = true) -> Bool {
  reply = @desk.send(line)
  if is_ok(reply) != (is_fair and next.keeps_the_rules()) { panic("{line} gave {reply}") }
  if is_ok(reply) { @model = next }

  outcome: Text = if is_ok(reply) { "OK" } else { reply.cut(':').0.trim_prefix("ERR ") }
  @outcomes.push("{line.cut(' ').0} {outcome}")
  is_ok(reply)
}

// The words of each row, without the headings or the last line.
fn rows_of(reply: Str) -> List<List<Text>> {
  lines = reply.lines()
  lines[min(1, lines.size - 1)..lines.size - 1].map(line => line.words().map(word => "{word}"))
}

// ## What's drawn

fn Session.any_item(edit self) -> Text {
  if @rng.below(8) == 0 { "book" } else { items[@rng.below(5)] }
}

// Slips are likeliest at the edges, so it's often next to today, a booked day or its anniversary.
fn Session.any_day(edit self, least: Int, most: Int) -> Int {
  booked = @rng.choice(@model.entries)?.day else @model.today
  near = match @rng.below(10) {
    0 => @model.today
    1 => booked
    2 => anniversaries[1 + @rng.below(3)][booked]
    else => least + @rng.below(most - least)
  }

  (near - 1 + @rng.below(3)).clamp(least, most)
}

// Returns each day's minutes from Monday, and how they're typed.
fn Session.any_week(edit self) -> (List<Int>, Text) {
  var week = List<Int>()
  for _ in 0..7 {
    week.push(if @rng.below(6) == 0 { 0 } else { @rng.below(720) })
  }

  if @rng.below(3) == 0 { return (List.filled(7, week[0] / 60 * 60), "{week[0] / 60}") }

  typed = week.map(minutes => "{minutes / 60}h{(minutes % 60).zero_pad(2)}").join(",")
  (week, typed)
}

// ## Commands

fn Session.show_or_lend(edit self) {
  (item, lux, today) = (@any_item(), @rng.below(56), @model.today)
  is_loan = @rng.below(2) == 0
  first = if is_loan { @any_day(today, today + 800) } else { @any_day(today - 1_100, today + 1) }
  last = first + @rng.below(30)
  (week, hours) = @any_week()
  var next = copy @model
  for day in first..=last {
    next.entries.push(Entry { item, day, lux, minutes: week[day % 7], case: none, holder: "tate" })
  }

  (verb, is_fair) = if is_loan { ("LOAN", first > today) } else { ("SHOWN", last <= today) }
  _ = @attempt("{verb} {item} {date(first)} {date(last)} {lux} {hours} tate", next, is_fair)
}

fn Session.set_hours(edit self) {
  first = @any_day(@model.today, @model.today + 300)
  last = first + @rng.below(60)
  (week, hours) = @any_week()
  var next = copy @model
  for day in first..=last { next.minutes[day] = week[day % 7] }
  _ = @attempt("HOURS {date(first)} {date(last)} {hours}", next, first > @model.today)
}

// Half of the new allowances are just what's used, or one less.
fn Session.revise(edit self) {
  item = items[@rng.below(5)]
  object = object_of(item)
  (years, dimmest, brightest) = (1 + @rng.below(3), 20 + @rng.below(13), 38 + @rng.below(25))
  var next = copy @model
  next.terms[object] = Terms { allowance: 0, years, dimmest, brightest }
  used = next.fullest(item).1
  allowance = if used > 0 and @rng.below(2) == 0 {
    used - @rng.below(2)
  } else {
    @rng.below(25_000)
  }

  next.terms[object].allowance = allowance
  _ = @attempt("REVISE {object} {allowance} {years} {dimmest}-{brightest}", next)
}

fn Session.plan(edit self, name: Text) {
  first = @any_day(@model.today + 1, @model.today + 300)
  last = first + @rng.below(60)
  all_lists: [Str; 2] = ["north iris book rose", "south rose book/2-3 iris"]
  lists = all_lists[@rng.below(2)..]
  @desk.accept(["PROPOSE {name} {date(first)} {date(last)}"])
  for list in lists {
    if not is_ok(@desk.send("LIST {name} {list}")) { return }
  }

  reply = @desk.send("PLAN {name}")
  line = reply.cut_text("send ").1 else return
  var entries = List<Entry>()
  for row in rows_of(reply) {
    [case, from, to, item, level, ..] = row[..] else panic("a short row")
    lux = level.to_int() else panic("not a level")
    for day in day_of(from)..=day_of(to) {
      entries.push(Entry { item, day, lux, minutes: none, case, holder: name })
    }
  }

  expect entries.size == lists.size * (last - first + 1)
  expect entries.all(entry => first <= entry.day <= last)
  expect Model { ..@model, entries: @model.entries + entries }.keeps_the_rules()
  @offers.push(Offer { name, line, first, entries })
}

fn Session.confirm(edit self) {
  offer = @offers.pop() else return
  is_fair = offer.first > @model.today
    and offer.entries.all(entry => entry.lux >= @model.terms[object_of(entry.item)].dimmest)
  next = Model { ..@model, entries: @model.entries + offer.entries }
  if @attempt(offer.line, next, is_fair) { @confirmed.push(offer.name) }
}

fn Session.cancel(edit self) {
  name = @rng.choice(@confirmed) else return
  var next = copy @model
  next.entries.retain(entry => entry.holder != name or entry.day <= @model.today)
  _ = @attempt("CANCEL {name}", next, next.entries.size < @model.entries.size)
}

fn Session.wait(edit self) {
  days_passed = @any_day(@model.today, @model.today + 30) - @model.today
  @model.today += days_passed
  @desk.today += days_passed
}

// ## Sessions

fn Session.compare_reports(edit self) {
  asked = @any_item()
  expect rows_of(@desk.send("LIGHT {asked}")).map(row => row.join(" "))
    == items
      .filter(item => item == asked or object_of(item) == asked)
      .map(item => @model.light_row(item))
}

fn outcomes_of_session(seed: Int) -> List<Text> {
  var session = Session(seed)
  for step in 0..50 {
    match session.rng.below(10) {
      0 | 1 => session.show_or_lend()
      2 => session.set_hours()
      3 => session.revise()
      4 | 5 => session.plan("show-{step}")
      6 | 7 => session.confirm()
      8 => session.cancel()
      else => session.wait()
    }

    session.compare_reports()
  }

  session.outcomes
}

// The sessions would show little if they stopped reaching any of these.
const wanted_outcomes = """
  CANCEL OK date missing
  CONFIRM OK clash date light stale
  HOURS OK date light
  LOAN OK clash date light
  REVISE OK light
  SHOWN OK clash date light
  """

test "the desk accepts just what the rules allow, and its reports match the model's" {
  set_time_limit(120s)
  outcomes = List.filled_by(200, seed => seed).flat_map(seed => outcomes_of_session(seed))
  expect outcomes.count(outcome => outcome == "CONFIRM OK") >= 200
  expect Set.of(outcomes).keys().sorted() == wanted_outcomes.lines().flat_map(line => {
    [verb, ..] = line.words().list() else panic("a blank line")
    line.words().list()[1..].map(outcome => "{verb} {outcome}")
  })
}

test "so does a session that hasn't been tried before" (seed: u32) {
  expect not outcomes_of_session(seed).is_empty()
}
