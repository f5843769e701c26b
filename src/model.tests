// Compares the desk with a plain model of NOTES.md's rules, which keeps a line for each day that an
// object spends anywhere. The model knows only what was typed and what was printed.
import random
import time
import ./helpers { Desk, desk_after, is_ok }

const items: [Str; 5] = ["iris", "rose", "book/1", "book/2", "book/3"]
const day_count = 1_500

fn date(day: Int) -> time.Date {
  time.Date { year: 2026, month: 1, day: 1 }.plus_days(day) else panic("the test's days are few")
}

fn day_of(text: Str) -> Int {
  time.days_between(date(0), time.Date.parse(text) else panic("not a date"))
}

fn object_of(item: Str) -> Text { item.cut('/').0 }

// An entry with no hours of its own is lit for the museum's.
type Entry { item: Text, day: Int, lux: Int, hours: Int?, case: Text?, holder: Text }

type Model {
  today: Int = 372,  // 2027-01-08
  hours: List<Int> = List.filled(day_count, 8),
  allowances: Map<Text, Int> = Map.of_pairs([("iris", 12_000), ("rose", 20_000), ("book", 6_000)]),
  entries: List<Entry> = [],
}

fn Model.daily(self, item: Str) -> List<Int> {
  var light = List.filled(day_count, 0)
  for entry in @entries {
    if entry.item == item or entry.item == object_of(item) {
      light[entry.day] += entry.lux * (entry.hours else @hours[entry.day])
    }
  }

  light
}

fn Model.keeps_the_rules(self) -> Bool {
  places = @entries.map(entry => (object_of(entry.item), entry.day))
  cases = @entries.filter_map(entry => (try entry.case, entry.day))
  if Set.of(places).size < places.size or Set.of(cases).size < cases.size { return false }

  for item in items {
    light = @daily(item)
    for lit_day in @today + 1..day_count - 366 {
      if light[lit_day] == 0 { continue }

      // The fullest of the years that have a lit day to come can be taken to end on one.
      anniversary = date(lit_day).plus_months(-12) else panic("the test's days are few")
      first = time.days_between(date(0), anniversary) + 1
      if light[first..=lit_day].sum() > @allowances[object_of(item)] { return false }
    }
  }

  true
}

// The desk has to accept the line just when the model that would follow keeps the rules.
fn attempt(edit desk: Desk, edit model: Model, line: Str, next: Model) -> Bool {
  reply = desk.send(line)
  if is_ok(reply) != next.keeps_the_rules() { panic("{line} gave {reply}") }
  if is_ok(reply) { model = next }
  is_ok(reply)
}

type Offer { name: Text, line: Text, first: Int, entries: List<Entry> }

fn ask_for_plan(edit desk: Desk, name: Text, first: Int, last: Int, lists: [Str]) -> Offer? {
  desk.accept(["PROPOSE {name} {date(first)} {date(last)}"])
  for list in lists { desk.accept(["LIST {name} {list}"]) }
  reply = desk.send("PLAN {name}")
  if not is_ok(reply) { return none }

  var entries = List<Entry>()
  for row in reply.lines()[1..] {
    [case, from, to, item, level, ..] = row.words().list() else panic("a short row")
    lux = level.to_int() else continue
    for day in day_of(from)..=day_of(to) {
      entries.push(Entry { item, day, lux, hours: none, case, holder: name })
    }
  }

  expect entries.size == lists.size * (last - first + 1)
  expect entries.all(entry => first <= entry.day <= last)
  Offer { name, line: try reply.cut_text("send ").1, first, entries }
}

// Returns how many exhibitions were confirmed.
fn run_session(seed: Int) -> Int {
  var rng = random.new(seed), model = Model {}, offers = List<Offer>(), confirmed = List<Text>()
  var desk = desk_after([
    "HOURS 2027-01-09 {date(day_count)} 8",
    "CASE north 30,40,50",
    "CASE south 30,50",
    "OBJECT iris 12000 1 30-50",
    "OBJECT rose 20000 1 30-50",
    "BOOK book 6000 1 30-50 3",
  ])
  for step in 0..50 {
    item: Text = if rng.below(8) == 0 { "book" } else { items[rng.below(5)] }
    first = model.today + 1 + rng.below(300)
    (last, lux, hours) = (first + rng.below(60), rng.below(51), rng.below(12))
    var next = copy model
    match rng.below(9) {
      0 | 1 => {
        (verb, from) = if rng.below(2) == 0 { ("LOAN", first) } else { ("SHOWN", first - 360) }
        to = from + (last - first) / 2
        for day in from..=to {
          next.entries.push(Entry { item, day, lux, hours, case: none, holder: "tate" })
        }

        line = "{verb} {item} {date(from)} {date(to)} {lux} {hours} tate"
        _ = attempt(edit desk, edit model, line, next)
      }
      2 => {
        for day in first..=last { next.hours[day] = hours }
        _ = attempt(edit desk, edit model, "HOURS {date(first)} {date(last)} {hours}", next)
      }
      3 => {
        (object, allowance) = (object_of(item), rng.below(25_000))
        next.allowances[object] = allowance
        _ = attempt(edit desk, edit model, "REVISE {object} {allowance} 1 30-50", next)
      }
      4 | 5 => {
        lists: [Str; 2] = ["north iris book rose", "south rose book/2-3 iris"]
        offer =
          ask_for_plan(edit desk, "show-{step}", first, last, lists[rng.below(2)..]) else continue
        next.entries.extend(offer.entries)
        expect next.keeps_the_rules()
        offers.push(offer)
      }
      6 => {
        offer = offers.pop() else continue
        if offer.first <= model.today { continue }
        next.entries.extend(offer.entries)
        if attempt(edit desk, edit model, offer.line, next) { confirmed.push(offer.name) }
      }
      7 => {
        name = rng.choice(confirmed) else continue
        model.entries.retain(entry => entry.holder != name or entry.day <= next.today)
        expect is_ok(desk.send("CANCEL {name}")) == (model.entries.size < next.entries.size)
      }
      else => {
        days_passed = rng.below(30)
        model.today += days_passed
        desk.today += days_passed
      }
    }

    light = model.daily(item)
    totals = desk.send("LIGHT {item}").lines()[1].words().list()[1..3].join(" ")
    expect item == "book"
      or totals == "{light[..=model.today].sum()} {light[model.today + 1..].sum()}"
  }

  confirmed.size
}

test "the desk accepts just what the rules allow, and its totals match the model's" {
  confirmed = List.filled_by(200, seed => run_session(seed)).sum()
  expect confirmed >= 200
}
