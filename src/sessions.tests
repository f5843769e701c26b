// Sends random commands to the desk and to the model, which knows only what was typed and printed.
import random
import ./helpers { Desk, desk_after, on }
import ./model {
  Entry, Model, Terms, Use, anniversaries, date, day_count, day_of, items, object_of,
}
import ./replies { is_ok, number_in, reason_for, rows_of }

// What one PLAN printed.
type Offer { name: Text, number: Text, entries: List<Entry> }

// A stint, as PINS and PLAN print it.
type Row { case: Text, first: Int, last: Int, item: Text, lux: Int }

fn Row.text(self) -> Text { "{@case} {date(@first)} {date(@last)} {@item} {@lux}" }

// `plan` is the number of the only offer that can be confirmed, or of the one that was.
type Show {
  first: Int,
  last: Int,
  lists: Map<Text, List<Text>> = Map(),
  plan: Text? = none,
  is_confirmed: Bool = false,
  shortest: Int = 1,
  changeover_days: List<Text> = ["any"],  // As they were typed.
  pins: List<Row> = [],
}

const weekdays: [Str; 7] = ["mon", "tue", "wed", "thu", "fri", "sat", "sun"]

fn Show.allows(self, row: Row) -> Bool {
  is_named = ["any", "{weekdays[row.first % 7]}", "{date(row.first)}"].any(
    word => @changeover_days.has(word)
  )
  is_allowed = is_named and not @changeover_days.has("-{date(row.first)}")
  (is_first, is_last) =
    (not @is_unpinned(row.case, row.first - 1), not @is_unpinned(row.case, row.last + 1))
  (is_first or is_allowed) and (row.last - row.first + 1 >= @shortest or (is_first and is_last))
}

fn Show.is_unpinned(self, case: Str, day: Int) -> Bool {
  @first <= day <= @last and not @pins.any(pin => pin.case == case and pin.first <= day <= pin.last)
}

type Session {
  rng: random.Rng,
  desk: Desk,
  model: Model,
  offers: List<Offer> = [],
  shows: Map<Text, Show> = Map(),
  lamps: Map<Text, List<Int>> = Map.of_pairs([("north", [30, 40, 50]), ("south", [30, 50])]),
  outcomes: List<Text> = [],  // Such as "LOAN OK" or "LOAN light".
}

fn Session.new(seed: Int) -> Session {
  var rng = random.new(seed), terms = Map<Text, Terms>()
  var desk =
    desk_after(["HOURS 2027-01-09 {date(day_count)} 8", "CASE north 30,40,50", "CASE south 30,50"])
  for (object, allowance) in [("iris", 12_000), ("rose", 20_000), ("book", 6_000)] {
    years = 1 + rng.below(3)
    terms[object] = Terms { allowance, years }
    words = "{object} {allowance} {years} 30-50"
    desk.accept([if object == "book" { "BOOK {words} 3" } else { "OBJECT {words}" }])
  }

  Session { rng, desk, model: Model { terms } }
}

// The desk has to accept the line just when it's fair, and the model that follows keeps the rules.
fn Session.attempt(edit self, line: Str, next: Model, is_fair: Bool = true) -> Bool {
  reply = @desk.send(line)
  verb = line.cut(' ').0
  if @is_clock_far_ahead() and verb != "TODAY" {
    @expect_both_dates(reply)
    @outcomes.push("{verb} ahead")
    return false
  }

  if is_ok(reply) != (is_fair and next.keeps_the_rules()) { panic("{line} gave {reply}") }
  if is_ok(reply) { @model = next }
  if verb == "SHOWN" and reply.starts_with("ERR light:") {
    @expect_warning(reply)
  } else {
    expect not reply.contains("on record")
  }

  @outcomes.push("{verb} {outcome_of(reply)}")
  is_ok(reply)
}

fn outcome_of(reply: Str) -> Text {
  if is_ok(reply) { "OK" } else { reason_for(reply) else panic("{reply} isn't a refusal") }
}

fn Session.expect_warning(self, reply: Str) {
  [_, _, item, _, _, _, _, _, first, _, last, ..] = reply.words().list() else panic("a short reply")
  next = @model.next_light(item, day_of(first), day_of(last.trim_suffix(",")))
    else panic("no light is to come, yet SHOWN gave {reply}")
  allowance = @model.terms[object_of(item)].allowance
  expect reply.ends_with(
    "allowed {allowance}, so this display isn't on record; the next light to come is {next}"
  )
}

fn Session.expect_both_dates(self, reply: Str) {
  expect reply.starts_with("ERR date:")
  for word in ["{date(@model.today)}", "{date(@clock())}", "TODAY"] { expect reply.contains(word) }
}

// ## What's drawn

fn Session.any_item(edit self) -> Text {
  if @rng.below(8) == 0 { "book" } else { items[@rng.below(5)] }
}

fn Session.any_case(edit self) -> Text {
  if @rng.below(2) == 0 { "north" } else { "south" }
}

// Later exhibitions are likelier, since they have more days left.
fn Session.any_show(edit self) -> Text? { @rng.choice(@shows.keys().last_items(4)) }

// Slips are likeliest at the edges, so it's often next to today, a booked day or its anniversary.
fn Session.any_day(edit self, least: Int, most: Int) -> Int {
  booked = @rng.choice(@model.entries)?.day else @model.today
  near = match @rng.below(10) {
    0 => @model.today
    1 => booked
    2 => anniversaries[1 + @rng.below(3)][booked]
    else => least + @rng.below(most - least)
  }

  (near - 1 + @rng.below(3)).clamp(least, most)
}

// Returns each day's minutes from Monday, and how they're typed.
fn Session.any_week(edit self) -> (List<Int>, Text) {
  var week = List<Int>()
  for _ in 0..7 {
    week.push(if @rng.below(6) == 0 { 0 } else { @rng.below(720) })
  }

  if @rng.below(3) == 0 { return (List.filled(7, week[0] / 60 * 60), "{week[0] / 60}") }

  typed = week.map(minutes => "{minutes / 60}h{(minutes % 60).zero_pad(2)}").join(",")
  (week, typed)
}

// ## Commands

fn Session.show_or_lend(edit self) {
  (item, lux, today) = (@any_item(), @rng.below(56), @model.today)
  is_loan = @rng.below(2) == 0
  first = if is_loan { @any_day(today, today + 800) } else { @any_day(today - 1_100, today + 1) }
  last = first + @rng.below(30)
  (week, hours) = @any_week()
  var next = copy @model
  for day in first..=last {
    use: Use = if is_loan { :loan(week[day % 7]) } else { :display(week[day % 7]) }
    next.entries.push(Entry { item, day, start: first, lux, use })
  }

  words = "{item} {date(first)} {date(last)} {lux} {hours}"
  _ = if is_loan {
    @attempt("LOAN {words} tate", next, first > today)
  } else {
    @attempt("SHOWN {words} hall", next, last <= today)
  }
}

// Either may be aimed at any booking, or at a day in the middle of one.
fn Session.erase_or_recall(edit self) {
  target = @rng.choice(@model.entries) else return
  object = object_of(target.item)
  first = if @rng.below(8) == 0 { target.day } else { target.start }
  is_recall = @rng.below(2) == 0
  has_ended = @model.entries.all(
    entry => object_of(entry.item) != object or entry.start != first or entry.day <= @model.today
  )
  var next = copy @model
  next.entries.retain(entry => {
    can_go = match entry.use {
      :display(_) => not is_recall
      :loan(_) => if is_recall { entry.day > @model.today } else { has_ended }
      :exhibition(_, _) => false
    }

    not (can_go and object_of(entry.item) == object and entry.start == first)
  })

  verb = if is_recall { "RECALL" } else { "ERASE" }
  is_fair = next.entries.size < @model.entries.size and (not is_recall or @is_clock_right())
  if @attempt("{verb} {object} {date(first)}", next, is_fair) and target.use is :loan(_) {
    @outcomes.push("{verb} loan")
  }
}

fn Session.set_lamps(edit self) {
  case = @any_case()
  lamps: List<Int> = [20 + 10 * @rng.below(3), 20 + 10 * @rng.below(5), 20 + 10 * @rng.below(5)]
  if @attempt("CASE {case} {lamps.map(lux => "{lux}").join(",")}", copy @model) {
    @lamps[case] = lamps
  }
}

fn Session.set_hours(edit self) {
  first = @any_day(@model.today, @model.today + 300)
  last = first + @rng.below(60)
  (week, hours) = @any_week()
  var next = copy @model
  for day in first..=last { next.minutes[day] = week[day % 7] }
  is_fair = first > @model.today and @is_clock_right()
  _ = @attempt("HOURS {date(first)} {date(last)} {hours}", next, is_fair)
}

// Half of the new allowances are just what's used, or one less.
fn Session.revise(edit self) {
  item = items[@rng.below(5)]
  object = object_of(item)
  (years, dimmest, brightest) = (1 + @rng.below(3), 20 + @rng.below(13), 38 + @rng.below(25))
  var next = copy @model
  next.terms[object] = Terms { allowance: 0, years, dimmest, brightest }
  used = next.fullest(item).1
  allowance = if used > 0 and @rng.below(2) == 0 {
    used - @rng.below(2)
  } else {
    @rng.below(25_000)
  }

  next.terms[object].allowance = allowance
  _ = @attempt("REVISE {object} {allowance} {years} {dimmest}-{brightest}", next)
}

// ## Exhibitions

// A confirmed exhibition can't be edited, and any edit of a proposal withdraws its plan.
fn Session.attempt_edit(edit self, name: Text, line: Str, edited: Show, is_fair: Bool) {
  if @attempt(line, copy @model, is_fair and not edited.is_confirmed) {
    @shows[name] = Show { ..edited, plan: none }
  }
}

fn Session.propose(edit self, name: Text) {
  first = @any_day(@model.today + 1, @model.today + 300)
  last = first + @rng.below(60)
  @attempt_edit(name, "PROPOSE {name} {date(first)} {date(last)}", Show { first, last }, true)
  if not @shows.has(name) { return }

  for _ in 0..2 { @list(name) }
  for _ in 0..@rng.below(3) { @constrain(name) }
  @plan(name)
}

fn Session.list(edit self, name: Text) {
  case = @any_case()
  (words, listed): (Str, [Str]) = match @rng.below(4) {
    0 => ("iris book rose", items[..])
    1 => ("book/1 iris", ["book/1", "iris"][..])
    else => ("rose book/2-3 iris", ["rose", "book/2", "book/3", "iris"][..])
  }

  var edited = copy @shows[name]
  edited.lists[case] = listed.map(item => "{item}")
  is_fair = listed.all(item => @lamps[case].any(lux => @suits(item, case, lux)))
    and edited.pins.all(pin => pin.case != case or listed.has(pin.item))
  @attempt_edit(name, "LIST {name} {case} {words}", edited, is_fair)
}

fn Session.constrain(edit self, name: Text) {
  match @rng.below(6) {
    0 | 1 => @set_changeovers(name)
    2 => @unpin(name)
    else => @pin(name)
  }
}

fn Session.set_changeovers(edit self, name: Text) {
  var show = copy @shows[name]
  (show.shortest, show.changeover_days) = (1 + @rng.below(20), [])
  for _ in 0..1 + @rng.below(6) {
    day = date(show.first + @rng.below(60))
    show.changeover_days.push(match @rng.below(8) {
      0 => "any"
      1 | 2 => "{day}"
      3 | 4 => "-{day}"
      else => weekdays[@rng.below(7)]
    })
  }

  @attempt_edit(
    name,
    "CHANGEOVERS {name} {show.shortest} {show.changeover_days.join(" ")}",
    show,
    true,
  )
}

fn Session.pin(edit self, name: Text) {
  var show = copy @shows[name]
  (case, item, lux) = (@any_case(), @any_item(), [30, 30, 40, 50][@rng.below(4)])
  var first = show.first - 1 + @rng.below(show.last - show.first + 2)

  // It's often on a day when the item is booked already, so that PLAN has to refuse it.
  booked =
    @model.entries.filter(entry => entry.item == item and show.first <= entry.day <= show.last)
  if @rng.below(2) == 0 and @rng.choice(booked) is some(entry) { first = entry.day }

  last = min(first + @rng.below(15), show.last + @rng.below(2))
  clashes = show.pins.any(pin => {
    is_rival = pin.case == case or object_of(pin.item) == object_of(item)
    is_rival and pin.first <= last and first <= pin.last
  })

  is_listed = show.lists.get(case) is some(listed) and listed.has(item)
  is_fair = is_listed
    and show.first <= first
    and last <= show.last
    and @suits(item, case, lux)
    and not clashes
  show.pins.push(Row { case, first, last, item, lux })
  @attempt_edit(name, "PIN {name} {case} {item} {date(first)} {date(last)} {lux}", show, is_fair)
}

fn Session.unpin(edit self, name: Text) {
  var show = copy @shows[name]
  (case, first) = (@any_case(), @rng.choice(show.pins)?.first else show.first)
  show.pins.retain(pin => pin.case != case or pin.first != first)
  @attempt_edit(name, "UNPIN {name} {case} {date(first)}", show, show.pins != @shows[name].pins)
}

fn Session.suits(self, item: Str, case: Str, lux: Int) -> Bool {
  terms = @model.terms[object_of(item)]
  @lamps[case].has(lux) and terms.dimmest <= lux <= terms.brightest
}

fn Session.edit_proposal(edit self) {
  name = @any_show() else return
  var show = copy @shows[name]
  match @rng.below(6) {
    0 => {
      first = @any_day(@model.today, @model.today + 300)
      (show.first, show.last) = (first, first + @rng.below(60))
      line = "MOVE {name} {date(first)} {date(show.last)}"
      keeps_pins = show.pins.all(pin => first <= pin.first and pin.last <= show.last)
      @attempt_edit(name, line, show, first > @model.today and keeps_pins)
    }
    1 => @list(name)
    2 => {
      case = @any_case()
      was_listed = show.lists.swap_remove(case) is not none
      show.pins.retain(pin => pin.case != case)
      @attempt_edit(name, "UNLIST {name} {case}", show, was_listed)
    }
    3 => if @attempt("DROP {name}", copy @model, not show.is_confirmed) {
      @shows.retain((other, _) => other != name)
      if @rng.below(2) == 0 { @propose(name) }
    }
    else => @plan(name)
  }
}

fn Row.entries(self, name: Text) -> List<Entry> {
  List.filled_by(@last - @first + 1, n => Entry {
    item: @item,
    day: @first + n,
    start: @first,
    lux: @lux,
    use: :exhibition(name, @case),
  })
}

// An offer has to fill each case with what's listed for it, and keep the pins and the rules.
fn Session.plan(edit self, name: Text) {
  Show { first, last, lists, is_confirmed, pins, .. } = @shows[name]
  is_taken =
    @model.entries.any(e => e.case() is some(case) and lists.has(case) and first <= e.day <= last)
  can_search = not is_confirmed and not is_taken and first > @model.today and not lists.is_empty()
  reply = @desk.send("PLAN {name}")
  if @is_clock_far_ahead() {
    @expect_both_dates(reply)
    @outcomes.push("PLAN ahead")
    return
  }

  pinned = pins.flat_map(pin => pin.entries(name))
  can_keep_pins = pins.all(pin => @suits(pin.item, pin.case, pin.lux))
    and Model { ..@model, entries: @model.entries + pinned }.keeps_the_rules()
  expect (is_ok(reply) or reply.contains("ERR gaps")) == (can_search and can_keep_pins)
  if can_search and not can_keep_pins { @outcomes.push("PLAN {outcome_of(reply)}") }

  number = reply.cut_text("send CONFIRM {name} ").1 else return
  var stints = List<Row>()
  for row in rows_of(reply) {
    [case, from, to, item, level, ..] = row[..] else panic("a short row")
    (start, lux) = (day_of(from), number_in(level))
    expect lists[case].has(item) and @suits(item, case, lux)
    stints.push(Row { case, first: start, last: day_of(to), item, lux })
  }

  expect pins.all(pin => stints.has(pin))
  expect stints.all(stint => pins.has(stint) or @shows[name].allows(stint))
  expect rows_of(reply).map(row => row.last() == "pinned") == stints.map(stint => pins.has(stint))
  if not pins.is_empty() { @outcomes.push("PLAN pinned") }

  entries = stints.flat_map(stint => stint.entries(name))
  expect entries.size == lists.size * (last - first + 1)
  expect entries.all(entry => first <= entry.day <= last)
  expect Model { ..@model, entries: @model.entries + entries }.keeps_the_rules()
  expect @offers.all(offer => offer.number != number)
  @offers.push(Offer { name, number, entries })
  @shows[name].plan = number
}

// The offer may be out of date, or confirmed already.
fn Session.confirm(edit self) {
  Offer { name, number, entries } = @rng.choice(@offers.last_items(3)) else return
  line = "CONFIRM {name} {number}"
  show = @shows.get(name) else Show { first: 0, last: 0 }
  if show.plan != number or show.is_confirmed {
    _ = @attempt(line, copy @model, show.plan == number)
    return
  }

  is_fair = show.first > @model.today
    and entries.all(entry => entry.case() is some(case) and @suits(entry.item, case, entry.lux))
  if @attempt(line, Model { ..@model, entries: @model.entries + entries }, is_fair) {
    @shows[name].is_confirmed = true
    @outcomes.push("CONFIRM reserved")
  }
}

// It's mostly aimed at a day that an exhibition has, and often at a stint's first.
fn Session.relight(edit self) {
  booked = @model.entries.filter(entry => entry.case() is not none)
  to_come = booked.filter(entry => entry.day >= @model.today)
  target = @rng.choice(if @rng.below(4) == 0 { booked } else { to_come }) else return
  :exhibition(holder, _) = target.use else panic("it has a case")
  name = if @rng.below(8) == 0 { @any_show() else holder } else { holder }
  (case, lux) = (@any_case(), 20 + 10 * @rng.below(5))
  day = if @rng.below(3) == 0 { target.start - @rng.below(2) } else { target.day }
  line = "RELIGHT {name} {case} {date(day)} {lux}"
  shown = booked.filter(entry => entry.is_in(name) and entry.case() == case)
  Entry { item, start, lux: was, use, .. } = shown.first_where(entry => entry.day == day) else {
    _ = @attempt(line, copy @model, false)
    return
  }

  if lux == was {
    if @attempt(line, copy @model, @suits(item, case, lux)) { @outcomes.push("RELIGHT same") }
    return
  }

  var next = copy @model
  for edit entry in next.entries {
    if entry.use == use and entry.start == start and entry.day >= day {
      (entry.start, entry.lux) = (day, lux)
    }
  }

  last = start + shown.count(entry => entry.start == start) - 1
  (whole, show) = (Row { case, first: start, last, item, lux: was }, copy @shows[name])
  keeps_rules = show.allows(Row { ..whole, first: day })
    and (day == start or show.allows(Row { ..whole, last: day - 1 }))
  is_to_come = day > @model.today and @is_clock_right()
  is_fair = @suits(item, case, lux) and is_to_come and keeps_rules and not show.pins.has(whole)
  if @attempt(line, next, is_fair) {
    expect @report("CALENDAR {name}") == @model.calendar(name)
    @outcomes.push(if day == start { "RELIGHT whole" } else { "RELIGHT split" })
    if lux > was { @outcomes.push("RELIGHT brighter") }
  }
}

fn Session.cancel(edit self) {
  name = @rng.choice(@shows.keys()) else return
  var next = copy @model
  next.entries.retain(entry => not entry.is_in(name) or entry.day <= @model.today)
  is_fair = next.entries.size < @model.entries.size and @is_clock_right()
  if not @attempt("CANCEL {name}", next, is_fair) { return }

  edit show = @shows[name]
  if show.first <= @model.today {
    show.last = @model.today
    show.pins.retain(pin => pin.first <= @model.today)
    for edit pin in show.pins { pin.last = min(pin.last, @model.today) }
    @outcomes.push("CANCEL closed")
  } else {
    (show.plan, show.is_confirmed) = (none, false)
  }
}

// ## Sessions

// A clock that's ahead is put right first.
fn Session.wait(edit self) {
  if @is_clock_far_ahead() { @desk.today = on("{date(@model.today)}") }
  @model.today = @any_day(@model.today, @model.today + 30)
  @desk.wait_until("{date(@model.today)}")
}

// The desk keeps to its date until the clock catches up. A clock that was far ahead may come back
// to within a week of it, and is then believed.
fn Session.set_clock_back(edit self) {
  @desk.today -= @rng.below(100)
  if not @is_clock_far_ahead() { @model.today = max(@model.today, @clock()) }
}

fn Session.set_clock_ahead(edit self) {
  step = 5 + @rng.below(8)
  @desk.today = on("{date(@model.today + step)}")
  if step <= 7 { @model.today += step }
}

fn Session.vouch(edit self) {
  day = if @rng.below(4) == 0 { @clock() - 1 + @rng.below(3) } else { @clock() }
  is_fair = day == @clock() and day >= @model.today
  _ = @attempt("TODAY {date(day)}", Model { ..@model, today: day }, is_fair)
}

fn Session.clock(self) -> Int { @desk.today - on("{date(0)}") }

fn Session.is_clock_right(self) -> Bool { @clock() == @model.today }

fn Session.is_clock_far_ahead(self) -> Bool { @clock() > @model.today + 7 }

fn Session.report(edit self, line: Str) -> List<Text> {
  rows_of(@desk.send(line)).map(row => row.join(" "))
}

fn Session.compare_reports(edit self) {
  expect @desk.send("TODAY") == "OK desk {date(@model.today)}, clock {date(@clock())}"
  for object, _ in copy @model.terms { expect @report("DIARY {object}") == @model.diary(object) }
  if @any_show() is some(name) {
    expect @report("CALENDAR {name}") == @model.calendar(name)
    expect @report("PINS {name}") == @shows[name].pins.map(pin => pin.text()).sorted()
  }

  asked = @any_item()
  expect @report("LIGHT {asked}")
    == items
      .filter(item => item == asked or object_of(item) == asked)
      .map(item => @model.light_row(item))
}

fn outcomes_of_session(seed: Int) -> List<Text> {
  var session = Session(seed)
  for step in 0..84 {
    if session.is_clock_far_ahead() and session.rng.below(3) == 0 { session.vouch() }
    match session.rng.below(23) {
      0..=2 => session.show_or_lend()
      3 => session.erase_or_recall()
      4 | 5 => session.set_hours()
      6 | 7 => session.revise()
      8 => if session.rng.below(2) == 0 { session.set_lamps() } else { session.set_clock_back() }
      9..=11 => session.propose("show-{step}")
      12 | 13 => session.edit_proposal()
      14..=16 => session.confirm()
      17 => session.cancel()
      18 => if session.rng.below(2) == 0 { session.vouch() } else { session.set_clock_ahead() }
      19 | 20 => if session.any_show() is some(name) { session.constrain(name) }
      else => session.wait()
    }

    if session.rng.below(4) == 0 { session.relight() }

    session.compare_reports()
  }

  session.outcomes
}

// The sessions would show little if they stopped reaching any of these.
const wanted_outcomes = """
  CANCEL OK ahead closed date missing
  CASE OK ahead
  CHANGEOVERS OK ahead confirmed
  CONFIRM OK ahead clash confirmed date light missing reserved stale
  DROP OK ahead confirmed
  ERASE OK ahead loan missing
  HOURS OK ahead date light
  LIST OK ahead clash confirmed light
  LOAN OK ahead clash date light
  MOVE OK ahead clash confirmed date
  PIN OK ahead bad clash confirmed date light missing
  PLAN ahead clash light pinned
  PROPOSE OK ahead
  RECALL OK ahead date loan missing
  RELIGHT OK ahead brighter clash date light missing same split whole
  REVISE OK ahead light
  SHOWN OK ahead clash date light
  TODAY OK date
  UNLIST OK ahead confirmed missing
  UNPIN OK ahead confirmed missing
  """

test "the desk accepts just what the rules allow, and its reports match the model's" {
  set_time_limit(480s)
  outcomes = List.filled_by(200, seed => seed).flat_map(seed => outcomes_of_session(seed))
  expect outcomes.count(outcome => outcome == "CONFIRM reserved") >= 200
  expect Set.of(outcomes).keys().sorted() == wanted_outcomes.lines().flat_map(line => {
    [verb, ..] = line.words().list() else panic("a blank line")
    line.words().list()[1..].map(outcome => "{verb} {outcome}")
  })
}

test "so does a session that hasn't been tried before" (seed: u32) {
  expect not outcomes_of_session(seed).is_empty()
}
