import random
import ./bookings { Booking }
import ./ledger { Terms }
import ./rotation { CaseBrief, Choice }

const opening_day = 21_000

// An exhibition that's lit for an hour a day.
fn brief_for(size: Int) -> Brief {
  span = Span { first: opening_day, last: opening_day + size - 1 }
  Brief { span, minutes: List<units.Minutes>.filled(size, 60), cases: [], ledgers: Map() }
}

// Each opening can be shown for `lasts` days a year at 30 lux.
fn Brief.add_object(edit self, name: Name, lasts: Int, openings: Opening = 1) {
  terms = Terms { allowance: 30 * lasts, years: 1, dimmest: 30, brightest: 50 }
  @ledgers[name] = Ledger(terms, openings)
}

fn Brief.lend(edit self, name: Name, first: Int, end: Int, lux: Lux = 0, opening: Opening? = none) {
  span = Span { first: opening_day + first, last: opening_day + end - 1 }
  minutes = List<units.Minutes>.filled(span.size(), 60)
  @ledgers[name].book(
    [Booking { span, purpose: :loan("tate"), opening, lux, minutes }],
    opening_day,
  )
}

fn Brief.add_case(edit self, objects: [Str]) {
  choices = objects.map(name => Choice {
    object: name,
    openings: List<Opening>.filled_by(@ledgers[name].openings, i => i + 1),
  })

  @cases.push(CaseBrief { case: "case-{@cases.size}", lamps: [20, 30, 40, 50, 60], choices })
}

// Each case's stints, as "item@lux first..end".
fn planned(brief: Brief) -> List<Text> {
  plan(brief).map(
    rotation => rotation.stints
      .map(
        stint => "{stint.item}@{stint.lux} {stint.span.first - opening_day}..{stint.span.last + 1 - opening_day}"
      )
      .join(", ")
  )
}

test "the lamps are dimmed as little as they need be, before anything is changed" {
  (lasts, expected) =
    each((900, "a@50 0..90"), (150, "a@50 0..90"), (149, "a@40 0..90"), (90, "a@30 0..90"))
  var brief = brief_for(90)
  brief.add_object("a", lasts)
  brief.add_object("b", 900)
  brief.add_case(["a", "b"])
  expect planned(brief) == [expected]
}

test "a book's pages are turned before it's replaced, unless that's a changeover too many" {
  (lasts, ending) = each((39, "book/3@30 50..75, a@50 75..90"), (40, "a@30 50..90"))
  var brief = brief_for(90)
  brief.add_object("a", lasts)
  brief.add_object("book", 25, openings: 3)
  brief.add_case(["a", "book"])
  expect planned(brief) == ["book/1@30 0..25, book/2@30 25..50, {ending}"]
}

test "a loan after the exhibition keeps its share of the light" {
  var brief = brief_for(90)
  brief.add_object("a", 100)
  brief.add_object("b", 30)
  brief.lend("a", 300, 340, lux: 30)
  brief.add_case(["a", "b"])
  expect planned(brief) == ["a@30 0..60, b@30 60..90"]
}

test "in a long exhibition, an object comes back once it has rested" {
  var brief = brief_for(730)
  for name in ["a", "b"] { brief.add_object(name, 183) }
  brief.add_case(["a", "b"])
  expect planned(brief) == ["a@30 0..183, b@30 183..366, a@30 366..549, b@30 549..730"]
}

test "two cases don't show one book at once, and days that can't be filled are left empty" {
  var brief = brief_for(90)
  brief.add_object("book", 900, openings: 2)
  brief.lend("book", 10, 20)
  brief.add_case(["book"])
  brief.add_case(["book"])
  expect planned(brief) == ["book/1@50 0..10, book/1@50 20..90", ""]
  expect plan(brief).map(rotation => gaps_in(rotation.stints, brief.span).map(gap => gap.size()))
    == [[10], [90]]
}

test "a substitute is saved for the days when the other object is on loan" {
  var brief = brief_for(100)
  brief.add_object("a", 900)
  brief.add_object("b", 60)
  brief.lend("a", 50, 100)
  brief.add_case(["a", "b"])
  expect planned(brief) == ["a@50 0..50, b@30 50..100"]
}

test "a case gives up a shared object to one that has no other" {
  var brief = brief_for(90)
  for name in ["a", "b"] { brief.add_object(name, 900) }
  brief.add_case(["a", "b"])
  brief.add_case(["a"])
  expect planned(brief) == ["b@50 0..90", "a@50 0..90"]
}

test "three objects fill two cases with no light to spare" {
  var brief = brief_for(90)
  for name in ["a", "b", "c"] { brief.add_object(name, 60) }
  for _ in 0..2 { brief.add_case(["a", "b", "c"]) }
  expect planned(brief) == ["b@30 0..60, c@30 60..90", "a@30 0..30, c@30 30..60, a@30 60..90"]
}

// Each case prefers the next one's object, in a chain that's too long for the search to undo.
fn Brief.add_row(edit self, lasts: Int, openings: Opening = 1) {
  for n in 0..30 { @add_object("o{n}", lasts, openings) }
  for n in 0..29 { @add_case(["o{n + 1}", "o{n}"]) }
  @add_case(["o29"])
}

test "when each case is given an object of its own, the lists' order breaks ties" {
  (first, second) = each(("a", "b"), ("b", "a"))
  var brief = brief_for(90)
  for name in ["a", "b"] { brief.add_object(name, 120) }
  brief.add_case([first, second])
  brief.add_row(90)
  expect planned(brief) == ["{first}@40 0..90"] + List.filled_by(30, n => "o{n}@30 0..90")
}

test "a case can have a book of its own whose openings have to rest and come back" {
  var brief = brief_for(730)
  brief.add_row(183, openings: 2)
  expect planned(brief) == List.filled_by(
    30,
    n => "o{n}/1@30 0..183, o{n}/2@30 183..366, o{n}/1@30 366..549, o{n}/2@30 549..730",
  )
}

// Makes up a rotation, and gives each object just the light that it uses there, with `slack`
// percent more. Some are on loan while they rest, and some are also listed for other cases.
fn solvable_brief(seed: Int, slack: Int) -> Brief {
  var rng = random.new(seed)
  (weeks, case_count) = (4 + rng.below(20), 1 + rng.below(5))
  names = List<Name>.filled_by(case_count + 1 + rng.below(2 * case_count), i => "object-{i}")
  var showing = copy names, by_week = List<List<Name>>()
  for _ in 0..weeks {
    if rng.below(2) == 0 { showing.swap(rng.below(case_count), rng.below(names.size)) }
    by_week.push(showing[..case_count])
  }

  var brief = brief_for(7 * weeks)
  brief.minutes = brief.span.minutes_each_day([0, 60, 60, 60, 80, 100, 60])
  for name in names {
    brief.add_object(name, 7 * by_week.count(shown => shown.has(name)) * (100 + slack) / 100)
    for week, shown in by_week {
      if not shown.has(name) and rng.below(4) == 0 { brief.lend(name, 7 * week, 7 * week + 7) }
    }
  }

  for case in 0..case_count {
    var listed = List<Str>()
    for name in names {
      if by_week.any(shown => shown[case] == name) or rng.below(4) == 0 { listed.push(name) }
    }

    brief.add_case(listed)
  }

  brief
}

// The search isn't exhaustive, so this guards how good it is.
test "a rotation is found where one is known to exist" {
  brief = solvable_brief(each(0..300), each(0, 10))
  expect plan(brief).all(rotation => gaps_in(rotation.stints, brief.span).is_empty())
}

test "several changeovers are brought forward, each no further than it need be" {
  var brief = brief_for(52)
  brief.rules.shortest = 14
  for (name, lasts) in [("b", 20), ("a", 30), ("c", 20), ("spent", 0)] {
    brief.add_object(name, lasts)
  }

  brief.add_case(["b", "a", "c"])
  if each(false, true) { brief.add_case(["spent"]) }
  expect planned(brief)[0] == "a@30 0..24, b@40 24..38, c@40 38..52"
}

test "a book's page turns are all brought forward, even where cases compete for the books" {
  var brief = brief_for(127)
  brief.rules.shortest = 18
  brief.add_row(20, openings: 40)
  expect planned(brief) == List.filled_by(30, n => {
    later = List.filled_by(6, turn => "o{n}/{turn + 2}@30 {19 + 18 * turn}..{37 + 18 * turn}")
    "o{n}/1@30 0..19, {later.join(", ")}"
  })
}

test "so are those of a book whose openings have to rest and come back" {
  var brief = brief_for(950)
  brief.rules.shortest = 188
  brief.add_object("book", 200, openings: 2)
  brief.add_case(["book"])
  expect planned(brief) == [
    "book/1@30 0..198, book/2@30 198..386, book/1@30 386..574, book/2@30 574..762, book/1@30 762..950",
  ]
}

test "a case that's all pinned takes no object from those that need one of their own" {
  var brief = brief_for(90)
  brief.add_object("a", 90)
  brief.lend("a", 0, 90)
  brief.add_case(["a"])
  brief.cases[0].pins = [
    Stint { span: brief.span, item: Item { object: "a", opening: none }, lux: 30 },
  ]
  brief.add_row(90)
  expect planned(brief) == ["a@30 0..90"] + List.filled_by(30, n => "o{n}@30 0..90")
}

test "a book lasts if its stints can be shared out between its openings in just one way" {
  var brief = brief_for(120)
  brief.rules.weekdays = [false; 7]
  brief.rules.dates = [11, 24, 41, 60, 83].map(day => days.Day(opening_day + day))
  brief.add_row(60, openings: 2)
  expect plan(brief).all(rotation => gaps_in(rotation.stints, brief.span).is_empty())
}

// Makes up page turns that keep the rules, and adds a book that has a tenth more light than they
// need. It's turned the same way a year later, and perhaps a year earlier, so few others will do.
fn Brief.add_worn_book(edit self, edit rng: random.Rng, name: Name) {
  (openings, size, shortest) = (2 + rng.below(5), @span.size(), @rules.shortest)
  var turns = List<(Opening, Int, Int)>(), shown = List.filled(openings, 0), first = 0
  while first < size {
    next = first + shortest + rng.below(size / openings / 2)
    end = if next > size - shortest { size } else { next }
    page = if rng.below(4) == 0 { rng.below(openings) } else { turns.size % openings }
    turns.push((page + 1, first, end))
    (shown[page], first) = (shown[page] + end - first, end)
  }

  @add_object(name, (11 * (shown.max() else 0)).ceil_div(10), openings)
  for shift in [366, -366][..1 + rng.below(2)] {
    for (opening, from, end) in turns { @lend(name, from + shift, end + shift, 30, opening) }
  }
}

test "every case gets an object of its own, whatever books and loans are among them" {
  set_time_limit(240s)
  var rng = random.new(each(0..40)), brief = brief_for(40 + rng.below(120))
  brief.rules.shortest = each(1, 3)
  count = 1 + rng.below(4)
  for n in 0..count { brief.add_worn_book(edit rng, "book-{n}") }

  // Each lectern first lists another's book, of which it may show only two openings.
  for n in 0..count {
    brief.add_case(["book-{n}"])
    rival = Choice { object: "book-{(n + 1) % count}", openings: [1, 2] }
    if count > 1 { brief.cases[n].choices.insert(0, rival) }
  }

  brief.add_row(900)
  expect plan(brief).all(rotation => gaps_in(rotation.stints, brief.span).is_empty())
}
