import ./bookings { Booking }
import ./ledger { Ledger, Terms }
import ./rotation { CaseBrief, Choice }

const opening_day = 21_000

// An exhibition that's lit for an hour a day.
fn brief_for(size: Int) -> Brief {
  span = Span { first: opening_day, last: opening_day + size - 1 }
  Brief { span, minutes: List<units.Minutes>.filled(size, 60), cases: [], ledgers: Map() }
}

// Each opening can be shown for `lasts` days a year at 30 lux.
fn Brief.add_object(edit self, name: Name, lasts: Int, openings: Opening = 1) {
  terms = Terms { allowance: 30 * lasts, years: 1, dimmest: 30, brightest: 50 }
  @ledgers[name] = Ledger(terms, openings)
}

fn Brief.lend(edit self, name: Name, first: Int, end: Int, lux: Lux = 0) {
  span = Span { first: opening_day + first, last: opening_day + end - 1 }
  minutes = List<units.Minutes>.filled(span.size(), 60)
  @ledgers[name].book(
    [Booking { span, purpose: :loan("tate"), opening: none, lux, minutes }],
    opening_day,
  )
}

fn Brief.add_case(edit self, objects: [Str]) {
  choices = objects.map(name => Choice {
    object: name,
    openings: List<Opening>.filled_by(@ledgers[name].openings, i => i + 1),
  })

  @cases.push(CaseBrief { case: "case-{@cases.size}", lamps: [20, 30, 40, 50, 60], choices })
}

// Each case's stints, as "item@lux first..end".
fn planned(brief: Brief) -> List<Text> {
  plan(brief).map(
    rotation => rotation.stints
      .map(
        stint => "{stint.item}@{stint.lux} {stint.span.first - opening_day}..{stint.span.last + 1 - opening_day}"
      )
      .join(", ")
  )
}

test "the lamps are dimmed as little as they need be, before anything is changed" {
  (lasts, expected) =
    each((900, "a@50 0..90"), (150, "a@50 0..90"), (149, "a@40 0..90"), (90, "a@30 0..90"))
  var brief = brief_for(90)
  brief.add_object("a", lasts)
  brief.add_object("b", 900)
  brief.add_case(["a", "b"])
  expect planned(brief) == [expected]
}

test "a book's pages are turned before it's replaced" {
  var brief = brief_for(90)
  brief.add_object("a", 40)
  brief.add_object("book", 25, openings: 3)
  brief.add_case(["a", "book"])
  expect planned(brief) == ["book/1@30 0..25, book/2@30 25..50, book/3@30 50..75, a@50 75..90"]
}

test "a loan after the exhibition keeps its share of the light" {
  var brief = brief_for(90)
  brief.add_object("a", 100)
  brief.add_object("b", 30)
  brief.lend("a", 300, 340, lux: 30)
  brief.add_case(["a", "b"])
  expect planned(brief) == ["a@30 0..60, b@30 60..90"]
}

test "in a long exhibition, an object comes back once it has rested" {
  var brief = brief_for(730)
  for name in ["a", "b"] { brief.add_object(name, 183) }
  brief.add_case(["a", "b"])
  expect planned(brief) == ["a@30 0..183, b@30 183..366, a@30 366..549, b@30 549..730"]
}

test "two cases don't show one book at once, and days that can't be filled are left empty" {
  var brief = brief_for(90)
  brief.add_object("book", 900, openings: 2)
  brief.lend("book", 10, 20)
  brief.add_case(["book"])
  brief.add_case(["book"])
  expect planned(brief) == ["book/1@50 0..10, book/1@50 20..90", ""]
  expect plan(brief).map(rotation => rotation.gaps(brief.span).map(gap => gap.size()))
    == [[10], [90]]
}
