// The plan so far, and the light and the free days that it leaves. Every search works on this.
part of planner

// An opening that one case may show. An object that isn't a book has one page.
type Page {
  opening: Opening?,
  object: Size,  // Its object's place in `Board.is_taken`.
  budget: Size,  // Its own place in `Board.budgets`.
  dimmest: Lux,  // The level at which every search lights it.
}

// An object that one case may show, with the lamp levels that suit both, dimmest first.
type Candidate { name: Name, object: Size, pages: List<Page>, lamps: List<Lux> }

fn Candidate.has_pages_to_turn(self) -> Bool { @pages.size > 1 }

type Placement { days: Stretch, candidate: Size, page: Size }

type CasePlan {
  slots: Slots,
  candidates: List<Candidate>,
  lists_a_book: Bool,
  effort_per_run: Int,
  placements: List<Placement> = [],
}

type Board {
  timetable: Timetable,
  whole: Stretch,
  cases: List<CasePlan> = [],
  budgets: List<Budget> = [],
  is_taken: List<List<Bool>> = [],  // For each object, on each day.
  effort: Int = 0,                  // Roughly, the steps that the search has taken.
  backtracking_effort: Int = 0,
}

fn Board.candidate(self, case: Size, candidate: Size) -> read Candidate {
  @cases[case].candidates[candidate]
}

fn Board.page_of(self, case: Size, placement: Placement) -> Page {
  @candidate(case, placement.candidate).pages[placement.page]
}

// ## Setting up

fn Board.new(brief: Brief) -> Board {
  whole = Stretch { first: 0, end: brief.span.size() }
  var board = Board { timetable: Timetable(brief.minutes), whole }
  var objects = Map<Name, Size>(), budgets = Map<(Name, Opening), Size>()
  for name, ledger in brief.ledgers {
    objects[name] = board.is_taken.size
    board.is_taken.push(days_booked(ledger, brief.span))
  }

  for case in brief.cases {
    var candidates = List<Candidate>()
    for choice in case.choices {
      ledger = brief.ledgers[choice.object]
      lamps = case.lamps.filter(lux => ledger.terms.suits(lux))
      dimmest = lamps.first() else continue

      object = objects[choice.object]
      var pages = List<Page>()
      for opening in choice.openings {
        budget = budgets.get_or_insert((choice.object, opening), board.budgets.size)
        if budget == board.budgets.size { board.budgets.push(Budget(ledger, opening, brief.span)) }
        shown = ledger.item(choice.object, opening).opening
        pages.push(Page { opening: shown, object, budget, dimmest })
      }

      candidates.push(Candidate { name: choice.object, object, pages, lamps })
    }

    board.add_case(Slots(brief.rules, brief.span, gaps_in(case.pins, brief.span)), candidates)
  }

  board
}

// Returns a board with one case, which lists only this book.
fn Board.with_only(self, book: Candidate, slots: Slots) -> Board {
  var board = Board {
    timetable: @timetable,
    whole: @whole,
    budgets: book.pages.map(page => @budgets[page.budget]),
    is_taken: [@is_taken[book.object]],
  }

  pages = List.filled_by(book.pages.size, at => Page { ..book.pages[at], object: 0, budget: at })
  board.add_case(slots, [Candidate { ..book, object: 0, pages }])
  board
}

// The board has to have the candidates' budgets already.
fn Board.add_case(edit self, take slots: Slots, take candidates: List<Candidate>) {
  lists_a_book = candidates.any(candidate => candidate.has_pages_to_turn())
  limits = candidates.sum(candidate => candidate.pages.sum(page => @budgets[page.budget].size()))
  @cases.push(CasePlan { slots, candidates, lists_a_book, effort_per_run: 1 + limits })
}

fn days_booked(ledger: Ledger, span: Span) -> List<Bool> {
  var is_booked = List.filled(span.size(), false)
  for booking in ledger.bookings {
    (first, last) = (max(booking.span.first, span.first), min(booking.span.last, span.last))
    for day in first..=last { is_booked[day - span.first] = true }
  }

  is_booked
}

// ## What's left

fn Board.gaps(self, case: Size) -> List<Stretch> {
  var found = List<Stretch>(), next = 0
  for stretch in @cases[case].slots.stretches {
    var first = stretch.first
    while @cases[case].placements.get(next)?.days is some(days) and days.first < stretch.end {
      if first < days.first { found.push(Stretch { first, end: days.first }) }
      (first, next) = (days.end, next + 1)
    }

    if first < stretch.end { found.push(Stretch { first, end: stretch.end }) }
  }

  found
}

fn Board.all_gaps(self) -> List<(Size, Stretch)> {
  var found = List<(Size, Stretch)>()
  for case in 0..@cases.size {
    for gap in @gaps(case) { found.push((case, gap)) }
  }

  found
}

fn Board.is_filled(self) -> Bool { @all_gaps().is_empty() }

fn Board.days_filled(self) -> Int {
  @cases.sum(case => case.placements.sum(placement => placement.days.size()))
}

// How long the case is lit on the days that aren't pinned.
fn Board.minutes_to_fill(self, case: Size) -> Int {
  @cases[case].slots.stretches.sum(stretch => @timetable.minutes(stretch))
}

// Returns the longest start of the stretch in which the object is nowhere else.
fn Board.while_free(self, object: Size, wanted: Stretch) -> Stretch {
  free_days = @is_taken[object][wanted.first..wanted.end].find(true) else wanted.size()
  Stretch { ..wanted, end: wanted.first + free_days }
}

fn Board.is_free(self, object: Size, days: Stretch) -> Bool {
  not @is_taken[object][days.first..days.end].has(true)
}

// Returns the longest start of the stretch that the page has the light for.
fn Board.affordable(self, page: Page, wanted: Stretch) -> Stretch {
  @budgets[page.budget].affordable(@timetable, wanted, page.dimmest)
}

fn Board.can_afford(self, page: Page, days: Stretch) -> Bool {
  @budgets[page.budget].can_afford(@timetable, days, page.dimmest)
}

// No choice of days can light the page for longer than this.
fn Board.most_minutes(self, page: Page) -> Int { @budgets[page.budget].most_light() / page.dimmest }

// ## Placing

fn Board.reserve(edit self, case: Size, placement: Placement) {
  page = @page_of(case, placement)
  @budgets[page.budget].spend(@timetable, placement.days, page.dimmest)
  for day in placement.days.first..placement.days.end { @is_taken[page.object][day] = true }
}

fn Board.unreserve(edit self, case: Size, placement: Placement) {
  page = @page_of(case, placement)
  @budgets[page.budget].spend(@timetable, placement.days, -page.dimmest)
  for day in placement.days.first..placement.days.end { @is_taken[page.object][day] = false }
}

// The budgets can be large, so the search takes its placements back and doesn't copy the board.
fn Board.replace_placements(edit self, by_case: [List<Placement>]) {
  for case, placements in by_case {
    for earlier in replace(edit @cases[case].placements, placements) { @unreserve(case, earlier) }
  }

  for case, placements in by_case {
    for placement in placements { @reserve(case, placement) }
  }
}
