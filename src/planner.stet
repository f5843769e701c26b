// Suggests what each case should show. It first fills the days with the lamps as dim as each object
// allows, since that needs the fewest changeovers, and then turns them up where there's light to
// spare. Nothing here is trusted: the ledgers check a plan when it's confirmed.
import ./budget { Budget, Stretch, Timetable }
import ./days { Span }
import ./rotation { Brief, Rotation, Stint }
import ./units { Item, Lux, Name, Opening }

// One opening, and its place in `Board.budgets`.
type Page { item: Item, budget: Size }

// An object that one case may show, with the lamp levels that suit both, dimmest first.
type Candidate { object: Size, pages: List<Page>, lamps: List<Lux> }

type Placement { days: Stretch, candidate: Size, page: Size }

type CasePlan { candidates: List<Candidate>, placements: List<Placement> = [] }

type Board {
  timetable: Timetable,
  whole: Stretch,
  cases: List<CasePlan> = [],
  budgets: List<Budget> = [],
  is_taken: List<List<Bool>> = [],  // For each object, on each day.
}

// Returns a rotation for each of the brief's cases. It has gaps where nothing was found to show.
pub fn plan(brief: Brief) -> List<Rotation> {
  var board = Board(brief)
  for case in 0..board.cases.size { board.fill(case, board.whole) }

  var rotations = List<Rotation>()
  for case, wanted in brief.cases {
    rotations.push(Rotation { case: wanted.case, stints: board.brighten(case, brief.span) })
  }

  rotations
}

fn Board.new(brief: Brief) -> Board {
  whole = Stretch { first: 0, end: brief.span.size() }
  var board = Board { timetable: Timetable(brief.minutes), whole }
  var objects = Map<Name, Size>(), budgets = Map<(Name, Opening), Size>()
  for name, ledger in brief.ledgers {
    objects[name] = board.is_taken.size
    var is_taken = List.filled(whole.size(), false)
    for booking in ledger.bookings {
      for day in max(booking.span.first, brief.span.first)..=min(
        booking.span.last, brief.span.last,
      ) {
        is_taken[day - brief.span.first] = true
      }
    }

    board.is_taken.push(is_taken)
  }

  for case in brief.cases {
    var candidates = List<Candidate>()
    for choice in case.choices {
      ledger = brief.ledgers[choice.object]
      lamps = case.lamps.filter(lux => ledger.terms.suits(lux))
      if lamps.is_empty() { continue }

      var pages = List<Page>()
      for opening in choice.openings {
        budget = budgets.get_or_insert((choice.object, opening), board.budgets.size)
        if budget == board.budgets.size { board.budgets.push(Budget(ledger, opening, brief.span)) }
        pages.push(Page { item: ledger.item(choice.object, opening), budget })
      }

      candidates.push(Candidate { object: objects[choice.object], pages, lamps })
    }

    board.cases.push(CasePlan { candidates })
  }

  board
}

// ## Filling

// Fills what it can of the case's empty days in the stretch. Each time, it takes the object that
// can stay longest, or the first such in the list.
fn Board.fill(edit self, case: Size, stretch: Stretch) {
  for gap in @gaps(case) {
    var rest = gap.within(stretch) else continue
    while rest.size() > 0 {
      run = @longest_run(case, rest)
      for placement in run {
        @reserve(case, placement)
        @cases[case].placements.push(placement)
      }

      rest.first = run.last()?.days.end else (rest.first + 1)
    }
  }

  @cases[case].placements.sort_by(placement => placement.days.first)
}

fn Board.gaps(self, case: Size) -> List<Stretch> {
  var found = List<Stretch>(), first = 0
  for placement in @cases[case].placements {
    if first < placement.days.first { found.push(Stretch { first, end: placement.days.first }) }
    first = placement.days.end
  }

  if first < @whole.end { found.push(Stretch { first, end: @whole.end }) }
  found
}

fn Board.longest_run(self, case: Size, wanted: Stretch) -> List<Placement> {
  var best = List<Placement>(), best_end = wanted.first
  for candidate in 0..@cases[case].candidates.size {
    run = @run(case, candidate, wanted)
    end = run.last()?.days.end else continue
    if end == wanted.end { return run }

    // A spent object could stand in while the museum is closed, but it isn't worth installing.
    if end > best_end and @timetable.minutes(Stretch { first: wanted.first, end }) > 0 {
      (best, best_end) = (run, end)
    }
  }

  best
}

// Shows one object for as much of the start of the stretch as it can. A book is turned from
// opening to opening, beginning with those that last longest.
fn Board.run(self, case: Size, candidate: Size, wanted: Stretch) -> List<Placement> {
  Candidate { object, pages, lamps } = @cases[case].candidates[candidate]
  free_days = @is_taken[object][wanted.first..wanted.end].find(true) else wanted.size()
  var rest = Stretch { first: wanted.first, end: wanted.first + free_days }
  if rest.size() == 0 { return [] }

  ends = pages.map(page => @budgets[page.budget].affordable(@timetable, rest, lamps[0]).end)
  var run = List<Placement>()
  for page in List.filled_by(pages.size, i => i).sorted_by(i => -ends[i]) {
    shown = @budgets[pages[page].budget].affordable(@timetable, rest, lamps[0])
    if shown.size() > 0 { run.push(Placement { days: shown, candidate, page }) }
    rest.first = shown.end
    if rest.size() == 0 { break }
  }

  run
}

fn Board.reserve(edit self, case: Size, placement: Placement) {
  Candidate { object, pages, lamps } = @cases[case].candidates[placement.candidate]
  @budgets[pages[placement.page].budget].spend(@timetable, placement.days, lamps[0])
  for day in placement.days.first..placement.days.end { @is_taken[object][day] = true }
}

// ## Lamps

// Gives each of the case's placements the brightest level that its opening can afford.
fn Board.brighten(edit self, case: Size, span: Span) -> List<Stint> {
  var stints = List<Stint>()
  for placement in @cases[case].placements {
    Candidate { pages, lamps, .. } = @cases[case].candidates[placement.candidate]
    page = pages[placement.page]
    edit budget = @budgets[page.budget]
    lux = lamps.last_where(level => budget.can_afford(@timetable, placement.days, level - lamps[0]))
      else panic("the dimmest level is already paid for")
    budget.spend(@timetable, placement.days, lux - lamps[0])

    shown = Span {
      first: span.first + placement.days.first,
      last: span.first + placement.days.end - 1,
    }

    stints.push(Stint { span: shown, item: page.item, lux })
  }

  stints
}
