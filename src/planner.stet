// Suggests what each case should show. It first fills the days with the lamps as dim as each object
// allows, since that needs the fewest changeovers, and then turns them up where there's light to
// spare. Nothing here is trusted: the ledgers check a plan when it's confirmed.
part backtracking

import bitset { BitSet }
import graph
import ./budget { Budget, Stretch, Timetable }
import ./days { Span }
import ./ledger { Ledger }
import ./rotation { Brief, Rotation, Stint, gaps_in }
import ./slots { Slots }
import ./units { Item, Lux, Name, Opening }

// The search stops trying again after this many attempts, or this much work.
const max_attempts = 200
const max_effort = 100_000_000

// One opening, and its place in `Board.budgets`.
type Page { item: Item, budget: Size }

// An object that one case may show, with the lamp levels that suit both, dimmest first.
type Candidate { object: Size, pages: List<Page>, lamps: List<Lux> }

fn Candidate.has_pages_to_turn(self) -> Bool { @pages.size > 1 }

type Placement { days: Stretch, candidate: Size, page: Size }

type CasePlan {
  slots: Slots,
  candidates: List<Candidate>,
  lists_a_book: Bool,
  effort_per_run: Int,
  placements: List<Placement> = [],
}

type Board {
  timetable: Timetable,
  whole: Stretch,
  cases: List<CasePlan> = [],
  budgets: List<Budget> = [],
  is_taken: List<List<Bool>> = [],  // For each object, on each day.
  effort: Int = 0,                  // Roughly, the steps that the search has taken.
  backtracking_effort: Int = 0,
}

// Returns a rotation for each of the brief's cases. It has gaps where nothing was found to show,
// but never if each case can have an object of its own for the whole run, except that it may miss
// the page turns for a book with almost no light to spare. Nor has a case that a few objects of its
// own can fill, with a stint each.
pub fn plan(brief: Brief) -> List<Rotation> {
  var board = Board(brief)
  board.search()
  if not board.is_filled() {
    stays = board.stays()
    board.match_objects(stays.filter(stay => stay.is_found()))
    for case in 0..board.cases.size { board.refill(case) }

    // This can be the slowest step, so it comes last.
    if not board.is_filled() { board.match_objects(stays) }
  }

  for case in 0..board.cases.size { board.tidy(case) }

  var rotations = List<Rotation>()
  for case, wanted in brief.cases {
    stints = (wanted.pins + board.brighten(case, brief.span)).sorted_by(stint => stint.span.first)
    rotations.push(Rotation { case: wanted.case, stints })
  }

  rotations
}

fn Board.new(brief: Brief) -> Board {
  whole = Stretch { first: 0, end: brief.span.size() }
  var board = Board { timetable: Timetable(brief.minutes), whole }
  var objects = Map<Name, Size>(), budgets = Map<(Name, Opening), Size>()
  for name, ledger in brief.ledgers {
    objects[name] = board.is_taken.size
    board.is_taken.push(days_booked(ledger, brief.span))
  }

  for case in brief.cases {
    var candidates = List<Candidate>()
    for choice in case.choices {
      ledger = brief.ledgers[choice.object]
      lamps = case.lamps.filter(lux => ledger.terms.suits(lux))
      if lamps.is_empty() { continue }

      var pages = List<Page>()
      for opening in choice.openings {
        budget = budgets.get_or_insert((choice.object, opening), board.budgets.size)
        if budget == board.budgets.size { board.budgets.push(Budget(ledger, opening, brief.span)) }
        pages.push(Page { item: ledger.item(choice.object, opening), budget })
      }

      candidates.push(Candidate { object: objects[choice.object], pages, lamps })
    }

    limits =
      candidates.sum(candidate => candidate.pages.sum(page => board.budgets[page.budget].size()))
    unpinned = gaps_in(case.pins, brief.span)
    board.cases.push(CasePlan {
      slots: Slots(brief.rules, brief.span, unpinned),
      candidates,
      lists_a_book: candidates.any(candidate => candidate.has_pages_to_turn()),
      effort_per_run: 1 + limits,
    })
  }

  board
}

fn days_booked(ledger: Ledger, span: Span) -> List<Bool> {
  var is_booked = List.filled(span.size(), false)
  for booking in ledger.bookings {
    (first, last) = (max(booking.span.first, span.first), min(booking.span.last, span.last))
    for day in first..=last { is_booked[day - span.first] = true }
  }

  is_booked
}

// ## Searching

// A first attempt may spend an object early, and leave nothing for the days when the others are
// away. So each later one starts afresh, and fills the latest gaps before anything else.
fn Board.search(edit self) {
  nothing = @cases.map(_ => List<Placement>())
  var best = copy nothing, most_filled = 0, urgent = List<(Size, Stretch)>()
  var may_refill = @cases.map(case => case.slots.is_restricted)
  for _ in 0..max_attempts {
    @replace_placements(nothing)
    for (case, stretch) in urgent { @fill(case, stretch) }
    for case in 0..@cases.size {
      @fill(case, @whole)

      // Under rules, a gap usually calls for earlier changeovers, and not for another order.
      if may_refill[case] {
        @refill(case)
        may_refill[case] = @gaps(case).is_empty()
      }
    }

    for case in 0..@cases.size { @prolong(case) }

    gaps = @all_gaps()
    if gaps.is_empty() { return }
    if @days_filled() > most_filled {
      (best, most_filled) = (@cases.map(case => case.placements), @days_filled())
    }

    if @effort > max_effort { break }
    seen = Set.of(gaps)
    urgent = gaps + urgent.filter(gap => not seen.has(gap))
  }

  @replace_placements(best)
}

// The budgets can be large, so the search takes its placements back and doesn't copy the board.
fn Board.replace_placements(edit self, by_case: [List<Placement>]) {
  for case, placements in by_case {
    for earlier in replace(edit @cases[case].placements, placements) { @unreserve(case, earlier) }
  }

  for case, placements in by_case {
    for placement in placements { @reserve(case, placement) }
  }
}

fn Board.all_gaps(self) -> List<(Size, Stretch)> {
  var found = List<(Size, Stretch)>()
  for case in 0..@cases.size {
    for gap in @gaps(case) { found.push((case, gap)) }
  }

  found
}

fn Board.is_filled(self) -> Bool { @all_gaps().is_empty() }

fn Board.days_filled(self) -> Int {
  @cases.sum(case => case.placements.sum(placement => placement.days.size()))
}

// ## Matching

// One object's placements, which fill all of a case's days that aren't pinned. A book has none
// while it still needs a search of its own.
type Stay { case: Size, candidate: Size, placements: List<Placement>? }

fn Stay.is_found(self) -> Bool { @placements is not none }

// Gives each case an object of its own for the whole run, if that can be done, and otherwise leaves
// the board as it is. Different objects share no light, so any such choice will do. A book is only
// searched once it's chosen, and if it doesn't last, the choice is made again without it.
fn Board.match_objects(edit self, take stays: List<Stay>) {
  var by_case = @cases.map(case => case.placements)
  @replace_placements(@cases.map(_ => List<Placement>()))
  while @choose_stays(stays) is some(chosen) {
    if chosen.first_where(at => not stays[at].is_found()) is some(unsearched) {
      edit stay = stays[unsearched]
      stay.placements = @plan_alone(stay.case, stay.candidate)
      if not stay.is_found() { _ = stays.remove(unsearched) }
      continue
    }

    for at in chosen {
      by_case[stays[at].case] = stays[at].placements else panic("all are found")
    }

    break
  }

  @replace_placements(by_case)
}

// Returns a stay for each object that may be able to fill a case by itself.
fn Board.stays(edit self) -> List<Stay> {
  searched = @cases.map(case => case.placements)
  @replace_placements(@cases.map(_ => List<Placement>()))

  var stays = List<Stay>()
  for case in 0..@cases.size {
    for candidate in 0..@cases[case].candidates.size {
      placements = @stay(case, candidate)
      if placements is not none or @is_worth_searching(case, candidate) {
        stays.push(Stay { case, candidate, placements })
      }
    }
  }

  @replace_placements(searched)
  stays
}

// A book may need several runs, since an opening can come back once it has rested.
fn Board.stay(edit self, case: Size, candidate: Size) -> List<Placement>? {
  var placements = List<Placement>(), day = 0
  while @cases[case].slots.rest_from(day) is some(rest) {
    run = @run(case, candidate, rest)
    day = run.last()?.days.end else break
    for placement in run { @reserve(case, placement) }
    placements.append(run)
  }

  for placement in placements { @unreserve(case, placement) }
  if @cases[case].slots.rest_from(day) is none { return placements }

  // Rules often call for earlier page turns, or another order. Other books wait for `plan_alone`.
  is_worth_backtracking = @cases[case].slots.is_restricted
    and @cases[case].candidates[candidate].has_pages_to_turn()
    and @may_search_harder(case)
  if is_worth_backtracking { @backtrack(case, [candidate]) } else { none }
}

// Whether it's a book that's free on all of the case's days, and may have enough light for them.
fn Board.is_worth_searching(self, case: Size, candidate: Size) -> Bool {
  Candidate { object, pages, lamps } = @cases[case].candidates[candidate]
  stretches = @cases[case].slots.stretches
  @cases[case].candidates[candidate].has_pages_to_turn()
    and stretches.all(stretch => @while_free(object, stretch) == stretch)
    and pages.sum(page => @budgets[page.budget].most_light() / lamps[0])
      >= stretches.sum(stretch => @timetable.minutes(stretch))
}

// Plans the case on a board of its own, with just this book, so that no other case or object can
// get in its way or use up its effort.
fn Board.plan_alone(self, case: Size, candidate: Size) -> List<Placement>? {
  Candidate { object, pages, lamps } = @cases[case].candidates[candidate]
  budgets = pages.map(page => @budgets[page.budget])
  book = Candidate {
    object: 0,
    pages: List.filled_by(pages.size, budget => Page { ..pages[budget], budget }),
    lamps,
  }

  effort_per_run = 1 + budgets.sum(budget => budget.size())

  // If stints may be very short, a search can spend all of its effort on the last few days.
  for slots in @cases[case].slots.with_stricter() {
    var alone = Board {
      timetable: @timetable,
      whole: @whole,
      cases: [CasePlan { slots, candidates: [book], lists_a_book: true, effort_per_run }],
      budgets,
      is_taken: [@is_taken[object]],
    }

    alone.search()
    alone.refill(0)
    if alone.is_filled() {
      return alone.cases[0].placements.map(placement => Placement { ..placement, candidate })
    }
  }

  none
}

// Returns the places of one stay for each case, with no object in two of them. It's a flow from the
// cases through their stays to the objects, in which a stay costs its place in the list, and one
// that needs a search comes after the rest.
fn Board.choose_stays(self, stays: [Stay]) -> List<Size>? {
  first_object = @cases.size
  source = first_object + @is_taken.size
  sink = source + 1
  var edges: List<(Int, Int)> = stays.map(
    stay => (stay.case, first_object + @cases[stay.case].candidates[stay.candidate].object)
  )
  for case in 0..first_object { edges.push((source, case)) }
  for at, case in @cases {
    if case.slots.stretches.is_empty() { edges.push((at, sink)) }  // Its pins fill it.
  }

  for object in first_object..source { edges.push((object, sink)) }

  var costs = stays.map(stay => {
    offset = if stay.is_found() { 0 } else { @cases[stay.case].candidates.size }
    u32(offset + stay.candidate)
  })

  costs.grow_to(edges.size, 0)
  network = graph.Network.from_edges(sink + 1, edges) else panic("each edge joins two nodes")
  flow = network.min_cost_flow(source, sink, List.filled(edges.size, u32(1)), costs, @cases.size)
  if flow.total < @cases.size { return none }

  List<Size>.filled_by(stays.size, at => at).filter(at => flow.edge_flows[at] > 0)
}

// ## Filling

// Fills what it can of the case's empty days in the stretch, and any around it that the rules call
// for. Each time, it takes the object that can stay longest, or the first such in the list.
fn Board.fill(edit self, case: Size, stretch: Stretch) {
  @effort += @cases[case].placements.size
  for gap in @gaps(case) {
    part = gap.within(stretch) else continue
    var rest = @cases[case].slots.widen(part, gap)
    while rest.size() > 0 {
      run = @longest_run(case, rest)
      @effort += @cases[case].effort_per_run
      for placement in run {
        @reserve(case, placement)
        @cases[case].placements.push(placement)
      }

      rest.first = run.last()?.days.end else (rest.first + 1)
    }
  }

  @cases[case].placements.sort_by(placement => placement.days.first)
}

fn Board.gaps(self, case: Size) -> List<Stretch> {
  var found = List<Stretch>(), next = 0
  for stretch in @cases[case].slots.stretches {
    var first = stretch.first
    while @cases[case].placements.get(next)?.days is some(days) and days.first < stretch.end {
      if first < days.first { found.push(Stretch { first, end: days.first }) }
      (first, next) = (days.end, next + 1)
    }

    if first < stretch.end { found.push(Stretch { first, end: stretch.end }) }
  }

  found
}

fn Board.longest_run(self, case: Size, wanted: Stretch) -> List<Placement> {
  var best = List<Placement>(), best_end = wanted.first
  for candidate in 0..@cases[case].candidates.size {
    run = @run(case, candidate, wanted)
    end = run.last()?.days.end else continue
    if end == wanted.end { return run }
    if end > best_end { (best, best_end) = (run, end) }
  }

  best
}

// Shows one object for as much of the start of the stretch as it can. A book is turned from
// opening to opening, beginning with those that last longest.
fn Board.run(self, case: Size, candidate: Size, wanted: Stretch) -> List<Placement> {
  Candidate { object, pages, lamps } = @cases[case].candidates[candidate]

  // A spent object could stand in while the museum is closed, but it isn't worth installing.
  slots = @cases[case].slots
  least_end = max(@timetable.through_first_open_day(wanted).end, slots.least(wanted).end)
  least = Stretch { ..wanted, end: least_end }
  can_start = not @is_taken[object][least.first..least.end].has(true)
    and pages.any(page => @budgets[page.budget].can_afford(@timetable, least, lamps[0]))
    and slots.allows(wanted)
  if not can_start { return [] }

  var rest = @while_free(object, wanted)
  ends = pages.map(page => @budgets[page.budget].affordable(@timetable, rest, lamps[0]).end)
  var run = List<Placement>()
  for page in List.filled_by(pages.size, i => i).sorted_by(i => -ends[i]) {
    affordable = @budgets[pages[page].budget].affordable(@timetable, rest, lamps[0])
    shown = slots.hand_over(affordable, wanted.end) else {
      // If no opening lasts until a changeover, a gap has to follow.
      if run.is_empty() { return [Placement { days: affordable, candidate, page }] }
      continue
    }

    run.push(Placement { days: shown, candidate, page })
    rest.first = shown.end
    if rest.size() == 0 { break }
  }

  run
}

// A placement may have been cut short for a changeover that didn't come, so this lets it stay on.
fn Board.prolong(edit self, case: Size) {
  if not @cases[case].slots.is_restricted { return }

  for gap in @gaps(case) {
    at = @cases[case].placements.partition_point(earlier => earlier.days.first < gap.first) - 1
    placement = @cases[case].placements.get(at) else continue
    if placement.days.end != gap.first { continue }

    Candidate { object, pages, lamps } = @cases[case].candidates[placement.candidate]
    free = @while_free(object, gap)
    extra = @budgets[pages[placement.page].budget].affordable(@timetable, free, lamps[0])
    @reserve(case, Placement { ..placement, days: extra })
    @cases[case].placements[at].days.end = extra.end
  }
}

// Returns the longest start of the stretch in which the object is nowhere else.
fn Board.while_free(self, object: Size, wanted: Stretch) -> Stretch {
  free_days = @is_taken[object][wanted.first..wanted.end].find(true) else wanted.size()
  Stretch { ..wanted, end: wanted.first + free_days }
}

fn Board.reserve(edit self, case: Size, placement: Placement) {
  Candidate { object, pages, lamps } = @cases[case].candidates[placement.candidate]
  @budgets[pages[placement.page].budget].spend(@timetable, placement.days, lamps[0])
  for day in placement.days.first..placement.days.end { @is_taken[object][day] = true }
}

fn Board.unreserve(edit self, case: Size, placement: Placement) {
  Candidate { object, pages, lamps } = @cases[case].candidates[placement.candidate]
  @budgets[pages[placement.page].budget].spend(@timetable, placement.days, -lamps[0])
  for day in placement.days.first..placement.days.end { @is_taken[object][day] = false }
}

// ## Tidying

// Filling gaps first leaves a rotation in pieces. This drops each changeover that isn't needed.
fn Board.tidy(edit self, case: Size) {
  var kept = List<Placement>()
  for placement in copy @cases[case].placements {
    var latest = placement
    while kept.last() is some(earlier) and earlier.days.end == latest.days.first {
      latest = @absorb(case, earlier, latest) else @absorb(case, latest, earlier) else break
      _ = kept.pop()
    }

    kept.push(latest)
  }

  @cases[case].placements = kept
}

// Gives a neighbor's days to the keeper, if it's free and can afford them. Returns the two as one.
fn Board.absorb(edit self, case: Size, keeper: Placement, neighbor: Placement) -> Placement? {
  @unreserve(case, neighbor)
  Candidate { object, pages, lamps } = @cases[case].candidates[keeper.candidate]
  Stretch { first, end } = neighbor.days
  is_possible = not @is_taken[object][first..end].has(true)
    and @budgets[pages[keeper.page].budget].can_afford(@timetable, neighbor.days, lamps[0])
  if not is_possible {
    @reserve(case, neighbor)
    return none
  }

  @reserve(case, Placement { ..keeper, days: neighbor.days })
  Placement {
    ..keeper,
    days: Stretch { first: min(first, keeper.days.first), end: max(end, keeper.days.end) },
  }
}

// ## Lamps

// Gives each of the case's placements the brightest level that its opening can afford.
fn Board.brighten(edit self, case: Size, span: Span) -> List<Stint> {
  var stints = List<Stint>()
  for placement in @cases[case].placements {
    Candidate { pages, lamps, .. } = @cases[case].candidates[placement.candidate]
    page = pages[placement.page]
    edit budget = @budgets[page.budget]

    // The dimmest level is already paid for.
    affordable = lamps.partition_point(
      level => budget.can_afford(@timetable, placement.days, level - lamps[0])
    )
    lux = lamps[affordable - 1]
    budget.spend(@timetable, placement.days, lux - lamps[0])

    shown = Span {
      first: span.first + placement.days.first,
      last: span.first + placement.days.end - 1,
    }

    stints.push(Stint { span: shown, item: page.item, lux })
  }

  stints
}
