// Fills one case stint by stint. Like `fill`, it takes the opening that can stay longest, but at a
// dead end it goes back, and tries an earlier changeover and then another opening.
part of planner

// Up to this many openings are tried in every order, however long that takes.
const max_exhaustive = 5

// An opening that the case may show, and the most minutes that it could be lit for.
type Runner { candidate: Size, page: Size, minutes: Int }

type Search {
  case: Size,
  runners: List<Runner>,
  ends: Ends,
  stints: List<Int>,  // How many each runner has had so far.
  // What can follow depends only on which runners have had a stint, and on where the last one ends.
  untried: Map<List<Int>, Ends> = Map(),
  rankings: Map<Int, List<(Size, Int)>> = Map(),  // By day.
}

// Days before which a stint may end. They're counted back, since a BitSet only searches upward.
type Ends { last: Int, days_back: BitSet = BitSet() }

fn Ends.latest(self, day: Int) -> Int? { @last - try @days_back.first_from(@last - day) }

// Replaces the placements of a case that has a gap, if it finds some that leave none.
fn Board.refill(edit self, case: Size) {
  if @gaps(case).is_empty() { return }

  for placement in copy @cases[case].placements { @unreserve(case, placement) }
  candidates = List<Size>.filled_by(@cases[case].candidates.size, at => at)
  if @backtrack(case, candidates) is some(found) { @cases[case].placements = found }
  for placement in copy @cases[case].placements { @reserve(case, placement) }
}

// Returns placements of these candidates that would fill the case, and reserves none of them.
fn Board.backtrack(edit self, case: Size, candidates: [Size]) -> List<Placement>? {
  count = candidates.sum(candidate => @cases[case].candidates[candidate].pages.size)
  if count > max_exhaustive { return none }

  runners = candidates.flat_map(candidate => @runners(case, candidate))
  needed = @cases[case].slots.stretches.sum(stretch => @timetable.minutes(stretch))
  spare = runners.sum(runner => runner.minutes) - needed
  if spare < 0 { return none }

  ends = try @hopeful_ends(case, runners)
  var search = Search { case, runners, ends, stints: List.filled(count, 0) }
  @fill_from(edit search, 0, spare).map(found => found.reversed())
}

fn Board.runners(self, case: Size, candidate: Size) -> List<Runner> {
  Candidate { pages, lamps, .. } = @cases[case].candidates[candidate]
  List.filled_by(pages.size, page => {
    budget = @budgets[pages[page].budget]
    Runner { candidate, page, minutes: budget.most_light() / lamps[0] }
  })
}

// Returns the ends after which the case could be filled if no stint used up any light, or none if
// it couldn't be even then.
fn Board.hopeful_ends(edit self, case: Size, runners: [Runner]) -> Ends? {
  slots = copy @cases[case].slots
  var hopeful = Ends { last: @whole.end }
  for stretch in slots.stretches {
    var ends: List<Int> = [stretch.end]  // Latest first.
    for first in reverse stretch.first..stretch.end {
      rest = Stretch { ..stretch, first }
      if not slots.allows(rest) { continue }

      end = ends[ends.partition_point(later => later >= slots.least(rest).end) - 1]
      if runners.any(runner => @reach(case, runner, Stretch { first, end }) == end) {
        ends.push(first)
      } else if ends.last() == end {
        return none  // Beginning earlier won't help.
      }
    }

    if ends.last() != stretch.first { return none }
    for end in ends { hopeful.days_back.add(hopeful.last - end) }
  }

  hopeful
}

// Returns the end of the longest start of the stretch that the runner can have.
fn Board.reach(edit self, case: Size, runner: Runner, wanted: Stretch) -> Int {
  Candidate { object, pages, lamps } = @cases[case].candidates[runner.candidate]
  budget = @budgets[pages[runner.page].budget]
  budget.affordable(@timetable, @while_free(object, wanted), lamps[0]).end
}

// Returns the placements from this day on, latest first. The runners may leave `spare` minutes
// unused.
fn Board.fill_from(edit self, edit search: Search, day: Int, spare: Int) -> List<Placement>? {
  rest = @cases[search.case].slots.rest_from(day) else return []
  least = @cases[search.case].slots.least(rest)
  for (at, reach) in @ranking(edit search, rest) {
    if search.stints[at] > 0 { continue }

    Runner { candidate, page, minutes } = search.runners[at]
    search.stints[at] += 1
    while search.take_end(least.end, reach) is some(end) {
      placement = Placement { days: Stretch { ..rest, end }, candidate, page }
      unused = minutes - @timetable.minutes(placement.days)
      if unused > spare { break }

      if @fill_from(edit search, end, spare - unused) is some(later) { return later + [placement] }
    }

    search.stints[at] -= 1
  }

  none
}

// Returns each runner's place and the latest end that it can reach, in the order to try them.
fn Board.ranking(edit self, edit search: Search, rest: Stretch) -> List<(Size, Int)> {
  if search.rankings.get(rest.first) is some(known) { return known }

  var ranking = List<(Size, Int)>()
  for at, runner in search.runners {
    end = search.ends.latest(@reach(search.case, runner, rest)) else continue
    if end > rest.first { ranking.push((at, end)) }
  }

  ranking.sort_by(((_, end)) => -end)
  search.rankings[rest.first] = ranking
  ranking
}

// Returns the latest end in the range that hasn't been tried after these stints, and marks it
// tried.
fn Search.take_end(edit self, earliest: Int, latest: Int) -> Int? {
  edit untried = @untried.get_or_insert_by(@stints, () => copy @ends)
  end = try untried.latest(latest)
  if end < earliest { return none }

  untried.days_back.remove(untried.last - end)
  end
}
