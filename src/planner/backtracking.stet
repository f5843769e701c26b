// Fills one case stint by stint. Like `fill`, it takes the opening that can stay longest, but at a
// dead end it goes back, and tries an earlier changeover and then another opening.
part of planner

// Up to this many openings are tried in every order, however long that takes.
const max_exhaustive = 5

// With more, a pass gives up after ranking this many runners in vain, and one plan's backtracking
// stops after this much work.
const max_wasted = 50_000
const max_backtracking_effort = 6_000_000_000
const effort_per_dead_end = 200

// The ways of searching, in the order that they're tried. The last saves the sturdiest openings for
// the stints that have to be long, and would try everything if it never gave up.
table Pass       | may_come_back: Bool | skips_tried_ends: Bool {
  once_each      | false               | true
  longest_first  | true                | true
  frailest_first | true                | false
}

// An opening that the case may show, and the most minutes that it could be lit for. Its twin is the
// nearest one before it that's of the same book and has the same light.
type Runner { candidate: Size, page: Size, minutes: Int, twin: Size? }

type Search {
  case: Size,
  pass: Pass,
  runners: List<Runner>,
  ends: Ends,
  wasted: Int = 0,
  stints: List<Int>,  // How many each runner has had so far.
  // By `stints`. If no runner comes back, what can follow depends only on that and the latest end.
  untried: Map<List<Int>, Ends> = Map(),
  rankings: Map<Int, List<(Size, Int)>> = Map(),  // By day.
}

// Days before which a stint may end. They're counted back, since a BitSet only searches upward.
type Ends { last: Int, days_back: BitSet = BitSet() }

fn Ends.latest(self, day: Int) -> Int? { @last - try @days_back.first_from(@last - day) }

// Replaces the placements of a case that has a gap, if it finds some that leave none.
fn Board.refill(edit self, case: Size) {
  if @gaps(case).is_empty() { return }

  for placement in copy @cases[case].placements { @unreserve(case, placement) }
  candidates = List<Size>.filled_by(@cases[case].candidates.size, at => at)
  effort_before = @backtracking_effort
  if @backtrack(case, candidates) is some(found) {
    @cases[case].placements = found
    @effort += @backtracking_effort - effort_before  // The next attempt would do it all again.
  }

  for placement in copy @cases[case].placements { @reserve(case, placement) }
}

// Returns placements of these candidates that would fill the case, and reserves none of them.
fn Board.backtrack(edit self, case: Size, candidates: [Size]) -> List<Placement>? {
  count = candidates.sum(candidate => @candidate(case, candidate).pages.size)
  if count > max_exhaustive and not @may_search_harder(case) { return none }

  runners = @runners(case, candidates)
  spare = runners.sum(runner => runner.minutes) - @minutes_to_fill(case)
  if spare < 0 { return none }

  ends = try @hopeful_ends(case, runners)
  for pass in Pass.all {
    var search = Search { case, pass, runners, ends, stints: List.filled(count, 0) }
    if @fill_from(edit search, 0, spare) is some(found) { return found.reversed() }
  }

  none
}

fn Board.has_backtracking_effort_left(self) -> Bool {
  @backtracking_effort <= max_backtracking_effort
}

// Whether the case gets more than every order of `max_exhaustive` openings. Without rules, pins or
// pages to turn, `fill_greedily` does well enough.
fn Board.may_search_harder(self, case: Size) -> Bool {
  (@cases[case].slots.is_restricted or @cases[case].lists_a_book)
    and @has_backtracking_effort_left()
}

fn Board.gives_up(self, search: Search) -> Bool {
  if not search.pass.may_come_back and search.runners.size <= max_exhaustive { return false }
  search.wasted > max_wasted or not @may_search_harder(search.case)
}

fn Board.runners(self, case: Size, candidates: [Size]) -> List<Runner> {
  var runners = List<Runner>()
  for candidate in candidates {
    pages = @candidate(case, candidate).pages
    offset = runners.size
    for page in 0..pages.size {
      budget = @budgets[pages[page].budget]
      twin = pages[..page].find_last_where(other => @budgets[other.budget] == budget)
      minutes = @most_minutes(pages[page])
      runners.push(Runner { candidate, page, minutes, twin: twin.map(at => offset + at) })
    }
  }

  runners
}

// Returns the ends after which the case could be filled if no stint used up any light, or none if
// it couldn't be even then.
fn Board.hopeful_ends(edit self, case: Size, runners: [Runner]) -> Ends? {
  slots = copy @cases[case].slots
  distinct = runners.filter(runner => runner.twin is none)
  var hopeful = Ends { last: @whole.end }
  for stretch in slots.stretches {
    var ends: List<Int> = [stretch.end]  // Latest first.
    var too_far: Int? = none
    for first in reverse stretch.first..stretch.end {
      rest = Stretch { ..stretch, first }
      if not slots.allows(rest) { continue }
      if runners.size > max_exhaustive and not @may_search_harder(case) { return none }

      end = ends[ends.partition_point(later => later >= slots.least(rest).end) - 1]
      if too_far == end { continue }  // Beginning earlier won't help.

      if distinct.any(runner => @reach(case, runner, Stretch { first, end }) == end) {
        ends.push(first)
      } else {
        too_far = end
      }
    }

    if ends.last() != stretch.first { return none }
    for end in ends { hopeful.days_back.add(hopeful.last - end) }
  }

  hopeful
}

// Returns the end of the longest start of the stretch that the runner can have.
fn Board.reach(edit self, case: Size, runner: Runner, wanted: Stretch) -> Int {
  page = @candidate(case, runner.candidate).pages[runner.page]
  shown = @affordable(page, @while_free(page.object, wanted))
  @backtracking_effort += @budgets[page.budget].effort(shown)
  shown.end
}

// Returns the placements from this day on, latest first. The runners may leave `spare` minutes
// unused.
fn Board.fill_from(edit self, edit search: Search, day: Int, spare: Int) -> List<Placement>? {
  rest = @cases[search.case].slots.rest_from(day) else return []
  if @gives_up(search) { return none }

  least = @cases[search.case].slots.least(rest)
  may_come_back = search.pass.may_come_back
  for (at, reach) in @ranking(edit search, rest) {
    if not search.may_try(at) { continue }

    Runner { candidate, page, minutes, .. } = search.runners[at]
    search.stints[at] += 1
    var latest = reach
    while search.take_end(least.end, latest) is some(end) {
      latest = end - 1
      placement = Placement { days: Stretch { ..rest, end }, candidate, page }
      unused = if may_come_back { 0 } else { minutes - @timetable.minutes(placement.days) }
      if unused > spare { break }

      if may_come_back { @reserve(search.case, placement) }

      // allow(may-not-terminate): each call is for a later day of the run.
      later = @fill_from(edit search, end, spare - unused)
      if may_come_back { @unreserve(search.case, placement) }
      if later is some(found) { return found + [placement] }
      if @gives_up(search) { return none }
    }

    search.stints[at] -= 1
  }

  search.wasted += search.runners.size
  @backtracking_effort += effort_per_dead_end
  none
}

// Returns each runner's place and the latest end that it can reach, in the order to try them.
fn Board.ranking(edit self, edit search: Search, rest: Stretch) -> List<(Size, Int)> {
  if search.rankings.get(rest.first) is some(known) { return known }

  var ranking = List<(Size, Int)>()
  for at, runner in search.runners {
    end = search.ends.latest(@reach(search.case, runner, rest)) else continue
    if end > rest.first { ranking.push((at, end)) }
  }

  ranking.sort_by(
    ((at, end)) => (
      if search.pass is :frailest_first { search.runners[at].minutes } else { 0 },
      -end,
    )
  )
  if not search.pass.may_come_back { search.rankings[rest.first] = ranking }
  ranking
}

// Of twins that haven't been shown, only the first is worth trying.
fn Search.may_try(self, at: Size) -> Bool {
  if @stints[at] > 0 { return @pass.may_come_back }
  twin = @runners[at].twin else return true
  @stints[twin] > 0
}

// Returns the latest end in the range that hasn't been tried after these stints, and marks it
// tried.
fn Search.take_end(edit self, earliest: Int, latest: Int) -> Int? {
  if not @pass.skips_tried_ends {
    end = try @ends.latest(latest)
    return if end < earliest { none } else { end }
  }

  edit untried = @untried.get_or_insert_by(@stints, () => copy @ends)
  end = try untried.latest(latest)
  if end < earliest { return none }

  untried.days_back.remove(untried.last - end)
  end
}
