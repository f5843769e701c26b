// The first search, which is greedy: it keeps taking the object that can stay longest.
part of planner

// The search stops trying again after this many attempts, or this much work.
const max_attempts = 200
const max_effort = 100_000_000

// A first attempt may spend an object early, and leave nothing for the days when the others are
// away. So each later one starts afresh, and fills the latest gaps before anything else.
fn Board.fill_greedily(edit self) {
  nothing = @cases.map(_ => List<Placement>())
  var best = copy nothing, most_filled = 0, urgent = List<(Size, Stretch)>()
  var may_refill = @cases.map(case => case.slots.is_restricted)
  for _ in 0..max_attempts {
    @replace_placements(nothing)
    for (case, stretch) in urgent { @fill(case, stretch) }
    for case in 0..@cases.size {
      @fill(case, @whole)

      // Under rules, a gap usually calls for earlier changeovers, and not for another order.
      if may_refill[case] {
        @refill(case)
        may_refill[case] = @gaps(case).is_empty()
      }
    }

    for case in 0..@cases.size { @prolong(case) }

    gaps = @all_gaps()
    if gaps.is_empty() { return }
    if @days_filled() > most_filled {
      (best, most_filled) = (@cases.map(case => case.placements), @days_filled())
    }

    if @effort > max_effort { break }
    seen = Set.of(gaps)
    urgent = gaps + urgent.filter(gap => not seen.has(gap))
  }

  @replace_placements(best)
}

// Fills what it can of the case's empty days in the stretch, and any around it that the rules call
// for. Each time, it takes the object that can stay longest, or the first such in the list.
fn Board.fill(edit self, case: Size, stretch: Stretch) {
  @effort += @cases[case].placements.size
  for gap in @gaps(case) {
    part = gap.within(stretch) else continue
    var rest = @cases[case].slots.widen(part, gap)
    while rest.size() > 0 {
      run = @longest_run(case, rest)
      @effort += @cases[case].effort_per_run
      for placement in run {
        @reserve(case, placement)
        @cases[case].placements.push(placement)
      }

      rest.first = run.last()?.days.end else (rest.first + 1)
    }
  }

  @cases[case].placements.sort_by(placement => placement.days.first)
}

fn Board.longest_run(self, case: Size, wanted: Stretch) -> List<Placement> {
  var best = List<Placement>(), best_end = wanted.first
  for candidate in 0..@cases[case].candidates.size {
    run = @run(case, candidate, wanted)
    end = run.last()?.days.end else continue
    if end == wanted.end { return run }
    if end > best_end { (best, best_end) = (run, end) }
  }

  best
}

// Shows one object for as much of the start of the stretch as it can. A book is turned from
// opening to opening, beginning with those that last longest.
fn Board.run(self, case: Size, candidate: Size, wanted: Stretch) -> List<Placement> {
  Candidate { object, pages, .. } = @candidate(case, candidate)

  // A spent object could stand in while the museum is closed, but it isn't worth installing.
  slots = @cases[case].slots
  least_end = max(@timetable.through_first_open_day(wanted).end, slots.least(wanted).end)
  least = Stretch { ..wanted, end: least_end }
  can_start =
    @is_free(object, least) and pages.any(page => @can_afford(page, least)) and slots.allows(wanted)
  if not can_start { return [] }

  var rest = @while_free(object, wanted)
  ends = pages.map(page => @affordable(page, rest).end)
  var run = List<Placement>()
  for page in List.filled_by(pages.size, i => i).sorted_by(i => -ends[i]) {
    affordable = @affordable(pages[page], rest)
    shown = slots.hand_over(affordable, wanted.end) else {
      // If no opening lasts until a changeover, a gap has to follow.
      if run.is_empty() { return [Placement { days: affordable, candidate, page }] }
      continue
    }

    run.push(Placement { days: shown, candidate, page })
    rest.first = shown.end
    if rest.size() == 0 { break }
  }

  run
}

// A placement may have been cut short for a changeover that didn't come, so this lets it stay on.
fn Board.prolong(edit self, case: Size) {
  if not @cases[case].slots.is_restricted { return }

  for gap in @gaps(case) {
    at = @cases[case].placements.partition_point(earlier => earlier.days.first < gap.first) - 1
    placement = @cases[case].placements.get(at) else continue
    if placement.days.end != gap.first { continue }

    page = @page_of(case, placement)
    extra = @affordable(page, @while_free(page.object, gap))
    @reserve(case, Placement { ..placement, days: extra })
    @cases[case].placements[at].days.end = extra.end
  }
}
