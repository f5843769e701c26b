// Whether one object can fill a case by itself, and which searches a book gets to find that out.
part of planner

// One object's placements, which fill all of a case's days that aren't pinned. A book has none
// while it still needs a search of its own.
type Stay { case: Size, candidate: Size, placements: List<Placement>? }

fn Stay.is_found(self) -> Bool { @placements is not none }

// Returns a stay for each object that may be able to fill a case by itself.
fn Board.stays(edit self) -> List<Stay> {
  searched = @cases.map(case => case.placements)
  @replace_placements(@cases.map(_ => List<Placement>()))

  var stays = List<Stay>()
  for case in 0..@cases.size {
    for candidate in 0..@cases[case].candidates.size {
      placements = @stay(case, candidate)
      if placements is not none or @is_worth_searching(case, candidate) {
        stays.push(Stay { case, candidate, placements })
      }
    }
  }

  @replace_placements(searched)
  stays
}

// A book may need several runs, since an opening can come back once it has rested.
fn Board.stay(edit self, case: Size, candidate: Size) -> List<Placement>? {
  var placements = List<Placement>(), day = 0
  while @cases[case].slots.rest_from(day) is some(rest) {
    run = @run(case, candidate, rest)
    day = run.last()?.days.end else break
    for placement in run { @reserve(case, placement) }
    placements.append(run)
  }

  for placement in placements { @unreserve(case, placement) }
  if @cases[case].slots.rest_from(day) is none { return placements }

  // Rules often call for earlier page turns, or another order. Other books wait for `plan_alone`.
  is_worth_backtracking = @cases[case].slots.is_restricted
    and @candidate(case, candidate).has_pages_to_turn()
    and @may_search_harder(case)
  if is_worth_backtracking { @backtrack(case, [candidate]) } else { none }
}

// Whether it's a book that's free on all of the case's days, and may have enough light for them.
fn Board.is_worth_searching(self, case: Size, candidate: Size) -> Bool {
  book = @candidate(case, candidate)
  book.has_pages_to_turn()
    and @cases[case].slots.stretches.all(stretch => @is_free(book.object, stretch))
    and book.pages.sum(page => @most_minutes(page)) >= @minutes_to_fill(case)
}

// Plans the case on a board of its own, with just this book, so that no other case or object can
// get in its way or use up its effort.
fn Board.plan_alone(self, case: Size, candidate: Size) -> List<Placement>? {
  Candidate { name, object, pages, lamps } = @candidate(case, candidate)
  budgets = pages.map(page => @budgets[page.budget])
  book = Candidate {
    name,
    object: 0,
    pages: List.filled_by(pages.size, budget => Page { ..pages[budget], object: 0, budget }),
    lamps,
  }

  effort_per_run = 1 + budgets.sum(budget => budget.size())

  // If stints may be very short, a search can spend all of its effort on the last few days.
  for slots in @cases[case].slots.with_stricter() {
    var alone = Board {
      timetable: @timetable,
      whole: @whole,
      cases: [CasePlan { slots, candidates: [book], lists_a_book: true, effort_per_run }],
      budgets,
      is_taken: [@is_taken[object]],
    }

    alone.fill_greedily()
    alone.refill(0)
    if alone.is_filled() {
      return alone.cases[0].placements.map(placement => Placement { ..placement, candidate })
    }
  }

  none
}
