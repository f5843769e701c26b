// Whether one object can fill a case by itself, and which searches a book gets to find that out.
part of planner

// One object, in one case, on all of the days that aren't pinned.
type Stay { case: Size, candidate: Size, outlook: Outlook }

type Outlook =
  | lasts(List<Placement>)
  | needs_own_search  // It's a book that `search_alone` might make last.
  | falls_short

fn Stay.lasts(self) -> Bool { @outlook is :lasts(_) }

// Returns a stay for each object that may be able to fill a case by itself.
fn Board.stays(edit self) -> List<Stay> {
  searched = @cases.map(case => case.placements)
  @replace_placements(@cases.map(_ => List<Placement>()))

  var stays = List<Stay>()
  for case in 0..@cases.size {
    for candidate in 0..@cases[case].candidates.size {
      outlook = @outlook(case, candidate)
      if outlook is not :falls_short { stays.push(Stay { case, candidate, outlook }) }
    }
  }

  @replace_placements(searched)
  stays
}

// Decides which searches an object gets, from the quickest to the slowest.
fn Board.outlook(edit self, case: Size, candidate: Size) -> Outlook {
  if @stay_greedily(case, candidate) is some(placements) { return :lasts(placements) }

  // Only a book can be shown in any other way.
  if not @candidate(case, candidate).has_pages_to_turn() { return :falls_short }

  // Rules and pins often call for earlier page turns, or another order.
  if @cases[case].slots.is_restricted and @has_backtracking_effort_left() {
    if @backtrack(case, [candidate]) is some(placements) { return :lasts(placements) }
  }

  // The last search is put off until `match_objects` chooses the book.
  if @might_last(case, candidate) { :needs_own_search } else { :falls_short }
}

// A book may need several runs, since an opening can come back once it has rested.
fn Board.stay_greedily(edit self, case: Size, candidate: Size) -> List<Placement>? {
  var placements = List<Placement>(), day = 0
  while @cases[case].slots.rest_from(day) is some(rest) {
    run = @run(case, candidate, rest)
    day = run.last()?.days.end else break
    for placement in run { @reserve(case, placement) }
    placements.append(run)
  }

  for placement in placements { @unreserve(case, placement) }
  if @cases[case].slots.rest_from(day) is none { placements } else { none }
}

// Whether it's free on all of the case's days, and may have enough light for them.
fn Board.might_last(self, case: Size, candidate: Size) -> Bool {
  book = @candidate(case, candidate)
  @cases[case].slots.stretches.all(stretch => @is_free(book.object, stretch))
    and book.pages.sum(page => @most_minutes(page)) >= @minutes_to_fill(case)
}

// Plans the case on a board of its own, with just this book, so that no other case or object can
// get in its way or use up its effort.
fn Board.search_alone(self, case: Size, candidate: Size) -> Outlook {
  for slots in @cases[case].slots.with_stricter() {
    var alone = @with_only(@candidate(case, candidate), slots)
    alone.fill_greedily()
    alone.refill(0)
    if alone.is_filled() {
      return :lasts(alone.cases[0].placements.map(found => Placement { ..found, candidate }))
    }
  }

  :falls_short
}
