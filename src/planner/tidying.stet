// Drops the changeovers that aren't needed, once the searches are over.
part of planner

// Filling gaps first leaves a rotation in pieces. This joins those that it can.
fn Board.tidy(edit self, case: Size) {
  var kept = List<Placement>()
  for placement in copy @cases[case].placements {
    var latest = placement
    while kept.last() is some(earlier) and earlier.days.end == latest.days.first {
      latest = @absorb(case, earlier, latest) else @absorb(case, latest, earlier) else break
      _ = kept.pop()
    }

    kept.push(latest)
  }

  @cases[case].placements = kept
}

// Gives a neighbor's days to the keeper, if it's free and can afford them. Returns the two as one.
fn Board.absorb(edit self, case: Size, keeper: Placement, neighbor: Placement) -> Placement? {
  @unreserve(case, neighbor)
  page = @page_of(case, keeper)
  if not @is_free(page.object, neighbor.days) or not @can_afford(page, neighbor.days) {
    @reserve(case, neighbor)
    return none
  }

  @reserve(case, Placement { ..keeper, days: neighbor.days })
  Stretch { first, end } = neighbor.days
  Placement {
    ..keeper,
    days: Stretch { first: min(first, keeper.days.first), end: max(end, keeper.days.end) },
  }
}
