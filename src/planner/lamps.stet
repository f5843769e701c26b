// Turns the lamps back up, since the searches keep them as dim as each object allows.
part of planner

// Gives each of the case's placements the brightest level that its opening can afford.
fn Board.brighten(edit self, case: Size, span: Span) -> List<Stint> {
  var stints = List<Stint>()
  for placement in @cases[case].placements {
    Candidate { name, pages, lamps, .. } = @cases[case].candidates[placement.candidate]
    page = pages[placement.page]
    edit budget = @budgets[page.budget]

    // The dimmest level is already paid for.
    affordable = lamps.partition_point(
      level => budget.can_afford(@timetable, placement.days, level - page.dimmest)
    )
    lux = lamps[affordable - 1]
    budget.spend(@timetable, placement.days, lux - page.dimmest)

    shown = Span {
      first: span.first + placement.days.first,
      last: span.first + placement.days.end - 1,
    }

    stints.push(Stint { span: shown, item: Item { object: name, opening: page.opening }, lux })
  }

  stints
}
