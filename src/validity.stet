// What's true of the records between changes. `State.rules` proves that every change keeps it true.
part of state

spec fn State.is_valid(self) -> Bool { @is_checked_from_tomorrow() and @are_cases_filled() }

pub proof fn new_state_is_valid() { claim State.new().is_valid() }

// A ledger is safe from the day of its latest check, so that has to cover every day still to come.
spec fn State.is_checked_from_tomorrow(self) -> Bool {
  every object: Name {
    if @objects.row(object) is some(found) { found.safe_from <= @tomorrow }
  }
}

spec fn State.are_cases_filled(self) -> Bool {
  every name: Name {
    if @exhibitions.row(name) is some(exhibition) { exhibition.is_well_filled() }
  }
}

// If it has a plan, each of its cases has one rotation, which shows just what's listed for it.
spec fn Exhibition.is_well_filled(self) -> Bool {
  plan = @plan() else return true
  plan.rotations.size == @lists.size and every at, rotation in plan.rotations {
    rotation.case == @lists[at].case
      and (every earlier in 0..at { @lists[earlier].case != rotation.case })
      and are_exact(rotation.stints, @span.first, @span.last + 1)
      and every stint in rotation.stints { @lists[at].accepts(stint.item) }
  }
}
