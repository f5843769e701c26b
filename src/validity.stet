// What's true of the records between changes. `State.rules` proves that every change keeps it true.
part of state

spec fn State.is_valid(self) -> Bool { @is_checked_from_tomorrow() }

pub proof fn new_state_is_valid() { claim State.new().is_valid() }

// A ledger is safe from the day of its latest check, so that has to cover every day still to come.
spec fn State.is_checked_from_tomorrow(self) -> Bool {
  every object: Name {
    if @objects.row(object) is some(found) { found.safe_from <= @tomorrow }
  }
}
