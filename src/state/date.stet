// The desk's own date, and how it follows the machine's clock.
part of state

// How many days the desk's date will follow the clock at once.
const max_step = 7

// In this section, `by_clock` is tomorrow's date going by the machine's clock, which may be wrong,
// and even outside the calendar.

// A new desk has no date yet, so it takes the clock's.
fn State.is_clock_far_ahead(self, by_clock: Int) -> Bool {
  by_clock > days.latest or (@tomorrow != days.earliest and by_clock > @tomorrow + max_step)
}

pub fn State.has_new_date(self, by_clock: Int) -> Bool {
  by_clock > @tomorrow and not @is_clock_far_ahead(by_clock)
}

// The clock or the time zone may be set back. If the desk followed, light that has been received
// could be canceled, and days that the ledgers no longer check would be still to come. So a step
// forward can't be undone, and a long one is refused.
fn State.tomorrow_given(self, by_clock: Int) -> Day {
  if @is_clock_far_ahead(by_clock) {
    (desk, clock) = (days.date(@tomorrow - 1), days.date(by_clock - 1))
    refuse(
      :date,
      "the desk's date is {desk} and the clock's is {clock}, so put the clock right, or send TODAY {clock} if it is right",
    )
  }

  max(@tomorrow, by_clock)
}

pub fn State.catch_up(edit self, by_clock: Int) {
  claim @is_within_a_week_of(old self)
  claim if by_clock <= min(old @tomorrow + 7, days.latest) { succeeds }
  claim if succeeds { @tomorrow == max(old @tomorrow, by_clock) }

  @tomorrow = @tomorrow_given(by_clock)
}

// Takes the registrar's word that the clock is right, however far ahead it is.
pub fn State.vouch(edit self, today: Day, by_clock: Int) {
  claim succeeds == (by_clock == today + 1 and old @tomorrow <= by_clock <= days.latest)
  claim @tomorrow == if succeeds { by_clock } else { old @tomorrow }

  if by_clock != today + 1 {
    refuse(:date, "the clock's date is {days.date(by_clock - 1)}, and TODAY takes no other")
  }

  if by_clock < @tomorrow {
    refuse(:date, "the desk's date is {days.date(@tomorrow - 1)}, and it never goes back")
  }

  @tomorrow = Day.of(by_clock) else refuse(:date, "the calendar has no day after that")
}

// If the clock is behind the desk's date, any number of days may have passed since that was saved,
// so a command that gives up or alters booked days is refused.
pub fn State.check_clock(self, by_clock: Int) {
  if by_clock < @tomorrow {
    refuse(
      :date,
      "the machine's clock is behind {days.date(@tomorrow - 1)}, so it isn't known which days are past",
    )
  }
}
