// The desk's own date, and how it follows the machine's clock.
part of state

// How many days the desk's date will follow the clock at once.
const max_step = 7

// The desk's date. The lamps may already have been on, so it counts as past, and `tomorrow` is the
// first day that's still to come.
pub fn State.today(self) -> Int { @tomorrow - 1 }

// A new desk has none yet, so it takes the clock's.
fn State.has_date(self) -> Bool { @tomorrow != days.earliest }

// The calendar's last day has no tomorrow, so it's always too far.
fn State.is_clock_far_ahead(self, clock: ClockDate) -> Bool {
  clock.today >= days.latest or (@has_date() and clock.today > @today() + max_step)
}

fn State.is_clock_behind(self, clock: ClockDate) -> Bool { clock.today < @today() }

pub fn State.has_new_date(self, clock: ClockDate) -> Bool {
  clock.today > @today() and not @is_clock_far_ahead(clock)
}

// The clock or the time zone may be set back. If the desk followed, light that has been received
// could be canceled, and days that the ledgers no longer check would be still to come. So a step
// forward can't be undone, and a long one is refused.
fn State.tomorrow_given(self, clock: ClockDate) -> Day {
  if @is_clock_far_ahead(clock) {
    refuse(
      :date,
      "the desk's date is {days.date(@today())} and the clock's is {clock}, so put the clock right, or send TODAY {clock} if it is right",
    )
  }

  max(@tomorrow, clock.today + 1)
}

pub fn State.catch_up(edit self, clock: ClockDate) {
  claim @is_within_a_week_of(old self)
  claim if clock.today + 1 <= min(old @tomorrow + 7, days.latest) { succeeds }
  claim if succeeds { @tomorrow == max(old @tomorrow, clock.today + 1) }

  @tomorrow = @tomorrow_given(clock)
}

// Takes the registrar's word that the clock is right, however far ahead it is.
pub fn State.vouch(edit self, today: Day, clock: ClockDate) {
  claim succeeds == (today == clock.today and old @tomorrow <= today + 1 <= days.latest)
  claim @tomorrow == if succeeds { today + 1 } else { old @tomorrow }

  if today != clock.today {
    refuse(:date, "the clock's date is {clock}, and TODAY takes no other")
  }

  if @is_clock_behind(clock) {
    refuse(:date, "the desk's date is {days.date(@today())}, and it never goes back")
  }

  @tomorrow = Day.of(today + 1) else refuse(:date, "the calendar has no day after that")
}

// If the clock is behind the desk's date, any number of days may have passed since that was saved,
// so a command that gives up or alters booked days is refused. Each makes this check itself, since
// some of its other refusals come first.
fn State.check_clock(self, clock: ClockDate) {
  if @is_clock_behind(clock) {
    refuse(
      :date,
      "the machine's clock is behind {days.date(@today())}, so it isn't known which days are past",
    )
  }
}
