// Where an object is on a range of days, and how it's lit there.
import bytes { Bytes }
import ./days { Day, Span }
import ./units { Lux, Minutes, Name, Opening, Week }

pub type Purpose = display(place: Name) | loan(borrower: Name) | exhibition(name: Name, case: Name)

pub Purpose is Bytes

pub Purpose is Shown {
  fn text(self) -> Text {
    match self {
      :display(place) => "display in {place}"
      :loan(borrower) => "loan to {borrower}"
      :exhibition(name, case) => "exhibition {name}, case {case}"
    }
  }
}

pub data Booking {
  span: Span,
  purpose: Purpose,
  opening: Opening?,  // If it isn't known which one is shown, they're all charged.
  lux: Lux,
  minutes: List<Minutes>,  // One for each day.
} where minutes.size == span.last - span.first + 1

// Whether they're in order, and no two share a day.
pub spec fn are_apart(bookings: [Booking]) -> Bool {
  every later in 0..bookings.size {
    every earlier in 0..later { bookings[earlier].span.last < bookings[later].span.first }
  }
}

pub fn Booking.lights(self, opening: Opening) -> Bool { @opening is none or @opening == opening }

pub fn Booking.is_for(self, exhibition: Name) -> Bool {
  @purpose is :exhibition(holder, _) and holder == exhibition
}

pub fn Booking.total_minutes(self) -> Int { @minutes.sum(minutes => Int(minutes)) }

// In lux-minutes.
pub fn Booking.light(self) -> Int { @lux * @total_minutes() }

// Returns the part of the booking that comes before a day, if there's any.
pub fn Booking.before(self, day: Day) -> Booking? {
  claim (result is none) == (day <= @span.first)
  claim if result is some(past) { past.is_part_before(self, day) }

  span = try @span.before(day)
  Booking { ..self, span, minutes: @minutes[..span.size()] }
}

pub spec fn Booking.is_part_before(self, whole: Booking, day: Day) -> Bool {
  @purpose == whole.purpose
    and @opening == whole.opening
    and @lux == whole.lux
    and @span.first == whole.span.first
    and @span.last == min(whole.span.last, day - 1)
    and every i in 0..@minutes.size { @minutes[i] == whole.minutes[i] }
}

pub fn Booking.set_hours(edit self, span: Span, week: Week) {
  claim @is_retimed(old self, span, week)

  for day in max(span.first, @span.first)..=min(span.last, @span.last) {
    @minutes[day - @span.first] = days.minutes_on(day, week)
  }
}

// Whether it differs from `was` only in having the week's hours on the days of the span.
pub spec fn Booking.is_retimed(self, was: Booking, span: Span, week: Week) -> Bool {
  @span == was.span
    and @purpose == was.purpose
    and @opening == was.opening
    and @lux == was.lux
    and every day in @span.first..@span.last + 1 {
      @minutes[day - @span.first]
        == if span.has(day) { days.minutes_on(day, week) } else { was.minutes[day - @span.first] }
    }
}
