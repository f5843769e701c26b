// Where the changeover rules and the pins let one case's stints begin and end. Days are counted
// from the exhibition's first.
import ./budget { Stretch }
import ./changeovers { Changeovers, Shortest }
import ./days { Span }

// `with_stricter` raises the shortest stint a day at a time, up to this. Each step costs another
// search, and stints of two or three days suit most of the books that need stricter rules.
const strictest_shortest = 3

pub type Slots {
  pub readonly stretches: List<Stretch>,  // The days to fill, in order.
  pub readonly is_restricted: Bool,
  shortest: Shortest,
  starts: List<Int>,  // The days on which a stint may begin, in order.
}

// `unpinned` has the parts of the run that the case's pins leave, in order.
pub fn Slots.new(rules: Changeovers, run: Span, unpinned: [Span]) -> Slots {
  stretches =
    unpinned.map(span => Stretch { first: span.first - run.first, end: span.last + 1 - run.first })
  var starts = List<Int>()
  for Stretch { first, end } in stretches {
    for day in first..end {
      if day == first or rules.allows(run.first + day) { starts.push(day) }
    }
  }

  is_restricted = rules.shortest > 1 or starts.size < run.size()
  Slots { stretches, is_restricted, shortest: rules.shortest, starts }
}

// Returns these slots, and then stricter ones, whose plans suit these too. If stints may be very
// short, a search can spend all of its effort on the last few days, and a stricter one may not.
pub fn Slots.with_stricter(self) -> List<Slots> {
  var all: List<Slots> = [self]
  for shortest in @shortest + 1..=strictest_shortest {
    all.push(Slots { ..self, is_restricted: true, shortest })
  }

  all
}

// Returns the next days to fill, from this one up to a pin or the end of the run.
pub fn Slots.rest_from(self, day: Int) -> Stretch? {
  stretch = try @stretches.get(@stretches.partition_point(earlier => earlier.end <= day))
  Stretch { ..stretch, first: max(stretch.first, day) }
}

// Whether one stint may have just these days.
pub fn Slots.allows(self, days: Stretch) -> Bool {
  @latest_start(days.first) == days.first and (days.size() >= @shortest or @is_whole(days))
}

// Whether it's one of the stretches, none of which has the day before another.
fn Slots.is_whole(self, days: Stretch) -> Bool { @rest_from(days.first - 1) == days }

fn Slots.latest_start(self, day: Int) -> Int? {
  @starts.get(@starts.partition_point(start => start <= day) - 1)
}

// Returns the days that any stint at the start of `wanted` has to have.
pub fn Slots.least(self, wanted: Stretch) -> Stretch {
  Stretch { ..wanted, end: min(wanted.first + @shortest, wanted.end) }
}

// Returns the longest start of `shown` that reaches `end`, or lets another stint have the rest.
pub fn Slots.hand_over(self, shown: Stretch, end: Int) -> Stretch? {
  next = if shown.end == end { end } else { try @latest_start(min(shown.end, end - @shortest)) }
  days = Stretch { ..shown, end: next }
  if @allows(days) { days } else { none }
}

// Widens a part of a gap until it could be a stint, and so could what it leaves on each side.
pub fn Slots.widen(self, part: Stretch, gap: Stretch) -> Stretch {
  start = @latest_start(min(part.first, @earliest_end(part.end, gap) - @shortest))
  first = if start is some(day) and day >= gap.first + @shortest { day } else { gap.first }
  Stretch { first, end: @earliest_end(max(part.end, first + @shortest), gap) }
}

fn Slots.earliest_end(self, day: Int, gap: Stretch) -> Int {
  next = @starts.get(@starts.partition_point(start => start < day))
  if next is some(start) and start <= gap.end - @shortest { start } else { gap.end }
}
