// What the planner is asked, and what it answers.
import ./changeovers { Changeovers }
import ./days { Day, Span }
import ./ledger { Ledger }
import ./units { Item, Lux, Minutes, Name, Opening }

// An object that's acceptable in a case, and which of its openings are.
pub data Choice { object: Name, openings: List<Opening> }

pub data CaseBrief { case: Name, lamps: List<Lux>, choices: List<Choice>, pins: List<Stint> = [] }

pub data Brief {
  span: Span,
  rules: Changeovers = Changeovers {},
  minutes: List<Minutes>,  // One for each day.
  cases: List<CaseBrief>,
  ledgers: Map<Name, Ledger>,  // These have the pins booked.
}

// The days between two changeovers.
pub data Stint { span: Span, item: Item, lux: Lux }

pub spec fn Stint.is_part_before(self, whole: Stint, day: Day) -> Bool {
  @item == whole.item
    and @lux == whole.lux
    and @span.first == whole.span.first
    and @span.last == min(whole.span.last, day - 1)
}

pub spec fn Stint.is_rest_of(self, whole: Stint, day: Day, lux: Lux) -> Bool {
  @item == whole.item and @lux == lux and @span.first == day and @span.last == whole.span.last
}

// Returns the one or two stints that this becomes if it has a new level from `day` on.
pub fn Stint.relit(self, day: Day, lux: Lux) -> List<Stint> {
  require @span.has(day)
  claim result.size == if @span.first < day { 2 } else { 1 }
  claim result[result.size - 1].is_rest_of(self, day, lux)
  claim result.size == 1 or result[0].is_part_before(self, day)

  rest = Stint { span: Span { first: day, last: @span.last }, item: @item, lux }
  if @span.before(day) is some(span) { [Stint { ..self, span }, rest] } else { [rest] }
}

// Drops the days from `day` on, and any stint that has no others.
pub fn stints_before(stints: [Stint], day: Day) -> List<Stint> {
  claim every kept in result {
    any stint in stints { kept.is_part_before(stint, day) }
  }

  claim every stint in stints {
    stint.span.first >= day or any kept in result { kept.is_part_before(stint, day) }
  }

  claim every span: Span {
    if are_exact(stints, span.first, span.last + 1) and day <= span.last + 1 {
      are_exact(result, span.first, day)
    }
  }

  stints.filter_map(stint => Stint { ..stint, span: try stint.span.before(day) })
}

// What one case shows, in order.
pub data Rotation { case: Name, stints: List<Stint> }

pub fn Rotation.before(self, day: Day) -> Rotation {
  claim result.case == @case

  Rotation { ..self, stints: stints_before(@stints, day) }
}

// Gives one stint a new level from `day` on.
pub fn Rotation.relight(edit self, index: Size, day: Day, lux: Lux) {
  require index < @stints.size, @stints[index].span.has(day)
  claim @case == old @case
  claim every span: Span {
    if are_exact(old @stints, span.first, span.last + 1) {
      are_exact(@stints, span.first, span.last + 1)
        and is_one_stint_split(@stints, old @stints, (old @stints)[index], day, lux)
        and @is_relit(old self, day, lux)
    }
  }

  @stints.replace_range(index, index + 1, @stints[index].relit(day, lux))
}

// Whether each day has the item and the level that it had, except that the stint which has `day` is
// at `lux` from then on.
pub spec fn Rotation.is_relit(self, earlier: Rotation, day: Day, lux: Lux) -> Bool {
  @case == earlier.case and every was in earlier.stints {
    every shown in was.span.first..was.span.last + 1 {
      level = if was.span.has(day) and shown >= day { lux } else { was.lux }
      any stint in @stints {
        stint.span.has(shown) and stint.item == was.item and stint.lux == level
      }
    }
  }
}

// Whether `stints` is `earlier`, with `whole` replaced by its parts before `day` and from then on.
pub spec fn is_one_stint_split(
  stints: [Stint],
  earlier: [Stint],
  whole: Stint,
  day: Day,
  lux: Lux,
) -> Bool {
  (every was in earlier { was == whole or stints.has(was) })
    and (whole.span.first == day or any stint in stints { stint.is_part_before(whole, day) })
    and (any stint in stints { stint.is_rest_of(whole, day, lux) })
    and every stint in stints {
      stint.is_part_before(whole, day)
        or stint.is_rest_of(whole, day, lux)
        or (earlier.has(stint) and stint != whole)
    }
}

// Whether the stints are in order, with one on each day from `first` up to `end` and none outside.
pub spec fn are_exact(stints: [Stint], first: Int, end: Int) -> Bool {
  are_within = every stint in stints { first <= stint.span.first and stint.span.last < end }
  are_apart = every later in 0..stints.size {
    every earlier in 0..later { stints[earlier].span.last < stints[later].span.first }
  }

  leave_no_gap = every day in first..end {
    any stint in stints { stint.span.has(day) }
  }

  are_within and are_apart and leave_no_gap
}

pub fn verify_are_exact(stints: [Stint], span: Span) -> Bool {
  claim result == are_exact(stints, span.first, span.last + 1)

  var next = Int(span.first)
  for done, stint in stints {
    invariant next == if done == 0 { span.first } else { stints[done - 1].span.last + 1 }
    invariant are_exact(stints[..done], span.first, next)

    if stint.span.first != next { return false }
    next = stint.span.last + 1
  }

  next == span.last + 1
}

// Returns the days of the span that no stint has. The stints are in order.
pub fn gaps_in(stints: [Stint], span: Span) -> List<Span> {
  claim if result.is_empty() {
    every day in span.first..span.last + 1 {
      any stint in stints { stint.span.first <= day <= stint.span.last }
    }
  }

  var found = List<Span>(), next = Int(span.first)
  for stint in stints {
    invariant if found.is_empty() {
      every day in span.first..next {
        any shown in stints { shown.span.first <= day <= shown.span.last }
      }
    }

    if next < stint.span.first { found.push(Span { first: next, last: stint.span.first - 1 }) }
    next = stint.span.last + 1
  }

  if next <= span.last { found.push(Span { first: next, last: span.last }) }
  found
}
