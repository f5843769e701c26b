// What the planner is asked, and what it answers.
import ./days { Day, Span }
import ./ledger { Ledger }
import ./units { Item, Lux, Minutes, Name, Opening }

// An object that's acceptable in a case, and which of its openings are.
pub data Choice { object: Name, openings: List<Opening> }

pub data CaseBrief { case: Name, lamps: List<Lux>, choices: List<Choice> }

pub data Brief {
  span: Span,
  minutes: List<Minutes>,  // One for each day.
  cases: List<CaseBrief>,
  ledgers: Map<Name, Ledger>,
}

// The days between two changeovers.
pub data Stint { span: Span, item: Item, lux: Lux }

// What one case shows, in order.
pub data Rotation { case: Name, stints: List<Stint> }

pub fn Rotation.before(self, day: Day) -> Rotation {
  Rotation {
    ..self,
    stints: @stints.filter_map(stint => Stint { ..stint, span: try stint.span.before(day) }),
  }
}

// Returns the days of the span on which the case is empty.
pub fn Rotation.gaps(self, span: Span) -> List<Span> {
  claim if result.is_empty() {
    every day in span.first..span.last + 1 {
      any stint in @stints { stint.span.first <= day <= stint.span.last }
    }
  }

  var found = List<Span>(), next = Int(span.first)
  for stint in @stints {
    invariant if found.is_empty() {
      every day in span.first..next {
        any shown in @stints { shown.span.first <= day <= shown.span.last }
      }
    }

    if next < stint.span.first { found.push(Span { first: next, last: stint.span.first - 1 }) }
    next = stint.span.last + 1
  }

  if next <= span.last { found.push(Span { first: next, last: span.last }) }
  found
}
