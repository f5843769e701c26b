// The PLAN command. Its search runs on a snapshot, outside any change, so that it holds nobody up.
import ./changeovers { Changeovers }
import ./days { ClockDate }
import ./planner
import ./printouts
import ./reply { Refusal }
import ./rotation { Brief, Rotation, gaps_in }
import ./state { CaseList, State }
import ./units { Name }

pub data Suggestion { lists: List<CaseList>, brief: Brief, rotations: List<Rotation> }

pub fn search(state: State, name: Name, clock: ClockDate) -> Suggestion {
  brief = state.brief(name, clock)
  rotations = planner.plan(brief)
  Suggestion { lists: state.exhibition(name).lists, brief, rotations }
}

// Returns the reply for a suggestion that leaves a case empty, which can't be confirmed.
pub fn Suggestion.shortfall(self) -> Text? {
  empty_days =
    @rotations.sum(rotation => gaps_in(rotation.stints, @brief.span).sum(gap => gap.size()))
  if empty_days == 0 { return none }

  var detail = "found nothing for {empty_days.with_noun("day", "days")}, so list more objects or change the dates"
  if @brief.rules != Changeovers {} or @lists.any(list => not list.pins.is_empty()) {
    detail.add(", or ease the rules or pins")
  }

  printouts.suggestion(@brief, @rotations, Refusal { reason: :gaps, detail }.reply())
}

// Keeps the suggestion as the plan that can be confirmed, and returns the reply.
pub fn Suggestion.offer(self, edit state: State, name: Name, clock: ClockDate) -> Text {
  claim state.is_within_a_week_of(old state)
  claim if succeeds { state.tomorrow == max((old state).tomorrow, clock.today + 1) }

  state.catch_up(clock)
  number = state.keep_plan(name, @brief.span, @lists, @brief.rules, @rotations)
  printouts.suggestion(@brief, @rotations, "OK to reserve this, send CONFIRM {name} {number}")
}
