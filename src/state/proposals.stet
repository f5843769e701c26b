// Exhibitions that are still being planned. They reserve nothing.
part of state

const max_exhibition_days = 3_653  // Ten years.
const max_cases_per_exhibition = 100
const max_listed_openings = 10_000

// The objects that are acceptable in one case, and its pins, in order.
pub data CaseList { case: Name, choices: List<Choice>, pins: List<Stint> = [] }

fn CaseList.accepts(self, item: Item) -> Bool {
  @choices.any(choice => choice.object == item.object and choice.openings.has(item.opening else 1))
}

// No two plans have the same number, so it says which one a registrar has seen.
pub data Plan { number: Int, rotations: List<Rotation> }

// Any edit of a proposal takes it back to the first stage.
pub type Stage = proposed | planned(Plan) | confirmed(Plan)

pub data Exhibition {
  span: Span,
  lists: List<CaseList> = [],
  stage: Stage = :proposed,
  rules: Changeovers = Changeovers {},
}

fn Exhibition.plan(self) -> read Plan? {
  match @stage {
    :proposed => none
    :planned(plan) | :confirmed(plan) => plan
  }
}

pub fn State.exhibition(self, name: Name) -> Exhibition {
  @exhibitions.get(name) else refuse(:missing, "there's no exhibition called {name}")
}

// Leaves out any plan, which an edit withdraws.
fn State.proposal(self, name: Name) -> Exhibition {
  found = @exhibition(name)
  if found.stage is :confirmed(_) { refuse(:confirmed, "{name} is already confirmed") }
  Exhibition { ..found, stage: :proposed }
}

pub fn State.propose(edit self, name: Name, span: Span) {
  claim if succeeds and (old self).is_valid() { @is_valid() }

  if @exhibitions.has(name) {
    refuse(:exists, "there's already an exhibition called {name}")
  }

  if @exhibitions.size() >= max_exhibitions {
    refuse(:full, "the desk holds {max_exhibitions} exhibitions at most")
  }

  check_dates(span, @tomorrow)
  @exhibitions.insert(name, Exhibition { span })
}

pub fn State.move_proposal(edit self, name: Name, span: Span) {
  claim if succeeds and (old self).is_valid() { @is_valid() }

  moved = Exhibition { ..@proposal(name), span }
  check_dates(span, @tomorrow)
  moved.check_pins_fit()
  @exhibitions.put(name, moved)
}

pub fn State.set_changeovers(edit self, name: Name, rules: Changeovers) {
  claim if succeeds and (old self).is_valid() { @is_valid() }

  @exhibitions.put(name, Exhibition { ..@proposal(name), rules })
}

pub fn State.drop_proposal(edit self, name: Name) {
  claim if succeeds and (old self).is_valid() { @is_valid() }

  _ = @proposal(name)
  @exhibitions.remove(name)
}

// Chooses a case for the exhibition, or replaces its list.
pub fn State.list(edit self, name: Name, case: Name, picks: [Pick]) {
  claim if succeeds and (old self).is_valid() { @is_valid() }

  proposal = @proposal(name)
  choices = @choices(case, picks)
  var changed = proposal.lists
  if changed.find_where(other => other.case == case) is some(at) {
    changed[at].choices = choices
  } else {
    changed.push(CaseList { case, choices })
  }

  if changed.size > max_cases_per_exhibition {
    refuse(:full, "an exhibition has {max_cases_per_exhibition} cases at most")
  }

  if changed.sum(each => each.choices.sum(choice => choice.openings.size)) > max_listed_openings {
    refuse(:full, "an exhibition lists {max_listed_openings} objects and openings at most")
  }

  edited = Exhibition { ..proposal, lists: changed }
  edited.check_pins_fit()
  @exhibitions.put(name, edited)
}

pub fn State.unlist(edit self, name: Name, case: Name) {
  claim if succeeds and (old self).is_valid() { @is_valid() }

  var proposal = @proposal(name)
  _ = proposal.lists.remove(proposal.place_of_case(name, case))
  @exhibitions.put(name, proposal)
}

// Gives one choice for each object, with no opening in it twice.
fn State.choices(self, case: Name, picks: [Pick]) -> List<Choice> {
  lamps = @case(case).lamps
  var openings = Map<Name, Set<Opening>>()
  for pick in picks {
    found =
      @ledger_for(Item { object: pick.object, opening: pick.openings.map(((_, last)) => last) })
    Terms { dimmest, brightest, .. } = found.terms
    if not lamps.any(lux => found.terms.suits(lux)) {
      refuse(:light, "{pick.object} needs {dimmest}-{brightest} lux, and {case} has no such level")
    }

    (first, last) = pick.openings else (1, found.openings)
    for opening in first..=last { openings.get_or_insert(pick.object, Set()).add(opening) }
  }

  openings.map((object, listed) => Choice { object, openings: listed.keys() })
}

// ## Plans

// Gathers what the planner needs to know.
pub fn State.brief(self, name: Name, clock: ClockDate) -> Brief {
  tomorrow = @tomorrow_given(clock)
  Exhibition { span, lists, rules, .. } = @proposal(name)
  check_dates(span, tomorrow)
  if lists.is_empty() {
    refuse(:missing, "{name} has no cases yet, so choose some with LIST")
  }

  var brief = Brief { span, rules, minutes: @minutes_each_day(span), cases: [], ledgers: Map() }
  holders = @case_holders(span)
  for CaseList { case, choices, pins } in lists {
    @check_case_is_free(case, holders)
    brief.cases.push(CaseBrief { case, lamps: @case(case).lamps, choices, pins })
    for choice in choices {
      if not brief.ledgers.has(choice.object) {
        brief.ledgers[choice.object] = @ledger(choice.object)
      }
    }
  }

  @book_pins(name, edit brief, tomorrow)
  brief
}

// Returns the plan's number. The span, the lists and the rules are those that it was made for.
pub fn State.keep_plan(
  edit self,
  name: Name,
  span: Span,
  lists: List<CaseList>,
  rules: Changeovers,
  rotations: List<Rotation>,
) -> Int {
  claim if succeeds {
    result == old @plans_made + 1
      and (old @exhibitions).row(name) is some(was)
      and was.span == span
      and was.lists == lists
      and was.rules == rules
      and @exhibitions.row(name)?.stage is some(:planned(plan))
      and plan.number == result
      and plan.rotations == rotations
  }

  claim if succeeds and (old self).is_valid() { @is_valid() }

  current = @proposal(name)
  if current.span != span or current.lists != lists or current.rules != rules {
    refuse(:stale, "{name} was edited during the search, so PLAN it again")
  }

  @plans_made += 1
  planned = Exhibition { ..current, stage: :planned(Plan { number: @plans_made, rotations }) }
  if not planned.verify_is_well_filled() { panic("a plan doesn't fill its cases as listed") }
  if not planned.verify_keeps_pins_and_rules(@tomorrow) {
    panic("a plan breaks its rules or its pins")
  }

  @exhibitions.put(name, planned)
  @plans_made
}

// ## Checking a plan

// The planner isn't trusted, so its answers are checked as the desk runs. Each `verify_x` is proved
// to agree with the spec function `x`. The two are written apart, so one slip can't change both.

fn Exhibition.verify_is_well_filled(self) -> Bool {
  claim result == @is_well_filled()

  plan = @plan() else return true
  if plan.rotations.size != @lists.size { return false }

  for at, rotation in plan.rotations {
    list = @lists[at]
    is_filled = rotation.case == list.case
      and not @lists[..at].any(earlier => earlier.case == list.case)
      and verify_are_exact(rotation.stints, @span)
      and rotation.stints.all(stint => list.accepts(stint.item))
    if not is_filled { return false }
  }

  true
}

fn Exhibition.verify_keeps_pins_and_rules(self, tomorrow: Day) -> Bool {
  claim result == @keeps_pins_and_rules(tomorrow)

  plan = @plan() else return true
  if plan.rotations.size != @lists.size { return false }

  for at, rotation in plan.rotations {
    pins = @lists[at].pins
    is_obeyed = pins.all(pin => rotation.stints.has(pin))
      and rotation.stints.all(
        stint => pins.has(stint) or @verify_keeps_rules(stint.span, pins, tomorrow)
      )
    if not is_obeyed { return false }
  }

  true
}

// Whether an unpinned stint may have these days, in a case with these pins.
fn Exhibition.verify_keeps_rules(self, stint: Span, pins: [Stint], tomorrow: Day) -> Bool {
  claim result == @keeps_rules(stint, pins, tomorrow)

  begins_stretch = stint.first == @span.first or pins.any(pin => pin.span.last + 1 == stint.first)
  ends_stretch = stint.last == @span.last or pins.any(pin => pin.span.first - 1 == stint.last)
  may_be_cut = @stage is :confirmed(_) and stint.last == @span.last and stint.last < tomorrow
  (begins_stretch or @rules.allows(stint.first))
    and (stint.size() >= @rules.shortest or (begins_stretch and ends_stretch) or may_be_cut)
}

// Whether its plan is a new one with a new number, or the one that `was` had for the same proposal.
// CANCEL and RELIGHT may alter a confirmed plan, so for that only the number is compared.
fn Exhibition.has_plan_as_shown(self, was: Exhibition?, made_before: Int, made_now: Int) -> Bool {
  plan = @plan() else return true
  if @stage is :planned(_) and made_before < plan.number <= made_now { return true }

  earlier = was else return false
  match earlier.stage {
    :proposed => false
    :planned(shown) => plan == shown
      and @span == earlier.span
      and @lists == earlier.lists
      and @rules == earlier.rules
    :confirmed(reserved) => @stage is :confirmed(_) and plan.number == reserved.number
  }
}
