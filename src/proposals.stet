// Exhibitions that are still being planned. They reserve nothing.
part of state

const max_exhibition_days = 3_653  // Ten years.
const max_cases_per_exhibition = 100
const max_listed_openings = 10_000

// The objects that are acceptable in one case.
pub data CaseList { case: Name, choices: List<Choice> }

pub data Exhibition { span: Span, lists: List<CaseList> = [] }

pub fn State.exhibition(self, name: Name) -> Exhibition {
  @exhibitions.get(name) else refuse(:missing, "there's no exhibition called {name}")
}

pub fn State.propose(edit self, name: Name, span: Span, tomorrow: Day) {
  if @exhibitions.has(name) {
    refuse(:exists, "there's already an exhibition called {name}")
  }

  if @exhibitions.size() >= max_exhibitions {
    refuse(:full, "the desk holds {max_exhibitions} exhibitions at most")
  }

  check_dates(span, tomorrow)
  @exhibitions.insert(name, Exhibition { span })
}

pub fn State.move_proposal(edit self, name: Name, span: Span, tomorrow: Day) {
  lists = @exhibition(name).lists
  check_dates(span, tomorrow)
  @exhibitions.put(name, Exhibition { span, lists })
}

pub fn State.drop_proposal(edit self, name: Name) {
  _ = @exhibition(name)
  @exhibitions.remove(name)
}

fn check_dates(span: Span, tomorrow: Day) {
  if span.first < tomorrow {
    refuse(:date, "an exhibition opens tomorrow at the earliest")
  }

  if span.size() > max_exhibition_days {
    refuse(:full, "an exhibition runs for {max_exhibition_days} days at most")
  }
}

// Chooses a case for the exhibition, or replaces its list.
pub fn State.list(edit self, name: Name, case: Name, picks: [Pick]) {
  Exhibition { span, lists, .. } = @exhibition(name)
  list = CaseList { case, choices: @choices(case, picks) }
  var changed = lists
  if lists.find_where(other => other.case == case) is some(at) {
    changed[at] = list
  } else {
    changed.push(list)
  }

  if changed.size > max_cases_per_exhibition {
    refuse(:full, "an exhibition has {max_cases_per_exhibition} cases at most")
  }

  if changed.sum(each => each.choices.sum(choice => choice.openings.size)) > max_listed_openings {
    refuse(:full, "an exhibition lists {max_listed_openings} objects and openings at most")
  }

  @exhibitions.put(name, Exhibition { span, lists: changed })
}

pub fn State.unlist(edit self, name: Name, case: Name) {
  Exhibition { span, lists, .. } = @exhibition(name)
  if not lists.any(list => list.case == case) { refuse(:missing, "{name} doesn't use case {case}") }
  @exhibitions.put(name, Exhibition { span, lists: lists.filter(list => list.case != case) })
}

// Gives one choice for each object, with no opening in it twice.
fn State.choices(self, case: Name, picks: [Pick]) -> List<Choice> {
  lamps = @case(case).lamps
  var openings = Map<Name, Set<Opening>>()
  for pick in picks {
    found =
      @ledger_for(Item { object: pick.object, opening: pick.openings.map(((_, last)) => last) })
    Terms { dimmest, brightest, .. } = found.terms
    if not lamps.any(lux => found.terms.suits(lux)) {
      refuse(:light, "{pick.object} needs {dimmest}-{brightest} lux, and {case} has no such level")
    }

    (first, last) = pick.openings else (1, found.openings)
    for opening in first..=last { openings.get_or_insert(pick.object, Set()).add(opening) }
  }

  openings.map((object, listed) => Choice { object, openings: listed.keys() })
}
