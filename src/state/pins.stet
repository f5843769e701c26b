// Stints that the registrar has fixed in a proposal. They reserve nothing.
part of state

const max_pins = 1_000

pub fn State.pin(edit self, name: Name, case: Name, pin: Stint) {
  claim if succeeds and (old self).is_valid() { @is_valid() }

  var proposal = @proposal(name)
  at = proposal.place_of_case(name, case)
  @check_is_listed(proposal.lists[at], pin.item)
  if not proposal.span.covers(pin.span) { refuse(:date, "{name} runs from {proposal.span}") }

  @check_level(case, pin, :pin)
  proposal.check_is_unpinned(case, pin)
  if proposal.lists.sum(list => list.pins.size) >= max_pins {
    refuse(:full, "an exhibition has {max_pins} pins at most")
  }

  edit pins = proposal.lists[at].pins
  pins.push(pin)
  pins.sort_by(each => each.span.first)
  @exhibitions.put(name, proposal)
}

pub fn State.unpin(edit self, name: Name, case: Name, first: Day) {
  claim if succeeds and (old self).is_valid() { @is_valid() }

  var proposal = @proposal(name)
  at = proposal.lists.find_where(
    list => list.case == case and list.pins.any(pin => pin.span.first == first)
  ) else refuse(:missing, "no pin in case {case} begins on {days.date(first)}")
  proposal.lists[at].pins.retain(pin => pin.span.first != first)
  @exhibitions.put(name, proposal)
}

// The item has to be one object or opening from the list.
fn State.check_is_listed(self, list: CaseList, item: Item) {
  is_whole_book = @ledger_for(item).is_book() and item.opening is none
  if is_whole_book and list.choices.any(choice => choice.object == item.object) {
    refuse(:bad, "{item} is a book, so give an opening, as in {item}/1")
  }

  if not list.accepts(item) { refuse(:missing, "case {list.case} doesn't list {item}") }
}

// Neither the case nor the object may have a pin on any of the new one's days.
fn Exhibition.check_is_unpinned(self, case: Name, new: Stint) {
  for list in @lists {
    for pin in list.pins {
      if pin.span.overlaps(new.span) and (list.case == case or pin.item.object == new.item.object) {
        refuse_to_disturb(list.case, pin)
      }
    }
  }
}

// An edit mustn't leave a pin outside the run, or off its case's list.
fn Exhibition.check_pins_fit(self) {
  for list in @lists {
    for pin in list.pins {
      if not @span.covers(pin.span) or not list.accepts(pin.item) {
        refuse_to_disturb(list.case, pin)
      }
    }
  }
}

// Books the pins in the brief's copies of the ledgers, which refuse any that can't be kept.
fn State.book_pins(self, name: Name, edit brief: Brief, tomorrow: Day) {
  var by_object = Map<Name, List<Booking>>()
  for CaseBrief { case, pins, .. } in brief.cases {
    for pin in pins {
      @check_level(case, pin, :pin)
      by_object.get_or_insert(pin.item.object, []).push(@booking_for(name, case, pin))
    }
  }

  for object, added in by_object {
    brief.ledgers[object].book(added, tomorrow) catch fault { @refuse_for(object, fault) }
  }
}

// Cuts the pins short, as CANCEL does the stints.
fn CaseList.before(self, day: Day) -> CaseList {
  CaseList { ..self, pins: stints_before(@pins, day) }
}
