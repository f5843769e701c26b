// Describes the steps that several commands share, for the proofs that they keep the State valid.
part of state

// Whether only ledgers were edited, and they're as well checked as they were.
spec fn State.differs_in_bookings(self, was: State) -> Bool {
  identical(self, State { ..was, objects: @objects })
    and (not was.is_all_light_checked() or @is_all_light_checked())
}

spec fn State.differs_in_bookings_of(self, was: State, object: Name) -> Bool {
  @differs_in_bookings(was)
    and every other: Name { other == object or @bookings(other) == was.bookings(other) }
}

spec fn is_joined(all: [Booking], earlier: [Booking], added: [Booking]) -> Bool {
  (every booking in all { earlier.has(booking) or added.has(booking) })
    and (every booking in earlier { all.has(booking) })
    and every booking in added { all.has(booking) }
}

// Whether `objects` has every one that the rotations show during the span.
spec fn are_all_among(rotations: [Rotation], span: Span, objects: Set<Name>) -> Bool {
  every rotation in rotations {
    every stint in rotation.stints {
      objects.has(stint.item.object) or not stint.span.overlaps(span)
    }
  }
}
