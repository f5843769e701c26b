// The commands that write. Each edits a draft of the State, which is discarded if it's refused.
import ./bookings { Booking }
import ./days { ClockDate }
import ./protocol { Command }
import ./reports
import ./state { State }
import ./units { lux_hours }

// Returns the reply.
pub fn run(edit state: State, command: Command, clock: ClockDate) -> Text {
  claim if succeeds and (old state).is_valid() { state.is_valid() }
  claim if succeeds { state.keeps_all_but_erasable_of(old state) }
  claim if succeeds and command is not :erase(_, _) { state.keeps_past_of(old state) }
  claim if succeeds and command is :erase(_, _) { state.keeps_promises_of(old state) }
  claim if succeeds { state.tomorrow == max((old state).tomorrow, clock.today + 1) }
  claim state.is_within_a_week_of(old state)
    or (command is :vouch(today) and state.tomorrow == today + 1)

  // If the clock has gone back, any booked day may already have passed.
  claim if succeeds and clock.today + 1 < (old state).tomorrow and command is not :erase(_, _) {
    state.keeps_bookings_of(old state)
  }

  if command is :vouch(today) { state.vouch(today, clock) } else { state.catch_up(clock) }
  match command {
    :vouch(_) => return reports.today(state, clock)
    :set_case(name, lamps) => state.set_case(name, lamps)
    :set_hours(span, week) => state.set_hours(span, week, clock)
    :add_object(name, terms, openings) => state.add_object(name, terms, openings)
    :revise(name, terms) => state.revise(name, terms)
    :record_display(object, booking) => {
      state.record_display(object, booking)
      return booked(booking)
    }
    :erase(object, first) => state.erase(object, first)
    :promise_loan(object, booking) => {
      state.promise_loan(object, booking)
      return booked(booking)
    }
    :recall_loan(object, first) => state.recall_loan(object, first, clock)
    :propose(name, span) => state.propose(name, span)
    :move(name, span) => state.move_proposal(name, span)
    :list(name, case, picks) => state.list(name, case, picks)
    :unlist(name, case) => state.unlist(name, case)
    :set_changeovers(name, rules) => state.set_changeovers(name, rules)
    :pin(name, case, stint) => state.pin(name, case, stint)
    :unpin(name, case, first) => state.unpin(name, case, first)
    :drop(name) => state.drop_proposal(name)
    :confirm(name, plan) => {
      state.confirm(name, plan)
      return reports.calendar(state, name)
    }
    :relight(name, case, day, lux) => {
      state.relight(name, case, day, lux, clock)
      return reports.calendar(state, name)
    }
    :cancel(name) => {
      state.cancel(name, clock)
      if state.exhibition(name).stage is :confirmed(_) { return "OK {name} closes today" }
      return "OK {name} is a proposal again"
    }
  }

  "OK"
}

fn booked(booking: Booking) -> Text { "OK {lux_hours(booking.light())} lux-hours" }
