// The saved records, and the rules that every change has to keep. The parts in state/ have the
// methods that edit them, by subject.
part state/date
part state/cases
part state/hours
part state/objects
part state/proposals
part state/pins
part state/reservations
part state/relighting
part state/checks
part state/validity
part state/guarantees
part state/proofs/changes
part state/proofs/cancel
part state/proofs/relight

import server/saved_state
import server/store
import ./bookings { Booking }
import ./changeovers { Changeovers }
import ./days { ClockDate, Day, Span, period_end }
import ./exposure { Period, light_in, light_on }
import ./ledger { Fault, Ledger, Terms, are_retimed }
import ./reply { Refusal, refuse }
import ./rotation {
  Brief, CaseBrief, Choice, Rotation, Stint, are_exact, is_one_stint_split, stints_before,
  verify_are_exact,
}
import ./units { Item, Lux, LuxHours, Minutes, Name, Opening, Pick, Week }

const max_cases = 10_000
const max_objects = 100_000
const max_exhibitions = 100_000

pub type State {
  pub readonly cases: store.Table<Name, Case> = store.Table(max_rows: max_cases),
  pub readonly objects: store.Table<Name, Ledger> = store.Table(max_rows: max_objects),
  pub readonly hours: store.Table<Day, Minutes> = store.Table(),
  pub readonly exhibitions: store.Table<Name, Exhibition, store.InMemory, ExhibitionIndexes> =
    store.Table(max_rows: max_exhibitions),
  plans_made: Int = 0,
  pub readonly tomorrow: Day = days.earliest,  // The day after the desk's date.
}

pub State is store.Tables

pub const database = saved_state.Database<State>.new()

pub fn State.new() -> State { State {} }

pub State is saved_state.Stored {
  // This runs after every change, and nothing is saved if a rule is broken.
  fn rules(before: State, after: State, edit tx: saved_state.Tx) {
    are_filled = after.exhibitions.all_changes(
      before.exhibitions,
      (_, _, exhibition) => exhibition?.verify_is_well_filled() else true,
    )
    tx.guard_rule("a plan has one listed object in each case every day", are_filled)

    are_obeyed = after.exhibitions.all_changes(
      before.exhibitions,
      (_, _, exhibition) => exhibition?.verify_keeps_pins_and_rules(after.tomorrow) else true,
    )
    tx.guard_rule("a plan keeps its pins and its changeover rules", are_obeyed)

    kept_date = tx.keeps_rule("the date never goes back", after.tomorrow >= before.tomorrow)
    proved require kept_date

    are_as_shown = after.plans_made >= before.plans_made
      and after.exhibitions.all_changes(
        before.exhibitions,
        (_, was, now) => now?.has_plan_as_shown(was, before.plans_made, after.plans_made) else true,
      )
    kept_plans = tx.keeps_rule("a plan's number stands for the plan that was shown", are_as_shown)
    proved require kept_plans

    // These are only proved, since they're about every row.
    proved require tx.skips_proof or after.keeps_all_but_erasable_of(before)
    proved require tx.skips_proof or if before.is_valid() { after.is_valid() }
  }
}
