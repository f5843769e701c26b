// Reads the machine's clock, and saves the desk's date as it moves on.
import tasks
import zone { Zone }
import server/rules
import ./days { ClockDate }
import ./state { database }

const time_between_looks = 1m

pub fn date_at(now: Moment, local: Zone) -> ClockDate {
  ClockDate { today: local.to_local(now).date.day_number() }
}

// Writes only if there's a new date. If that fails, the desk goes on by the one that's saved.
pub fn save_new_date(local: Zone) {
  if not database.state().has_new_date(date_at(Clock.now(), local)) { return }

  database.change(rules.no_caller(), (state, tx) => {
    tx.allow_when_full()
    state.catch_up(date_at(tx.now, local))
  }) catch e {
    Log.line("can't save the date: {e}")
  }
}

// Days pass, and objects are lit, whether or not anyone sends a command.
pub fn watch_clock(local: Zone) {
  while tasks.sleep(time_between_looks) is :woke { save_new_date(local) }
}
