// The saved records.
import server/saved_state
import server/store
import ./reply { refuse }
import ./units { Lux, Name }

const max_cases = 10_000

// A display case, with the levels that its lamps can be set to, dimmest first.
pub data Case { lamps: List<Lux> }

pub type State { pub readonly cases: store.Table<Name, Case> = store.Table(max_rows: max_cases) }

pub State is store.Tables

pub const database = saved_state.Database<State>.new()

pub fn State.new() -> State { State {} }

pub State is saved_state.Stored {
  fn rules(_before: State, _after: State, edit _tx: saved_state.Tx) {}
}

// ## Cases

pub fn State.set_case(edit self, name: Name, lamps: [Lux]) {
  if not @cases.has(name) and @cases.size() >= max_cases {
    refuse(:full, "the desk holds {max_cases} cases at most")
  }

  var levels = lamps.sorted()
  levels.dedup()
  @cases.put(name, Case { lamps: levels })
}
