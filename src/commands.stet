// The commands that write. Each edits a draft of the State, which is discarded if it's refused.
import ./protocol { Command }
import ./state { State }

// Returns the reply.
pub fn run(edit state: State, command: Command) -> Text {
  match command {
    :set_case(name, lamps) => {
      state.set_case(name, lamps)
      "OK"
    }
  }
}
