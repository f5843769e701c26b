// The commands that only read.
import ./protocol { Query, Verb }
import ./reply { listing }
import ./state { State }

// Returns the reply.
pub fn run(state: State, query: Query) -> Text {
  match query {
    :help => help()
    :cases => cases(state)
  }
}

fn help() -> Text {
  listing(["command", "purpose"], Verb.all.map(verb => [verb.usage(), verb.purpose]), "OK")
}

fn cases(state: State) -> Text {
  var rows = List<List<Text>>()
  for row in state.cases.all() {
    rows.push([row.key(), row.value().lamps.map(lux => "{lux}").join(",")])
  }

  listing(["case", "lux"], rows, "OK {rows.size.with_noun("case", "cases")}")
}
