// The display cases.
part of state

// A display case, with the levels that its lamps can be set to, dimmest first.
pub data Case { lamps: List<Lux> }

pub fn State.set_case(edit self, name: Name, lamps: [Lux]) {
  if not @cases.has(name) and @cases.size() >= max_cases {
    refuse(:full, "the desk holds {max_cases} cases at most")
  }

  var levels = lamps.sorted()
  levels.dedup()
  @cases.put(name, Case { lamps: levels })
}

fn State.case(self, name: Name) -> Case {
  @cases.get(name) else refuse(:missing, "there's no case called {name}")
}
