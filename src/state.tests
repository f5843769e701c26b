// Tries `State.rules` on changes that no command makes.
import ./helpers { Desk, broken_rule, gallery, on, planned_spring }

fn rule_broken_by(desk: Desk, make_edit: fn(edit State) fails reply.Refusal) -> Text? {
  var after = copy desk.state
  make_edit(edit after)
  broken_rule(desk.state, after)
}

test "the date can't go back" {
  expect rule_broken_by(gallery(), state => { state.tomorrow -= 1 }) == "the date never goes back"
}

// In the north case, it shows psalter/4, psalter/5 and the iris, and in the south the rose.
test "an exhibition isn't saved unless it has one listed object in each case every day" {
  var desk = planned_spring()
  desk.accept(["CONFIRM spring 1"])
  var spring = desk.state.exhibition("spring")
  :confirmed(reserved) = spring.stage else panic("it was just confirmed")
  var rotations = copy reserved.rotations
  edit north = rotations[0].stints
  match each(0..11) {
    0 => north[1].span.first += 1
    1 => north[1].span.first -= 1
    2 => north[0].span.first -= 1
    3 => north[2].span.last += 1
    4 => north[2].span.last -= 1
    5 => north.push(north[2])
    6 => north.clear()
    7 => north[0].item.opening = 6
    8 => north[2].item.object = "rose"
    9 => _ = rotations.pop()
    else => (rotations[1].case, spring.lists[1].case) = ("north", "north")
  }

  spring.stage = :confirmed(Plan { ..reserved, rotations })
  expect rule_broken_by(desk, state => state.exhibitions.put("spring", spring))
    == "a plan has one listed object in each case every day"
}

// Its stints in the north case last 20 days, and begin on a Monday, a Sunday and a Saturday.
test "an exhibition isn't saved if its plan lacks a pin or breaks a changeover rule" {
  var desk = planned_spring()
  desk.accept(["CONFIRM spring 1"])
  desk.wait_until(each("2027-01-08", "2027-05-01"))
  var spring = desk.state.exhibition("spring")
  :confirmed(reserved) = copy spring.stage else panic("it was just confirmed")
  stint = reserved.rotations[0].stints[0]
  match each(0..6) {
    0 => spring.rules.shortest = 21
    1 => spring.rules.weekdays[6] = false
    2 => spring.rules.ruled_out = [on("2027-04-10")]
    3 => spring.lists[0].pins = [Stint { ..stint, lux: 40 }]
    4 => spring.lists[0].pins = [
      Stint { ..stint, span: Span { ..stint.span, last: stint.span.first } },
    ]
    else => spring.lists[1].pins = [stint]
  }

  expect rule_broken_by(desk, state => state.exhibitions.put("spring", spring))
    == "a plan keeps its pins and its changeover rules"
}

test "a plan can't be altered under its number, or confirmed without being shown" {
  desk = planned_spring()
  var spring = desk.state.exhibition("spring"), name: Name = "spring", plans_made = 1
  :planned(shown) = spring.stage else panic("it was just planned")
  var plan = copy shown
  match each(0..6) {
    0 => plan.rotations[1].stints[0].lux = 40
    1 => spring.lists[1].choices.push(Choice { object: "iris", openings: [1] })
    2 => plan.number = 3
    3 => name = "summer"
    4 => spring.rules.shortest = 2
    else => plans_made = 0
  }

  spring.stage = each(Stage.planned(plan), :confirmed(plan))
  expect rule_broken_by(desk, state => {
    state.exhibitions.put(name, spring)
    state.plans_made = plans_made
  }) == "a plan's number stands for the plan that was shown"
}
