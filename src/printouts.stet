// A plan, written out for people.
import ./days { Span, date }
import ./reply { listing }
import ./rotation { Brief, CaseBrief, Rotation, Stint, gaps_in }
import ./units { Name, lux_hours }

const weekdays: [Str; 7] = ["Mon", "Tue", "Wed", "Thu", "Fri", "Sat", "Sun"]

// A row for each stint and each gap, case by case.
pub fn suggestion(brief: Brief, rotations: [Rotation], last_line: Str) -> Text {
  var rows = List<List<Text>>()
  for index, rotation in rotations {
    var case_rows = gaps_in(rotation.stints, brief.span)
      .map(gap => row_for(rotation, gap, ["-", "-", "-", "EMPTY"]))
    for at, stint in rotation.stints {
      minutes =
        brief.minutes[stint.span.first - brief.span.first..=stint.span.last - brief.span.first]
      light = lux_hours(stint.lux * minutes.sum(each => Int(each)))
      advice = advice_for(stint, rotation.stints.get(at - 1), brief.cases[index])
      case_rows.push(row_for(rotation, stint.span, [
        "{stint.item}",
        "{stint.lux}",
        "{light}",
        advice,
      ]))
    }

    rows.append(case_rows.sorted())
  }

  listing(["case", "first", "last", "item", "lux", "lux-hours", "advice"], rows, last_line)
}

fn row_for(rotation: Rotation, span: Span, rest: List<Text>) -> List<Text> {
  start: List<Text> = [rotation.case, "{date(span.first)}", "{date(span.last)}"]
  start + rest
}

fn advice_for(stint: Stint, previous: Stint?, case: CaseBrief) -> Text {
  var advice = action_for(stint, previous)
  if case.lamps.last() is some(full) and full > stint.lux { advice.add(", dim from {full}") }
  if case.pins.has(stint) { advice.add(", pinned") }
  advice
}

fn action_for(stint: Stint, previous: Stint?) -> Text {
  earlier = previous else return "install"
  if earlier.span.last + 1 < stint.span.first { return "install" }
  if earlier.item == stint.item { return "leave in place" }
  if earlier.item.object == stint.item.object { "turn the page" } else { "change the object" }
}

// The work to do before opening on each changeover day, for rotations that have no gaps.
pub fn calendar(name: Name, rotations: [Rotation]) -> Text {
  var jobs = List<(Int, Name, Text)>()
  for Rotation { case, stints } in rotations {
    for at, stint in stints {
      job = job_for(stint, stints.get(at - 1)) else continue
      jobs.push((stint.span.first, case, job))
    }

    if stints.last() is some(last) {
      jobs.push((last.span.last + 1, case, "remove {last.item.object}"))
    }
  }

  rows: List<List<Text>> = jobs.sorted()
    .map(((day, case, job)) => ["{date(day)}", weekdays[date(day).weekday() - 1], case, job])
  day_count = Set.of(jobs.map(job => job.0)).size
  listing(
    ["date", "day", "case", "before opening"],
    rows,
    "OK {name} is confirmed, with {day_count} changeover days",
  )
}

fn job_for(stint: Stint, previous: Stint?) -> Text? {
  Stint { item, lux, .. } = stint
  outgoing = previous else return "install {item} at {lux} lux"
  if outgoing.item == item {
    if outgoing.lux == lux { none } else { "set {item} to {lux} lux" }
  } else if outgoing.item.object == item.object {
    "turn to {item} at {lux} lux"
  } else {
    "replace {outgoing.item.object} with {item} at {lux} lux"
  }
}
