// Compares PLAN with a search of every rotation, on small made-up cases. Days are counted from the
// opening day, which is a Monday, and light in open days at 30 lux.
import random
import ../days
import ../helpers { Desk, desk_after, on }
import ../replies { is_ok }

// `away` has the days on which it's on loan.
type Exhibit { item: Text, lasts: Int, away: List<Int> = [] }

type Puzzle {
  shortest: Int,
  is_allowed: List<Bool>,
  is_pinned: List<Bool>,
  exhibits: List<Exhibit> = [],
}

fn date(day: Int) -> Text { "{days.date(on("2030-03-04") + day)}" }

fn open_days(first: Int, end: Int) -> Int { end - first - (end.ceil_div(7) - first.ceil_div(7)) }

// Whether the days from `first` on can be filled with one stint at most for each of these.
fn Puzzle.can_fill(self, first: Int, unused: [Exhibit]) -> Bool {
  if first == @is_pinned.size { return true }
  if @is_pinned[first] { return @can_fill(first + 1, unused) }

  begins_stretch = @is_pinned.get(first - 1) != false
  if not begins_stretch and not @is_allowed[first] { return false }

  for exhibit in unused {
    others = unused.filter(other => other.item != exhibit.item)
    for last in first..@is_pinned.size {
      light = open_days(first, last + 1)
      if @is_pinned[last] or exhibit.away.has(last) or light > exhibit.lasts { break }

      is_whole = begins_stretch and @is_pinned.get(last + 1) != false
      is_fair = light > 0 and (last + 1 - first >= @shortest or is_whole)
      if is_fair and @can_fill(last + 1, others) { return true }
    }
  }

  false
}

fn Puzzle.new(edit rng: random.Rng, size: Int) -> Puzzle {
  rarity = 1 + rng.below(4)
  Puzzle {
    shortest: if rng.below(3) == 0 { 1 } else { 1 + rng.below(7) },
    is_allowed: List.filled_by(size, _ => rng.below(rarity) == 0),
    is_pinned: List.filled(size, false),
  }
}

fn Puzzle.desk(self) -> Desk {
  var allowed = "2031-01-01"
  for day, is_allowed in @is_allowed {
    if is_allowed { allowed.add(" {date(day)}") }
  }

  dates = "{date(0)} {date(@is_allowed.size - 1)}"
  desk_after([
    "HOURS {dates} 0,1,1,1,1,1,1",
    "CASE north 30,50",
    "PROPOSE show {dates}",
    "CHANGEOVERS show {@shortest} {allowed}",
  ])
}

// Up to five objects, some with a day on loan, and up to two pins.
fn ordinary_case(seed: Int) -> (Puzzle, Desk) {
  var rng = random.new(seed)
  (size, count) = (5 + rng.below(30), 1 + rng.below(5))
  var puzzle = Puzzle(edit rng, size), desk = puzzle.desk(), pins = List<Text>()
  for n in 0..count {
    var exhibit = Exhibit { item: "o{n}", lasts: size / count / 2 + rng.below(2 * size / count) }
    var pinned_light = 0
    day = rng.below(size)
    if rng.below(2) == 0 {
      exhibit.away.push(day)
    } else if pins.size < 2 and not puzzle.is_pinned[day] and rng.below(2) == 0 {
      (puzzle.is_pinned[day], pinned_light) = (true, 50 * open_days(day, day + 1))
      pins.push("PIN show north o{n} {date(day)} {date(day)} 50")
    }

    desk.accept(["OBJECT o{n} {30 * exhibit.lasts + pinned_light} 1 30-50"])
    for away in exhibit.away {
      desk.accept(["LOAN o{n} {date(away)} {date(away)} 0 0 tate"])
    }

    puzzle.exhibits.push(exhibit)
  }

  desk.accept(["LIST show north {puzzle.exhibits.map(exhibit => exhibit.item).join(" ")}"])
  for pin in pins { desk.accept([pin]) }
  (puzzle, desk)
}

test "PLAN fills an ordinary case whenever one stint for each object can" {
  set_time_limit(240s)
  var solvable = 0
  for seed in 0..1_000 {
    (puzzle, fresh) = ordinary_case(seed)
    var desk = fresh
    reply = desk.send("PLAN show")
    if not puzzle.can_fill(0, puzzle.exhibits) { continue }

    solvable += 1
    if not is_ok(reply) { panic("seed {seed} gave {reply}") }
    desk.accept(["CONFIRM show 1", "CANCEL show"])

    // It's filled even if another case can't be.
    desk.accept(["CASE south 30", "OBJECT spent 0 1 30", "LIST show south spent"])
    rows = desk.abridged("PLAN show")
    expect not rows.lines().any(row => row.starts_with("north") and row.ends_with("EMPTY"))
  }

  expect 300 <= solvable <= 700
}

// Adds a book whose openings have the light of the puzzle's exhibits.
fn Puzzle.add_book(self, edit desk: Desk) {
  desk.accept(["BOOK book 3000 10 30-50 {@exhibits.size}"])
  for at, exhibit in @exhibits {
    day = days.date(on("2026-01-01") + at)
    desk.accept(["SHOWN {exhibit.item} {day} {day} {3_000 - 30 * exhibit.lasts} 1 hall"])
  }

  // North would rather have the only object that south can show.
  desk.accept([
    "OBJECT vase 1000000 1 30-50",
    "CASE south 30",
    "LIST show north vase book",
    "LIST show south vase",
  ])
}

test "a case has a book of its own whenever one stint for each opening can fill it" {
  set_time_limit(240s)
  var solvable = 0
  for seed in 0..500 {
    var rng = random.new(seed)
    (size, count) = (10 + rng.below(20), 2 + rng.below(5))
    var puzzle = Puzzle(edit rng, size), desk = puzzle.desk()
    for n in 1..=count {
      puzzle.exhibits.push(Exhibit { item: "book/{n}", lasts: 1 + rng.below(2 * size / count) })
    }

    if not puzzle.can_fill(0, puzzle.exhibits) { continue }

    solvable += 1
    puzzle.add_book(edit desk)
    desk.accept(["PLAN show", "CONFIRM show 1"])
  }

  expect solvable >= 200
}

// Each opening has a day's more light than one of the stints between these dates needs, at most.
test "a book of many worn openings lasts when it can be turned on only a few uneven dates" {
  set_time_limit(240s)
  var rng = random.new(each(0..60)), is_allowed = List<Bool>(), exhibits = List<Exhibit>()
  var numbers = List.filled_by(8 + rng.below(20), at => at + 1)
  rng.shuffle(edit numbers)
  for n in numbers {
    first = is_allowed.size
    is_allowed.append(List.filled_by(7 + rng.below(14), day => day == 0))
    exhibits.push(Exhibit {
      item: "book/{n}",
      lasts: open_days(first, is_allowed.size) + rng.below(2),
    })
  }

  puzzle = Puzzle { shortest: 7, is_allowed, is_pinned: is_allowed.map(_ => false), exhibits }
  var desk = puzzle.desk()
  puzzle.add_book(edit desk)
  for line in ["PLAN show", "CONFIRM show 1"] { expect is_ok(desk.send(line)) }
}
