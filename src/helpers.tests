// A desk with no network, disk or clock.
import server/saved_state
import ./commands
import ./days { ClockDate, Day }
import ./protocol
import ./replies { abridged, expect_accepted, totals_in }
import ./reports
import ./state { State }
import ./suggestions

pub fn on(text: Str) -> Day { days.parse(text) else panic("not a date") }

// `today` is the clock's date.
pub data Desk { state: State, today: Int }

pub fn Desk.clock(self) -> ClockDate { ClockDate { today: @today } }

// Today is Friday 2027-01-08, and each of the lines has to be accepted.
pub fn desk_after(lines: [Str]) -> Desk {
  var desk = Desk { state: State.new(), today: on("2027-01-08") }
  desk.accept(lines)
  desk
}

pub fn Desk.accept(edit self, lines: [Str]) {
  for line in lines { expect_accepted(line, @send(line)) }
}

// The desk runs until then, with no command.
pub fn Desk.wait_until(edit self, date: Str) {
  for day in @today..=on(date) {
    @today = day
    @save_new_date()
  }
}

fn Desk.save_new_date(edit self) {
  if not @state.has_new_date(@clock()) { return }
  @state.catch_up(@clock()) catch refusal { panic("{refusal.reply()}") }
}

pub fn Desk.abridged(edit self, line: Str) -> Text { abridged(@send(line)) }

pub fn Desk.light_of(edit self, item: Str) -> List<(Int, Int)> { totals_in(@send("LIGHT {item}")) }

// Returns the name of a rule of `State.rules` that the change breaks.
pub fn broken_rule(before: State, after: State) -> Text? {
  var tx = saved_state.fake_tx("", Moment.epoch())
  saved_state.run_rules(before, after, edit tx)
  tx.broken_rule.map(rule => "{rule.text()}")
}

// A refused request's draft is discarded, and any other has to keep the rules, as in the store.
pub fn Desk.send(edit self, line: Str) -> Text {
  @save_new_date()
  var draft = copy @state
  reply = respond(edit draft, line, @clock()) catch refusal { return refusal.reply() }
  if broken_rule(@state, draft) is some(rule) { panic("{line} broke the rule that {rule}") }
  @state = draft
  reply
}

fn respond(edit state: State, line: Str, clock: ClockDate) -> Text {
  match protocol.parse(line) {
    :query(query) => reports.run(state, query, clock)
    :command(command) => commands.run(edit state, command, clock)
    :plan(name) => {
      found = suggestions.search(state, name, clock)
      found.shortfall() else found.offer(edit state, name, clock)
    }
    :quit => "OK"
  }
}

// At 30 lux, the iris lasts for 40 days, the rose for 100 and each opening for 20.
pub fn gallery() -> Desk {
  desk_after([
    "HOURS 2027-01-09 2028-12-31 10",
    "CASE north 30,40,50",
    "CASE south 50,100",
    "OBJECT iris 12000 3 30-50",
    "OBJECT rose 30000 3 30-50",
    "BOOK psalter 6000 3 30-40 9",
    "PROPOSE spring 2027-03-01 2027-04-29",
  ])
}

// Plan 1 shows psalter/4, psalter/5 and the iris in the north case, and the rose in the south.
pub fn planned_spring() -> Desk {
  var desk = gallery()
  desk.accept([
    "LOAN iris 2028-06-01 2028-06-20 30 10 tate",
    "LIST spring north psalter/4-5 iris",
    "LIST spring south rose",
    "PLAN spring",
  ])
  desk
}

// Spring opens on a Monday, which is the closed day. A week at 30 lux is 1800 lux-hours.
pub const eight_weeks_lines: [Str; 7] = [
  "HOURS 2030-01-01 2030-12-31 0,10,10,10,10,10,10",
  "CASE north 30,50",
  "OBJECT rose 9600 3 30-50",
  "OBJECT iris 6000 3 30-50",
  "BOOK psalter 4000 3 30-50 6",
  "PROPOSE spring 2030-03-04 2030-04-28",
  "LIST spring north rose iris",
]

pub fn eight_weeks() -> Desk { desk_after(eight_weeks_lines) }

// Its plan shows the rose at 30 lux and then the iris at 50 from 11 April, and on the lectern,
// psalter/1 at 30 and then psalter/2 at 40 from 6 April.
pub const two_cases_lines: [Str; 9] = [
  "HOURS 2030-01-01 2030-12-31 0,10,10,10,10,10,10",
  "CASE north 20,30,40,50",
  "CASE lectern 30,40,50",
  "OBJECT rose 9600 3 30-50",
  "OBJECT iris 9000 3 30-50",
  "BOOK psalter 8400 3 30-50 2",
  "PROPOSE spring 2030-03-04 2030-04-28",
  "LIST spring north rose iris",
  "LIST spring lectern psalter",
]

// Exhibition e is confirmed with the iris at 50 lux, a level that its case no longer has.
pub fn confirmed_with_new_lamps() -> Desk {
  desk_after([
    "HOURS 2030-01-01 2030-12-31 10",
    "CASE north 30,50",
    "OBJECT iris 9000 5 30-50",
    "PROPOSE e 2030-03-04 2030-03-13",
    "LIST e north iris",
    "PLAN e",
    "CONFIRM e 1",
    "CASE north 40,100",
  ])
}
