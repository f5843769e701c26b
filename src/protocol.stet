// Parses a line into a request.
import ./bookings { Booking, Purpose }
import ./changeovers { Changeovers, max_shortest, weekday_names }
import ./days { Day, Span }
import ./ledger { Terms }
import ./reply { refuse }
import ./rotation { Stint }
import ./units { Item, Lux, Minutes, Name, Opening, Pick, Week }

const max_lamp_levels = 100

pub type Request = query(Query) | command(Command) | plan(exhibition: Name) | quit

pub type Query =
  | help
  | today
  | cases
  | hours(Span)
  | objects
  | diary(object: Name)
  | light(Item)
  | exhibitions
  | lists(exhibition: Name)
  | changeovers(exhibition: Name)
  | pins(exhibition: Name)
  | calendar(exhibition: Name)

pub type Display = Booking where it.purpose is :display(_)
pub type Loan = Booking where it.purpose is :loan(_)

pub type Command =
  | vouch(today: Day)
  | set_case(name: Name, lamps: List<Lux>)
  | set_hours(span: Span, week: Week)
  | add_object(name: Name, terms: Terms, openings: Opening)
  | revise(name: Name, terms: Terms)
  | record_display(object: Name, booking: Display)
  | erase(object: Name, first: Day)
  | promise_loan(object: Name, booking: Loan)
  | recall_loan(object: Name, first: Day)
  | propose(exhibition: Name, span: Span)
  | move(exhibition: Name, span: Span)
  | list(exhibition: Name, case: Name, picks: List<Pick>)
  | unlist(exhibition: Name, case: Name)
  | set_changeovers(exhibition: Name, rules: Changeovers)
  | pin(exhibition: Name, case: Name, stint: Stint)
  | unpin(exhibition: Name, case: Name, first: Day)
  | drop(exhibition: Name)
  | confirm(exhibition: Name, plan: Int)
  | relight(exhibition: Name, case: Name, day: Day, lux: Lux)
  | cancel(exhibition: Name)

pub table Verb | arguments: Str                          | purpose: Str {
  case         | "name lux,lux,..."                      | "add a case, or change its lamp levels"
  cases        | ""                                      | "list the cases"
  hours        | "first last [hours]"                    | "set or show the opening hours"
  object       | "name lux-hours years lux-lux"          | "add an object, with its allowance"
  book         | "name lux-hours years lux-lux openings" | "add a book, with each opening's allowance"
  revise       | "object lux-hours years lux-lux"        | "change an object's allowance"
  objects      | ""                                      | "list the objects"
  shown        | "item first last lux hours place"       | "record a past display"
  loan         | "item first last lux hours borrower"    | "promise a loan"
  erase        | "object first"                          | "remove a mistaken past display or ended loan"
  recall       | "object first"                          | "give up a loan's days after today"
  diary        | "object"                                | "list an object's bookings"
  light        | "item"                                  | "total an object's light, for each opening"
  propose      | "exhibition first last"                 | "open a proposal"
  move         | "exhibition first last"                 | "change a proposal's dates"
  list         | "exhibition case item..."               | "choose a case, and what it may show"
  unlist       | "exhibition case"                       | "take a case out of a proposal"
  lists        | "exhibition"                            | "show what each case may show"
  changeovers  | "exhibition [shortest day...]"          | "set or show when objects may be changed"
  pin          | "exhibition case item first last lux"   | "fix a stint of your own"
  unpin        | "exhibition case first"                 | "remove a pin"
  pins         | "exhibition"                            | "list the pins"
  plan         | "exhibition"                            | "suggest how to keep the cases filled"
  confirm      | "exhibition plan"                       | "reserve a plan, and print its calendar"
  calendar     | "exhibition"                            | "print the changeover days again"
  relight      | "exhibition case day lux"               | "set a confirmed stint's level from that day on"
  cancel       | "exhibition"                            | "give up a confirmed exhibition's days after today"
  drop         | "exhibition"                            | "delete a proposal"
  exhibitions  | ""                                      | "list the exhibitions"
  today        | "[date]"                                | "show the desk's date, or vouch for the clock"
  help         | ""                                      | "show this list"
  quit         | ""                                      | "close the connection"
}

pub fn Verb.usage(self) -> Text { "{@name.upper_ascii()} {@arguments}".trim_end() }

// Commands and names may be typed in either case.
pub fn parse(line: [u8]) -> Request {
  text = line.utf8_lossy().lower_ascii()
  words = text.words().list()
  verb = Verb.from_name(words.first() else "") else refuse(:unknown, "HELP lists the commands")
  match (verb, words[1..]) {
    (:case, [name, lamps]) => :command(:set_case(parse_name(name), parse_lamps(lamps)))
    (:cases, []) => :query(:cases)
    (:hours, [first, last, hours]) =>
      :command(:set_hours(parse_span(first, last), parse_week(hours)))
    (:hours, [first, last]) => :query(:hours(parse_span(first, last)))
    (:object, [name, allowance, years, lux]) =>
      :command(:add_object(parse_name(name), parse_terms(allowance, years, lux), 1))
    (:book, [name, allowance, years, lux, count]) => {
      openings = parse_number(count, "the number of openings", 2, units.max_openings)
      :command(:add_object(parse_name(name), parse_terms(allowance, years, lux), openings))
    }
    (:revise, [name, allowance, years, lux]) =>
      :command(:revise(parse_name(name), parse_terms(allowance, years, lux)))
    (:objects, []) => :query(:objects)
    (:shown, [item, first, last, lux, hours, place]) => {
      (object, booking) =
        parse_booking(item, parse_span(first, last), lux, hours, :display(parse_name(place)))
      :command(:record_display(object, booking))
    }
    (:loan, [item, first, last, lux, hours, borrower]) => {
      (object, booking) =
        parse_booking(item, parse_span(first, last), lux, hours, :loan(parse_name(borrower)))
      :command(:promise_loan(object, booking))
    }
    (:erase, [object, first]) => :command(:erase(parse_name(object), parse_day(first)))
    (:recall, [object, first]) => :command(:recall_loan(parse_name(object), parse_day(first)))
    (:diary, [object]) => :query(:diary(parse_name(object)))
    (:light, [item]) => :query(:light(parse_item(item)))
    (:propose, [name, first, last]) => :command(:propose(parse_name(name), parse_span(first, last)))
    (:move, [name, first, last]) => :command(:move(parse_name(name), parse_span(first, last)))
    (:list, [name, case, _, ..]) =>
      :command(:list(parse_name(name), parse_name(case), words[3..].map(word => parse_pick(word))))
    (:unlist, [name, case]) => :command(:unlist(parse_name(name), parse_name(case)))
    (:lists, [name]) => :query(:lists(parse_name(name)))
    (:changeovers, [name]) => :query(:changeovers(parse_name(name)))
    (:changeovers, [name, shortest, _, ..]) =>
      :command(:set_changeovers(parse_name(name), parse_changeovers(shortest, words[3..])))
    (:pin, [name, case, item, first, last, lux]) => {
      level = parse_number(lux, "a light level", 0, units.max_lux)
      stint = Stint { span: parse_span(first, last), item: parse_item(item), lux: level }
      :command(:pin(parse_name(name), parse_name(case), stint))
    }
    (:unpin, [name, case, first]) =>
      :command(:unpin(parse_name(name), parse_name(case), parse_day(first)))
    (:pins, [name]) => :query(:pins(parse_name(name)))
    (:plan, [name]) => :plan(parse_name(name))
    (:confirm, [name, plan]) => :command(
      :confirm(
        parse_name(name),
        plan.parse_digits(10) else refuse(:bad, "give the number that PLAN printed"),
      )
    )
    (:calendar, [name]) => :query(:calendar(parse_name(name)))
    (:relight, [name, case, day, lux]) => {
      level = parse_number(lux, "a light level", 0, units.max_lux)
      :command(:relight(parse_name(name), parse_name(case), parse_day(day), level))
    }
    (:cancel, [name]) => :command(:cancel(parse_name(name)))
    (:drop, [name]) => :command(:drop(parse_name(name)))
    (:exhibitions, []) => :query(:exhibitions)
    (:today, []) => :query(:today)
    (:today, [date]) => :command(:vouch(parse_day(date)))
    (:help, []) => :query(:help)
    (:quit, []) => :quit
    else => refuse(:usage, verb.usage())
  }
}

fn parse_name(word: Str) -> Name {
  Name.of(word) else refuse(:bad, "a name is 1 to 64 letters, digits, dots, dashes or underscores")
}

fn parse_number(word: Str, what: Str, least: Int, most: Int) -> Int {
  claim if succeeds { least <= result <= most }

  if word.parse_digits(10) is some(number) and least <= number <= most { return number }
  refuse(:bad, "{what} is a whole number from {least} to {most}")
}

fn parse_lamps(word: Str) -> List<Lux> {
  levels = word.split(',').list()
  if levels.size > max_lamp_levels {
    refuse(:bad, "a case has {max_lamp_levels} lamp levels at most")
  }

  levels.map(level => Lux(parse_number(level, "a lamp level", 1, units.max_lux)))
}

// Reads "30-50", or "50" for 50-50.
fn parse_range(word: Str, what: Str, most: Int) -> (Int, Int) {
  (start, end) = word.cut('-')
  low = parse_number(start, what, 1, most)
  (low, parse_number(end else start, what, low, most))
}

fn parse_terms(allowance: Str, years: Str, lux: Str) -> Terms {
  (dimmest, brightest) = parse_range(lux, "a light level", units.max_lux)
  Terms {
    allowance: parse_number(allowance, "an allowance", 0, units.max_allowance),
    years: parse_number(years, "the number of years", 1, days.max_years),
    dimmest,
    brightest,
  }
}

fn parse_item(word: Str) -> Item {
  (object, opening) = word.cut('/')
  number = opening else return Item { object: parse_name(object), opening: none }
  Item {
    object: parse_name(object),
    opening: Opening(parse_number(number, "an opening", 1, units.max_openings)),
  }
}

fn parse_pick(word: Str) -> Pick {
  (name, rest) = word.cut('/')
  object = parse_name(name)
  range = rest else return Pick { object, openings: none }
  (first, last) = parse_range(range, "an opening", units.max_openings)
  Pick { object, openings: (Opening(first), Opening(last)) }
}

fn parse_day(word: Str) -> Day {
  days.parse(word) else refuse(:bad, "a day is written as 2027-03-01, in the years 1800 to 2299")
}

fn parse_span(first_word: Str, last_word: Str) -> Span {
  (first, last) = (parse_day(first_word), parse_day(last_word))
  if last < first { refuse(:bad, "the last day is before the first") }
  Span { first, last }
}

fn parse_changeovers(shortest: Str, day_words: [Str]) -> Changeovers {
  var rules = Changeovers {
    shortest: parse_number(shortest, "the shortest stint", 1, max_shortest),
    weekdays: [false; 7],
  }

  for word in day_words {
    if word == "any" {
      rules.weekdays = [true; 7]
    } else if weekday_names.find(word) is some(weekday) {
      rules.weekdays[weekday] = true
    } else if word.strip_prefix("-") is some(date) {
      rules.ruled_out.push(parse_day(date))
    } else if days.parse(word) is some(day) {
      rules.dates.push(day)
    } else {
      refuse(:bad, "a changeover day is mon to sun, any, a date such as 2027-03-01, or -date")
    }
  }

  rules
}

// Reads "7" or "7h30".
fn parse_minutes(word: Str) -> Minutes? {
  (hours_word, rest) = word.cut('h')
  minutes_word = rest else "00"
  (hours, minutes) = (try hours_word.parse_digits(10), try minutes_word.parse_digits(10))
  if hours > 24 or minutes > 59 or minutes_word.size != 2 { return none }
  Minutes.of(u16(hours * 60 + minutes))
}

fn parse_week(word: Str) -> Week {
  read = word.split(',').map(
    part => parse_minutes(part)
      else refuse(:bad, "a day's hours are written as 7 or 7h30, from 0 to 24")
  )
  match read[..] {
    [every_day] => [every_day; 7]
    [mon, tue, wed, thu, fri, sat, sun] => [mon, tue, wed, thu, fri, sat, sun]
    else => refuse(:bad, "give one figure for every day's hours, or seven from Monday to Sunday")
  }
}

fn parse_booking(item: Str, span: Span, lux: Str, hours: Str, purpose: Purpose) -> (Name, Booking) {
  Item { object, opening } = parse_item(item)
  level = parse_number(lux, "a light level", 0, units.max_lux)
  (
    object,
    Booking {
      span,
      purpose,
      opening,
      lux: level,
      minutes: span.minutes_each_day(parse_week(hours)),
    },
  )
}
